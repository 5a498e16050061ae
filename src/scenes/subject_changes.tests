// A claimant changes an appointment's subject.
import tasks
import server/scenarios { wait }
import ../main { with_server }
import ./days { last_monday, monday, tuesday }
import ./offices { Monday, open_monday, open_office }
import ./replies {
  all_callbacks, appointments_of, half_hours_in, moves_in, own_callbacks, refusal, rows,
}
import ./requests {
  book, change_subject, learn_both, post_outcome, report_sick, reschedule, set_policy, set_skills,
  sign_up, upload_counts,
}

// This is `open_monday`, with a third subject that nobody knows.
fn open_with_tax() -> Monday {
  office = open_monday()
  expect office.boss.put("/subjects/tax", `{"title":"Tax","urgency":1}`).status() == 204
  office
}

// ## What the appointment keeps

test "an appointment keeps its time under a new subject, and the old one is free" with scenarios {
  with_server(() => {
    Monday { boss, alan, cat, .. } = open_with_tax()
    changed = change_subject(cat, "payment", "address")
    expect changed.status() == 200
    expect changed.body
      == `{"subject":"address","status":"booked","start":"2027-03-01T10:30","phone":"555 0100",`
        + `"moved_from":null,"times_moved":0,"unanswered":0}`
    expect cat.get("/appointments").json_at("appointments") == "[{changed.body}]"
    expect all_callbacks(boss)
      == ["10:00 al ann payment", "10:00 bea bob address", "10:30 bea cat address"]
    expect own_callbacks(alan) == ["10:00 ann"]
    expect book(cat, "payment", monday.at("15:00")).status() == 201
  })
}

test "an unanswered call still counts under a new subject, and its outcome keeps the old one"
    with scenarios {
  with_server(() => {
    office = open_with_tax()
    Monday { boss, ann, .. } = office
    wait(1h)
    expect office.record("ann", "10:00", "no_answer").status() == 204
    expect change_subject(ann, "payment", "address").status() == 200
    expect appointments_of(ann) == ["address booked at 11:30, was 10:00, 1 unanswered"]

    wait(85m)
    second = post_outcome(boss, office.ids["ann"], "address", monday.at("11:30"), "no_answer")
    expect second.status() == 204
    expect appointments_of(ann) == ["address missed at 11:30, was 10:00, 2 unanswered"]
    expect office.outcomes()
      == ["10:00 al ann payment no_answer", "11:30 bea ann address no_answer"]
    expect refusal(change_subject(ann, "address", "payment")) == "404 no_appointment"
  })
}

test "a change of subject keeps the place in the order of booking" with scenarios {
  with_server(() => {
    Monday { boss, ann, bob, .. } = open_with_tax()
    learn_both(boss, "al")
    expect change_subject(ann, "payment", "address").status() == 200
    expect report_sick(boss, "al", monday.between("10:00", "10:30")).status() == 200
    expect [ann, bob].flat_map(appointments_of)
      == ["address booked at 10:00", "address booked at 10:30, was 10:00, 1 move"]
  })
}

test "an appointment has the urgency of its new subject" with scenarios {
  with_server(() => {
    Monday { boss, ann, bob, .. } = open_with_tax()
    for agent in ["al", "bea"] { learn_both(boss, agent) }

    expect change_subject(ann, "payment", "address").status() == 200
    expect change_subject(bob, "address", "payment").status() == 200
    expect report_sick(boss, "al", monday.between("10:00", "10:30")).status() == 200
    expect [ann, bob].flat_map(appointments_of)
      == ["address booked at 10:30, was 10:00, 1 move", "payment booked at 10:00"]
  })
}

test "a change of subject replaces a past, done or missed appointment, and keeps its own counts"
    with scenarios {
  outcomes = each("", "reached", "no_answer no_answer").words().list()
  with_server(() => {
    office = open_with_tax()
    Monday { boss, ann, .. } = office
    expect book(ann, "address", monday.at("15:00")).status() == 201
    expect report_sick(boss, "bea", monday.between("15:00", "15:30")).int_at("moves.size") == 1
    wait(1h)
    for nth, start in ["10:00", "11:30"] {
      if outcomes.get(nth) is some(outcome) {
        expect office.record("ann", start, outcome).status() == 204
      }

      wait(90m)
    }

    recorded = office.outcomes()
    expect change_subject(ann, "address", "payment").status() == 200
    expect appointments_of(ann) == ["payment booked at 15:30, was 15:00, 1 move"]
    expect office.outcomes() == recorded
  })
}

test "a late sick call doesn't restore a past call that a change of subject replaced"
    with scenarios {
  with_server(() => {
    Monday { boss, ann, .. } = open_monday()
    expect book(ann, "address", monday.at("15:00")).status() == 201
    wait(85m)  // It's 10:35.
    expect change_subject(ann, "address", "payment").status() == 200
    expect moves_in(report_sick(boss, "al", monday.between("10:00", "10:30"))) == []
    expect appointments_of(ann) == ["payment booked at 15:00"]
  })
}

// ## Finding an agent

test "a new subject needs an agent who knows it, and no more room" with scenarios {
  with_server(() => {
    Monday { boss, ann, .. } = open_with_tax()
    expect refusal(change_subject(ann, "payment", "address")) == "409 not_open"
    expect appointments_of(ann) == ["payment booked at 10:00"]
    learn_both(boss, "al")
    expect change_subject(ann, "payment", "address").status() == 200
    expect appointments_of(ann) == ["address booked at 10:00"]
  })
}

test "agents swap callbacks to make a new subject work" with scenarios {
  with_server(() => {
    Monday { boss, ann, bob, .. } = open_with_tax()
    learn_both(boss, "al")
    set_skills(boss, "bea", ["address", "tax"])
    expect change_subject(ann, "payment", "tax").status() == 200
    expect all_callbacks(boss)
      == ["10:00 al bob address", "10:00 bea ann tax", "10:30 al cat payment"]
    expect [ann, bob].flat_map(appointments_of)
      == ["tax booked at 10:00", "address booked at 10:00"]
  })
}

test "a subject can be changed where the line is short, or has no forecast" with scenarios {
  with_server(() => {
    Monday { boss, cat, .. } = open_with_tax()
    expect half_hours_in(upload_counts(boss, last_monday, [("10:30", 4)]))
      == ["10:30 needs 2, lacks 1"]
    expect change_subject(cat, "payment", "address").status() == 200
    expect boss.get("/plan?{monday.between("10:30", "11:00")}").int_at("half_hours.0.shortfall")
      == 1
    expect boss.delete("/call-counts?{last_monday.whole()}").status() == 200
    expect change_subject(cat, "address", "payment").status() == 200
    expect appointments_of(cat) == ["payment booked at 10:30"]
  })
}

// ## Those who are waiting

test "a waiting appointment takes an opening for its new subject" with scenarios {
  with_server(() => {
    Monday { boss, ann, cat, .. } = open_with_tax()
    expect report_sick(boss, "al", monday.between("09:30", "17:00")).int_at("waiting") == 2
    changed = change_subject(ann, "payment", "address")
    expect ann.get("/appointments").json_at("appointments") == "[{changed.body}]"
    expect [ann, cat].flat_map(appointments_of)
      == ["address booked at 10:30, was 10:00, 1 move", "payment waiting, was 10:30, 1 move"]
  })
}

test "a waiting appointment can change subject after the time that it lost, and with no opening"
    with scenarios {
  with_server(() => {
    Monday { boss, ann, .. } = open_with_tax()
    expect report_sick(boss, "al", monday.between("09:30", "17:00")).status() == 200
    wait(2h)
    expect change_subject(ann, "payment", "tax").text_at("status") == "waiting"
    expect rows(boss.get("/waiting"), "waiting", "name subject") == ["ann tax", "cat payment"]
    set_skills(boss, "bea", ["address", "tax"])
    expect appointments_of(ann) == ["tax booked at 12:30, was 10:00, 1 move"]
  })
}

test "someone who waits gets the agent whom a change of subject frees" with scenarios {
  with_server(() => {
    Monday { boss, alan, ann, cat, .. } = open_with_tax()
    expect report_sick(boss, "al", monday.between("11:00", "17:00")).int_at("waiting") == 0
    expect report_sick(boss, "al", monday.between("10:00", "10:30")).int_at("waiting") == 1
    expect change_subject(cat, "payment", "address").status() == 200
    expect [ann, cat].flat_map(appointments_of)
      == ["payment booked at 10:30, was 10:00, 1 move", "address booked at 10:30"]
    expect own_callbacks(alan) == ["10:30 ann"]
  })
}

// ## Other refusals

test "a change of subject needs a known subject, an appointment, and a half hour that hasn't begun"
    with scenarios {
  with_server(() => {
    Monday { boss, ann, bob, cat, .. } = open_with_tax()
    callbacks = all_callbacks(boss)
    for claimant in [cat, bob] {
      expect refusal(change_subject(claimant, "payment", "pensions")) == "404 unknown_subject"
    }

    expect change_subject(cat, "payment", "payment").status() == 200
    for subject in ["tax", "payment"] {
      expect refusal(change_subject(bob, "payment", subject)) == "404 no_appointment"
    }

    wait(90m)
    for subject in ["address", "tax"] {
      expect refusal(change_subject(cat, "payment", subject)) == "409 too_late"
    }

    expect change_subject(cat, "payment", "payment").status() == 200
    expect refusal(change_subject(ann, "payment", "address")) == "404 no_appointment"
    expect all_callbacks(boss) == callbacks
  })
}

test "a change of subject never replaces an appointment that's booked or waiting" with scenarios {
  with_server(() => {
    Monday { boss, ann, .. } = open_with_tax()
    expect book(ann, "address", monday.at("15:00")).status() == 201
    for (from, to) in [("payment", "address"), ("address", "payment")] {
      expect refusal(change_subject(ann, from, to)) == "409 already_booked"
    }

    expect report_sick(boss, "al", monday.between("09:30", "17:00")).status() == 200
    for (from, to) in [("payment", "address"), ("address", "payment")] {
      expect refusal(change_subject(ann, from, to)) == "409 already_booked"
    }

    expect appointments_of(ann) == ["address booked at 15:00", "payment waiting, was 10:00, 1 move"]
  })
}

test "a new subject doesn't repeat a call in a half hour that a time zone brought back"
    with scenarios {
  with_server(() => {
    office = open_with_tax()
    Monday { boss, cat, .. } = office
    wait(7h)
    expect office.record("cat", "10:30", "reached").status() == 204
    expect set_policy(boss, "Pacific/Honolulu", 80).status() == 200  // It's 06:10 there.
    expect book(cat, "address", monday.at("10:30")).status() == 201
    expect refusal(change_subject(cat, "address", "payment")) == "409 too_late"
  })
}

test "each change of subject is one of a claimant's tries, even if it's refused" with scenarios {
  with_server(() => {
    (_, eve) = (open_office(), sign_up("eve"))
    expect book(eve, "forms", tuesday.at("10:00")).status() == 201
    for nth in 0..199 {
      (subject, status) = [("forms", 200), ("pensions", 404)][nth % 2]
      expect change_subject(eve, "forms", subject).status() == status
    }

    expect change_subject(eve, "forms", "payment").status() == 429
    expect reschedule(eve, "forms", tuesday.at("10:30")).status() == 429
  })
}

// ## Races and faults

test "of two changes of subject that race for one agent, one is refused" with scenarios {
  with_server(() => {
    (boss, ann, bo) = (open_office(), sign_up("ann"), sign_up("bo"))
    for claimant in [ann, bo] {
      expect book(claimant, "forms", tuesday.at("10:00")).status() == 201
    }

    replies = simulate(only: [], () => {
      tasks.map_index(2, i => change_subject([ann, bo][i], "forms", "payment"))
    })

    expect replies.filter(reply => reply.status() != 200).map(refusal) == ["409 not_open"]
    callbacks = boss.get("/callbacks?{tuesday.between("10:00", "10:30")}")
    expect rows(callbacks, "callbacks", "agent subject").sorted() == ["al payment", "bea forms"]
  })
}

test "a change of subject that races with a booking of that subject loses neither" with scenarios {
  with_server(() => {
    cat = open_with_tax().cat
    statuses = simulate(only: [], () => tasks.map_index(2, i => {
      if i == 0 { return change_subject(cat, "payment", "address").status() }
      book(cat, "address", monday.at("15:00")).status()
    }))

    if statuses == [200, 409] {
      expect appointments_of(cat) == ["address booked at 10:30"]
    } else {
      expect statuses == [409, 201]
      expect appointments_of(cat) == ["address booked at 15:00", "payment booked at 10:30"]
    }
  })
}

test "whatever fails, a change of subject is saved whole, and a retry with its key gets 200"
    with scenarios {
  with_server(() => {
    Monday { boss, ann, cat, .. } = open_with_tax()
    expect report_sick(boss, "al", monday.between("11:00", "17:00")).status() == 200
    expect report_sick(boss, "al", monday.between("10:00", "10:30")).status() == 200
    unchanged = [ann, cat].flat_map(appointments_of)
    changed: List<Text> = ["payment booked at 10:30, was 10:00, 1 move", "address booked at 10:30"]
    keyed = cat.with_header("idempotency-key", "wrong-subject")
    reply = simulate(() => change_subject(keyed, "payment", "address"))
    saved = [ann, cat].flat_map(appointments_of)
    expect saved == changed or (saved == unchanged and reply.end is not :status(200))

    expect change_subject(keyed, "payment", "address").status() == 200
    expect [ann, cat].flat_map(appointments_of) == changed
  })
}
