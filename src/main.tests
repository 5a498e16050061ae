// These tests run the real server on a simulated network, disk and clock. Each starts on Monday
// 2027-03-01, just after 09:00 UTC.
import json
import tasks
import server/access_test { Customer }
import server/request_search
import server/scenarios { Reply, TestClient, becomes_true, day, move_clock, wait }
import server/two_worlds
import ./sample
import ./scenes/days { last_monday, last_tuesday, monday, tuesday }
import ./scenes/offices { Monday, leave_ann_waiting, open_monday, open_office, three_agents }
import ./scenes/replies {
  all_callbacks, appointments_of, half_hours_in, links, moves_in, own_callbacks, refusal, rows,
}
import ./scenes/requests {
  book, change_subject, close_account, learn_both, link, log_in, post_outcome, report_sick,
  reschedule, set_policy, set_skills, sign_up, upload_counts, upload_shifts, working,
}

pub fn with_server(scene: fn()) {
  scenarios.run(main, settings: ["ADMIN_NAME=boss", "ADMIN_PASSWORD=boss password"], scene)
}

// ## Names

test "each list and report names its claimants" with scenarios {
  with_server(() => {
    Monday { boss, .. } = open_monday()
    callbacks = boss.get("/callbacks?{monday.between("10:00", "11:00")}")
    expect rows(callbacks, "callbacks", "start name subject").sorted()
      == ["10:00 ann payment", "10:00 bob address", "10:30 cat payment"]

    expect upload_counts(boss, last_monday, [("10:00", 1)]).status() == 200
    expect rows(boss.post("/rebalance?{monday.between("10:00", "11:00")}", ""), "moves", "name")
      == ["bob"]
    expect rows(report_sick(boss, "al", monday.between("10:00", "17:00")), "moves", "name")
      == ["ann", "cat"]
    expect rows(boss.get("/waiting"), "waiting", "name") == ["ann", "cat"]
  })
}

test "a closed account's row has no name while it lingers" with scenarios {
  with_server(() => {
    Monday { boss, cat, .. } = open_monday()
    close_account("cat", cat)
    late = "/callbacks?{monday.between("10:30", "11:00")}"
    expect rows(boss.get(late), "callbacks", "subject name") == ["payment null"]
    expect becomes_true(1m, () => boss.get(late).int_at("callbacks.size") == 0)
  })
}

// ## Agents' accounts

test "a supervisor links each agent to one account, and each account to one agent" with scenarios {
  with_server(() => {
    (boss, alan, _) = (open_office(), sign_up("alan"), sign_up("ann"))
    expect link(alan, "al", "alan").status() == 403
    expect link(boss, "nobody", "alan").status() == 404
      and link(boss, "al", "nobody").status() == 404
    for _ in 0..2 { expect link(boss, "al", "alan").status() == 204 }

    expect refusal(link(boss, "bea", "alan")) == "409 already_linked"
    expect links(boss) == ["al alan"]

    expect link(boss, "al", "ann").status() == 204 and link(boss, "bea", "alan").status() == 204
    expect links(boss) == ["al ann", "bea alan"]
    expect boss.delete("/agent-accounts/nobody").status() == 404
    for _ in 0..2 { expect boss.delete("/agent-accounts/al").status() == 204 }

    expect links(boss) == ["bea alan"]
    close_account("alan", alan)
    expect links(boss) == []

    // Anyone could have typed this address, and nothing here confirms it.
    _ = sign_up("al@example.org")
    expect link(boss, "al", "al@example.org").status() == 404
  })
}

test "of two links to one account at the same time, one is refused" with scenarios {
  with_server(() => {
    (boss, _) = (open_office(), sign_up("alan"))
    replies =
      simulate(only: [], () => tasks.map_index(2, i => link(boss, ["al", "bea"][i], "alan")))
    refused = replies.filter(reply => reply.status() != 204)
    expect refused.map(refusal) == ["409 already_linked"] and links(boss).size == 1
  })
}

test "an agent's list has their own rows of the supervisors' list" with scenarios {
  with_server(() => {
    Monday { boss, alan, ann, .. } = open_monday()
    own = alan.get("/my-callbacks?{monday.whole()}&agent=bea")
    expect rows(own, "callbacks", "name phone") == ["ann 555 0100", "cat 555 0100"]
    expect own.body == boss.get("/callbacks?{monday.whole()}&agent=al").body
    for (from, to, name) in [("10:00", "10:30", "ann"), ("10:30", "11:00", "cat")] {
      expect rows(alan.get("/my-callbacks?{monday.between(from, to)}"), "callbacks", "name")
        == [name]
    }

    expect refusal(alan.get("/my-callbacks?{monday.between("11:00", "10:00")}")) == "400 bad_period"
    expect alan.get("/callbacks?{monday.whole()}").status() == 403
    for other in [ann, boss] {
      expect other.get("/my-callbacks?{monday.whole()}").status() == 403
      expect other.get("/my-callbacks").status() == 403
    }
  })
}

test "an account loses the list with its link, and whoever takes its name doesn't get it"
    with scenarios {
  way = each("unlinked", "replaced", "closed")
  with_server(() => {
    office = open_monday()
    boss = office.boss
    var alan = office.alan
    expect own_callbacks(alan) == ["10:00 ann", "10:30 cat"]
    match way {
      "unlinked" => expect boss.delete("/agent-accounts/al").status() == 204
      "replaced" => expect link(boss, "al", "bob").status() == 204
      else => {
        close_account("alan", alan)
        alan = sign_up("alan")
      }
    }

    expect alan.get("/my-callbacks?{monday.whole()}").status() == 403
  })
}

// ## Outcomes

test "an agent records only their own calls, once they have begun" with scenarios {
  with_server(() => {
    office = open_monday()
    expect office.record_as(office.ann, "ann", "10:00", "reached").status() == 403
    expect office.ann.post("/outcomes", "\{}").status() == 403
    expect office.alan.get("/outcomes?{monday.whole()}").status() == 403

    // Bob's call is hidden before it begins, while it runs and once it has an outcome.
    missing = office.record("ann", "14:00", "reached")
    expect refusal(missing) == "404 no_callback"
    expect office.record("bob", "10:00", "reached").body == missing.body
    wait(1h)
    expect office.record("bob", "10:00", "reached").body == missing.body
    expect office.record("ann", "14:00", "reached").body == missing.body
    expect office.record_as(office.boss, "bob", "10:00", "reached").status() == 204
    expect office.record("bob", "10:00", "reached").body == missing.body
    for claimant in ["", "ann", "x".repeat(60_000)] {
      expect post_outcome(office.alan, claimant, "payment", monday.at("10:00"), "reached").body
        == missing.body
    }

    expect refusal(office.record("cat", "10:30", "reached")) == "409 too_early"
    expect office.record("ann", "10:00", "busy").status() == 400
    expect office.outcomes() == ["10:00 bea bob address reached"]
  })
}

test "an account that has lost its link can't even repeat an outcome" with scenarios {
  with_server(() => {
    office = open_monday()
    wait(1h)
    keyed = office.alan.with_header("idempotency-key", "first-call")
    expect office.record_as(keyed, "ann", "10:00", "reached").status() == 204
    expect office.boss.delete("/agent-accounts/al").status() == 204
    expect office.record_as(keyed, "ann", "10:00", "reached").status() == 403
  })
}

test "someone who was reached is done, and the outcome lasts until they leave" with scenarios {
  with_server(() => {
    office = open_monday()
    Monday { boss, ann, .. } = office
    wait(1h)
    for _ in 0..2 {
      expect office.record("ann", "10:00", "reached").status() == 204
    }

    expect appointments_of(ann) == ["payment done at 10:00"]
    expect boss.get("/plan?{monday.between("10:00", "10:30")}").int_at("half_hours.0.callbacks")
      == 1
    expect own_callbacks(office.alan) == ["10:30 cat"]
    expect refusal(office.record("ann", "10:00", "no_answer")) == "409 already_recorded"

    wait(1h)
    expect moves_in(report_sick(boss, "al", monday.between("10:00", "11:00")))
      == ["payment from 10:30 to 12:30, 120 minutes later"]
    expect refusal(office.record("cat", "10:30", "reached")) == "404 no_callback"
    expect book(ann, "payment", monday.at("15:00")).status() == 201
    expect office.outcomes() == ["10:00 al ann payment reached"]
    expect ann.delete("/appointments/payment").status() == 204
    expect office.record("ann", "10:00", "reached").status() == 204
    expect office.outcomes() == ["10:00 al ann payment reached"]
    close_account("ann", ann)
    expect becomes_true(1m, () => office.outcomes() == [])
  })
}

test "one that was moved and is then done isn't waiting, and can only be deleted" with scenarios {
  with_server(() => {
    office = open_monday()
    Monday { boss, cat, .. } = office
    expect moves_in(report_sick(boss, "al", monday.between("10:30", "11:00")))
      == ["payment from 10:30 to 11:00, 30 minutes later"]
    wait(2h)
    expect office.record("cat", "11:00", "reached").status() == 204
    expect upload_shifts(boss, monday, working(["al", "bea"], "09:00", "17:00")).body
      == `{"moves":[],"waiting":0,"half_hours":[]}`
    expect refusal(reschedule(cat, "payment", monday.at("15:00"))) == "404 no_appointment"
    expect appointments_of(cat) == ["payment done at 11:00, was 10:30, 1 move"]
    expect cat.delete("/appointments/payment").status() == 204 and appointments_of(cat) == []
  })
}

test "an agent whose call has an outcome is free for another in that half hour" with scenarios {
  with_server(() => {
    office = open_monday()
    Monday { boss, ann, .. } = office
    wait(55m)
    learn_both(boss, "al")
    wait(5m)
    expect office.record("ann", "10:00", "reached").status() == 204
    expect moves_in(report_sick(boss, "bea", monday.between("10:00", "10:30"))) == []
    expect own_callbacks(office.alan) == ["10:00 bob", "10:30 cat"]
    expect moves_in(report_sick(boss, "al", monday.between("10:00", "10:30")))
      == ["address from 10:00 to 11:30, 90 minutes later"]
    expect appointments_of(ann) == ["payment done at 10:00"]
  })
}

test "one unanswered call is tried again, and after two the appointment is missed" with scenarios {
  with_server(() => {
    office = open_monday()
    ann = office.ann
    wait(1h)
    for _ in 0..2 {
      expect office.record("ann", "10:00", "no_answer").status() == 204
    }

    expect appointments_of(ann) == ["payment booked at 11:30, was 10:00, 1 unanswered"]
    expect refusal(book(ann, "payment", monday.at("15:00"))) == "409 already_booked"
    expect reschedule(ann, "payment", monday.at("14:00")).int_at("unanswered") == 1

    wait(3h + 55m)
    expect office.record("ann", "14:00", "no_answer").status() == 204
    expect appointments_of(ann) == ["payment missed at 14:00, 2 unanswered"]
    expect refusal(reschedule(ann, "payment", monday.at("15:00"))) == "404 no_appointment"
    expect book(ann, "payment", monday.at("15:00")).int_at("unanswered") == 0
    expect office.outcomes() == ["10:00 al ann payment no_answer", "14:00 al ann payment no_answer"]
  })
}

test "a retry that ends either way stays ended through a sick call" with scenarios {
  (outcome, expected) = each(
    ("reached", "payment done at 11:30, was 10:00, 1 unanswered"),
    ("no_answer", "payment missed at 11:30, was 10:00, 2 unanswered"),
  )
  with_server(() => {
    office = open_monday()
    wait(1h)
    expect office.record("ann", "10:00", "no_answer").status() == 204
    wait(2h)
    expect office.record("ann", "11:30", outcome).status() == 204
    expect rows(report_sick(office.boss, "al", monday.between("09:00", "17:00")), "moves", "name")
      == ["cat"]
    expect rows(office.boss.get("/waiting"), "waiting", "name") == ["cat"]
    expect appointments_of(office.ann) == [expected]
  })
}

test "a late sick call moves a retry that has no outcome, and keeps its count" with scenarios {
  with_server(() => {
    office = open_monday()
    wait(1h)
    expect office.record("ann", "10:00", "no_answer").status() == 204
    expect moves_in(report_sick(office.boss, "al", monday.between("10:00", "10:30"))) == []
    wait(2h)
    expect appointments_of(office.ann) == ["payment past at 11:30, was 10:00, 1 unanswered"]
    expect moves_in(report_sick(office.boss, "al", monday.between("11:30", "12:00")))
      == ["payment from 11:30 to 13:30, 120 minutes later"]
    expect appointments_of(office.ann)
      == ["payment booked at 13:30, was 11:30, 1 move, 1 unanswered"]
  })
}

test "an outcome can be recorded until the end of the next day, and repeated after" with scenarios {
  with_server(() => {
    office = open_monday()
    wait(day + 14h + 40m)  // It's Tuesday at 23:50.
    expect office.record("ann", "10:00", "no_answer").status() == 204
    expect appointments_of(office.ann) == ["payment waiting, was 10:00, 1 unanswered"]
    wait(20m)
    expect office.record("ann", "10:00", "no_answer").status() == 204
    expect refusal(office.record("ann", "10:00", "reached")) == "409 already_recorded"
    expect appointments_of(office.ann) == ["payment waiting, was 10:00, 1 unanswered"]
    expect refusal(office.record("cat", "10:30", "no_answer")) == "409 too_late"
    expect refusal(office.record("bob", "10:00", "no_answer")) == "404 no_callback"
    expect appointments_of(office.cat) == ["payment past at 10:30"]
  })
}

test "a call that wasn't made is a counted move, and a retry isn't" with scenarios {
  with_server(() => {
    office = open_monday()
    Monday { boss, ann, bob, cat, .. } = office
    wait(2h)
    expect [ann, bob, cat].flat_map(appointments_of)
      == ["payment past at 10:00", "address past at 10:00", "payment past at 10:30"]
    expect office.record_as(boss, "ann", "10:00", "not_made").status() == 204
    expect office.record("cat", "10:30", "no_answer").status() == 204
    expect [ann, bob, cat].flat_map(appointments_of) == [
      "payment booked at 12:30, was 10:00, 1 move",
      "address past at 10:00",
      "payment booked at 13:00, was 10:30, 1 unanswered",
    ]
    expect rows(boss.get("/callbacks?{monday.between("09:00", "11:00")}"), "callbacks", "name")
      == ["bob"]
  })
}

test "no colleague takes over a call that wasn't made, even in the running half hour"
    with scenarios {
  with_server(() => {
    office = open_monday()
    learn_both(office.boss, "bea")
    wait(90m)
    expect office.record("cat", "10:30", "not_made").status() == 204
    expect appointments_of(office.cat) == ["payment booked at 12:00, was 10:30, 1 move"]
  })
}

test "a retry waits behind someone who has been moved" with scenarios {
  with_server(() => {
    office = open_monday()
    Monday { boss, ann, cat, .. } = office
    wait(7h)
    expect office.record("ann", "10:00", "no_answer").status() == 204
    expect office.record("cat", "10:30", "not_made").status() == 204
    expect [ann, cat].flat_map(appointments_of)
      == ["payment waiting, was 10:00, 1 unanswered", "payment waiting, was 10:30, 1 move"]
    expect rows(boss.get("/waiting"), "waiting", "name from") == ["ann 10:00", "cat 10:30"]

    expect upload_counts(boss, last_tuesday, [("09:00", 0)]).status() == 200
    report = upload_shifts(boss, tuesday, [("al", "09:00", "09:30")])
    expect rows(report, "moves", "name to") == ["cat 2027-03-02T09:00"]
    expect report.int_at("waiting") == 1
      and appointments_of(ann) == ["payment waiting, was 10:00, 1 unanswered"]
  })
}

test "a retry is moved before someone who has been, and keeps its count" with scenarios {
  with_server(() => {
    office = open_monday()
    Monday { boss, ann, cat, .. } = office
    wait(115m)
    learn_both(boss, "bea")
    wait(5m)
    expect office.record("ann", "10:00", "no_answer").status() == 204
    expect office.record("cat", "10:30", "not_made").status() == 204
    expect [ann, cat].flat_map(appointments_of) == [
      "payment booked at 12:30, was 10:00, 1 unanswered",
      "payment booked at 12:30, was 10:30, 1 move",
    ]
    expect report_sick(boss, "bea", monday.between("12:30", "13:00")).status() == 200
    expect [ann, cat].flat_map(appointments_of) == [
      "payment booked at 13:00, was 12:30, 1 move, 1 unanswered",
      "payment booked at 12:30, was 10:30, 1 move",
    ]
  })
}

test "of different outcomes sent at the same time, one is recorded" with scenarios {
  with_server(() => {
    office = open_monday()
    wait(1h)
    sent = ["reached", "no_answer", "not_made"]
    replies = simulate(only: [], () => tasks.map_index(3, i => {
      office.record_as(if i == 0 { office.boss } else { office.alan }, "ann", "10:00", sent[i])
    }))

    won = replies.find_where(reply => reply.status() == 204) else panic("one is accepted")
    expect replies.filter(reply => reply.status() != 204).map(refusal)
      == ["409 already_recorded", "409 already_recorded"]
    expect office.outcomes() == ["10:00 al ann payment {sent[won]}"]
    expect appointments_of(office.ann) == [
      [
        "payment done at 10:00",
        "payment booked at 11:30, was 10:00, 1 unanswered",
        "payment booked at 11:30, was 10:00, 1 move",
      ][won],
    ]
  })
}

test "an outcome that races with a sick call and a booking gives one new time" with scenarios {
  with_server(() => {
    office = open_monday()
    wait(2h)
    statuses = simulate(only: [], () => tasks.map_index(3, i => match i {
      0 => office.record("ann", "10:00", "no_answer").status()
      1 => report_sick(office.boss, "al", monday.between("10:00", "10:30")).status()
      else => book(office.ann, "payment", monday.at("15:00")).status()
    }))

    expect [
      ([204, 200, 409], "payment booked at 12:30, was 10:00, 1 unanswered", 1),
      ([404, 200, 409], "payment booked at 12:30, was 10:00, 1 move", 0),
      ([404, 200, 201], "payment booked at 15:00", 0),
    ].any(((due, row, recorded)) => {
      statuses == due
        and appointments_of(office.ann) == [row]
        and office.outcomes().size == recorded
    })
  })
}

test "whatever fails, an outcome is saved with its retry, and sending it again earns no second"
    with scenarios {
  with_server(() => {
    office = open_monday()
    wait(1h)
    reply = simulate(() => office.record("ann", "10:00", "no_answer"))
    is_saved = office.outcomes().size == 1
    if reply.end is :status(204) { expect is_saved }
    expect is_saved == (office.ann.get("/appointments").int_at("appointments.0.unanswered") == 1)

    expect office.record("ann", "10:00", "no_answer").status() == 204
    expect appointments_of(office.ann) == ["payment booked at 11:30, was 10:00, 1 unanswered"]
  })
}

// Checks that a list has a row for each of `starts`, which are more than one page holds.
fn expect_two_pages(client: TestClient, path: Str, list: Str, starts: [Text]) {
  march = "{path}?from=2027-03-01&to=2027-04-01"
  first = client.get(march)
  second = client.get("{march}&cursor={first.text_at("next")}")
  expect first.int_at("{list}.size") == 1_000 and second.json_at("next") == "null"
  expect first.text_at("{list}.999.start") == starts[999]
  expect rows(second, list, "start") == starts[1_000..]
}

test "an agent's callbacks and the outcomes come in pages" with scenarios {
  set_time_limit(120s)
  with_server(() => {
    (boss, subjects) = (log_in("boss"), List.filled_by(167, nth => "s{nth}"))
    for subject in subjects {
      expect boss.put("/subjects/{subject}", `{"title":"A subject","urgency":1}`).status() == 204
    }

    // Al has a callback in every half hour, round the clock, from Tuesday on.
    al = json.object().put("agent", "al").put("skills", subjects).finish()
    expect boss.post("/agents", "\{\"agents\":[{al}]}").status() == 200
    month = `{"shifts":[{"agent":"al","from":"2027-03-02","to":"2027-04-01"}]}`
    expect boss.put("/shifts?from=2027-03-02&to=2027-04-01", month).status() == 200
    counts = List.filled_by(336, nth => {
      count = json.object().put("start", "{sample.at("00:00").plus(nth - 672)}").put("calls", 0)
      count.put("handle_seconds", 0).finish()
    })

    expect boss.post("/call-counts", "\{\"counts\":[{counts.join(",")}]}").status() == 200
    claimants = List.filled_by(6, nth => sign_up("claimant{nth}"))
    starts = List.filled_by(1_002, nth => "{sample.at("00:00").plus(nth)}")
    for nth, start in starts {
      expect book(claimants[nth % 6], subjects[nth / 6], start).status() == 201
    }

    alan = sign_up("alan")
    expect link(boss, "al", "alan").status() == 204
    expect_two_pages(alan, "/my-callbacks", "callbacks", starts)

    listed = alan.get("/my-callbacks?{tuesday.between("00:00", "03:00")}")
    ids = rows(listed, "callbacks", "claimant")
    wait(15h)
    for nth, start in starts {
      if nth % 48 == 0 { move_clock(day) }
      expect post_outcome(alan, ids[nth % 6], subjects[nth / 6], start, "reached").status() == 204
    }

    expect_two_pages(boss, "/outcomes", "outcomes", starts)
  })
}

// ## Changing a subject

// This is `open_monday`, with a third subject that nobody knows.
fn open_with_tax() -> Monday {
  office = open_monday()
  expect office.boss.put("/subjects/tax", `{"title":"Tax","urgency":1}`).status() == 204
  office
}

test "an appointment keeps its time under a new subject, and the old one is free" with scenarios {
  with_server(() => {
    Monday { boss, alan, cat, .. } = open_with_tax()
    changed = change_subject(cat, "payment", "address")
    expect changed.status() == 200
    expect changed.body
      == `{"subject":"address","status":"booked","start":"2027-03-01T10:30","phone":"555 0100",`
        + `"moved_from":null,"times_moved":0,"unanswered":0}`
    expect cat.get("/appointments").json_at("appointments") == "[{changed.body}]"
    expect all_callbacks(boss)
      == ["10:00 al ann payment", "10:00 bea bob address", "10:30 bea cat address"]
    expect own_callbacks(alan) == ["10:00 ann"]
    expect book(cat, "payment", monday.at("15:00")).status() == 201
  })
}

test "a new subject needs an agent who knows it, and no more room" with scenarios {
  with_server(() => {
    Monday { boss, ann, .. } = open_with_tax()
    expect refusal(change_subject(ann, "payment", "address")) == "409 not_open"
    expect appointments_of(ann) == ["payment booked at 10:00"]
    learn_both(boss, "al")
    expect change_subject(ann, "payment", "address").status() == 200
    expect appointments_of(ann) == ["address booked at 10:00"]
  })
}

test "agents swap callbacks to make a new subject work" with scenarios {
  with_server(() => {
    Monday { boss, ann, bob, .. } = open_with_tax()
    learn_both(boss, "al")
    set_skills(boss, "bea", ["address", "tax"])
    expect change_subject(ann, "payment", "tax").status() == 200
    expect all_callbacks(boss)
      == ["10:00 al bob address", "10:00 bea ann tax", "10:30 al cat payment"]
    expect [ann, bob].flat_map(appointments_of)
      == ["tax booked at 10:00", "address booked at 10:00"]
  })
}

test "a change needs a known subject, an appointment, and a half hour that hasn't begun"
    with scenarios {
  with_server(() => {
    Monday { boss, ann, bob, cat, .. } = open_with_tax()
    callbacks = all_callbacks(boss)
    for claimant in [cat, bob] {
      expect refusal(change_subject(claimant, "payment", "pensions")) == "404 unknown_subject"
    }

    expect change_subject(cat, "payment", "payment").status() == 200
    for subject in ["tax", "payment"] {
      expect refusal(change_subject(bob, "payment", subject)) == "404 no_appointment"
    }

    wait(90m)
    for subject in ["address", "tax"] {
      expect refusal(change_subject(cat, "payment", subject)) == "409 too_late"
    }

    expect change_subject(cat, "payment", "payment").status() == 200
    expect refusal(change_subject(ann, "payment", "address")) == "404 no_appointment"
    expect all_callbacks(boss) == callbacks
  })
}

test "an unanswered call still counts under a new subject, and its outcome keeps the old one"
    with scenarios {
  with_server(() => {
    office = open_with_tax()
    Monday { boss, ann, .. } = office
    wait(1h)
    expect office.record("ann", "10:00", "no_answer").status() == 204
    expect change_subject(ann, "payment", "address").status() == 200
    expect appointments_of(ann) == ["address booked at 11:30, was 10:00, 1 unanswered"]

    wait(85m)
    second = post_outcome(boss, office.ids["ann"], "address", monday.at("11:30"), "no_answer")
    expect second.status() == 204
    expect appointments_of(ann) == ["address missed at 11:30, was 10:00, 2 unanswered"]
    expect office.outcomes()
      == ["10:00 al ann payment no_answer", "11:30 bea ann address no_answer"]
    expect refusal(change_subject(ann, "address", "payment")) == "404 no_appointment"
  })
}

test "a waiting appointment takes an opening for its new subject" with scenarios {
  with_server(() => {
    Monday { boss, ann, cat, .. } = open_with_tax()
    expect report_sick(boss, "al", monday.between("09:30", "17:00")).int_at("waiting") == 2
    changed = change_subject(ann, "payment", "address")
    expect ann.get("/appointments").json_at("appointments") == "[{changed.body}]"
    expect [ann, cat].flat_map(appointments_of)
      == ["address booked at 10:30, was 10:00, 1 move", "payment waiting, was 10:30, 1 move"]
  })
}

test "someone who waits gets the agent whom a change of subject frees" with scenarios {
  with_server(() => {
    Monday { boss, alan, ann, cat, .. } = open_with_tax()
    expect report_sick(boss, "al", monday.between("11:00", "17:00")).int_at("waiting") == 0
    expect report_sick(boss, "al", monday.between("10:00", "10:30")).int_at("waiting") == 1
    expect change_subject(cat, "payment", "address").status() == 200
    expect [ann, cat].flat_map(appointments_of)
      == ["payment booked at 10:30, was 10:00, 1 move", "address booked at 10:30"]
    expect own_callbacks(alan) == ["10:30 ann"]
  })
}

test "a change of subject keeps the place in the order of booking" with scenarios {
  with_server(() => {
    Monday { boss, ann, bob, .. } = open_with_tax()
    learn_both(boss, "al")
    expect change_subject(ann, "payment", "address").status() == 200
    expect report_sick(boss, "al", monday.between("10:00", "10:30")).status() == 200
    expect [ann, bob].flat_map(appointments_of)
      == ["address booked at 10:00", "address booked at 10:30, was 10:00, 1 move"]
  })
}

test "an appointment has the urgency of its new subject" with scenarios {
  with_server(() => {
    Monday { boss, ann, bob, .. } = open_with_tax()
    for agent in ["al", "bea"] { learn_both(boss, agent) }

    expect change_subject(ann, "payment", "address").status() == 200
    expect change_subject(bob, "address", "payment").status() == 200
    expect report_sick(boss, "al", monday.between("10:00", "10:30")).status() == 200
    expect [ann, bob].flat_map(appointments_of)
      == ["address booked at 10:30, was 10:00, 1 move", "payment booked at 10:00"]
  })
}

test "a change never replaces an appointment that's booked or waiting" with scenarios {
  with_server(() => {
    Monday { boss, ann, .. } = open_with_tax()
    expect book(ann, "address", monday.at("15:00")).status() == 201
    for (from, to) in [("payment", "address"), ("address", "payment")] {
      expect refusal(change_subject(ann, from, to)) == "409 already_booked"
    }

    expect report_sick(boss, "al", monday.between("09:30", "17:00")).status() == 200
    for (from, to) in [("payment", "address"), ("address", "payment")] {
      expect refusal(change_subject(ann, from, to)) == "409 already_booked"
    }

    expect appointments_of(ann) == ["address booked at 15:00", "payment waiting, was 10:00, 1 move"]
  })
}

test "it replaces one that's past, done or missed, and keeps its own counts" with scenarios {
  outcomes = each("", "reached", "no_answer no_answer").words().list()
  with_server(() => {
    office = open_with_tax()
    Monday { boss, ann, .. } = office
    expect book(ann, "address", monday.at("15:00")).status() == 201
    expect report_sick(boss, "bea", monday.between("15:00", "15:30")).int_at("moves.size") == 1
    wait(1h)
    for nth, start in ["10:00", "11:30"] {
      if outcomes.get(nth) is some(outcome) {
        expect office.record("ann", start, outcome).status() == 204
      }

      wait(90m)
    }

    recorded = office.outcomes()
    expect change_subject(ann, "address", "payment").status() == 200
    expect appointments_of(ann) == ["payment booked at 15:30, was 15:00, 1 move"]
    expect office.outcomes() == recorded
  })
}

test "a subject can be changed where the line is short, or has no forecast" with scenarios {
  with_server(() => {
    Monday { boss, cat, .. } = open_with_tax()
    expect half_hours_in(upload_counts(boss, last_monday, [("10:30", 4)]))
      == ["10:30 needs 2, lacks 1"]
    expect change_subject(cat, "payment", "address").status() == 200
    expect boss.get("/plan?{monday.between("10:30", "11:00")}").int_at("half_hours.0.shortfall")
      == 1
    expect boss.delete("/call-counts?{last_monday.whole()}").status() == 200
    expect change_subject(cat, "address", "payment").status() == 200
    expect appointments_of(cat) == ["payment booked at 10:30"]
  })
}

test "a waiting one can be changed after the time that it lost, and with no opening"
    with scenarios {
  with_server(() => {
    Monday { boss, ann, .. } = open_with_tax()
    expect report_sick(boss, "al", monday.between("09:30", "17:00")).status() == 200
    wait(2h)
    expect change_subject(ann, "payment", "tax").text_at("status") == "waiting"
    expect rows(boss.get("/waiting"), "waiting", "name subject") == ["ann tax", "cat payment"]
    set_skills(boss, "bea", ["address", "tax"])
    expect appointments_of(ann) == ["tax booked at 12:30, was 10:00, 1 move"]
  })
}

test "a new subject doesn't repeat a call in a half hour that a time zone brought back"
    with scenarios {
  with_server(() => {
    office = open_with_tax()
    Monday { boss, cat, .. } = office
    wait(7h)
    expect office.record("cat", "10:30", "reached").status() == 204
    expect set_policy(boss, "Pacific/Honolulu", 80).status() == 200  // It's 06:10 there.
    expect book(cat, "address", monday.at("10:30")).status() == 201
    expect refusal(change_subject(cat, "address", "payment")) == "409 too_late"
  })
}

test "each change of subject is one of a claimant's tries, even if it's refused" with scenarios {
  with_server(() => {
    (_, eve) = (open_office(), sign_up("eve"))
    expect book(eve, "forms", tuesday.at("10:00")).status() == 201
    for nth in 0..199 {
      (subject, status) = [("forms", 200), ("pensions", 404)][nth % 2]
      expect change_subject(eve, "forms", subject).status() == status
    }

    expect change_subject(eve, "forms", "payment").status() == 429
    expect reschedule(eve, "forms", tuesday.at("10:30")).status() == 429
  })
}

test "of two changes that race for one agent, one is refused" with scenarios {
  with_server(() => {
    (boss, ann, bo) = (open_office(), sign_up("ann"), sign_up("bo"))
    for claimant in [ann, bo] {
      expect book(claimant, "forms", tuesday.at("10:00")).status() == 201
    }

    replies = simulate(only: [], () => {
      tasks.map_index(2, i => change_subject([ann, bo][i], "forms", "payment"))
    })

    expect replies.filter(reply => reply.status() != 200).map(refusal) == ["409 not_open"]
    callbacks = boss.get("/callbacks?{tuesday.between("10:00", "10:30")}")
    expect rows(callbacks, "callbacks", "agent subject").sorted() == ["al payment", "bea forms"]
  })
}

test "a change that races with a booking of its new subject loses neither" with scenarios {
  with_server(() => {
    cat = open_with_tax().cat
    statuses = simulate(only: [], () => tasks.map_index(2, i => {
      if i == 0 { return change_subject(cat, "payment", "address").status() }
      book(cat, "address", monday.at("15:00")).status()
    }))

    if statuses == [200, 409] {
      expect appointments_of(cat) == ["address booked at 10:30"]
    } else {
      expect statuses == [409, 201]
      expect appointments_of(cat) == ["address booked at 15:00", "payment booked at 10:30"]
    }
  })
}

test "whatever fails, a change of subject is saved whole, and a retry with its key gets 200"
    with scenarios {
  with_server(() => {
    Monday { boss, ann, cat, .. } = open_with_tax()
    expect report_sick(boss, "al", monday.between("11:00", "17:00")).status() == 200
    expect report_sick(boss, "al", monday.between("10:00", "10:30")).status() == 200
    unchanged = [ann, cat].flat_map(appointments_of)
    changed: List<Text> = ["payment booked at 10:30, was 10:00, 1 move", "address booked at 10:30"]
    keyed = cat.with_header("idempotency-key", "wrong-subject")
    reply = simulate(() => change_subject(keyed, "payment", "address"))
    saved = [ann, cat].flat_map(appointments_of)
    expect saved == changed or (saved == unchanged and reply.end is not :status(200))

    expect change_subject(keyed, "payment", "address").status() == 200
    expect [ann, cat].flat_map(appointments_of) == changed
  })
}

// ## Moves in the call lists

fn moves_listed(client: TestClient, path: Str) -> List<Text> {
  rows(client.get("{path}?{monday.whole()}"), "callbacks", "start name moved_from").sorted()
}

test "the call lists show who got a time from a cancellation, until they pick their own"
    with scenarios {
  with_server(() => {
    Monday { boss, alan, ann, cat, .. } = open_monday()
    leave_ann_waiting(boss)
    expect cat.delete("/appointments/payment").status() == 204
    expect moves_listed(boss, "/callbacks") == ["10:00 bob null", "10:30 ann 10:00"]
    expect alan.get("/my-callbacks?{monday.whole()}").json_at("callbacks")
      == "[{boss.get("/callbacks?{monday.whole()}").json_at("callbacks.1")}]"

    expect boss.delete("/absences/al?{monday.whole()}").status() == 200
    expect reschedule(ann, "payment", monday.at("15:00")).status() == 200
    expect moves_listed(boss, "/callbacks") == ["10:00 bob null", "15:00 ann null"]
  })
}

test "both lists show the time that a retry is from" with scenarios {
  with_server(() => {
    office = open_monday()
    wait(1h)
    expect office.record("ann", "10:00", "no_answer").status() == 204
    als: List<Text> = ["10:30 cat null", "11:30 ann 10:00"]
    expect moves_listed(office.alan, "/my-callbacks") == als
    expect moves_listed(office.boss, "/callbacks")[1..] == als
  })
}

// ## Privacy

// Bo has a callback of his own, so that he can try every route.
fn with_outsider() -> TestClient {
  bo = sign_up("bo")
  expect book(bo, "forms", tuesday.at("10:30")).status() == 201
  bo
}

const all_openings: List<Text> = [
  "/subjects/forms/openings?from=2027-03-02&to=2027-03-03",
  "/subjects/payment/openings?from=2027-03-02&to=2027-03-03",
]

test "Bo can see that a time is taken, but not who has it or their number" with scenarios {
  set_time_limit(5m)
  two_worlds.run(with_server, worlds => {
    (_, ann, col, bo) = (open_office(), sign_up("ann"), sign_up("col"), with_outsider())
    cols_form = `{"subject":"payment","start":"2027-03-02T10:00","phone":"555 0199"}`
    _ = worlds.secretly_either(
      owner: ann,
      outsiders: [bo],
      () => book(ann, "payment", tuesday.at("10:00")),
      () => col.post("/appointments", cols_form),
    )

    expect book(bo, "payment", tuesday.at("10:00")).text_at("error") == "not_open"
    expect reschedule(bo, "payment", tuesday.at("10:00")).text_at("error") == "no_appointment"
    expect reschedule(bo, "forms", tuesday.at("10:00")).status() == 200
    expect change_subject(bo, "forms", "payment").text_at("error") == "not_open"
    worlds.also_get(all_openings)
  })
}

test "Bo can't tell that Ann has been moved and is waiting" with scenarios {
  set_time_limit(5m)
  two_worlds.run(with_server, worlds => {
    (boss, ann, bo) = (open_office(), sign_up("ann"), with_outsider())
    _ = worlds.secretly(
      owner: ann,
      outsiders: [bo],
      () => book(ann, "payment", tuesday.at("10:00")),
    )
    expect report_sick(boss, "al", tuesday.between("10:00", "11:00")).status() == 200
    expect book(bo, "payment", tuesday.at("10:00")).text_at("error") == "not_open"
    worlds.also_get(all_openings)
  })
}

// ## Every route

// Four people have calls by 10:00. Three get an outcome each, and one is left for the searches.
// This isn't in a customer's set-up, since closing an account needs a session under ten minutes
// old.
fn with_calls_running(scene: fn()) {
  with_server(() => {
    boss = open_office()
    expect boss.put("/subjects/address", `{"title":"Address","urgency":1}`).status() == 204
    expect upload_shifts(boss, monday, working(["al", "bea"], "09:00", "17:00")).status() == 200
    expect upload_counts(boss, last_monday, [("09:30", 0), ("10:00", 0), ("16:00", 0)]).status()
      == 200
    for (name, start) in [("dot", "09:30"), ("flo", "09:30"), ("gus", "10:00"), ("hal", "10:00")] {
      expect book(sign_up(name), "forms", monday.at(start)).status() == 201
    }

    wait(1h)
    listed = boss.get("/callbacks?{monday.whole()}")
    for row, outcome in ["reached", "no_answer", "not_made"] {
      post_for_row(boss, listed, "callbacks.{row}", outcome)
    }

    scene()
  })
}

fn post_for_row(boss: TestClient, list: Reply, row: Str, outcome: Str) {
  (claimant, start) = (list.text_at("{row}.claimant"), list.text_at("{row}.start"))
  expect post_outcome(boss, claimant, "forms", start, outcome).status() == 204
}

fn set_up_customer(name: Str) -> Customer {
  // All who know forms know address too, so that any callback can be changed from one to the other.
  boss = open_office(three_agents.replace(`"forms"`, `"forms","address"`))
  (claimant, spare) = (sign_up(name), log_in(name))
  expect set_policy(boss, "UTC", 80).status() == 200
  expect boss.put("/supervisors/{name}", "").status() == 204
  expect boss.delete("/supervisors/{name}").status() == 204

  // The first books later, so that the second's set-up doesn't move their appointment.
  (start, end) = if name == access_test.names[0] { ("10:30", "11:00") } else { ("10:00", "10:30") }
  expect book(claimant, "forms", tuesday.at(start)).status() == 201
  for (from, to) in [("forms", "address"), ("address", "forms")] {
    expect change_subject(claimant, from, to).status() == 200
  }

  // The searches copy these, which pass through a sick call and a shortfall.
  expect report_sick(boss, "al", tuesday.between(start, end)).status() == 200
  expect boss.delete("/absences/al?{tuesday.between(start, end)}").status() == 200
  expect upload_counts(boss, last_tuesday, [(start, 10)]).status() == 200
  expect boss.post("/rebalance?{tuesday.between(start, end)}", "").status() == 200
  expect upload_counts(boss, last_tuesday, [(start, 1)]).status() == 200

  // The admin is Al too, so that the agents' routes have a caller.
  expect link(boss, "al", "boss").status() == 204
  rung = boss.get("/outcomes?{monday.whole()}")
  for row in 0..3 {
    post_for_row(boss, rung, "outcomes.{row}", rung.text_at("outcomes.{row}.outcome"))
  }

  Customer {
    people: [claimant],
    staff: [boss],
    staff_only: [
      "PUT /subjects/:subject",
      "/supervisors/*",
      "/accounts/*",
      "/policy",
      "/call-counts",
      "/forecast",
      "/agents",
      "/shifts",
      "/plan",
      "/callbacks",
      "/absences/*",
      "/rebalance",
      "/waiting",
      "/agent-accounts/*",
      "/my-callbacks",
      "/outcomes",
    ],
    leavers: [(spare, spare.new_request("POST", "/logout", ""))],
  }
}

test "each route keeps claimants apart" with scenarios {
  set_time_limit(5m)

  // A half hour looks like an id to this test, but it isn't one claimant's.
  access_test.run(with_calls_running, set_up_customer, [
    :shared_input("PATCH /appointments/:subject", "start"),
  ])
}

test "no sequence of requests breaks a rule" (seed: request_search.Seed) with scenarios {
  set_time_limit(120s)
  request_search.run(with_calls_running, seed, set_up_customer)
}
