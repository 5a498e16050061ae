// Agents and supervisors record how each call went.
import tasks
import server/scenarios { becomes_true, day, wait }
import ../main { with_server }
import ./days { last_tuesday, monday, tuesday }
import ./offices { Monday, open_monday }
import ./replies { appointments_of, moves_in, own_callbacks, refusal, rows }
import ./requests {
  book, close_account, learn_both, post_outcome, report_sick, reschedule, upload_counts,
  upload_shifts, working,
}

// ## Who may record one, and when

test "an agent records only their own calls, once they have begun" with scenarios {
  with_server(() => {
    office = open_monday()
    expect office.record_as(office.ann, "ann", "10:00", "reached").status() == 403
    expect office.ann.post("/outcomes", "\{}").status() == 403
    expect office.alan.get("/outcomes?{monday.whole()}").status() == 403

    // Bob's call is hidden before it begins, while it runs and once it has an outcome.
    missing = office.record("ann", "14:00", "reached")
    expect refusal(missing) == "404 no_callback"
    expect office.record("bob", "10:00", "reached").body == missing.body
    wait(1h)
    expect office.record("bob", "10:00", "reached").body == missing.body
    expect office.record("ann", "14:00", "reached").body == missing.body
    expect office.record_as(office.boss, "bob", "10:00", "reached").status() == 204
    expect office.record("bob", "10:00", "reached").body == missing.body
    for claimant in ["", "ann", "x".repeat(60_000)] {
      expect post_outcome(office.alan, claimant, "payment", monday.at("10:00"), "reached").body
        == missing.body
    }

    expect refusal(office.record("cat", "10:30", "reached")) == "409 too_early"
    expect office.record("ann", "10:00", "busy").status() == 400
    expect office.outcomes() == ["10:00 bea bob address reached"]
  })
}

test "an account that has lost its link can't even repeat an outcome" with scenarios {
  with_server(() => {
    office = open_monday()
    wait(1h)
    keyed = office.alan.with_header("idempotency-key", "first-call")
    expect office.record_as(keyed, "ann", "10:00", "reached").status() == 204
    expect office.boss.delete("/agent-accounts/al").status() == 204
    expect office.record_as(keyed, "ann", "10:00", "reached").status() == 403
  })
}

test "an outcome can be recorded until the end of the next day, and repeated after" with scenarios {
  with_server(() => {
    office = open_monday()
    wait(day + 14h + 40m)  // It's Tuesday at 23:50.
    expect office.record("ann", "10:00", "no_answer").status() == 204
    expect appointments_of(office.ann) == ["payment waiting, was 10:00, 1 unanswered"]
    wait(20m)
    expect office.record("ann", "10:00", "no_answer").status() == 204
    expect refusal(office.record("ann", "10:00", "reached")) == "409 already_recorded"
    expect appointments_of(office.ann) == ["payment waiting, was 10:00, 1 unanswered"]
    expect refusal(office.record("cat", "10:30", "no_answer")) == "409 too_late"
    expect refusal(office.record("bob", "10:00", "no_answer")) == "404 no_callback"
    expect appointments_of(office.cat) == ["payment past at 10:30"]
  })
}

// ## Reached

test "someone who was reached is done, and the outcome lasts until they leave" with scenarios {
  with_server(() => {
    office = open_monday()
    Monday { boss, ann, .. } = office
    wait(1h)
    for _ in 0..2 {
      expect office.record("ann", "10:00", "reached").status() == 204
    }

    expect appointments_of(ann) == ["payment done at 10:00"]
    expect boss.get("/plan?{monday.between("10:00", "10:30")}").int_at("half_hours.0.callbacks")
      == 1
    expect own_callbacks(office.alan) == ["10:30 cat"]
    expect refusal(office.record("ann", "10:00", "no_answer")) == "409 already_recorded"

    wait(1h)
    expect moves_in(report_sick(boss, "al", monday.between("10:00", "11:00")))
      == ["payment from 10:30 to 12:30, 120 minutes later"]
    expect refusal(office.record("cat", "10:30", "reached")) == "404 no_callback"
    expect book(ann, "payment", monday.at("15:00")).status() == 201
    expect office.outcomes() == ["10:00 al ann payment reached"]
    expect ann.delete("/appointments/payment").status() == 204
    expect office.record("ann", "10:00", "reached").status() == 204
    expect office.outcomes() == ["10:00 al ann payment reached"]
    close_account("ann", ann)
    expect becomes_true(1m, () => office.outcomes() == [])
  })
}

test "an appointment that was moved and is then done isn't waiting, and can only be deleted"
    with scenarios {
  with_server(() => {
    office = open_monday()
    Monday { boss, cat, .. } = office
    expect moves_in(report_sick(boss, "al", monday.between("10:30", "11:00")))
      == ["payment from 10:30 to 11:00, 30 minutes later"]
    wait(2h)
    expect office.record("cat", "11:00", "reached").status() == 204
    expect upload_shifts(boss, monday, working(["al", "bea"], "09:00", "17:00")).body
      == `{"moves":[],"waiting":0,"half_hours":[]}`
    expect refusal(reschedule(cat, "payment", monday.at("15:00"))) == "404 no_appointment"
    expect appointments_of(cat) == ["payment done at 11:00, was 10:30, 1 move"]
    expect cat.delete("/appointments/payment").status() == 204 and appointments_of(cat) == []
  })
}

test "an agent whose call has an outcome is free for another in that half hour" with scenarios {
  with_server(() => {
    office = open_monday()
    Monday { boss, ann, .. } = office
    wait(55m)
    learn_both(boss, "al")
    wait(5m)
    expect office.record("ann", "10:00", "reached").status() == 204
    expect moves_in(report_sick(boss, "bea", monday.between("10:00", "10:30"))) == []
    expect own_callbacks(office.alan) == ["10:00 bob", "10:30 cat"]
    expect moves_in(report_sick(boss, "al", monday.between("10:00", "10:30")))
      == ["address from 10:00 to 11:30, 90 minutes later"]
    expect appointments_of(ann) == ["payment done at 10:00"]
  })
}

// ## No answer

test "one unanswered call is tried again, and after two the appointment is missed" with scenarios {
  with_server(() => {
    office = open_monday()
    ann = office.ann
    wait(1h)
    for _ in 0..2 {
      expect office.record("ann", "10:00", "no_answer").status() == 204
    }

    expect appointments_of(ann) == ["payment booked at 11:30, was 10:00, 1 unanswered"]
    expect refusal(book(ann, "payment", monday.at("15:00"))) == "409 already_booked"
    expect reschedule(ann, "payment", monday.at("14:00")).int_at("unanswered") == 1

    wait(3h + 55m)
    expect office.record("ann", "14:00", "no_answer").status() == 204
    expect appointments_of(ann) == ["payment missed at 14:00, 2 unanswered"]
    expect refusal(reschedule(ann, "payment", monday.at("15:00"))) == "404 no_appointment"
    expect book(ann, "payment", monday.at("15:00")).int_at("unanswered") == 0
    expect office.outcomes() == ["10:00 al ann payment no_answer", "14:00 al ann payment no_answer"]
  })
}

test "a retry that ends either way stays ended through a sick call" with scenarios {
  (outcome, expected) = each(
    ("reached", "payment done at 11:30, was 10:00, 1 unanswered"),
    ("no_answer", "payment missed at 11:30, was 10:00, 2 unanswered"),
  )
  with_server(() => {
    office = open_monday()
    wait(1h)
    expect office.record("ann", "10:00", "no_answer").status() == 204
    wait(2h)
    expect office.record("ann", "11:30", outcome).status() == 204
    expect rows(report_sick(office.boss, "al", monday.between("09:00", "17:00")), "moves", "name")
      == ["cat"]
    expect rows(office.boss.get("/waiting"), "waiting", "name") == ["cat"]
    expect appointments_of(office.ann) == [expected]
  })
}

test "a late sick call moves a retry that has no outcome, and keeps its count" with scenarios {
  with_server(() => {
    office = open_monday()
    wait(1h)
    expect office.record("ann", "10:00", "no_answer").status() == 204
    expect moves_in(report_sick(office.boss, "al", monday.between("10:00", "10:30"))) == []
    wait(2h)
    expect appointments_of(office.ann) == ["payment past at 11:30, was 10:00, 1 unanswered"]
    expect moves_in(report_sick(office.boss, "al", monday.between("11:30", "12:00")))
      == ["payment from 11:30 to 13:30, 120 minutes later"]
    expect appointments_of(office.ann)
      == ["payment booked at 13:30, was 11:30, 1 move, 1 unanswered"]
  })
}

test "a retry waits behind someone who has been moved" with scenarios {
  with_server(() => {
    office = open_monday()
    Monday { boss, ann, cat, .. } = office
    wait(7h)
    expect office.record("ann", "10:00", "no_answer").status() == 204
    expect office.record("cat", "10:30", "not_made").status() == 204
    expect [ann, cat].flat_map(appointments_of)
      == ["payment waiting, was 10:00, 1 unanswered", "payment waiting, was 10:30, 1 move"]
    expect rows(boss.get("/waiting"), "waiting", "name from") == ["ann 10:00", "cat 10:30"]

    expect upload_counts(boss, last_tuesday, [("09:00", 0)]).status() == 200
    report = upload_shifts(boss, tuesday, [("al", "09:00", "09:30")])
    expect rows(report, "moves", "name to") == ["cat 2027-03-02T09:00"]
    expect report.int_at("waiting") == 1
      and appointments_of(ann) == ["payment waiting, was 10:00, 1 unanswered"]
  })
}

test "a retry is moved before someone who has already been moved, and keeps its count"
    with scenarios {
  with_server(() => {
    office = open_monday()
    Monday { boss, ann, cat, .. } = office
    wait(115m)
    learn_both(boss, "bea")
    wait(5m)
    expect office.record("ann", "10:00", "no_answer").status() == 204
    expect office.record("cat", "10:30", "not_made").status() == 204
    expect [ann, cat].flat_map(appointments_of) == [
      "payment booked at 12:30, was 10:00, 1 unanswered",
      "payment booked at 12:30, was 10:30, 1 move",
    ]
    expect report_sick(boss, "bea", monday.between("12:30", "13:00")).status() == 200
    expect [ann, cat].flat_map(appointments_of) == [
      "payment booked at 13:00, was 12:30, 1 move, 1 unanswered",
      "payment booked at 12:30, was 10:30, 1 move",
    ]
  })
}

// ## Not made

test "a call that wasn't made is a counted move, and a retry isn't" with scenarios {
  with_server(() => {
    office = open_monday()
    Monday { boss, ann, bob, cat, .. } = office
    wait(2h)
    expect [ann, bob, cat].flat_map(appointments_of)
      == ["payment past at 10:00", "address past at 10:00", "payment past at 10:30"]
    expect office.record_as(boss, "ann", "10:00", "not_made").status() == 204
    expect office.record("cat", "10:30", "no_answer").status() == 204
    expect [ann, bob, cat].flat_map(appointments_of) == [
      "payment booked at 12:30, was 10:00, 1 move",
      "address past at 10:00",
      "payment booked at 13:00, was 10:30, 1 unanswered",
    ]
    expect rows(boss.get("/callbacks?{monday.between("09:00", "11:00")}"), "callbacks", "name")
      == ["bob"]
  })
}

test "no colleague takes over a call that wasn't made, even in the running half hour"
    with scenarios {
  with_server(() => {
    office = open_monday()
    learn_both(office.boss, "bea")
    wait(90m)
    expect office.record("cat", "10:30", "not_made").status() == 204
    expect appointments_of(office.cat) == ["payment booked at 12:00, was 10:30, 1 move"]
  })
}

// ## Races and faults

test "of different outcomes sent at the same time, one is recorded" with scenarios {
  with_server(() => {
    office = open_monday()
    wait(1h)
    sent = ["reached", "no_answer", "not_made"]
    replies = simulate(only: [], () => tasks.map_index(3, i => {
      office.record_as(if i == 0 { office.boss } else { office.alan }, "ann", "10:00", sent[i])
    }))

    won = replies.find_where(reply => reply.status() == 204) else panic("one is accepted")
    expect replies.filter(reply => reply.status() != 204).map(refusal)
      == ["409 already_recorded", "409 already_recorded"]
    expect office.outcomes() == ["10:00 al ann payment {sent[won]}"]
    expect appointments_of(office.ann) == [
      [
        "payment done at 10:00",
        "payment booked at 11:30, was 10:00, 1 unanswered",
        "payment booked at 11:30, was 10:00, 1 move",
      ][won],
    ]
  })
}

test "an outcome that races with a sick call and a booking gives one new time" with scenarios {
  with_server(() => {
    office = open_monday()
    wait(2h)
    statuses = simulate(only: [], () => tasks.map_index(3, i => match i {
      0 => office.record("ann", "10:00", "no_answer").status()
      1 => report_sick(office.boss, "al", monday.between("10:00", "10:30")).status()
      else => book(office.ann, "payment", monday.at("15:00")).status()
    }))

    expect [
      ([204, 200, 409], "payment booked at 12:30, was 10:00, 1 unanswered", 1),
      ([404, 200, 409], "payment booked at 12:30, was 10:00, 1 move", 0),
      ([404, 200, 201], "payment booked at 15:00", 0),
    ].any(((due, row, recorded)) => {
      statuses == due
        and appointments_of(office.ann) == [row]
        and office.outcomes().size == recorded
    })
  })
}

test "whatever fails, an outcome is saved with its retry, and sending it again earns no second"
    with scenarios {
  with_server(() => {
    office = open_monday()
    wait(1h)
    reply = simulate(() => office.record("ann", "10:00", "no_answer"))
    is_saved = office.outcomes().size == 1
    if reply.end is :status(204) { expect is_saved }
    expect is_saved == (office.ann.get("/appointments").int_at("appointments.0.unanswered") == 1)

    expect office.record("ann", "10:00", "no_answer").status() == 204
    expect appointments_of(office.ann) == ["payment booked at 11:30, was 10:00, 1 unanswered"]
  })
}
