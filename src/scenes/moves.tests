// The office moves callbacks that are still to come, and finds them new times.
import tasks
import server/scenarios { becomes_true, wait }
import ../main { with_server }
import ./days { last_monday, last_tuesday, monday, tuesday }
import ./offices { Monday, all_until, open_monday, open_office }
import ./replies { appointments_of, first_start, rows }
import ./requests { book, report_sick, reschedule, sign_up, upload_counts, upload_shifts }

// ## Sick calls

test "a sick call moves the least urgent callback, and reports the effect on waiting"
    with scenarios {
  with_server(() => {
    (boss, ann, bo) = (open_office(), sign_up("ann"), sign_up("bo"))
    expect book(ann, "forms", tuesday.at("10:00")).status() == 201
    expect book(bo, "payment", tuesday.at("10:00")).status() == 201
    expect report_sick(boss, "nobody", tuesday.between("09:00", "10:30")).status() == 404

    report = report_sick(boss, "cy", tuesday.between("09:00", "10:30"))
    expect report.int_at("moves.size") == 1 and report.text_at("moves.0.subject") == "forms"
    expect report.text_at("moves.0.phone") == "555 0100"
    expect report.int_at("moves.0.delay_minutes") == 30
    expect report.json_at("half_hours.0.without_moves.is_overloaded") == "true"
    expect report.int_at("half_hours.0.after.mean_wait_seconds") == 20
    expect first_start(bo) == "2027-03-02T10:00"
    expect ann.get("/appointments").json_at("appointments.0")
      == `{"subject":"forms","status":"booked","start":"2027-03-02T10:30","phone":"555 0100",`
        + `"moved_from":"2027-03-02T10:00","times_moved":1,"unanswered":0}`

    // Neither a repeat nor new shifts undo it, or move anyone else.
    expect report_sick(boss, "cy", tuesday.between("09:00", "10:30")).int_at("moves.size") == 0
    expect upload_shifts(boss, tuesday, all_until("11:00")).int_at("moves.size") == 0
    plan = boss.get("/plan?{tuesday.between("10:00", "10:30")}")
    expect plan.json_at("half_hours.0.absent") == `["cy"]`
    expect plan.int_at("half_hours.0.on_duty") == 2
  })
}

test "a callback that nobody can make waits until its agent is back" with scenarios {
  with_server(() => {
    (boss, ann) = (open_office(), sign_up("ann"))
    expect book(ann, "payment", tuesday.at("10:00")).status() == 201
    expect report_sick(boss, "al", tuesday.between("10:00", "11:00")).int_at("waiting") == 1
    expect boss.get("/waiting").text_at("waiting.0.from") == "2027-03-02T10:00"
    expect boss.delete("/absences/al?{tuesday.between("10:30", "11:00")}").int_at("moves.size") == 1
    expect first_start(ann) == "2027-03-02T10:30"
    expect boss.get("/waiting").int_at("waiting.size") == 0
  })
}

test "someone who waits can pick a time before the one that they lost" with scenarios {
  with_server(() => {
    Monday { boss, cat, .. } = open_monday()
    expect report_sick(boss, "al", monday.between("10:00", "17:00")).status() == 200
    expect rows(boss.get("/waiting"), "waiting", "name from phone to delay_minutes")
      == ["ann 10:00 555 0100 null null", "cat 10:30 555 0100 null null"]

    picked = reschedule(cat, "payment", monday.at("09:30"))
    expect picked.status() == 200
    expect cat.get("/appointments").json_at("appointments") == "[{picked.body}]"
    expect appointments_of(cat) == ["payment booked at 09:30, 1 move"]
    expect rows(boss.get("/waiting"), "waiting", "name") == ["ann"]
  })
}

test "a supervisor's own appointment is moved like anyone's, and they can then pick a time"
    with scenarios {
  with_server(() => {
    boss = open_office()
    expect book(boss, "payment", tuesday.at("10:00")).status() == 201
    expect report_sick(boss, "al", tuesday.between("10:00", "10:30")).int_at("moves.size") == 1
    expect first_start(boss) == "2027-03-02T10:30"
    expect boss.delete("/absences/al?{tuesday.between("10:00", "10:30")}").status() == 200
    expect reschedule(boss, "payment", tuesday.at("10:00")).int_at("times_moved") == 1
  })
}

test "a claimant who has been moved can close their account, and one who waits gets the time"
    with scenarios {
  with_server(() => {
    (boss, ann, bo) = (open_office(), sign_up("ann"), sign_up("bo"))
    expect book(ann, "payment", tuesday.at("10:00")).status() == 201
    expect book(bo, "payment", tuesday.at("10:30")).status() == 201
    expect report_sick(boss, "al", tuesday.between("10:00", "11:00")).int_at("waiting") == 2
    expect boss.delete("/absences/al?{tuesday.between("10:30", "11:00")}").int_at("waiting") == 1
    expect first_start(ann) == "2027-03-02T10:30"
    expect ann.delete("/me").status() == 204
    expect becomes_true(1m, () => boss.get("/waiting").int_at("waiting.size") == 0)
    expect first_start(bo) == "2027-03-02T10:30"
  })
}

// ## Shifts, skills and forecasts

test "new shifts move the callbacks that they leave no room for, and later give them a time"
    with scenarios {
  with_server(() => {
    (boss, ann) = (open_office(), sign_up("ann"))
    expect book(ann, "payment", tuesday.at("10:30")).status() == 201
    expect upload_shifts(boss, tuesday, all_until("11:00")).body
      == `{"moves":[],"waiting":0,"half_hours":[]}`

    shorter = upload_shifts(boss, tuesday, all_until("10:30"))
    expect shorter.json_at("moves.0.to") == "null" and shorter.int_at("waiting") == 1
    expect ann.get("/appointments").text_at("appointments.0.status") == "waiting"

    longer = upload_shifts(boss, tuesday, all_until("11:30"))
    expect longer.int_at("moves.0.delay_minutes") == 0 and longer.int_at("waiting") == 0
    expect first_start(ann) == "2027-03-02T10:30"
  })
}

test "when an agent loses a skill, a colleague takes the callback or it's moved" with scenarios {
  with_server(() => {
    (boss, ann, bo) = (open_office(), sign_up("ann"), sign_up("bo"))
    expect book(ann, "forms", tuesday.at("10:00")).status() == 201
    expect book(bo, "payment", tuesday.at("10:30")).status() == 201
    report = boss.post("/agents", `{"agents":[{"agent":"al","skills":[]}]}`)
    expect report.int_at("moves.size") == 1 and report.text_at("moves.0.subject") == "payment"
    expect boss.get("/callbacks?{tuesday.between("10:00", "11:00")}").text_at("callbacks.0.agent")
      == "bea"
  })
}

test "a higher forecast shows a shortfall, and moves callbacks only when a supervisor asks"
    with scenarios {
  with_server(() => {
    (boss, ann) = (open_office(), sign_up("ann"))
    expect book(ann, "forms", tuesday.at("10:00")).status() == 201
    expect upload_counts(boss, last_tuesday, [("10:00", 10)]).int_at("moves.size") == 0
    expect boss.get("/plan?{tuesday.between("10:00", "10:30")}").int_at("half_hours.0.shortfall")
      == 1
    expect boss.post("/rebalance?{tuesday.between("09:00", "12:00")}", "").int_at("moves.size") == 1
    expect boss.get("/plan?{tuesday.between("10:00", "10:30")}").int_at("half_hours.0.shortfall")
      == 0
  })
}

test "a rebalance leaves the running half hour's callbacks, though the line is short"
    with scenarios {
  with_server(() => {
    Monday { boss, ann, bob, .. } = open_monday()
    expect upload_counts(boss, last_monday, [("10:00", 4), ("10:30", 4)]).status() == 200
    wait(55m)  // It's 10:05.
    report = boss.post("/rebalance?{monday.whole()}", "")
    expect rows(report, "moves", "name from to") == ["cat 10:30 11:30"]
    expect rows(report, "half_hours", "start") == ["10:30", "11:30"]
    expect [ann, bob].flat_map(appointments_of)
      == ["payment booked at 10:00", "address booked at 10:00"]
    expect boss.get("/plan?{monday.between("10:00", "10:30")}").int_at("half_hours.0.shortfall")
      == 2
  })
}

// ## Races and faults

test "a booking that races with a sick call never leaves the line short" with scenarios {
  with_server(() => {
    (boss, ann, bo) = (open_office(), sign_up("ann"), sign_up("bo"))
    expect book(ann, "forms", tuesday.at("10:00")).status() == 201
    statuses = simulate(only: [], () => tasks.map_index(2, i => {
      if i == 0 { return book(bo, "payment", tuesday.at("10:00")).status() }
      report_sick(boss, "bea", tuesday.between("10:00", "10:30")).status()
    }))

    expect statuses == [201, 200] or statuses == [409, 200]
    expect boss.get("/plan?{tuesday.between("10:00", "10:30")}").int_at("half_hours.0.callbacks")
      == 1
    expect first_start(ann) == "2027-03-02T{if statuses[0] == 201 { "10:30" } else { "10:00" }}"
  })
}

test "whatever fails, a sick call is saved with its moves, and a retry moves nobody twice"
    with scenarios {
  with_server(() => {
    (boss, ann, bo) = (open_office(), sign_up("ann"), sign_up("bo"))
    expect book(ann, "payment", tuesday.at("10:00")).status() == 201
    absence = "/absences/al?{tuesday.between("10:00", "10:30")}"
    (booked, reported) =
      simulate(() => (book(bo, "forms", tuesday.at("10:30")), boss.put(absence, "")))

    if booked.end is :status(201) { expect first_start(bo) == "2027-03-02T10:30" }
    is_absent =
      boss.get("/plan?{tuesday.between("10:00", "10:30")}").int_at("half_hours.0.on_duty") == 2
    if reported.end is :status(200) { expect is_absent }
    expect is_absent == (first_start(ann) == "2027-03-02T10:30")

    expect boss.put(absence, "").status() == 200
    expect ann.get("/appointments").int_at("appointments.0.times_moved") == 1
  })
}
