// The office's clock jumps, by a new time zone or for summer time.
import server/scenarios { TestClient, day, move_clock, wait }
import ../main { with_server }
import ./days { Day, monday, tuesday }
import ./offices { Monday, open_monday, open_office }
import ./replies { appointments_of, first_start, moves_in, refusal }
import ./requests {
  book, log_in, report_sick, reschedule, set_policy, sign_up, upload_counts, upload_shifts, working,
}

// New York's clocks go from 02:00 to 03:00.
const spring_night = Day("2027-03-14")

// Al and Cy work through that night, and the line needs one of them.
fn open_spring_night(boss: TestClient) {
  counts = ["01:00", "01:30", "02:00", "02:30", "03:00", "03:30", "04:00"].map(
    time_of_day => (time_of_day, 1)
  )
  expect upload_counts(boss, Day("2027-02-28"), counts).status() == 200
  expect upload_shifts(boss, spring_night, working(["al", "cy"], "01:00", "04:30")).status() == 200
}

// ## Summer time

test "nobody works in the hour that the clocks skip" with scenarios {
  with_server(() => {
    boss = open_office()
    expect set_policy(boss, "America/New_York", 80).status() == 200
    expect upload_shifts(boss, spring_night, [("al", "01:30", "03:30")]).status() == 200
    plan = boss.get("/plan?{spring_night.whole()}")
    expect plan.int_at("half_hours.size") == 2
    expect plan.text_at("half_hours.1.start") == "2027-03-14T03:00"
  })
}

test "a move's notice and its delay leave out the hour that the clocks skip" with scenarios {
  with_server(() => {
    (boss, ann) = (open_office(), sign_up("ann"))
    expect set_policy(boss, "America/New_York", 80).status() == 200
    open_spring_night(boss)
    expect book(ann, "forms", spring_night.at("01:30")).status() == 201
    move_clock(12 * day + 21h + 55m)  // It's 01:55, and in five minutes it will be 03:00.
    sick_call = report_sick(boss, "al", spring_night.between("00:00", "02:00"))
    expect sick_call.text_at("moves.0.to") == "2027-03-14T04:00"
    expect sick_call.int_at("moves.0.delay_minutes") == 90
  })
}

test "a callback that's over stays over when the clocks go back" with scenarios {
  with_server(() => {
    (boss, ann, _) = (open_office(), sign_up("ann"), sign_up("bo"))
    expect set_policy(boss, "America/Santiago", 80).status() == 200
    night = `{"shifts":[{"agent":"al","from":"2027-04-03T23:00","to":"2027-04-04T02:00"}]}`
    expect boss.put("/shifts?from=2027-04-03&to=2027-04-05", night).status() == 200
    expect upload_counts(boss, Day("2027-02-27"), [("23:00", 0), ("23:30", 0)]).status() == 200
    expect book(ann, "forms", "2027-04-03T23:00").status() == 201
    move_clock(33 * day + 18h)  // It's 23:00 again, an hour after Ann's call.
    later = night.replace("03T23:00", "03T23:30")
    shifts = log_in("boss").put("/shifts?from=2027-04-03&to=2027-04-05", later)
    expect shifts.int_at("moves.size") == 0
    expect log_in("ann").get("/appointments").text_at("appointments.0.status") == "past"
    expect book(log_in("bo"), "forms", "2027-04-03T23:30").text_at("error") == "too_late"
  })
}

// ## A new time zone

test "a new time zone is refused while it would pass over a callback" with scenarios {
  with_server(() => {
    (boss, ann) = (open_office(), sign_up("ann"))
    expect book(ann, "payment", tuesday.at("10:30")).status() == 201
    wait(day)  // It's now 09:00 in UTC, and 11:00 in Athens.
    refusal = set_policy(boss, "Europe/Athens", 80)
    expect ann.get("/appointments").text_at("appointments.0.status") == "booked"
    expect refusal.status() == 409

    wait(2h)
    expect set_policy(boss, "Europe/Athens", 80).status() == 200
  })
}

test "a new time zone moves the callbacks in the hour that its clocks skip" with scenarios {
  with_server(() => {
    (boss, ann, bo) = (open_office(), sign_up("ann"), sign_up("bo"))
    open_spring_night(boss)
    expect book(ann, "forms", spring_night.at("02:00")).status() == 201
    expect set_policy(boss, "America/New_York", 80).status() == 200
    expect first_start(ann) == "2027-03-14T03:00"
    expect book(bo, "forms", spring_night.at("02:30")).text_at("error") == "not_open"
  })
}

test "a new time zone that brings a half hour back mends its callbacks" with scenarios {
  with_server(() => {
    (boss, ann) = (open_office(), sign_up("ann"))
    expect book(ann, "payment", tuesday.at("10:00")).status() == 201
    wait(26h)
    expect upload_shifts(boss, tuesday, [("bea", "10:00", "11:00")]).int_at("moves.size") == 0
    expect set_policy(boss, "America/New_York", 80).int_at("waiting") == 1
  })
}

test "a new time zone that brings a half hour back doesn't repeat a call in it" with scenarios {
  with_server(() => {
    office = open_monday()
    Monday { boss, ann, cat, .. } = office
    wait(7h)
    expect office.record("ann", "10:00", "no_answer").status() == 204
    expect office.record("cat", "10:30", "reached").status() == 204

    // It's 06:10 in Honolulu.
    expect moves_in(set_policy(boss, "Pacific/Honolulu", 80))
      == ["payment from 10:00 to 10:30, 30 minutes later"]
    expect refusal(reschedule(ann, "payment", monday.at("10:00"))) == "409 too_late"
    expect appointments_of(cat) == ["payment done at 10:30"]
    expect refusal(book(cat, "payment", monday.at("10:30"))) == "409 too_late"
    expect book(cat, "payment", monday.at("10:00")).status() == 201
  })
}
