// What a change's report says about the line's shortfall.
import server/scenarios { wait }
import ../main { with_server }
import ./days { Day, last_monday, last_tuesday, monday, tuesday }
import ./offices { Monday, open_monday, open_office }
import ./replies { appointments_of, half_hours_in, moves_in }
import ./requests { book, report_sick, set_policy, sign_up, upload_counts, upload_shifts }

test "each row of a report has the shortfall that the plan gives afterward" with scenarios {
  with_server(() => {
    (boss, ann) = (open_office(), sign_up("ann"))

    // These need two agents.
    expect upload_counts(boss, last_tuesday, [("10:00", 4)]).status() == 200
    expect book(ann, "forms", tuesday.at("10:00")).status() == 201
    for (agent, shortfall) in [("cy", 0), ("bea", 1), ("al", 2)] {
      report = report_sick(boss, agent, tuesday.between("10:00", "10:30"))
      expect report.text_at("half_hours.0.start") == "2027-03-02T10:00"
      expect report.int_at("half_hours.0.shortfall") == shortfall
      plan = boss.get("/plan?{tuesday.between("10:00", "10:30")}")
      expect plan.int_at("half_hours.0.shortfall") == shortfall
    }
  })
}

test "an upload reports the half hours with a callback that it leaves short, and moves nobody"
    with scenarios {
  with_server(() => {
    Monday { boss, bob, .. } = open_monday()
    counts = [("10:00", 1), ("10:30", 1), ("14:00", 100)]
    report = upload_counts(boss, last_monday, counts)
    expect moves_in(report) == [] and half_hours_in(report) == ["10:00 needs 1, lacks 1"]
    expect half_hours_in(upload_counts(boss, last_monday, counts)) == []

    rebalanced = boss.post("/rebalance?{monday.between("10:00", "11:00")}", "")
    expect moves_in(rebalanced) == ["address from 10:00 to 11:00, 60 minutes later"]
    expect half_hours_in(rebalanced) == ["10:00 needs 1, lacks 0", "11:00 needs 0, lacks 0"]
    expect appointments_of(bob) == ["address booked at 11:00, was 10:00, 1 move"]
  })
}

test "a stricter target reports the half hours that it leaves short, and moves nobody"
    with scenarios {
  with_server(() => {
    Monday { boss, cat, .. } = open_monday()
    expect half_hours_in(upload_counts(boss, last_monday, [("10:30", 1)])) == []
    report = set_policy(boss, "UTC", 95)
    expect moves_in(report) == [] and half_hours_in(report) == ["10:30 needs 2, lacks 1"]
    expect appointments_of(cat) == ["payment booked at 10:30"]
  })
}

test "deleting a quiet week reports what it leaves short, from the running half hour to years ahead"
    with scenarios {
  with_server(() => {
    Monday { boss, bob, .. } = open_monday()
    years_ahead = Day("2037-03-02")
    expect upload_shifts(boss, years_ahead, [("al", "10:00", "10:30")]).status() == 200
    expect book(bob, "payment", years_ahead.at("10:00")).status() == 201
    expect half_hours_in(upload_counts(boss, Day("2027-02-15"), [("10:30", 4)])) == []
    expect half_hours_in(upload_counts(boss, Day("2027-02-15"), [("10:00", 4)]))
      == ["10:00 needs 1, lacks 1", "2037-03-02T10:00 needs 1, lacks 1"]

    wait(90m)  // It's 10:40, so 10:00 is over.
    report = boss.delete("/call-counts?{last_monday.whole()}")
    expect moves_in(report) == []
      and half_hours_in(report) == ["10:30 needs 2, lacks 1", "2037-03-02T10:00 needs 2, lacks 2"]

    // A shortfall that shrinks isn't news.
    expect half_hours_in(upload_counts(boss, last_monday, [("10:00", 0)])) == []
  })
}
