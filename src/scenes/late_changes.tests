// An agent is lost once a callback's half hour has begun, or is over.
import tasks
import server/scenarios { day, wait }
import ../main { with_server }
import ./days { monday }
import ./offices { Monday, open_monday }
import ./replies { all_callbacks, appointments_of, half_hours_in, moves_in, rows }
import ./requests { book, learn_both, report_sick, set_skills, upload_shifts, working }

// ## Handing over in the running half hour

// Bea knows payment too, and has no callback. It's `later` than 09:10 when this returns.
fn open_with_bea_spare(later: Duration) -> Monday {
  office = open_monday()
  expect office.bob.delete("/appointments/address").status() == 204
  learn_both(office.boss, "bea")
  wait(later)
  office
}

test "at 10:14 a spare colleague takes over a 10:00 callback" with scenarios {
  with_server(() => {
    boss = open_with_bea_spare(64m).boss
    expect moves_in(report_sick(boss, "al", monday.between("10:00", "10:30"))) == []
    expect all_callbacks(boss) == ["10:00 bea ann payment", "10:30 al cat payment"]
  })
}

test "from 10:15 a 10:00 callback is moved, once, though a colleague is spare" with scenarios {
  later = each(65m, 79m + 35s)
  with_server(() => {
    Monday { boss, ann, cat, .. } = open_with_bea_spare(later)
    expect moves_in(report_sick(boss, "al", monday.between("10:00", "10:30")))
      == ["payment from 10:00 to 11:30, 90 minutes later"]
    wait(90m - later)
    expect moves_in(report_sick(boss, "al", monday.between("10:00", "10:30"))) == []
    expect [ann, cat].flat_map(appointments_of)
      == ["payment booked at 11:30, was 10:00, 1 move", "payment booked at 10:30"]
  })
}

test "losing a skill at 10:20 moves the running callback, and hands over a later one"
    with scenarios {
  with_server(() => {
    Monday { boss, ann, cat, .. } = open_with_bea_spare(70m)
    set_skills(boss, "al", [])
    expect all_callbacks(boss) == ["10:30 bea cat payment", "11:30 bea ann payment"]
    expect [ann, cat].flat_map(appointments_of)
      == ["payment booked at 11:30, was 10:00, 1 move", "payment booked at 10:30"]
  })
}

test "losing a shift at 10:20 moves the running callback, and hands over a later one"
    with scenarios {
  with_server(() => {
    boss = open_with_bea_spare(0s).boss
    learn_both(boss, "al")
    wait(70m)
    report = upload_shifts(boss, monday, [("bea", "09:00", "17:00")])
    expect rows(report, "moves", "name from to") == ["ann 10:00 11:30"]
    expect all_callbacks(boss) == ["10:30 bea cat payment", "11:30 bea ann payment"]
  })
}

// ## Late sick calls

test "a late sick call moves that agent's callbacks, and only once" with scenarios {
  with_server(() => {
    Monday { boss, ann, bob, .. } = open_monday()
    wait(2h)
    report = report_sick(boss, "al", monday.between("10:00", "11:00"))
    expect moves_in(report) == [
      "payment from 10:00 to 12:30, 150 minutes later",
      "payment from 10:30 to 13:00, 150 minutes later",
    ]
    expect half_hours_in(report) == ["12:30 needs 0, lacks 0", "13:00 needs 0, lacks 0"]
    expect moves_in(report_sick(boss, "al", monday.between("10:00", "11:00"))) == []
    expect appointments_of(ann) == ["payment booked at 12:30, was 10:00, 1 move"]
    expect appointments_of(bob) == ["address past at 10:00"]
  })
}

test "missed callbacks wait if there's no opening, and get times when the sick call is withdrawn"
    with scenarios {
  with_server(() => {
    Monday { boss, ann, cat, .. } = open_monday()
    wait(2h)
    report = report_sick(boss, "al", monday.between("10:00", "17:00"))
    expect moves_in(report) == ["payment from 10:00, waiting", "payment from 10:30, waiting"]
    expect report.int_at("waiting") == 2
    again = book(ann, "payment", monday.at("15:00"))
    expect again.status() == 409 and again.text_at("error") == "already_booked"

    expect boss.delete("/absences/al?{monday.between("10:00", "17:00")}").status() == 200
    expect appointments_of(ann) == ["payment booked at 12:30, was 10:00, 1 move"]
    expect appointments_of(cat) == ["payment booked at 13:00, was 10:30, 1 move"]
  })
}

test "a late sick call moves nothing for someone who has booked again, deleted the call or left"
    with scenarios {
  with_server(() => {
    Monday { boss, ann, bob, cat, .. } = open_monday()
    wait(115m)
    expect book(ann, "payment", monday.at("15:00")).status() == 201
    expect cat.delete("/appointments/payment").status() == 204
    wait(5m)
    expect moves_in(report_sick(boss, "al", monday.between("10:00", "11:00"))) == []
    expect appointments_of(ann) == ["payment booked at 15:00"] and appointments_of(cat) == []

    // This sick call comes before the background task has removed Bob's appointment.
    expect bob.call("DELETE", "/me", `{"password":"bob password"}`).status() == 204
    expect moves_in(report_sick(boss, "bea", monday.between("10:00", "11:00"))) == []
  })
}

test "a sick call reaches back to the start of yesterday" with scenarios {
  // These are Tuesday at 23:50, and Wednesday at 00:10.
  (later, anns, cats) = each(
    (day + 14h + 40m, "payment waiting, was 10:00, 1 move", "payment waiting, was 10:30, 1 move"),
    (day + 15h, "payment past at 10:00", "payment past at 10:30"),
  )

  with_server(() => {
    Monday { boss, ann, cat, .. } = open_monday()
    wait(later)
    expect report_sick(boss, "al", monday.between("10:00", "11:00")).status() == 200
    expect appointments_of(ann) == [anns] and appointments_of(cat) == [cats]
  })
}

test "new shifts, skills and a rebalance move nothing that's over, but a sick call still does"
    with scenarios {
  with_server(() => {
    Monday { boss, ann, cat, .. } = open_monday()
    wait(2h)
    expect moves_in(upload_shifts(boss, monday, working(["bea"], "09:00", "17:00"))) == []
    expect moves_in(boss.post("/agents", `{"agents":[{"agent":"al","skills":[]}]}`)) == []
    expect moves_in(boss.post("/rebalance?{monday.whole()}", "")) == []
    expect appointments_of(ann) == ["payment past at 10:00"]
    expect appointments_of(cat) == ["payment past at 10:30"]

    expect moves_in(report_sick(boss, "al", monday.between("10:30", "11:00")))
      == ["payment from 10:30, waiting"]
  })
}

test "late sick calls that race with a new booking move each callback at most once" with scenarios {
  with_server(() => {
    Monday { boss, ann, cat, .. } = open_monday()
    wait(2h)
    replies = simulate(only: [], () => tasks.map_index(3, i => {
      if i == 0 { return book(ann, "payment", monday.at("15:00")) }
      report_sick(boss, "al", monday.between("10:00", "11:00"))
    }))

    reported = moves_in(replies[1]) + moves_in(replies[2])
    if replies[0].status() == 201 {
      expect reported == ["payment from 10:30 to 12:30, 120 minutes later"]
      expect appointments_of(ann) == ["payment booked at 15:00"]
    } else {
      expect replies[0].text_at("error") == "already_booked"
      expect reported == [
        "payment from 10:00 to 12:30, 150 minutes later",
        "payment from 10:30 to 13:00, 150 minutes later",
      ]
    }

    expect cat.get("/appointments").int_at("appointments.0.times_moved") == 1
  })
}
