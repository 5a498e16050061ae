// What supervisors upload, and the forecast and plan that follow from it.
import server/scenarios { kill, start }
import ../main { with_server }
import ./days { Day, last_tuesday, monday, tuesday }
import ./offices { all_until, open_office, three_agents }
import ./requests { log_in, set_policy, sign_up, upload_counts, upload_shifts }

test "a supervisor's subjects are listed for claimants, and survive a crash" with scenarios {
  with_server(() => {
    (boss, ann) = (log_in("boss"), sign_up("ann"))
    payment = `{"title":"A missing payment","urgency":5}`
    expect ann.put("/subjects/payment", payment).status() == 403
    expect boss.put("/subjects/payment", payment).status() == 204
    expect boss.put("/subjects/forms", `{"title":"Forms","urgency":6}`).status() == 400

    kill()
    start([])
    expect ann.get("/subjects").json_at("subjects")
      == `[{"subject":"payment","title":"A missing payment","urgency":5}]`
  })
}

// ## Counts and the target

test "a half hour is forecast from the latest eight weeks at the same weekday and time"
    with scenarios {
  with_server(() => {
    boss = log_in("boss")
    expect upload_counts(boss, Day("2026-12-29"), [("10:00", 900)]).status() == 200
    for date in ["01-05", "01-12", "01-19", "01-26", "02-02", "02-09", "02-16", "02-23"] {
      expect upload_counts(boss, Day("2027-{date}"), [("10:00", 100)]).status() == 200
    }

    expect upload_counts(boss, Day("2027-02-24"), [("10:00", 900)]).status() == 200
    expect boss.get("/forecast?{tuesday.whole()}").json_at("half_hours")
      == `[{"start":"2027-03-02T10:00","calls":100,"handle_seconds":180,"need":14}]`

    // Without February, the busy week in December is one of five, and weighs a fifteenth.
    expect boss.delete("/call-counts?from=2027-02-01&to=2027-03-01").status() == 200
    expect boss.get("/forecast?{tuesday.between("10:00", "10:30")}").json_at("half_hours.0.calls")
      == "153.3"
  })
}

test "a stricter target raises the need" with scenarios {
  with_server(() => {
    boss = log_in("boss")
    expect upload_counts(boss, last_tuesday, [("10:00", 100)]).status() == 200
    expect set_policy(boss, "UTC", 100).status() == 400
    expect set_policy(boss, "Mars/Olympus", 90).status() == 400
    expect set_policy(boss, "UTC", 90).status() == 200
    expect boss.get("/policy").int_at("answer_percent") == 90
    expect boss.get("/forecast?{tuesday.between("10:00", "10:30")}").int_at("half_hours.0.need")
      == 15
  })
}

test "a count has to be whole, single, and for a half hour that's over at the office"
    with scenarios {
  with_server(() => {
    boss = log_in("boss")
    count = `{"start":"2027-02-23T10:00","calls":5,"handle_seconds":60}`
    for counts in [count.replace(":60", ":0"), "{count},{count}"] {
      expect boss.post("/call-counts", "\{\"counts\":[{counts}]}").status() == 400
    }

    expect upload_counts(boss, monday, [("09:00", 5)]).text_at("error") == "not_over"
    expect set_policy(boss, "Europe/Berlin", 80).status() == 200
    expect upload_counts(boss, monday, [("09:30", 5)]).status() == 200
  })
}

// ## Agents and shifts

test "the plan opens what's left once the line's need is met" with scenarios {
  with_server(() => {
    boss = open_office()
    expect boss.get("/agents").body == three_agents

    // Shifts that overlap count once, and with no forecast nothing is opened.
    shifts = all_until("10:30") + [("al", "10:00", "11:00"), ("al", "11:30", "12:00")]
    expect upload_shifts(boss, tuesday, shifts).status() == 200
    plan = boss.get("/plan?{tuesday.between("09:00", "13:00")}")
    expect plan.int_at("half_hours.size") == 4
    for row, (on_duty, open, shortfall) in [(3, 2, 0), (1, 0, 0), (0, 0, 1), (1, 0, 0)] {
      expect plan.int_at("half_hours.{row}.on_duty") == on_duty
      expect plan.int_at("half_hours.{row}.open") == open
      expect plan.int_at("half_hours.{row}.shortfall") == shortfall
    }

    expect plan.json_at("half_hours.1.line")
      == `{"agents":1,"is_overloaded":false,"mean_wait_seconds":20,"percent_in_target":91}`
    expect plan.json_at("half_hours.2.line")
      == `{"agents":0,"is_overloaded":true,"mean_wait_seconds":null,"percent_in_target":0}`
    expect plan.json_at("half_hours.3.need") == "null"
  })
}

test "an upload with an unknown name or a stray shift is refused whole" with scenarios {
  with_server(() => {
    boss = open_office()
    (agents, plan) =
      (boss.get("/agents").body, boss.get("/plan?{tuesday.between("10:00", "12:00")}").body)
    unknown_skill = `{"agents":[{"agent":"al","skills":[]},{"agent":"di","skills":["tax"]}]}`
    expect boss.post("/agents", unknown_skill).text_at("error") == "unknown_subject"
    expect boss.post("/agents", unknown_skill.replace("di", "al")).text_at("error") == "duplicate"
    expect upload_shifts(boss, tuesday, [("di", "10:00", "11:00")]).text_at("error")
      == "unknown_agent"
    expect upload_shifts(boss, tuesday, [("al", "11:00", "10:00")]).text_at("error") == "bad_shift"
    stray = `{"shifts":[{"agent":"al","from":"2027-03-02T10:00","to":"2027-03-02T12:00"}]}`
    expect boss.put("/shifts?{tuesday.between("10:00", "11:00")}", stray).text_at("error")
      == "bad_shift"
    expect boss.get("/agents").body == agents
    expect boss.get("/plan?{tuesday.between("10:00", "12:00")}").body == plan
  })
}
