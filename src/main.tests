// These tests run the real server on a simulated network, disk and clock. Each starts on Monday
// 2027-03-01, just after 09:00 UTC.
import tasks
import server/access_test { Customer }
import server/request_search
import server/scenarios { Reply, TestClient, wait }
import server/two_worlds
import ./scenes/days { last_monday, last_tuesday, monday, tuesday }
import ./scenes/offices { Monday, open_monday, open_office, three_agents }
import ./scenes/replies {
  all_callbacks, appointments_of, half_hours_in, own_callbacks, refusal, rows,
}
import ./scenes/requests {
  book, change_subject, learn_both, link, log_in, post_outcome, report_sick, reschedule, set_policy,
  set_skills, sign_up, upload_counts, upload_shifts, working,
}

pub fn with_server(scene: fn()) {
  scenarios.run(main, settings: ["ADMIN_NAME=boss", "ADMIN_PASSWORD=boss password"], scene)
}

// ## Changing a subject

// This is `open_monday`, with a third subject that nobody knows.
fn open_with_tax() -> Monday {
  office = open_monday()
  expect office.boss.put("/subjects/tax", `{"title":"Tax","urgency":1}`).status() == 204
  office
}

test "an appointment keeps its time under a new subject, and the old one is free" with scenarios {
  with_server(() => {
    Monday { boss, alan, cat, .. } = open_with_tax()
    changed = change_subject(cat, "payment", "address")
    expect changed.status() == 200
    expect changed.body
      == `{"subject":"address","status":"booked","start":"2027-03-01T10:30","phone":"555 0100",`
        + `"moved_from":null,"times_moved":0,"unanswered":0}`
    expect cat.get("/appointments").json_at("appointments") == "[{changed.body}]"
    expect all_callbacks(boss)
      == ["10:00 al ann payment", "10:00 bea bob address", "10:30 bea cat address"]
    expect own_callbacks(alan) == ["10:00 ann"]
    expect book(cat, "payment", monday.at("15:00")).status() == 201
  })
}

test "a new subject needs an agent who knows it, and no more room" with scenarios {
  with_server(() => {
    Monday { boss, ann, .. } = open_with_tax()
    expect refusal(change_subject(ann, "payment", "address")) == "409 not_open"
    expect appointments_of(ann) == ["payment booked at 10:00"]
    learn_both(boss, "al")
    expect change_subject(ann, "payment", "address").status() == 200
    expect appointments_of(ann) == ["address booked at 10:00"]
  })
}

test "agents swap callbacks to make a new subject work" with scenarios {
  with_server(() => {
    Monday { boss, ann, bob, .. } = open_with_tax()
    learn_both(boss, "al")
    set_skills(boss, "bea", ["address", "tax"])
    expect change_subject(ann, "payment", "tax").status() == 200
    expect all_callbacks(boss)
      == ["10:00 al bob address", "10:00 bea ann tax", "10:30 al cat payment"]
    expect [ann, bob].flat_map(appointments_of)
      == ["tax booked at 10:00", "address booked at 10:00"]
  })
}

test "a change needs a known subject, an appointment, and a half hour that hasn't begun"
    with scenarios {
  with_server(() => {
    Monday { boss, ann, bob, cat, .. } = open_with_tax()
    callbacks = all_callbacks(boss)
    for claimant in [cat, bob] {
      expect refusal(change_subject(claimant, "payment", "pensions")) == "404 unknown_subject"
    }

    expect change_subject(cat, "payment", "payment").status() == 200
    for subject in ["tax", "payment"] {
      expect refusal(change_subject(bob, "payment", subject)) == "404 no_appointment"
    }

    wait(90m)
    for subject in ["address", "tax"] {
      expect refusal(change_subject(cat, "payment", subject)) == "409 too_late"
    }

    expect change_subject(cat, "payment", "payment").status() == 200
    expect refusal(change_subject(ann, "payment", "address")) == "404 no_appointment"
    expect all_callbacks(boss) == callbacks
  })
}

test "an unanswered call still counts under a new subject, and its outcome keeps the old one"
    with scenarios {
  with_server(() => {
    office = open_with_tax()
    Monday { boss, ann, .. } = office
    wait(1h)
    expect office.record("ann", "10:00", "no_answer").status() == 204
    expect change_subject(ann, "payment", "address").status() == 200
    expect appointments_of(ann) == ["address booked at 11:30, was 10:00, 1 unanswered"]

    wait(85m)
    second = post_outcome(boss, office.ids["ann"], "address", monday.at("11:30"), "no_answer")
    expect second.status() == 204
    expect appointments_of(ann) == ["address missed at 11:30, was 10:00, 2 unanswered"]
    expect office.outcomes()
      == ["10:00 al ann payment no_answer", "11:30 bea ann address no_answer"]
    expect refusal(change_subject(ann, "address", "payment")) == "404 no_appointment"
  })
}

test "a waiting appointment takes an opening for its new subject" with scenarios {
  with_server(() => {
    Monday { boss, ann, cat, .. } = open_with_tax()
    expect report_sick(boss, "al", monday.between("09:30", "17:00")).int_at("waiting") == 2
    changed = change_subject(ann, "payment", "address")
    expect ann.get("/appointments").json_at("appointments") == "[{changed.body}]"
    expect [ann, cat].flat_map(appointments_of)
      == ["address booked at 10:30, was 10:00, 1 move", "payment waiting, was 10:30, 1 move"]
  })
}

test "someone who waits gets the agent whom a change of subject frees" with scenarios {
  with_server(() => {
    Monday { boss, alan, ann, cat, .. } = open_with_tax()
    expect report_sick(boss, "al", monday.between("11:00", "17:00")).int_at("waiting") == 0
    expect report_sick(boss, "al", monday.between("10:00", "10:30")).int_at("waiting") == 1
    expect change_subject(cat, "payment", "address").status() == 200
    expect [ann, cat].flat_map(appointments_of)
      == ["payment booked at 10:30, was 10:00, 1 move", "address booked at 10:30"]
    expect own_callbacks(alan) == ["10:30 ann"]
  })
}

test "a change of subject keeps the place in the order of booking" with scenarios {
  with_server(() => {
    Monday { boss, ann, bob, .. } = open_with_tax()
    learn_both(boss, "al")
    expect change_subject(ann, "payment", "address").status() == 200
    expect report_sick(boss, "al", monday.between("10:00", "10:30")).status() == 200
    expect [ann, bob].flat_map(appointments_of)
      == ["address booked at 10:00", "address booked at 10:30, was 10:00, 1 move"]
  })
}

test "an appointment has the urgency of its new subject" with scenarios {
  with_server(() => {
    Monday { boss, ann, bob, .. } = open_with_tax()
    for agent in ["al", "bea"] { learn_both(boss, agent) }

    expect change_subject(ann, "payment", "address").status() == 200
    expect change_subject(bob, "address", "payment").status() == 200
    expect report_sick(boss, "al", monday.between("10:00", "10:30")).status() == 200
    expect [ann, bob].flat_map(appointments_of)
      == ["address booked at 10:30, was 10:00, 1 move", "payment booked at 10:00"]
  })
}

test "a change never replaces an appointment that's booked or waiting" with scenarios {
  with_server(() => {
    Monday { boss, ann, .. } = open_with_tax()
    expect book(ann, "address", monday.at("15:00")).status() == 201
    for (from, to) in [("payment", "address"), ("address", "payment")] {
      expect refusal(change_subject(ann, from, to)) == "409 already_booked"
    }

    expect report_sick(boss, "al", monday.between("09:30", "17:00")).status() == 200
    for (from, to) in [("payment", "address"), ("address", "payment")] {
      expect refusal(change_subject(ann, from, to)) == "409 already_booked"
    }

    expect appointments_of(ann) == ["address booked at 15:00", "payment waiting, was 10:00, 1 move"]
  })
}

test "it replaces one that's past, done or missed, and keeps its own counts" with scenarios {
  outcomes = each("", "reached", "no_answer no_answer").words().list()
  with_server(() => {
    office = open_with_tax()
    Monday { boss, ann, .. } = office
    expect book(ann, "address", monday.at("15:00")).status() == 201
    expect report_sick(boss, "bea", monday.between("15:00", "15:30")).int_at("moves.size") == 1
    wait(1h)
    for nth, start in ["10:00", "11:30"] {
      if outcomes.get(nth) is some(outcome) {
        expect office.record("ann", start, outcome).status() == 204
      }

      wait(90m)
    }

    recorded = office.outcomes()
    expect change_subject(ann, "address", "payment").status() == 200
    expect appointments_of(ann) == ["payment booked at 15:30, was 15:00, 1 move"]
    expect office.outcomes() == recorded
  })
}

test "a subject can be changed where the line is short, or has no forecast" with scenarios {
  with_server(() => {
    Monday { boss, cat, .. } = open_with_tax()
    expect half_hours_in(upload_counts(boss, last_monday, [("10:30", 4)]))
      == ["10:30 needs 2, lacks 1"]
    expect change_subject(cat, "payment", "address").status() == 200
    expect boss.get("/plan?{monday.between("10:30", "11:00")}").int_at("half_hours.0.shortfall")
      == 1
    expect boss.delete("/call-counts?{last_monday.whole()}").status() == 200
    expect change_subject(cat, "address", "payment").status() == 200
    expect appointments_of(cat) == ["payment booked at 10:30"]
  })
}

test "a waiting one can be changed after the time that it lost, and with no opening"
    with scenarios {
  with_server(() => {
    Monday { boss, ann, .. } = open_with_tax()
    expect report_sick(boss, "al", monday.between("09:30", "17:00")).status() == 200
    wait(2h)
    expect change_subject(ann, "payment", "tax").text_at("status") == "waiting"
    expect rows(boss.get("/waiting"), "waiting", "name subject") == ["ann tax", "cat payment"]
    set_skills(boss, "bea", ["address", "tax"])
    expect appointments_of(ann) == ["tax booked at 12:30, was 10:00, 1 move"]
  })
}

test "a new subject doesn't repeat a call in a half hour that a time zone brought back"
    with scenarios {
  with_server(() => {
    office = open_with_tax()
    Monday { boss, cat, .. } = office
    wait(7h)
    expect office.record("cat", "10:30", "reached").status() == 204
    expect set_policy(boss, "Pacific/Honolulu", 80).status() == 200  // It's 06:10 there.
    expect book(cat, "address", monday.at("10:30")).status() == 201
    expect refusal(change_subject(cat, "address", "payment")) == "409 too_late"
  })
}

test "each change of subject is one of a claimant's tries, even if it's refused" with scenarios {
  with_server(() => {
    (_, eve) = (open_office(), sign_up("eve"))
    expect book(eve, "forms", tuesday.at("10:00")).status() == 201
    for nth in 0..199 {
      (subject, status) = [("forms", 200), ("pensions", 404)][nth % 2]
      expect change_subject(eve, "forms", subject).status() == status
    }

    expect change_subject(eve, "forms", "payment").status() == 429
    expect reschedule(eve, "forms", tuesday.at("10:30")).status() == 429
  })
}

test "of two changes that race for one agent, one is refused" with scenarios {
  with_server(() => {
    (boss, ann, bo) = (open_office(), sign_up("ann"), sign_up("bo"))
    for claimant in [ann, bo] {
      expect book(claimant, "forms", tuesday.at("10:00")).status() == 201
    }

    replies = simulate(only: [], () => {
      tasks.map_index(2, i => change_subject([ann, bo][i], "forms", "payment"))
    })

    expect replies.filter(reply => reply.status() != 200).map(refusal) == ["409 not_open"]
    callbacks = boss.get("/callbacks?{tuesday.between("10:00", "10:30")}")
    expect rows(callbacks, "callbacks", "agent subject").sorted() == ["al payment", "bea forms"]
  })
}

test "a change that races with a booking of its new subject loses neither" with scenarios {
  with_server(() => {
    cat = open_with_tax().cat
    statuses = simulate(only: [], () => tasks.map_index(2, i => {
      if i == 0 { return change_subject(cat, "payment", "address").status() }
      book(cat, "address", monday.at("15:00")).status()
    }))

    if statuses == [200, 409] {
      expect appointments_of(cat) == ["address booked at 10:30"]
    } else {
      expect statuses == [409, 201]
      expect appointments_of(cat) == ["address booked at 15:00", "payment booked at 10:30"]
    }
  })
}

test "whatever fails, a change of subject is saved whole, and a retry with its key gets 200"
    with scenarios {
  with_server(() => {
    Monday { boss, ann, cat, .. } = open_with_tax()
    expect report_sick(boss, "al", monday.between("11:00", "17:00")).status() == 200
    expect report_sick(boss, "al", monday.between("10:00", "10:30")).status() == 200
    unchanged = [ann, cat].flat_map(appointments_of)
    changed: List<Text> = ["payment booked at 10:30, was 10:00, 1 move", "address booked at 10:30"]
    keyed = cat.with_header("idempotency-key", "wrong-subject")
    reply = simulate(() => change_subject(keyed, "payment", "address"))
    saved = [ann, cat].flat_map(appointments_of)
    expect saved == changed or (saved == unchanged and reply.end is not :status(200))

    expect change_subject(keyed, "payment", "address").status() == 200
    expect [ann, cat].flat_map(appointments_of) == changed
  })
}

// ## Privacy

// Bo has a callback of his own, so that he can try every route.
fn with_outsider() -> TestClient {
  bo = sign_up("bo")
  expect book(bo, "forms", tuesday.at("10:30")).status() == 201
  bo
}

const all_openings: List<Text> = [
  "/subjects/forms/openings?from=2027-03-02&to=2027-03-03",
  "/subjects/payment/openings?from=2027-03-02&to=2027-03-03",
]

test "Bo can see that a time is taken, but not who has it or their number" with scenarios {
  set_time_limit(5m)
  two_worlds.run(with_server, worlds => {
    (_, ann, col, bo) = (open_office(), sign_up("ann"), sign_up("col"), with_outsider())
    cols_form = `{"subject":"payment","start":"2027-03-02T10:00","phone":"555 0199"}`
    _ = worlds.secretly_either(
      owner: ann,
      outsiders: [bo],
      () => book(ann, "payment", tuesday.at("10:00")),
      () => col.post("/appointments", cols_form),
    )

    expect book(bo, "payment", tuesday.at("10:00")).text_at("error") == "not_open"
    expect reschedule(bo, "payment", tuesday.at("10:00")).text_at("error") == "no_appointment"
    expect reschedule(bo, "forms", tuesday.at("10:00")).status() == 200
    expect change_subject(bo, "forms", "payment").text_at("error") == "not_open"
    worlds.also_get(all_openings)
  })
}

test "Bo can't tell that Ann has been moved and is waiting" with scenarios {
  set_time_limit(5m)
  two_worlds.run(with_server, worlds => {
    (boss, ann, bo) = (open_office(), sign_up("ann"), with_outsider())
    _ = worlds.secretly(
      owner: ann,
      outsiders: [bo],
      () => book(ann, "payment", tuesday.at("10:00")),
    )
    expect report_sick(boss, "al", tuesday.between("10:00", "11:00")).status() == 200
    expect book(bo, "payment", tuesday.at("10:00")).text_at("error") == "not_open"
    worlds.also_get(all_openings)
  })
}

// ## Every route

// Four people have calls by 10:00. Three get an outcome each, and one is left for the searches.
// This isn't in a customer's set-up, since closing an account needs a session under ten minutes
// old.
fn with_calls_running(scene: fn()) {
  with_server(() => {
    boss = open_office()
    expect boss.put("/subjects/address", `{"title":"Address","urgency":1}`).status() == 204
    expect upload_shifts(boss, monday, working(["al", "bea"], "09:00", "17:00")).status() == 200
    expect upload_counts(boss, last_monday, [("09:30", 0), ("10:00", 0), ("16:00", 0)]).status()
      == 200
    for (name, start) in [("dot", "09:30"), ("flo", "09:30"), ("gus", "10:00"), ("hal", "10:00")] {
      expect book(sign_up(name), "forms", monday.at(start)).status() == 201
    }

    wait(1h)
    listed = boss.get("/callbacks?{monday.whole()}")
    for row, outcome in ["reached", "no_answer", "not_made"] {
      post_for_row(boss, listed, "callbacks.{row}", outcome)
    }

    scene()
  })
}

fn post_for_row(boss: TestClient, list: Reply, row: Str, outcome: Str) {
  (claimant, start) = (list.text_at("{row}.claimant"), list.text_at("{row}.start"))
  expect post_outcome(boss, claimant, "forms", start, outcome).status() == 204
}

fn set_up_customer(name: Str) -> Customer {
  // All who know forms know address too, so that any callback can be changed from one to the other.
  boss = open_office(three_agents.replace(`"forms"`, `"forms","address"`))
  (claimant, spare) = (sign_up(name), log_in(name))
  expect set_policy(boss, "UTC", 80).status() == 200
  expect boss.put("/supervisors/{name}", "").status() == 204
  expect boss.delete("/supervisors/{name}").status() == 204

  // The first books later, so that the second's set-up doesn't move their appointment.
  (start, end) = if name == access_test.names[0] { ("10:30", "11:00") } else { ("10:00", "10:30") }
  expect book(claimant, "forms", tuesday.at(start)).status() == 201
  for (from, to) in [("forms", "address"), ("address", "forms")] {
    expect change_subject(claimant, from, to).status() == 200
  }

  // The searches copy these, which pass through a sick call and a shortfall.
  expect report_sick(boss, "al", tuesday.between(start, end)).status() == 200
  expect boss.delete("/absences/al?{tuesday.between(start, end)}").status() == 200
  expect upload_counts(boss, last_tuesday, [(start, 10)]).status() == 200
  expect boss.post("/rebalance?{tuesday.between(start, end)}", "").status() == 200
  expect upload_counts(boss, last_tuesday, [(start, 1)]).status() == 200

  // The admin is Al too, so that the agents' routes have a caller.
  expect link(boss, "al", "boss").status() == 204
  rung = boss.get("/outcomes?{monday.whole()}")
  for row in 0..3 {
    post_for_row(boss, rung, "outcomes.{row}", rung.text_at("outcomes.{row}.outcome"))
  }

  Customer {
    people: [claimant],
    staff: [boss],
    staff_only: [
      "PUT /subjects/:subject",
      "/supervisors/*",
      "/accounts/*",
      "/policy",
      "/call-counts",
      "/forecast",
      "/agents",
      "/shifts",
      "/plan",
      "/callbacks",
      "/absences/*",
      "/rebalance",
      "/waiting",
      "/agent-accounts/*",
      "/my-callbacks",
      "/outcomes",
    ],
    leavers: [(spare, spare.new_request("POST", "/logout", ""))],
  }
}

test "each route keeps claimants apart" with scenarios {
  set_time_limit(5m)

  // A half hour looks like an id to this test, but it isn't one claimant's.
  access_test.run(with_calls_running, set_up_customer, [
    :shared_input("PATCH /appointments/:subject", "start"),
  ])
}

test "no sequence of requests breaks a rule" (seed: request_search.Seed) with scenarios {
  set_time_limit(120s)
  request_search.run(with_calls_running, seed, set_up_customer)
}
