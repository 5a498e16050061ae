// These tests run the real server on a simulated network, disk and clock. Each starts on Monday
// 2027-03-01, just after 09:00 UTC.
import server/access_test { Customer }
import server/request_search
import server/scenarios { Reply, TestClient, wait }
import server/two_worlds
import ./scenes/days { last_monday, last_tuesday, monday, tuesday }
import ./scenes/offices { open_office, three_agents }
import ./scenes/requests {
  book, change_subject, link, log_in, post_outcome, report_sick, reschedule, set_policy, sign_up,
  upload_counts, upload_shifts, working,
}

pub fn with_server(scene: fn()) {
  scenarios.run(main, settings: ["ADMIN_NAME=boss", "ADMIN_PASSWORD=boss password"], scene)
}

// ## Privacy

// Bo has a callback of his own, so that he can try every route.
fn with_outsider() -> TestClient {
  bo = sign_up("bo")
  expect book(bo, "forms", tuesday.at("10:30")).status() == 201
  bo
}

const all_openings: List<Text> = [
  "/subjects/forms/openings?from=2027-03-02&to=2027-03-03",
  "/subjects/payment/openings?from=2027-03-02&to=2027-03-03",
]

test "Bo can see that a time is taken, but not who has it or their number" with scenarios {
  set_time_limit(5m)
  two_worlds.run(with_server, worlds => {
    (_, ann, col, bo) = (open_office(), sign_up("ann"), sign_up("col"), with_outsider())
    cols_form = `{"subject":"payment","start":"2027-03-02T10:00","phone":"555 0199"}`
    _ = worlds.secretly_either(
      owner: ann,
      outsiders: [bo],
      () => book(ann, "payment", tuesday.at("10:00")),
      () => col.post("/appointments", cols_form),
    )

    expect book(bo, "payment", tuesday.at("10:00")).text_at("error") == "not_open"
    expect reschedule(bo, "payment", tuesday.at("10:00")).text_at("error") == "no_appointment"
    expect reschedule(bo, "forms", tuesday.at("10:00")).status() == 200
    expect change_subject(bo, "forms", "payment").text_at("error") == "not_open"
    worlds.also_get(all_openings)
  })
}

test "Bo can't tell that Ann has been moved and is waiting" with scenarios {
  set_time_limit(5m)
  two_worlds.run(with_server, worlds => {
    (boss, ann, bo) = (open_office(), sign_up("ann"), with_outsider())
    _ = worlds.secretly(
      owner: ann,
      outsiders: [bo],
      () => book(ann, "payment", tuesday.at("10:00")),
    )
    expect report_sick(boss, "al", tuesday.between("10:00", "11:00")).status() == 200
    expect book(bo, "payment", tuesday.at("10:00")).text_at("error") == "not_open"
    worlds.also_get(all_openings)
  })
}

// ## Every route

// Four people have calls by 10:00. Three get an outcome each, and one is left for the searches.
// This isn't in a customer's set-up, since closing an account needs a session under ten minutes
// old.
fn with_calls_running(scene: fn()) {
  with_server(() => {
    boss = open_office()
    expect boss.put("/subjects/address", `{"title":"Address","urgency":1}`).status() == 204
    expect upload_shifts(boss, monday, working(["al", "bea"], "09:00", "17:00")).status() == 200
    expect upload_counts(boss, last_monday, [("09:30", 0), ("10:00", 0), ("16:00", 0)]).status()
      == 200
    for (name, start) in [("dot", "09:30"), ("flo", "09:30"), ("gus", "10:00"), ("hal", "10:00")] {
      expect book(sign_up(name), "forms", monday.at(start)).status() == 201
    }

    wait(1h)
    listed = boss.get("/callbacks?{monday.whole()}")
    for row, outcome in ["reached", "no_answer", "not_made"] {
      post_for_row(boss, listed, "callbacks.{row}", outcome)
    }

    scene()
  })
}

fn post_for_row(boss: TestClient, list: Reply, row: Str, outcome: Str) {
  (claimant, start) = (list.text_at("{row}.claimant"), list.text_at("{row}.start"))
  expect post_outcome(boss, claimant, "forms", start, outcome).status() == 204
}

fn set_up_customer(name: Str) -> Customer {
  // All who know forms know address too, so that any callback can be changed from one to the other.
  boss = open_office(three_agents.replace(`"forms"`, `"forms","address"`))
  (claimant, spare) = (sign_up(name), log_in(name))
  expect set_policy(boss, "UTC", 80).status() == 200
  expect boss.put("/supervisors/{name}", "").status() == 204
  expect boss.delete("/supervisors/{name}").status() == 204

  // The first books later, so that the second's set-up doesn't move their appointment.
  (start, end) = if name == access_test.names[0] { ("10:30", "11:00") } else { ("10:00", "10:30") }
  expect book(claimant, "forms", tuesday.at(start)).status() == 201
  for (from, to) in [("forms", "address"), ("address", "forms")] {
    expect change_subject(claimant, from, to).status() == 200
  }

  // The searches copy these, which pass through a sick call and a shortfall.
  expect report_sick(boss, "al", tuesday.between(start, end)).status() == 200
  expect boss.delete("/absences/al?{tuesday.between(start, end)}").status() == 200
  expect upload_counts(boss, last_tuesday, [(start, 10)]).status() == 200
  expect boss.post("/rebalance?{tuesday.between(start, end)}", "").status() == 200
  expect upload_counts(boss, last_tuesday, [(start, 1)]).status() == 200

  // The admin is Al too, so that the agents' routes have a caller.
  expect link(boss, "al", "boss").status() == 204
  rung = boss.get("/outcomes?{monday.whole()}")
  for row in 0..3 {
    post_for_row(boss, rung, "outcomes.{row}", rung.text_at("outcomes.{row}.outcome"))
  }

  Customer {
    people: [claimant],
    staff: [boss],
    staff_only: [
      "PUT /subjects/:subject",
      "/supervisors/*",
      "/accounts/*",
      "/policy",
      "/call-counts",
      "/forecast",
      "/agents",
      "/shifts",
      "/plan",
      "/callbacks",
      "/absences/*",
      "/rebalance",
      "/waiting",
      "/agent-accounts/*",
      "/my-callbacks",
      "/outcomes",
    ],
    leavers: [(spare, spare.new_request("POST", "/logout", ""))],
  }
}

test "each route keeps claimants apart" with scenarios {
  set_time_limit(5m)

  // A half hour looks like an id to this test, but it isn't one claimant's.
  access_test.run(with_calls_running, set_up_customer, [
    :shared_input("PATCH /appointments/:subject", "start"),
  ])
}

test "no sequence of requests breaks a rule" (seed: request_search.Seed) with scenarios {
  set_time_limit(120s)
  request_search.run(with_calls_running, seed, set_up_customer)
}
