// These tests find the routes by themselves, so they cover a new one too.
import server/access_test { Customer }
import server/request_search
import server/scenarios { Reply, TestClient, wait }
import ../main { with_server }
import ./days { last_monday, last_tuesday, monday, tuesday }
import ./offices { open_office, three_agents }
import ./requests {
  book, change_subject, link, log_in, post_outcome, report_sick, set_policy, sign_up, upload_counts,
  upload_shifts, working,
}

// Four people have calls by 10:00. Three get an outcome each, and one is left for the searches.
// This isn't in a customer's set-up, since closing an account needs a session under ten minutes
// old.
fn with_calls_running(scene: fn()) {
  with_server(() => {
    boss = open_office()
    expect boss.put("/subjects/address", `{"title":"Address","urgency":1}`).status() == 204
    expect upload_shifts(boss, monday, working(["al", "bea"], "09:00", "17:00")).status() == 200
    expect upload_counts(boss, last_monday, [("09:30", 0), ("10:00", 0), ("16:00", 0)]).status()
      == 200
    for (name, start) in [("dot", "09:30"), ("flo", "09:30"), ("gus", "10:00"), ("hal", "10:00")] {
      expect book(sign_up(name), "forms", monday.at(start)).status() == 201
    }

    wait(1h)
    listed = boss.get("/callbacks?{monday.whole()}")
    for row, outcome in ["reached", "no_answer", "not_made"] {
      post_for_row(boss, listed, "callbacks.{row}", outcome)
    }

    scene()
  })
}

fn post_for_row(boss: TestClient, list: Reply, row: Str, outcome: Str) {
  (claimant, start) = (list.text_at("{row}.claimant"), list.text_at("{row}.start"))
  expect post_outcome(boss, claimant, "forms", start, outcome).status() == 204
}

fn set_up_customer(name: Str) -> Customer {
  // All who know forms know address too, so that any callback can be changed from one to the other.
  boss = open_office(three_agents.replace(`"forms"`, `"forms","address"`))
  (claimant, spare) = (sign_up(name), log_in(name))
  expect set_policy(boss, "UTC", 80).status() == 200
  expect boss.put("/supervisors/{name}", "").status() == 204
  expect boss.delete("/supervisors/{name}").status() == 204

  // The first books later, so that the second's set-up doesn't move their appointment.
  (start, end) = if name == access_test.names[0] { ("10:30", "11:00") } else { ("10:00", "10:30") }
  expect book(claimant, "forms", tuesday.at(start)).status() == 201
  for (from, to) in [("forms", "address"), ("address", "forms")] {
    expect change_subject(claimant, from, to).status() == 200
  }

  // The searches copy these, which pass through a sick call and a shortfall.
  expect report_sick(boss, "al", tuesday.between(start, end)).status() == 200
  expect boss.delete("/absences/al?{tuesday.between(start, end)}").status() == 200
  expect upload_counts(boss, last_tuesday, [(start, 10)]).status() == 200
  expect boss.post("/rebalance?{tuesday.between(start, end)}", "").status() == 200
  expect upload_counts(boss, last_tuesday, [(start, 1)]).status() == 200

  // The admin is Al too, so that the agents' routes have a caller.
  expect link(boss, "al", "boss").status() == 204
  rung = boss.get("/outcomes?{monday.whole()}")
  for row in 0..3 {
    post_for_row(boss, rung, "outcomes.{row}", rung.text_at("outcomes.{row}.outcome"))
  }

  Customer {
    people: [claimant],
    staff: [boss],
    staff_only: [
      "PUT /subjects/:subject",
      "/supervisors/*",
      "/accounts/*",
      "/policy",
      "/call-counts",
      "/forecast",
      "/agents",
      "/shifts",
      "/plan",
      "/callbacks",
      "/absences/*",
      "/rebalance",
      "/waiting",
      "/agent-accounts/*",
      "/my-callbacks",
      "/outcomes",
    ],
    leavers: [(spare, spare.new_request("POST", "/logout", ""))],
  }
}

test "each route keeps claimants apart" with scenarios {
  set_time_limit(5m)

  // A half hour looks like an id to this test, but it isn't one claimant's.
  access_test.run(with_calls_running, set_up_customer, [
    :shared_input("PATCH /appointments/:subject", "start"),
  ])
}

test "no sequence of requests breaks a rule" (seed: request_search.Seed) with scenarios {
  set_time_limit(120s)
  request_search.run(with_calls_running, seed, set_up_customer)
}
