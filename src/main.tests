// These tests run the real server on a simulated network, disk and clock. Each starts on Monday
// 2027-03-01, just after 09:00 UTC.
import server/access_test { Customer }
import server/request_search
import server/scenarios { Reply, TestClient, anonymous, as_user, day, kill, start, wait }

fn with_server(scene: fn()) {
  scenarios.run(main, settings: ["ADMIN_NAME=boss", "ADMIN_PASSWORD=boss password"], scene)
}

fn sign_up(name: Str) -> TestClient {
  as_user(name).with_login(anonymous().post("/join", "name={name}&password={name}+password", :form))
}

fn log_in(name: Str) -> TestClient {
  as_user(name)
    .with_login(anonymous().post("/login", "name={name}&password={name}+password", :form))
}

// ## Accounts

test "an old session needs the password to delete the account" with scenarios {
  with_server(() => {
    ann = sign_up("ann")
    wait(day)
    expect ann.delete("/me").status() == 403
    expect ann.call("DELETE", "/me", `{"password":"ann password"}`).status() == 204
  })
}

test "only the admin appoints and dismisses supervisors" with scenarios {
  with_server(() => {
    (boss, sue, _) = (log_in("boss"), sign_up("sue"), sign_up("ann"))
    forms = `{"title":"Forms","urgency":1}`
    expect sue.put("/supervisors/sue", "").status() == 403
    expect boss.put("/supervisors/nobody", "").status() == 404
    expect boss.put("/supervisors/sue", "").status() == 204
    expect sue.put("/subjects/forms", forms).status() == 204
    expect sue.put("/supervisors/ann", "").status() == 403
    expect boss.delete("/supervisors/boss").status() == 403
    expect boss.delete("/supervisors/sue").status() == 204
    expect sue.put("/subjects/forms", forms).status() == 403
  })
}

// ## The office's data

test "a supervisor's subjects are listed for claimants, and survive a crash" with scenarios {
  with_server(() => {
    (boss, ann) = (log_in("boss"), sign_up("ann"))
    payment = `{"title":"A missing payment","urgency":5}`
    expect ann.put("/subjects/payment", payment).status() == 403
    expect boss.put("/subjects/payment", payment).status() == 204
    expect boss.put("/subjects/forms", `{"title":"Forms","urgency":6}`).status() == 400

    kill()
    start([])
    expect ann.get("/subjects").json_at("subjects")
      == `[{"subject":"payment","title":"A missing payment","urgency":5}]`
  })
}

// ## Every route

fn set_up_customer(name: Str) -> Customer {
  (boss, claimant, spare) = (log_in("boss"), sign_up(name), log_in(name))
  expect boss.put("/subjects/payment", `{"title":"Payment","urgency":5}`).status() == 204
  Customer {
    people: [claimant],
    staff: [boss],
    staff_only: ["PUT /subjects/:subject", "/supervisors/*"],
    leavers: [(spare, spare.new_request("POST", "/logout", ""))],
  }
}

test "each route keeps claimants apart" with scenarios {
  set_time_limit(5m)
  access_test.run(with_server, set_up_customer)
}

test "no sequence of requests breaks a rule" (seed: request_search.Seed) with scenarios {
  request_search.run(with_server, seed, set_up_customer)
}
