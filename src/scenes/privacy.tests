// Each scene is run with two different secrets, and an outsider's replies must be the same.
import server/scenarios { TestClient }
import server/two_worlds
import ../main { with_server }
import ./days { tuesday }
import ./offices { open_office }
import ./requests { book, change_subject, report_sick, reschedule, sign_up }

// Bo has a callback of his own, so that he can try every route.
fn with_outsider() -> TestClient {
  bo = sign_up("bo")
  expect book(bo, "forms", tuesday.at("10:30")).status() == 201
  bo
}

const all_openings: List<Text> = [
  "/subjects/forms/openings?from=2027-03-02&to=2027-03-03",
  "/subjects/payment/openings?from=2027-03-02&to=2027-03-03",
]

test "Bo can see that a time is taken, but not who has it or their number" with scenarios {
  set_time_limit(5m)
  two_worlds.run(with_server, worlds => {
    (_, ann, col, bo) = (open_office(), sign_up("ann"), sign_up("col"), with_outsider())
    cols_form = `{"subject":"payment","start":"2027-03-02T10:00","phone":"555 0199"}`
    _ = worlds.secretly_either(
      owner: ann,
      outsiders: [bo],
      () => book(ann, "payment", tuesday.at("10:00")),
      () => col.post("/appointments", cols_form),
    )

    expect book(bo, "payment", tuesday.at("10:00")).text_at("error") == "not_open"
    expect reschedule(bo, "payment", tuesday.at("10:00")).text_at("error") == "no_appointment"
    expect reschedule(bo, "forms", tuesday.at("10:00")).status() == 200
    expect change_subject(bo, "forms", "payment").text_at("error") == "not_open"
    worlds.also_get(all_openings)
  })
}

test "Bo can't tell that Ann has been moved and is waiting" with scenarios {
  set_time_limit(5m)
  two_worlds.run(with_server, worlds => {
    (boss, ann, bo) = (open_office(), sign_up("ann"), with_outsider())
    _ = worlds.secretly(
      owner: ann,
      outsiders: [bo],
      () => book(ann, "payment", tuesday.at("10:00")),
    )
    expect report_sick(boss, "al", tuesday.between("10:00", "11:00")).status() == 200
    expect book(bo, "payment", tuesday.at("10:00")).text_at("error") == "not_open"
    worlds.also_get(all_openings)
  })
}
