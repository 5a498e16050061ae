// The offices that the scenes start from.
import server/scenarios { Reply, TestClient, wait }
import ./days { last_monday, last_tuesday, monday, tuesday }
import ./replies { rows }
import ./requests {
  Shift, book, link, log_in, post_outcome, report_sick, sign_up, upload_counts, upload_shifts,
  working,
}

// ## Tuesday

pub const three_agents = `{"agents":[{"agent":"al","skills":["forms","payment"]},`
  + `{"agent":"bea","skills":["forms"]},{"agent":"cy","skills":[]}]}`

// Three agents work from 10:00 to 11:00 on Tuesday, and the line needs one of them. So each half
// hour has room for two callbacks, of which one can be about a payment.
pub fn open_office(agents: Str = three_agents) -> TestClient {
  boss = log_in("boss")
  expect boss.put("/subjects/payment", `{"title":"Payment","urgency":5}`).status() == 204
  expect boss.put("/subjects/forms", `{"title":"Forms","urgency":1}`).status() == 204
  counts = [("10:00", 1), ("10:30", 1), ("11:00", 1)]
  expect upload_counts(boss, last_tuesday, counts).status() == 200
  expect boss.post("/agents", agents).status() == 200
  expect upload_shifts(boss, tuesday, all_until("11:00")).status() == 200
  boss
}

// Returns a shift from 10:00 for each of those three.
pub fn all_until(end: Str) -> List<Shift> { working(["al", "bea", "cy"], "10:00", end) }

// ## Monday

pub data Monday {
  boss: TestClient,
  alan: TestClient,
  ann: TestClient,
  bob: TestClient,
  cat: TestClient,
  ids: Map<Text, Text>,  // by name, as the lists give them in `claimant`
}

// Al knows only payment and Bea only address. Both work from 09:00 to 17:00, and the line needs
// neither of them. The account alan is linked to Al. Ann has payment at 10:00, Bob address at
// 10:00, and Cat payment at 10:30. It's 09:10 when this returns.
pub fn open_monday() -> Monday {
  (boss, ann, bob, cat) = (log_in("boss"), sign_up("ann"), sign_up("bob"), sign_up("cat"))
  expect boss.put("/subjects/payment", `{"title":"Payment","urgency":5}`).status() == 204
  expect boss.put("/subjects/address", `{"title":"Address","urgency":1}`).status() == 204
  agents = `{"agents":[{"agent":"al","skills":["payment"]},{"agent":"bea","skills":["address"]}]}`
  expect boss.post("/agents", agents).status() == 200
  expect upload_shifts(boss, monday, working(["al", "bea"], "09:00", "17:00")).status() == 200
  starts = List.filled_by(16, nth => "{(9 + nth / 2).zero_pad(2)}:{nth % 2 * 3}0")
  expect upload_counts(boss, last_monday, starts.map(start => (start[..], 0))).status() == 200

  wait(5m)
  expect book(ann, "payment", monday.at("10:00")).status() == 201
  wait(1s)
  expect book(bob, "address", monday.at("10:00")).status() == 201
  wait(1s)
  expect book(cat, "payment", monday.at("10:30")).status() == 201
  wait(5m)

  alan = sign_up("alan")
  expect link(boss, "al", "alan").status() == 204
  listed = boss.get("/callbacks?{monday.whole()}")
  ids = Map.of([0, 1, 2], row => {
    (listed.text_at("callbacks.{row}.name"), listed.text_at("callbacks.{row}.claimant"))
  })

  Monday { boss, alan, ann, bob, cat, ids }
}

// Records an outcome on Monday, for the subject that this claimant booked.
pub fn Monday.record_as(self, by: TestClient, name: Str, start: Str, outcome: Str) -> Reply {
  subject = if name == "bob" { "address" } else { "payment" }
  post_outcome(by, @ids[name], subject, monday.at(start), outcome)
}

// Records it as Alan.
pub fn Monday.record(self, name: Str, start: Str, outcome: Str) -> Reply {
  @record_as(@alan, name, start, outcome)
}

pub fn Monday.outcomes(self) -> List<Text> {
  rows(@boss.get("/outcomes?{monday.whole()}"), "outcomes", "start agent name subject outcome")
}

// Only Cat's 10:30 could go to Ann.
pub fn leave_ann_waiting(boss: TestClient) {
  expect report_sick(boss, "al", monday.between("11:00", "17:00")).int_at("waiting") == 0
  expect report_sick(boss, "al", monday.between("10:00", "10:30")).int_at("waiting") == 1
}
