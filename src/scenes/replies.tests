// Reads replies and lists as short texts, for a scene to compare.
import server/scenarios { Reply, TestClient }
import ./days { monday }

// Returns a refusal's status and code.
pub fn refusal(reply: Reply) -> Text { "{reply.status()} {reply.text_at("error")}" }

// Returns these fields of each row in one of the reply's lists, with spaces between them. It drops
// quotes, and the date from Monday's times.
pub fn rows(reply: Reply, list: Str, fields: Str) -> List<Text> {
  List.filled_by(reply.int_at("{list}.size"), row => {
    values = fields.words().map(field => reply.json_at("{list}.{row}.{field}"))
    values.join(" ").replace(`"`, "").replace("2027-03-01T", "")
  })
}

pub fn moves_in(report: Reply) -> List<Text> {
  rows(report, "moves", "subject from to delay_minutes")
}

pub fn half_hours_in(report: Reply) -> List<Text> {
  rows(report, "half_hours", "start need shortfall")
}

pub fn appointments_of(claimant: TestClient) -> List<Text> {
  rows(claimant.get("/appointments"), "appointments", "status start moved_from times_moved")
}

pub fn tries_of(claimant: TestClient) -> List<Text> {
  fields = "status start moved_from times_moved unanswered"
  rows(claimant.get("/appointments"), "appointments", fields)
}

pub fn subjects_of(claimant: TestClient) -> List<Text> {
  fields = "subject status start moved_from times_moved unanswered"
  rows(claimant.get("/appointments"), "appointments", fields)
}

pub fn first_start(claimant: TestClient) -> Text {
  claimant.get("/appointments").text_at("appointments.0.start")
}

pub fn all_callbacks(boss: TestClient) -> List<Text> {
  rows(boss.get("/callbacks?{monday.whole()}"), "callbacks", "start agent name subject").sorted()
}

pub fn own_callbacks(agent: TestClient) -> List<Text> {
  rows(agent.get("/my-callbacks?{monday.whole()}"), "callbacks", "start name")
}

pub fn links(boss: TestClient) -> List<Text> {
  rows(boss.get("/agent-accounts"), "accounts", "agent name")
}

pub fn supervisors(admin: TestClient) -> List<Text> {
  rows(admin.get("/supervisors"), "supervisors", "name admin")
}
