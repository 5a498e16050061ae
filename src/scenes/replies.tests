// Reads replies and lists as short texts, for a scene to compare.
import server/scenarios { Reply, TestClient }
import ./days { monday }

// Returns a refusal's status and code.
pub fn refusal(reply: Reply) -> Text { "{reply.status()} {reply.text_at("error")}" }

// The same, and the field that it's about.
pub fn refusal_and_field(reply: Reply) -> Text { "{refusal(reply)} {reply.text_at("field")}" }

// Returns these fields of each row in one of the reply's lists, with spaces between them. It drops
// quotes, and the date from Monday's times.
pub fn rows(reply: Reply, list: Str, fields: Str) -> List<Text> {
  List.filled_by(reply.int_at("{list}.size"), row => {
    values = fields.words().map(field => reply.json_at("{list}.{row}.{field}"))
    values.join(" ").replace(`"`, "").replace("2027-03-01T", "")
  })
}

// Describes each move, as "payment from 10:00 to 11:30, 90 minutes later" or "payment from 10:00,
// waiting".
pub fn moves_in(report: Reply) -> List<Text> {
  rows(report, "moves", "subject from to delay_minutes").map(row => {
    [subject, from, to, delay] = row.words().list() else panic("it has four fields")
    if to == "null" and delay == "null" { return "{subject} from {from}, waiting" }
    "{subject} from {from} to {to}, {delay} minutes later"
  })
}

// Describes each of a report's half hours, as "10:30 needs 2, lacks 1".
pub fn half_hours_in(report: Reply) -> List<Text> {
  rows(report, "half_hours", "start need shortfall").map(row => {
    [start, need, shortfall] = row.words().list() else panic("it has three fields")
    "{start} needs {need}, lacks {shortfall}"
  })
}

// Describes each appointment, as "payment booked at 11:30, was 10:00, 1 move, 1 unanswered". It
// leaves out a time that's null and a count that's 0.
pub fn appointments_of(claimant: TestClient) -> List<Text> {
  fields = "subject status start moved_from times_moved unanswered"
  rows(claimant.get("/appointments"), "appointments", fields).map(row => {
    [subject, status, start, moved_from, moves, unanswered] =
      row.words().list() else panic("it has six fields")
    var text = "{subject} {status}"
    if start != "null" { text.add(" at {start}") }
    if moved_from != "null" { text.add(", was {moved_from}") }
    if moves != "0" {
      text.add(if moves == "1" { ", 1 move" } else { ", {moves} moves" })
    }

    if unanswered != "0" { text.add(", {unanswered} unanswered") }
    text
  })
}

pub fn first_start(claimant: TestClient) -> Text {
  claimant.get("/appointments").text_at("appointments.0.start")
}

pub fn all_callbacks(boss: TestClient) -> List<Text> {
  rows(boss.get("/callbacks?{monday.whole()}"), "callbacks", "start agent name subject").sorted()
}

pub fn own_callbacks(agent: TestClient) -> List<Text> {
  rows(agent.get("/my-callbacks?{monday.whole()}"), "callbacks", "start name")
}

pub fn links(boss: TestClient) -> List<Text> {
  rows(boss.get("/agent-accounts"), "accounts", "agent name")
}

pub fn supervisors(admin: TestClient) -> List<Text> {
  rows(admin.get("/supervisors"), "supervisors", "name admin")
}
