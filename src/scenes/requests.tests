// The requests that several scenes send.
import json
import server/scenarios { Reply, TestClient, anonymous, as_user, start }
import ./days { Day }

// ## Accounts

pub fn sign_up(name: Str) -> TestClient {
  as_user(name).with_login(anonymous().post("/join", "name={name}&password={name}+password", :form))
}

pub fn log_in(name: Str) -> TestClient {
  as_user(name)
    .with_login(anonymous().post("/login", "name={name}&password={name}+password", :form))
}

pub fn id_of(name: Str) -> Text {
  anonymous().post("/login", "name={name}&password={name}+password", :form).text_at("id")
}

pub fn close_account(name: Str, client: TestClient) {
  password = json.object().put("password", "{name} password").finish()
  expect client.call("DELETE", "/me", password).status() == 204
}

pub fn restart_with_admin(name: Str) {
  start(["ADMIN_NAME={name}", "ADMIN_PASSWORD={name} password"])
}

pub fn link(boss: TestClient, agent: Str, name: Str) -> Reply {
  boss.put("/agent-accounts/{agent}", json.object().put("name", name).finish())
}

// ## Supervisors

pub fn set_policy(boss: TestClient, time_zone: Str, percent: Int) -> Reply {
  policy = json.object().put("time_zone", time_zone).put("answer_percent", percent)
  boss.put("/policy", policy.put("within_seconds", 20).finish())
}

// Each count is a time of day, and a number of three-minute calls. One of those needs one agent,
// 4 need two, and 100 need 14.
pub fn upload_counts(boss: TestClient, date: Day, counts: [(Str, Int)]) -> Reply {
  rows = counts.map(((start, calls)) => {
    count = json.object().put("start", date.at(start)).put("calls", calls)
    count.put("handle_seconds", 180).finish()
  })

  boss.post("/call-counts", "\{\"counts\":[{rows.join(",")}]}")
}

// An agent, and the times of day at which they start and end.
pub type Shift = (Str, Str, Str)

pub fn working(agents: [Str], from: Str, to: Str) -> List<Shift> {
  agents.map(agent => (agent, from, to))
}

// Replaces that day's shifts.
pub fn upload_shifts(boss: TestClient, date: Day, shifts: [Shift]) -> Reply {
  rows = shifts.map(((agent, from, to)) => {
    json.object().put("agent", agent).put("from", date.at(from)).put("to", date.at(to)).finish()
  })

  boss.put("/shifts?{date.whole()}", "\{\"shifts\":[{rows.join(",")}]}")
}

pub fn set_skills(boss: TestClient, agent: Str, skills: List<Text>) {
  row = json.object().put("agent", agent).put("skills", skills).finish()
  expect boss.post("/agents", "\{\"agents\":[{row}]}").status() == 200
}

pub fn learn_both(boss: TestClient, agent: Str) { set_skills(boss, agent, ["payment", "address"]) }

pub fn report_sick(boss: TestClient, agent: Str, period: Str) -> Reply {
  boss.put("/absences/{agent}?{period}", "")
}

// ## Claimants and agents

pub fn book(claimant: TestClient, subject: Str, start: Str, phone: Str = "555 0100") -> Reply {
  form = json.object().put("subject", subject).put("start", start)
  claimant.post("/appointments", form.put("phone", phone).finish())
}

pub fn reschedule(claimant: TestClient, subject: Str, start: Str) -> Reply {
  claimant.patch("/appointments/{subject}", json.object().put("start", start).finish())
}

pub fn change_subject(claimant: TestClient, from: Str, to: Str) -> Reply {
  claimant.post("/appointments/{from}/change-subject", json.object().put("subject", to).finish())
}

pub fn post_outcome(
  by: TestClient,
  claimant: Str,
  subject: Str,
  start: Str,
  outcome: Str,
) -> Reply {
  form = json.object().put("claimant", claimant).put("subject", subject).put("start", start)
  by.post("/outcomes", form.put("outcome", outcome).finish())
}
