// The requests that several scenes send.
import json
import server/scenarios { Reply, TestClient, anonymous, as_user, start }
import ./days { monday }

// ## Accounts

pub fn sign_up(name: Str) -> TestClient {
  as_user(name).with_login(anonymous().post("/join", "name={name}&password={name}+password", :form))
}

pub fn log_in(name: Str) -> TestClient {
  as_user(name)
    .with_login(anonymous().post("/login", "name={name}&password={name}+password", :form))
}

pub fn id_of(name: Str) -> Text {
  anonymous().post("/login", "name={name}&password={name}+password", :form).text_at("id")
}

pub fn close_account(name: Str, client: TestClient) {
  password = json.object().put("password", "{name} password").finish()
  expect client.call("DELETE", "/me", password).status() == 204
}

pub fn restart_with_admin(name: Str) {
  start(["ADMIN_NAME={name}", "ADMIN_PASSWORD={name} password"])
}

pub fn link(boss: TestClient, agent: Str, name: Str) -> Reply {
  boss.put("/agent-accounts/{agent}", json.object().put("name", name).finish())
}

// ## Supervisors

pub fn set_policy(boss: TestClient, time_zone: Str, percent: Int) -> Reply {
  policy = json.object().put("time_zone", time_zone).put("answer_percent", percent)
  boss.put("/policy", policy.put("within_seconds", 20).finish())
}

// Each call takes three minutes, so 100 of them need 14 agents, and 1 needs one.
pub fn upload_count(boss: TestClient, start: Str, calls: Int) -> Reply {
  count = json.object().put("start", start).put("calls", calls).put("handle_seconds", 180).finish()
  boss.post("/call-counts", "\{\"counts\":[{count}]}")
}

// Each count is a time of day on the Monday before, and a number of three-minute calls.
pub fn upload_last_monday(boss: TestClient, counts: [(Text, Int)]) -> Reply {
  rows = counts.map(((start, calls)) => {
    count = json.object().put("start", "2027-02-22T{start}").put("calls", calls)
    count.put("handle_seconds", 180).finish()
  })

  boss.post("/call-counts", "\{\"counts\":[{rows.join(",")}]}")
}

// Replaces Tuesday's shifts. Each is an agent, a start and an end.
pub fn upload_shifts(boss: TestClient, shifts: [(Str, Str, Str)]) -> Reply {
  rows = shifts.map(((agent, from, to)) => {
    shift = json.object().put("agent", agent).put("from", "2027-03-02T{from}")
    shift.put("to", "2027-03-02T{to}").finish()
  })

  boss.put("/shifts?from=2027-03-02&to=2027-03-03", "\{\"shifts\":[{rows.join(",")}]}")
}

// Replaces Monday's shifts. These agents work from 09:00 to 17:00.
pub fn staff_monday(boss: TestClient, agents: [Str]) -> Reply {
  rows = agents.map(agent => {
    shift = json.object().put("agent", agent).put("from", "2027-03-01T09:00")
    shift.put("to", "2027-03-01T17:00").finish()
  })

  boss.put("/shifts?from=2027-03-01&to=2027-03-02", "\{\"shifts\":[{rows.join(",")}]}")
}

pub fn set_skills(boss: TestClient, agent: Str, skills: List<Text>) {
  row = json.object().put("agent", agent).put("skills", skills).finish()
  expect boss.post("/agents", "\{\"agents\":[{row}]}").status() == 200
}

pub fn learn_both(boss: TestClient, agent: Str) { set_skills(boss, agent, ["payment", "address"]) }

pub fn report_al_sick(boss: TestClient, from: Str, to: Str) -> Reply {
  boss.put("/absences/al?{monday(from, to)}", "")
}

// ## Claimants and agents

pub fn book(claimant: TestClient, subject: Str, time_of_day: Str) -> Reply {
  book_at(claimant, subject, "2027-03-02T{time_of_day}")
}

pub fn book_at(claimant: TestClient, subject: Str, start: Str) -> Reply {
  form = json.object().put("subject", subject).put("start", start)
  claimant.post("/appointments", form.put("phone", "555 0100").finish())
}

pub fn reschedule(claimant: TestClient, subject: Str, start: Str) -> Reply {
  claimant.patch(
    "/appointments/{subject}",
    json.object().put("start", "2027-03-02T{start}").finish(),
  )
}

pub fn pick(claimant: TestClient, start: Str) -> Reply {
  claimant.patch("/appointments/payment", json.object().put("start", "2027-03-01T{start}").finish())
}

pub fn change_subject(claimant: TestClient, from: Str, to: Str) -> Reply {
  claimant.post("/appointments/{from}/change-subject", json.object().put("subject", to).finish())
}

pub fn post_outcome(
  by: TestClient,
  claimant: Str,
  subject: Str,
  start: Str,
  outcome: Str,
) -> Reply {
  form = json.object().put("claimant", claimant).put("subject", subject).put("start", start)
  by.post("/outcomes", form.put("outcome", outcome).finish())
}
