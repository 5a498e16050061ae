// Runs a very large office through the built server: 1,000 agents with 31 days of shifts, a year
// of call counts, and 3,200 callbacks. A request that's over the server's limits fails the script.
import error
import exec
import json
import settings
import tasks
import time
import web

const agent_count = 1_000
const subject_count = 32
const claimant_count = 100

fn start() -> exec.Child {
  program = settings.program("PROGRAM") else panic("PROGRAM isn't set")
  options = exec.Start {
    output: :pipe,
    error: :inherit,
    overrides: exec.any_environment(),
    settings: [
      exec.EnvVar { name: "ADMIN_NAME", value: "boss" },
      exec.EnvVar { name: "ADMIN_PASSWORD", value: "a long password" },
    ],
  }

  :started(server) = exec.start(program, options) else panic("the server didn't start")
  if Exec.stream(server, :output)?.next() is none { panic("the server didn't start") }
  server
}

fn signed_in(route: Url, name: Str) -> web.Client {
  url = settings.url("URL") else panic("URL isn't set")
  guest = web.Client { site: web.site(url) }
  login = json.object().put("name", name).put("password", "a long password").finish()
  token = json.parse(guest.post(route, :json(login)).body).at("token").text()
  web.Client { site: web.site(url), auth: web.bearer_from_secret(copy token, url) }
}

fn send(client: web.Client, method: Literal, path: Url, body: Str = "\{}") -> List<u8> {
  client.request(path, web.Request { method, body: :json(body) }).body
}

// Says how long the request took, and checks the size of one list in its reply.
fn check(label: Str, list: Str, expected: Int, call: fn() -> List<u8> fails error.Error) {
  began = Clock.monotonic()
  reply = call()
  Console.print("{label}: {(Clock.monotonic() - began).ms()} ms")
  size = json.parse(reply).at(list).items().count()
  if size != expected { panic("{label} gave {size} {list}, and not {expected}") }
}

// Days count from the day after tomorrow, and half hours from its midnight.
fn at(today: time.Date, day: Int, half_hour: Int = 0) -> Text {
  "{time.format(today.start_of_day() + 24h * (day + 2) + 30m * half_hour).first_bytes(16)}"
}

fn upload(name: Str, rows: [Text]) -> Text { "\{\"{name}\":[{rows.join(",")}]}" }

// Each agent knows a quarter of the subjects, and only the first knows "rare".
fn agents() -> Text {
  upload("agents", List.filled_by(agent_count, agent => {
    var skills = List.filled_by(8, nth => "s{(agent * 5 + nth * 3) % subject_count}")
    if agent == 0 { skills.push("rare") }
    json.object().put("agent", "agent-{agent}").put("skills", skills).finish()
  }))
}

// Everyone works from 08:00 to 17:00 every day.
fn shifts(today: time.Date, first_day: Int) -> Text {
  var rows = List<Text>()
  for day in first_day..31 {
    (from, to) = (at(today, day, 16), at(today, day, 34))
    for agent in 0..agent_count {
      rows.push(
        json.object().put("agent", "agent-{agent}").put("from", from).put("to", to).finish()
      )
    }
  }

  upload("shifts", rows)
}

fn counts(today: time.Date, calls: Int, handle_seconds: Int) -> Text {
  upload("counts", List.filled_by(364 * 48, nth => {
    row = json.object().put("start", at(today, -367, nth)).put("calls", calls)
    row.put("handle_seconds", handle_seconds).finish()
  }))
}

fn book(claimant: web.Client, subject: Str, when: Str) {
  form = json.object().put("subject", subject).put("start", when).put("phone", "555 0100")
  _ = send(claimant, "POST", "/appointments", form.finish())
}

// Says how long the change took, and checks the appointment's status.
fn change_subject(claimant: web.Client, from: Str, to: Str, expected: Str) {
  (form, began) = (json.object().put("subject", to).finish(), Clock.monotonic())
  reply = send(claimant, "POST", "/appointments/{from}/change-subject", form)
  Console.print("a new subject, {expected}: {(Clock.monotonic() - began).ms()} ms")
  status = json.parse(reply).at("status").text()
  if status != expected {
    panic("a change of subject left it {status}, and not {expected}")
  }
}

// Closes the account of everyone who has a callback, and waits until their times are free.
fn close_all_accounts(boss: web.Client, from: Str, to: Str) {
  began = Clock.monotonic()
  var closed = Set<Text>()
  loop {
    page = json.parse(boss.get("/callbacks?from={from}&to={to}").body)
    ids = page.at("callbacks").items().map(row => "{row.at("claimant").text()}")
    if ids.is_empty() { break }
    if Clock.monotonic() - began > 60s { panic("closed accounts still have callbacks") }
    for id in ids {
      if not closed.has(id) { _ = send(boss, "DELETE", "/accounts/{id}") }
      closed.add(id)
    }
  }

  Console.print("closing {closed.size} accounts: {(Clock.monotonic() - began).ms()} ms")
}

fn main() {
  var server = start()
  (boss, today) = (signed_in("/login", "boss"), time.date(Clock.now()))
  (from, to) = (at(today, 0), at(today, 31))
  for subject in List.filled_by(subject_count, nth => "s{nth}") + ["rare", "unstaffed"] {
    _ = send(boss, "PUT", "/subjects/{subject}", `{"title":"A subject","urgency":3}`)
  }

  (skills, month, later) = (agents(), shifts(today, 0), shifts(today, 1))
  (most_calls, usual_calls) = (counts(today, 20_000, 3_600), counts(today, 4_000, 360))
  check("skills", "moves", 0, () => send(boss, "POST", "/agents", skills))
  check("shifts", "moves", 0, () => send(boss, "PUT", "/shifts?from={from}&to={to}", month))
  check("the most calls", "moves", 0, () => send(boss, "POST", "/call-counts", most_calls))
  check("usual calls", "moves", 0, () => send(boss, "POST", "/call-counts", usual_calls))

  claimants = tasks.map_index(claimant_count, 4, nth => signed_in("/join", "claimant{nth}"))
  began = Clock.monotonic()
  _ = tasks.map_index(claimant_count, 8, nth => {
    for subject in 0..subject_count {
      turn = (subject + nth) % subject_count
      book(claimants[nth], "s{subject}", at(today, turn / 16, 16 + turn % 16))
    }
  })

  Console.print("3,200 bookings: {(Clock.monotonic() - began).ms()} ms")
  ann = signed_in("/join", "ann")
  book(ann, "rare", at(today, 0, 16))

  check("plan", "half_hours", 31 * 48, () => boss.get("/plan?from={from}&to={to}").body)
  check("callbacks", "callbacks", 1_000, () => boss.get("/callbacks?from={from}&to={to}").body)
  for nth in 0..claimant_count {
    link = json.object().put("name", "claimant{nth}").finish()
    _ = send(boss, "PUT", "/agent-accounts/agent-{nth}", link)
  }

  check("links", "accounts", claimant_count, () => boss.get("/agent-accounts").body)
  listed = boss.get("/callbacks?from={from}&to={to}&agent=agent-0").body
  check(
    "an agent's callbacks",
    "callbacks",
    json.parse(listed).at("callbacks").items().count(),
    () => { claimants[0].get("/my-callbacks?from={from}&to={to}").body },
  )

  check("openings", "openings", 31 * 18 - 1, () => {
    ann.get("/subjects/rare/openings?from={from}&to={to}").body
  })

  change_subject(ann, "rare", "s1", "booked")
  change_subject(ann, "s1", "rare", "booked")

  check("a higher forecast", "half_hours", 32, () => send(boss, "POST", "/call-counts", most_calls))
  check("a lower one", "half_hours", 0, () => send(boss, "POST", "/call-counts", usual_calls))

  check("a month's absence", "moves", 1, () => {
    send(boss, "PUT", "/absences/agent-0?from={from}&to={to}")
  })

  check("a day's closure", "moves", 1_600, () => {
    send(boss, "PUT", "/shifts?from={from}&to={to}", later)
  })

  _ = exec.stop(server, :kill, 0s)
  server = start()
  check("waiting, after a restart", "waiting", 1, () => boss.get("/waiting").body)
  change_subject(ann, "rare", "unstaffed", "waiting")
  change_subject(ann, "unstaffed", "s1", "booked")

  for nth in 0..claimant_count { _ = send(boss, "PUT", "/supervisors/claimant{nth}") }

  check("supervisors", "supervisors", claimant_count + 1, () => boss.get("/supervisors").body)
  close_all_accounts(boss, from, to)
  check("supervisors left", "supervisors", 1, () => boss.get("/supervisors").body)
  _ = exec.stop(server, :term, 10s)
}
