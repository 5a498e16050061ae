// The skills and shifts that supervisors upload, and the plan that follows.
import error
import json { Json }
import server/http { Request, Response, SignedIn, Staff }
import server/store { Page }
import server/verbs { Verbs }
import ./access
import ./appointment { Issue, Slot }
import ./diary
import ./half_hour { HalfHour, PagedPeriod, Period, PeriodQuery }
import ./limits
import ./office { Name, Office, Shift }
import ./office_change
import ./state { State, database }
import ./views { LineView }

pub fn add_routes(edit router: http.Router<Text>) {
  router.read("GET /agents", list_agents)
  router.read("GET /plan", show_plan)
  router.read("GET /callbacks", list_callbacks)
  router.read("GET /my-callbacks", list_own_callbacks)
  router.with(limits.office_changes, group => {
    group.write("POST /agents", save_agents)
    group.write("PUT /shifts", set_shifts)
  })
}

data AgentForm is Json { agent: Name, skills: List<Text> }
data AgentList is Json { agents: List<AgentForm> }

fn list_agents(_: Staff<Text>, request: Request) -> AgentList {
  database.read(request, state => {
    rows = state.office.skills.all().to_list()
    AgentList { agents: rows.map(((agent, skills)) => AgentForm { agent, skills: skills.keys() }) }
  })
}

// Adds these agents, or replaces their skills. Those who aren't listed stay as they are.
fn save_agents(caller: Staff<Text>, request: Request, upload: AgentList) -> Response {
  names = Set.of(upload.agents.map(row => row.agent))
  error.check(names.size == upload.agents.size, "an agent is listed twice", code: "duplicate")
  office_change.write(caller, request, (office, _) => {
    for row in upload.agents {
      are_known = row.skills.all(skill => office.subjects.has(skill))
      error.check(are_known, "a skill isn't one of the subjects", code: "unknown_subject")
      office.skills.put(row.agent, Frozen.of(Set.of(row.skills)))
    }
  })
}

data ShiftForm is Json { agent: Name, from: HalfHour, to: HalfHour }
data ShiftUpload is Json { shifts: List<ShiftForm> }

fn set_shifts(
  caller: Staff<Text>,
  request: Request,
  later_query: http.Later<PeriodQuery>,
  later_upload: http.Later<ShiftUpload>,
) -> Response {
  (query, upload) = (half_hour.query_of_write(request, later_query), later_upload.read())
  period = query.checked()
  shifts = upload.shifts.map(form => {
    Shift { agent: form.agent, period: Period { from: form.from, to: form.to } }
  })

  error.check(
    shifts.all(shift => shift.period.from < shift.period.to and period.covers(shift.period)),
    "a shift must end after it starts, and lie inside the period",
    code: "bad_shift",
  )

  office_change.write(caller, request, (office, now) => {
    are_known = shifts.all(shift => office.skills.has(shift.agent))
    error.check(are_known, "a shift's agent hasn't been added", code: "unknown_agent")
    office.set_shifts(period, shifts, now)
  })
}

// `open` is how many more callbacks the line can spare agents for, and `shortfall` is how many
// agents it lacks.
data PlanRow {
  start: HalfHour,
  on_duty: Int,
  absent: List<Text>,
  need: Int?,
  callbacks: Int,
  open: Int,
  shortfall: Int,
  line: LineView?,
}

PlanRow is Json { writes_null = true }

data Plan is Json { half_hours: List<PlanRow> }

fn show_plan(_: Staff<Text>, request: Request, query: PeriodQuery) -> Plan {
  (period, moment) = (query.checked(), Clock.now())
  database.read(request, state => {
    now = state.office.half_hour_at(moment)
    not_over = period.half_hours().filter(start => start >= now)
    Plan { half_hours: not_over.filter_map(start => plan_row(state, start)) }
  })
}

// Returns none for a half hour with neither staff nor calls, when the office is closed.
fn plan_row(state: State, start: HalfHour) -> PlanRow? {
  (on_duty, need) = (state.office.headcount(start), state.office.forecast(start)?.need)
  (callbacks, absent) = (state.callback_count(start), state.office.absent(start))
  if on_duty == 0 and absent.is_empty() and callbacks == 0 and (need else 0) == 0 { return none }

  PlanRow {
    start,
    on_duty,
    absent,
    need,
    callbacks,
    open: max(diary.room(state, start), 0),
    shortfall: diary.shortfall(state, start),
    line: views.line(state.office, start, callbacks),
  }
}

data CallbackQuery is http.Query { from: HalfHour, to: HalfHour, agent: Name?, cursor: Text = "" }

data CallbackRow {
  start: HalfHour,
  agent: Text,
  claimant: Text,
  name: Text? = none,
  subject: Text,
  phone: Text,
  moved_from: HalfHour?,
}

CallbackRow is Json { writes_null = true }

data CallbackPage { callbacks: List<CallbackRow>, next: Text? }
CallbackPage is Json { writes_null = true }

// Lists who is to call whom, in order of time.
fn list_callbacks(caller: Staff<Text>, request: Request, query: CallbackQuery) -> CallbackPage {
  period = half_hour.period(query.from, query.to)
  page = database.read(request, state => {
    rows = state.appointments.all_by(it => it.start).from(period.from).before(period.to)
    rows.page(query.cursor, limits.page_size, (issue, row) => {
      slot = try row.slot
      if query.agent is some(wanted) and wanted != slot.agent { return none }
      callback_row(issue, slot, row.moved_from, access.any_phone(caller, row))
    })
  })

  with_names(page)
}

// The query is read late, so that other accounts get 403 whatever they send.
fn list_own_callbacks(
  caller: SignedIn<Text>,
  request: Request,
  later: http.Later<PagedPeriod>,
) -> CallbackPage {
  _ = access.require_agent(database.state(), caller)
  query = later.read()
  period = half_hour.period(query.from, query.to)
  with_names(database.read(request, state => own_callbacks(state, caller, period, query.cursor)))
}

fn own_callbacks(
  state: State,
  caller: SignedIn<Text>,
  period: Period,
  cursor: Str,
) -> Page<CallbackRow> {
  // Each row is a stored callback of the agent whom the caller is linked to.
  claim if succeeds {
    every row in result.items {
      diary.slot_of(state, (row.claimant, row.subject)) is some(slot)
        and slot.start == row.start
        and state.agent_accounts.row(slot.agent) == caller.id
        and state.appointments.row((row.claimant, row.subject))?.moved_from == row.moved_from
    }
  }

  agent = access.require_agent(state, caller)
  own = state.appointments.all_by(it => it.agent).under(agent)
  in_period = own.from((agent, period.from)).before((agent, period.to))
  in_period.page(cursor, limits.page_size, (issue, row) => {
    callback_row(issue, try row.slot, row.moved_from, try access.phone_to_ring(state, caller, row))
  })
}

fn callback_row(issue: Issue, slot: Slot, moved_from: HalfHour?, phone: Str) -> CallbackRow {
  (claimant, subject) = issue
  CallbackRow { start: slot.start, agent: slot.agent, claimant, subject, phone, moved_from }
}

fn with_names(page: Page<CallbackRow>) -> CallbackPage {
  accounts = database.members()
  rows = page.items.map(row => CallbackRow { ..row, name: views.name_of(accounts, row.claimant) })
  CallbackPage { callbacks: rows, next: page.next }
}
