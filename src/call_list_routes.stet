// The lists of who is to be called: everyone's callbacks and those who are waiting for a time, for
// supervisors, and an agent's own callbacks.
import json { Json }
import server/http { Request, SignedIn, Staff }
import server/members { Members }
import server/store { Page }
import server/verbs { Verbs }
import ./access
import ./appointment { Issue, Slot }
import ./diary
import ./half_hour { HalfHour, Period }
import ./limits
import ./query { CallbackQuery, PagedQuery }
import ./report { Move }
import ./state { State, database }
import ./views

pub fn add_routes(edit router: http.Router<Text>) {
  router.read("GET /callbacks", list_callbacks)
  router.read("GET /my-callbacks", list_own_callbacks)
  router.read("GET /waiting", list_waiting)
}

// What a list reads of a stored callback.
data Listed { issue: Issue, slot: Slot, moved_from: HalfHour?, phone: Text }

data CallbackRow {
  start: HalfHour,
  agent: Text,
  claimant: Text,
  name: Text?,
  subject: Text,
  phone: Text,
  moved_from: HalfHour?,
}

CallbackRow is Json { writes_null = true }

data CallbackPage { callbacks: List<CallbackRow>, next: Text? }
CallbackPage is Json { writes_null = true }

// Lists who is to call whom, in order of time.
fn list_callbacks(caller: Staff<Text>, request: Request, asked: CallbackQuery) -> CallbackPage {
  period = asked.checked()
  page = database.read(request, state => {
    rows = state.appointments.all_by(it => it.start).from(period.from).before(period.to)
    rows.page(asked.cursor, limits.page_size, (issue, row) => {
      slot = try row.slot
      if asked.agent is some(wanted) and wanted != slot.agent { return none }
      Listed { issue, slot, moved_from: row.moved_from, phone: access.any_phone(caller, row) }
    })
  })

  callback_page(page)
}

// The query is read late, so that other accounts get 403 whatever they send.
fn list_own_callbacks(
  caller: SignedIn<Text>,
  request: Request,
  later: http.Later<PagedQuery>,
) -> CallbackPage {
  _ = access.require_agent(database.state(), caller)
  asked = later.read()
  period = asked.checked()
  callback_page(database.read(request, state => own_callbacks(state, caller, period, asked.cursor)))
}

fn own_callbacks(
  state: State,
  caller: SignedIn<Text>,
  period: Period,
  cursor: Str,
) -> Page<Listed> {
  // Each is a stored callback of the agent whom the caller is linked to.
  claim if succeeds {
    every one in result.items {
      diary.slot_of(state, one.issue) == one.slot
        and state.agent_accounts.row(one.slot.agent) == caller.id
        and state.appointments.row(one.issue)?.moved_from == one.moved_from
    }
  }

  agent = access.require_agent(state, caller)
  own = state.appointments.all_by(it => it.agent).under(agent)
  in_period = own.from((agent, period.from)).before((agent, period.to))
  in_period.page(cursor, limits.page_size, (issue, row) => {
    phone = try access.phone_to_ring(state, caller, row)
    Listed { issue, slot: try row.slot, moved_from: row.moved_from, phone }
  })
}

fn callback_page(page: Page<Listed>) -> CallbackPage {
  accounts = database.members()
  CallbackPage { callbacks: page.items.map(one => callback_row(one, accounts)), next: page.next }
}

fn callback_row(one: Listed, accounts: Members) -> CallbackRow {
  claim (result.claimant, result.subject) == one.issue
  claim result.start == one.slot.start and result.moved_from == one.moved_from

  (claimant, subject) = one.issue
  CallbackRow {
    start: one.slot.start,
    agent: one.slot.agent,
    claimant,
    name: views.name_of(accounts, claimant),
    subject,
    phone: one.phone,
    moved_from: one.moved_from,
  }
}

data WaitingQuery is http.Query { cursor: Text = "" }

data WaitingPage { waiting: List<Move>, next: Text? }
WaitingPage is Json { writes_null = true }

fn list_waiting(caller: Staff<Text>, request: Request, asked: WaitingQuery) -> WaitingPage {
  (page, office_zone) = database.read(request, state => {
    rows = state.appointments.all_by(it => it.waiting)
    (
      rows.page(asked.cursor, limits.page_size, (issue, row) => (issue, row)),
      state.office.time_zone(),
    )
  })

  accounts = database.members()
  waiting = page.items.map(((issue, row)) => {
    report.move_of(issue, row, accounts, access.any_phone(caller, row), office_zone)
  })

  WaitingPage { waiting, next: page.next }
}
