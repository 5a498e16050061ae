// Fits callbacks into half hours. Both claimants' bookings and the office's moves go through here.
import ./appointment { Appointment, Issue, Slot }
import ./half_hour { HalfHour }
import ./office { Office }
import ./sheet { Agent, Callback, Sheet }
import ./state { State }

// How many more callbacks the line can spare agents for. It's negative if there are too many.
pub fn room(state: State, start: HalfHour) -> Int {
  claim result == state.office.spare(start) - booked(state, start)

  state.office.spare(start) - state.callback_count(start)
}

// How many agents the line lacks while the half hour's callbacks are being made.
pub fn shortfall(state: State, start: HalfHour) -> Int {
  on_line = max(state.office.headcount(start) - state.callback_count(start), 0)
  max((state.office.forecast(start)?.need else 0) - on_line, 0)
}

pub fn is_on_a_call(state: State, claimant: Str, start: HalfHour) -> Bool {
  claim result == has_callback(state, claimant, start)

  state.appointments.count_by(it => it.claimant, (claimant, start)) > 0
}

// A new time zone can bring back a half hour in which the issue has an outcome. A second callback
// there could never be given one.
pub fn has_had_call(state: State, issue: Issue, start: HalfHour) -> Bool {
  state.outcome_of(issue, start) is not none
}

pub fn agents_on_duty(office: Office, start: HalfHour) -> List<Agent> {
  office.on_duty(start).map(name => {
    Agent { name, skills: office.skills.get(name) else panic("agents are never removed") }
  })
}

// Returns none if a callback has lost its agent. That's only left unmended in a half hour that's
// over, but one comes round again if the machine's clock is set back.
pub fn load_sheet(state: State, start: HalfHour, without: Issue? = none) -> Sheet? {
  var sheet = Sheet(agents_on_duty(state.office, start))
  for row in state.appointments.all_with_key(it => it.start, start) {
    if row.key() == without { continue }
    (claimant, subject) = row.key()
    if not sheet.add(Callback { claimant, subject, agent: row.value().slot?.agent }) { return none }
  }

  sheet
}

// The only way that an appointment gets a time. Its callback has just been added to `sheet`, which
// may have given others new agents, so call `save_agents` afterward.
pub fn give_time(edit state: State, issue: Issue, start: HalfHour, sheet: Sheet) {
  proved require booked(state, start) < state.office.spare(start)
  claim spares_the_line(old state, state)
  claim keeps_records(old state, state)
  claim slot_of(state, issue)?.start == start
  claim state.appointments.differs_only_at(old state.appointments, issue)
  claim (old state).appointments.row(issue) is some(was)
    and state.appointments.row(issue) is some(placed)
    and has_same_history(was, placed)

  at = sheet.calls.find(Callback { claimant: issue.0, subject: issue.1 })
    else panic("the callback has just been added")
  row = state.appointments.get(issue) else panic("every callback is an appointment")
  slot = Slot { start, agent: sheet.agents[at].name }
  state.appointments.put(issue, Appointment { ..row, slot })
}

// Gives each of the sheet's callbacks the agent that it has there.
pub fn save_agents(edit state: State, sheet: Sheet) {
  claim spares_the_line(old state, state)
  claim keeps_records(old state, state)
  claim disturbs_nobody(old state, state)
  claim every issue: Issue {
    slot_of(state, issue)?.start == slot_of(old state, issue)?.start
  }

  claim every issue: Issue {
    slot_of(state, issue) == slot_of(old state, issue) or is_as_on_sheet(state, issue, sheet)
  }

  claim every call in sheet.calls {
    if call is some(callback) and callback.agent == slot_of(old state, callback.issue())?.agent {
      is_as_on_sheet(state, callback.issue(), sheet)
    }
  }

  for at, call in sheet.calls {
    callback = call else continue
    agent = sheet.agents[at].name
    if callback.agent != agent { set_agent(edit state, callback.issue(), agent) }
  }
}

fn set_agent(edit state: State, issue: Issue, agent: Str) {
  claim spares_the_line(old state, state)
  claim keeps_records(old state, state)
  claim disturbs_nobody(old state, state)
  claim slot_of(state, issue)?.start == slot_of(old state, issue)?.start
  claim slot_of(state, issue) is some(slot) and slot.agent == agent
  claim state.appointments.differs_only_at(old state.appointments, issue)

  row = state.appointments.get(issue) else panic("every callback is an appointment")
  Slot { start, .. } = row.slot else panic("a callback on a sheet has a time")
  check_is_counted(state, issue, start)
  state.appointments.put(issue, Appointment { ..row, slot: Slot { start, agent } })
}

// Keeps the appointment under `to` instead, in place of any that's there.
pub fn refile(edit state: State, from: Issue, to: Issue) {
  require from != to
  claim every start: HalfHour { booked(state, start) <= booked(old state, start) }
  claim state.appointments.row(from) is none
  claim identical(state.appointments.row(to), (old state).appointments.row(from))
  claim every issue: Issue {
    issue == from
      or issue == to
      or identical(state.appointments.row(issue), (old state).appointments.row(issue))
  }

  row = state.appointments.get(from) else panic("it has just been read")
  if row.start() is some(start) { check_is_counted(state, from, start) }
  state.appointments.remove(from)
  state.appointments.put(to, row)
}

// This shows the prover that the half hour's count already includes the row.
inline fn check_is_counted(state: State, issue: Issue, start: HalfHour) {
  listed = state.appointments.all_with_key(it => it.start, start).from(issue).through(issue)
  if not listed.keys().has(issue) { panic("the store indexes every row") }
}

pub spec fn slot_of(state: State, issue: Issue) -> Slot? { state.appointments.row(issue)?.slot }

pub spec fn has_callback(state: State, claimant: Text, start: HalfHour) -> Bool {
  any issue: Issue {
    issue.0 == claimant and slot_of(state, issue)?.start == start
  }
}

// The stored callback has the agent who makes it on `sheet`.
pub spec fn is_as_on_sheet(state: State, issue: Issue, sheet: Sheet) -> Bool {
  any at in 0..sheet.agents.size {
    sheet.calls[at] is some(call)
      and call.issue() == issue
      and slot_of(state, issue)?.agent == sheet.agents[at].name
  }
}

// The line has its agents in each half hour that has gained a callback between these two states.
pub spec fn spares_the_line(before: State, after: State) -> Bool {
  identical(after.office, before.office)
    and every issue: Issue {
      if after.appointments.row(issue)?.slot is some(slot) {
        before.appointments.row(issue)?.slot?.start == slot.start
          or max(booked(after, slot.start), 1) <= after.office.spare(slot.start)
      }
    }
    and every start: HalfHour {
      booked(after, start) <= max(booked(before, start), after.office.spare(start))
    }
}

// The same appointments are there, and no count of moves is lower than it was.
pub spec fn keeps_records(before: State, after: State) -> Bool {
  every claimant: Text { after.times_moved(claimant) >= before.times_moved(claimant) }
    and every issue: Issue {
      if before.appointments.row(issue) is some(was) {
        after.appointments.row(issue) is some(row) and row.continues(was)
      } else {
        after.appointments.row(issue) is none
      }
    }
}

// They differ in nothing but their slots.
pub spec fn has_same_history(was: Appointment, row: Appointment) -> Bool {
  row.phone == was.phone
    and row.booked_at == was.booked_at
    and row.moved_from == was.moved_from
    and row.moves == was.moves
    and row.unanswered == was.unanswered
    and row.ended_at == was.ended_at
}

// `row` differs from `was` by at most a new agent, or a time if that had none.
pub spec fn is_undisturbed(was: Appointment, row: Appointment) -> Bool {
  has_same_history(was, row) and (was.slot is none or row.slot?.start == was.slot?.start)
}

pub spec fn disturbs_nobody(before: State, after: State) -> Bool {
  every issue: Issue {
    if before.appointments.row(issue) is some(was) {
      after.appointments.row(issue) is some(row) and is_undisturbed(was, row)
    }
  }
}

// This is what `callback_count` returns, as the store's proofs put it.
pub spec fn booked(state: State, start: HalfHour) -> Int {
  min(state.appointments.rows_with(it => it.start, start).size(), 1 << 50)
}
