// What claimants can do with their appointments.
import server/private_rows { Private }
import server/saved_state { Tx }
import ./appointment { Appointment, Issue, Slot }
import ./audit
import ./diary
import ./half_hour { HalfHour, Period }
import ./moves
import ./sheet { Callback, Sheet }
import ./state { State }

pub type Refusal = unknown_subject | no_appointment | already_booked | too_late | clash | not_open

// These refusals depend on nobody's appointments and outcomes but the claimant's own. The claims
// below say that all that other people's can do is turn a success into `not_open`.
pub spec fn refusal_of_time(
  state: State,
  issue: Issue,
  start: HalfHour,
  now: HalfHour,
) -> Refusal? {
  if start <= now or state.outcomes.row((issue.0, issue.1, start)) is not none { return :too_late }
  if diary.has_callback(state, issue.0, start) { :clash } else { none }
}

pub spec fn holds(state: State, issue: Issue, now: HalfHour) -> Bool {
  state.appointments.row(issue) is some(row)
    and row.ended_at is none
    and not (row.slot is some(slot) and slot.start < now)
}

// Returns the half hour's sheet with this issue's callback added.
fn sheet_with(state: State, issue: Issue, start: HalfHour, now: HalfHour) -> Sheet {
  claim if succeeds { diary.booked(state, start) < state.office.spare(start) }

  claim if refusal_of_time(state, issue, start, now) is some(refusal) {
    fails refusal
  } else {
    succeeds or fails Refusal.not_open
  }

  (claimant, subject) = issue
  if start <= now or diary.has_had_call(state, issue, start) { fail Refusal.too_late }
  if diary.is_on_a_call(state, claimant, start) { fail Refusal.clash }
  if diary.room(state, start) <= 0 { fail Refusal.not_open }

  var sheet = diary.load_sheet(state, start) else fail Refusal.not_open
  if not sheet.add(Callback { claimant, subject }) { fail Refusal.not_open }
  sheet
}

// Returns the half hours in which this issue could have its callback.
pub fn openings(state: State, issue: Issue, period: Period, now: HalfHour) -> List<HalfHour> {
  if not state.office.subjects.has(issue.1) { fail Refusal.unknown_subject }

  period.half_hours().filter(start => {
    _ = sheet_with(state, issue, start, now) catch _ { return false }
    true
  })
}

pub fn book(edit state: State, issue: Issue, start: HalfHour, phone: Str, moment: Moment) {
  claim diary.spares_the_line(old state, state)
  claim if succeeds { diary.slot_of(state, issue)?.start == start }

  // Among other things, a booking never replaces an appointment that's held.
  spec now_before = (old state).office.half_hour_at(moment)
  claim if (old state).office.subjects.row(issue.1) is none {
    fails Refusal.unknown_subject
  } else if holds(old state, issue, now_before) {
    fails Refusal.already_booked
  } else if refusal_of_time(old state, issue, start, now_before) is some(refusal) {
    fails refusal
  } else {
    succeeds or fails Refusal.not_open
  }

  now = state.office.half_hour_at(moment)
  if not state.office.subjects.has(issue.1) { fail Refusal.unknown_subject }
  if state.appointments.get(issue) is some(earlier) and earlier.is_held(now) {
    fail Refusal.already_booked
  }

  sheet = sheet_with(state, issue, start, now)
  state.appointments.put(issue, Appointment { phone: Private(issue.0, phone), booked_at: moment })
  prove diary.spares_the_line(old state, state)
  diary.give_time(edit state, issue, start, sheet)
  diary.save_agents(edit state, sheet)
}

// The claimant keeps the time that they have unless they get the new one.
pub fn reschedule(edit state: State, issue: Issue, start: HalfHour, now: HalfHour) {
  claim diary.spares_the_line(old state, state)
  claim diary.keeps_records(old state, state)
  claim if not holds(old state, issue, now) {
    fails Refusal.no_appointment
  } else if diary.slot_of(old state, issue)?.start == start {
    succeeds
  } else if refusal_of_time(old state, issue, start, now) is some(refusal) {
    fails refusal
  } else {
    succeeds or fails Refusal.not_open
  }

  held = state.appointments.get(issue) else fail Refusal.no_appointment
  if not held.is_held(now) { fail Refusal.no_appointment }
  if held.start() == start { return }

  sheet = sheet_with(state, issue, start, now)
  state.appointments.put(issue, Appointment { ..held, moved_from: none })
  prove diary.spares_the_line(old state, state)
  diary.give_time(edit state, issue, start, sheet)
  diary.save_agents(edit state, sheet)
  if held.start() is some(freed) { moves.place_waiting(edit state, [freed], now) }
}

// All but `not_open`, so these too depend only on the claimant's own appointments and outcomes.
spec fn refusal_of_subject(state: State, issue: Issue, subject: Text, now: HalfHour) -> Refusal? {
  if state.office.subjects.row(subject) is none { return :unknown_subject }
  if not holds(state, issue, now) { return :no_appointment }
  if subject == issue.1 { return none }
  if diary.slot_of(state, issue) is some(slot)
      and (slot.start == now or state.outcomes.row((issue.0, subject, slot.start)) is not none) {
    return :too_late
  }

  if holds(state, (issue.0, subject), now) { :already_booked } else { none }
}

// Files the appointment under `subject`, in place of any there that's past or has ended.
pub fn change_subject(edit state: State, issue: Issue, subject: Str, now: HalfHour) {
  claim if refusal_of_subject(old state, issue, subject, now) is some(refusal) {
    fails refusal
  } else if subject == issue.1 or diary.slot_of(old state, issue) is none {
    succeeds
  } else {
    succeeds or fails Refusal.not_open
  }

  claim if fails or subject == issue.1 { identical(state, old state) }

  // It keeps its time and its history, and leaves the old subject free.
  spec refiled = (issue.0, subject)
  claim if succeeds and subject != issue.1 {
    (old state).appointments.row(issue) is some(was)
      and state.appointments.row(refiled) is some(row)
      and diary.is_undisturbed(was, row)
      and state.appointments.row(issue) is none
  }

  // Nobody loses a time or an appointment that they hold, or has a move counted or an outcome
  // changed.
  claim every other: Issue {
    if (old state).appointments.row(other) is some(was)
        and other != issue
        and (other != refiled or holds(old state, other, now)) {
      state.appointments.row(other) is some(row) and diary.is_undisturbed(was, row)
    }
  }

  claim identical(state, State { ..old state, appointments: state.appointments })

  // No half hour gains a callback that the line can't spare.
  claim every start: HalfHour {
    diary.booked(state, start) <= max(diary.booked(old state, start), state.office.spare(start))
  }

  claim every other: Issue {
    if diary.slot_of(state, other) is some(slot) {
      diary.slot_of(old state, other)?.start == slot.start
        or (other == refiled and diary.slot_of(old state, issue)?.start == slot.start)
        or max(diary.booked(state, slot.start), 1) <= state.office.spare(slot.start)
    }
  }

  // The stored rules recognize it under its new subject.
  claim if succeeds and subject != issue.1 {
    audit.is_refiled(old state, state, issue, refiled, now) and every from: Issue {
      if audit.is_refiled(old state, state, from, refiled, now) { from == issue }
    }
  }

  if not state.office.subjects.has(subject) { fail Refusal.unknown_subject }
  held = state.appointments.get(issue) else fail Refusal.no_appointment
  if not held.is_held(now) { fail Refusal.no_appointment }
  if subject == issue.1 { return }

  new_issue: Issue = (issue.0, subject)
  if held.start() is some(start) and (start <= now or diary.has_had_call(state, new_issue, start)) {
    fail Refusal.too_late
  }

  if state.appointments.get(new_issue) is some(other) and other.is_held(now) {
    fail Refusal.already_booked
  }

  Slot { start, agent } = held.slot else {
    diary.refile(edit state, issue, new_issue)
    return moves.place_all_waiting(edit state, now)
  }

  // The half hour has as many callbacks as before, so the line isn't asked to spare anyone.
  var sheet = diary.load_sheet(state, start, without: issue) else fail Refusal.not_open
  if not sheet.add(Callback { claimant: issue.0, subject, agent }) { fail Refusal.not_open }
  diary.refile(edit state, issue, new_issue)
  diary.save_agents(edit state, sheet)
  moves.place_waiting(edit state, [start], now)
}

// This also removes one that's past, or has ended.
pub fn cancel(edit state: State, issue: Issue, now: HalfHour) {
  claim diary.spares_the_line(old state, state)
  claim if (old state).appointments.row(issue) is none {
    fails Refusal.no_appointment
  } else {
    succeeds and state.appointments.row(issue) is none
  }

  held = state.appointments.get(issue) else fail Refusal.no_appointment
  state.appointments.remove(issue)
  if held.start() is some(freed) { moves.place_waiting(edit state, [freed], now) }
}

// Deletes what's kept about someone whose account is closed. The library calls it as them, even if
// an admin closed it.
pub fn remove_claimant(edit state: State, edit tx: Tx, _member_id: Str) {
  // A new table won't compile until it's listed here.
  State { office: _, appointments: _, claimant_moves: _, agent_accounts: _, outcomes: _ } = state
  if tx.members.get(tx.user_id) is not none { panic("the account is removed before its rows") }

  if state.agent_of(tx.user_id) is some(agent) { state.agent_accounts.remove(agent) }
  state.claimant_moves.remove(tx.user_id)
  _ = state.outcomes.remove_range(:under(tx.user_id))
  removed = state.appointments.remove_range(:under(tx.user_id))
  freed = removed.filter_map(((_, row)) => row.start())
  moves.place_waiting(edit state, freed, state.office.half_hour_at(tx.now))
}
