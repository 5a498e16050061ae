// Records how a call went, and what follows from that for its appointment.
import ./access { Recorder }
import ./appointment { Appointment, Issue, max_unanswered }
import ./diary
import ./half_hour { HalfHour }
import ./moves
import ./outcome { Call, Outcome, Recorded }
import ./state { State }

pub type Refusal = no_callback | already_recorded | too_early | too_late

// Who was to make the call, if it has an outcome or is still a callback.
spec fn agent_of(state: State, call: Call) -> Text? {
  if state.outcomes.row(call) is some(recorded) { return recorded.agent }
  slot = try diary.slot_of(state, (call.0, call.1))
  if slot.start == call.2 { slot.agent } else { none }
}

// Another agent's call is refused just as one that doesn't exist is.
pub fn record(edit state: State, by: Recorder, call: Call, outcome: Outcome, now: HalfHour) {
  claim diary.spares_the_line(old state, state)
  claim diary.keeps_records(old state, state)
  claim state.outcomes.differs_only_at(old state.outcomes, call)

  spec caller = agent_of(old state, call)
  claim if caller is none or (by is :agent(own) and caller != own) {
    fails Refusal.no_callback
  } else if (old state).outcomes.row(call) is some(first) {
    if first.outcome == outcome { succeeds } else { fails Refusal.already_recorded }
  } else if call.2 > now {
    fails Refusal.too_early
  } else if now.number.floor_div(48) - call.2.number.floor_div(48) > 1 {
    fails Refusal.too_late
  } else {
    succeeds
      and state.outcomes.row(call) is some(saved)
      and saved.outcome == outcome
      and saved.agent == caller
  }

  // Someone who is reached has no time and waits for none.
  claim if succeeds and outcome is :reached and (old state).outcomes.row(call) is none {
    state.appointments.row((call.0, call.1)) is some(done)
      and done.ended_at == call.2
      and done.slot is none
  }

  // A refusal or a repeat changes nothing.
  claim if fails or (old state).outcomes.row(call) is not none { identical(state, old state) }

  (claimant, subject, start) = call
  if state.outcomes.get(call) is some(earlier) {
    if not by.may_record_for(earlier.agent) { fail Refusal.no_callback }
    if earlier.outcome != outcome { fail Refusal.already_recorded }
    return
  }

  issue: Issue = (claimant, subject)
  row = state.appointments.get(issue) else fail Refusal.no_callback
  slot = row.slot else fail Refusal.no_callback
  if slot.start != start or not by.may_record_for(slot.agent) { fail Refusal.no_callback }
  if start > now { fail Refusal.too_early }
  if start < now.start_of_yesterday() { fail Refusal.too_late }

  state.outcomes.insert(call, Recorded { agent: slot.agent, outcome })
  match outcome {
    :reached => state.appointments.put(issue, Appointment { ..row, slot: none, ended_at: start })
    :no_answer => state.appointments.put(issue, after_no_answer(row, start))
    :not_made => moves.take_time_from(edit state, issue, start)
  }

  // The room that an outcome frees is too soon for anyone who was already waiting.
  if state.appointments.get(issue)?.ended_at is none { moves.place_all_waiting(edit state, now) }
}

// A retry waits for a time as a moved callback does, but no move is counted.
fn after_no_answer(row: Appointment, start: HalfHour) -> Appointment {
  unanswered = row.unanswered + 1
  if unanswered < max_unanswered {
    Appointment { ..row, slot: none, unanswered, moved_from: start }
  } else {
    Appointment { ..row, slot: none, unanswered, ended_at: start }
  }
}
