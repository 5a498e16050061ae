// Records how a call went, and what follows from that for its appointment.
import ./access { Recorder }
import ./appointment { Appointment, Issue, max_unanswered }
import ./half_hour { HalfHour }
import ./moves
import ./outcome { Call, Outcome, Recorded }
import ./sheet { Callback }
import ./state { State }

pub type Refusal = no_callback | already_recorded | too_early | too_late

// Another agent's call is refused just as one that doesn't exist is.
pub fn record(edit state: State, by: Recorder, call: Call, outcome: Outcome, now: HalfHour) {
  (claimant, subject, start) = call
  if state.outcomes.get(call) is some(earlier) {
    if not by.may_record_for(earlier.agent) { fail Refusal.no_callback }
    if earlier.outcome != outcome { fail Refusal.already_recorded }
    return
  }

  issue: Issue = (claimant, subject)
  row = state.appointments.get(issue) else fail Refusal.no_callback
  slot = row.slot else fail Refusal.no_callback
  if slot.start != start or not by.may_record_for(slot.agent) { fail Refusal.no_callback }
  if start > now { fail Refusal.too_early }
  if start < now.start_of_yesterday() { fail Refusal.too_late }

  state.outcomes.insert(call, Recorded { agent: slot.agent, outcome })
  match outcome {
    :reached => state.appointments.put(issue, Appointment { ..row, slot: none, ended_at: start })
    :no_answer => state.appointments.put(issue, after_no_answer(row, start))
    :not_made => moves.take_time_from(edit state, Callback { claimant, subject }, start)
  }

  // The room that an outcome frees is too soon for anyone who was already waiting.
  if state.appointments.get(issue)?.ended_at is none { moves.place_all_waiting(edit state, now) }
}

// A retry waits for a time as a moved callback does, but no move is counted.
fn after_no_answer(row: Appointment, start: HalfHour) -> Appointment {
  unanswered = row.unanswered + 1
  if unanswered < max_unanswered {
    Appointment { ..row, slot: none, unanswered, moved_from: start }
  } else {
    Appointment { ..row, slot: none, unanswered, ended_at: start }
  }
}
