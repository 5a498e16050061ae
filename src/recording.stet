// Records how a call went, and what follows from that for its appointment.
import ./access { Recorder }
import ./appointment { Appointment }
import ./half_hour { HalfHour }
import ./outcome { Call, Outcome, Recorded }
import ./state { State }

pub type Refusal = no_callback | already_recorded | too_early | too_late

// Another agent's call is refused just as one that doesn't exist is.
pub fn record(edit state: State, by: Recorder, call: Call, outcome: Outcome, now: HalfHour) {
  (claimant, subject, start) = call
  if state.outcomes.get(call) is some(earlier) {
    if not by.may_record_for(earlier.agent) { fail Refusal.no_callback }
    if earlier.outcome != outcome { fail Refusal.already_recorded }
    return
  }

  row = state.appointments.get((claimant, subject)) else fail Refusal.no_callback
  slot = row.slot else fail Refusal.no_callback
  if slot.start != start or not by.may_record_for(slot.agent) { fail Refusal.no_callback }
  if start > now { fail Refusal.too_early }
  if start < now.start_of_yesterday() { fail Refusal.too_late }

  state.outcomes.insert(call, Recorded { agent: slot.agent, outcome })
  state.appointments.put((claimant, subject), Appointment { ..row, slot: none, ended_at: start })
}
