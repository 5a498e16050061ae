// Proves that what a claimant is shown of appointments doesn't depend on anyone else's. Nothing
// calls this code.
import server/http { SignedIn }
import ./appointment { Appointment, Issue }
import ./half_hour { HalfHour }
import ./outcome { Recorded }
import ./own_views
import ./state { State }

// Adds, replaces or removes an appointment and one of its outcomes, and sets its claimant's count
// of moves.
fn change(
  edit state: State,
  issue: Issue,
  row: Appointment?,
  times_moved: Size,
  outcome: (HalfHour, Recorded?),
) {
  if row is some(new) {
    state.appointments.put(issue, new)
  } else {
    state.appointments.remove(issue)
  }

  state.claimant_moves.put(issue.0, times_moved)
  call = (issue.0, issue.1, outcome.0)
  if outcome.1 is some(new) { state.outcomes.put(call, new) } else { state.outcomes.remove(call) }
}

// The reply to GET /appointments is the same after any change to someone else's appointment.
pub fn list_hides_others(
  edit state: State,
  caller: SignedIn<Text>,
  moment: Moment,
  issue: Issue,
  row: Appointment?,
  times_moved: Size,
  outcome: (HalfHour, Recorded?),
) -> ProofOnly<Bool> fails nothing {
  claim result

  if issue.0 == caller.id { return proof_only(true) }
  (rows_before, before) =
    (own_views.rows_of(state, caller.id), own_views.list(state, caller, moment))
  change(edit state, issue, row, times_moved, outcome)
  (rows_after, after) = (own_views.rows_of(state, caller.id), own_views.list(state, caller, moment))

  proof same_members_sorted(rows_before, rows_after, (a, b) => a.0 < b.0)
  proof_only(identical(before, after))
}

// So is the reply to a booking, a new time or a new subject that has been accepted. The claims in
// booking.stet cover the refusals.
pub fn confirmation_hides_others(
  edit state: State,
  caller: SignedIn<Text>,
  subject: Str,
  moment: Moment,
  issue: Issue,
  row: Appointment?,
  times_moved: Size,
  outcome: (HalfHour, Recorded?),
) -> ProofOnly<Bool> fails nothing {
  claim result

  if issue.0 == caller.id { return proof_only(true) }
  before = own_views.one(state, caller, subject, moment)
  change(edit state, issue, row, times_moved, outcome)
  after = own_views.one(state, caller, subject, moment)
  proof_only(identical(before, after))
}
