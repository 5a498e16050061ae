// Decides which of a half hour's callbacks stay, when there aren't the agents for all of them.
import ./office { Urgency }
import ./sheet { Agent, Callback, Sheet }

pub data Candidate {
  callback: Callback,
  urgency: Urgency,
  moves: Size,           // how often the office has moved this appointment
  claimant_moves: Size,  // how often it has moved any of this claimant's
  booked_at: Moment,
}

// Lower ranks stay first. Among equally urgent callbacks, those who have put up with more moves
// come first, and then those who booked earlier.
pub fn Candidate.rank(self) -> (Int, Int, Int, Moment) {
  (-@urgency, -@moves, -@claimant_moves, @booked_at)
}

pub data Outcome { sheet: Sheet, moved: List<Candidate> }

// Keeps at most `limit` callbacks. Each stays if it can be made along with those that rank ahead of
// it. No other choice keeps more, since the sets of callbacks that can be made form a matroid.
pub fn choose(take agents: List<Agent>, take candidates: List<Candidate>, limit: Size) -> Outcome {
  candidates.sort_by(candidate => candidate.rank())

  var sheet = Sheet(agents), moved = List<Candidate>(), kept = 0
  for candidate in candidates {
    if kept < limit and sheet.add(candidate.callback) { kept += 1 } else { moved.push(candidate) }
  }

  Outcome { sheet, moved }
}
