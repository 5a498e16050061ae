// Decides which of a half hour's callbacks stay, when there aren't the agents for all of them.
import ./office { Urgency }
import ./sheet { Agent, Callback, Sheet }

pub data Candidate {
  callback: Callback,
  urgency: Urgency,
  moves: Size,           // how often the office has moved this appointment
  claimant_moves: Size,  // how often it has moved any of this claimant's
  booked_at: Moment,
} where moves <= claimant_moves

// Lower ranks stay first. Among equally urgent callbacks, those who have put up with more moves
// come first, and then those who booked earlier.
pub fn Candidate.rank(self) -> (Int, Int, Int, Moment) {
  (-@urgency, -@moves, -@claimant_moves, @booked_at)
}

// It's fair to keep `kept` and move `moved`. This is from NOTES.md's words, and not from `rank`.
pub spec fn is_fair(kept: Candidate, moved: Candidate) -> Bool {
  if kept.urgency != moved.urgency { return kept.urgency > moved.urgency }
  if kept.moves != moved.moves { return kept.moves > moved.moves }
  if kept.claimant_moves != moved.claimant_moves {
    return kept.claimant_moves > moved.claimant_moves
  }

  kept.booked_at <= moved.booked_at
}

// The harm that the spec rules out, whatever the order of the tie-breaks: someone who was moved
// before is moved again, while an equally urgent claimant who never was keeps their time.
pub proof fn nobody_is_moved_twice_first(kept: Candidate, moved: Candidate) {
  require is_fair(kept, moved)
  claim kept.urgency >= moved.urgency
  claim if kept.urgency == moved.urgency and moved.claimant_moves > 0 { kept.claimant_moves > 0 }
}

pub spec fn stays_fairly(candidates: [Candidate], callback: Callback, moved: Candidate) -> Bool {
  any kept in candidates { kept.callback == callback and is_fair(kept, moved) }
}

pub data Outcome { sheet: Sheet, moved: List<Candidate> }

// Keeps at most `limit` callbacks. Each stays if it can be made along with those that rank ahead of
// it. No other choice keeps more, since the sets of callbacks that can be made form a matroid.
pub fn choose(take agents: List<Agent>, candidates: [Candidate], limit: Size) -> Outcome {
  spec made = result.sheet
  spec losers = result.moved
  spec staying = made.calls.count(call => call is not none)
  claim identical(made.agents, old agents) and staying <= limit

  // Each callback either stays or is moved.
  claim staying + losers.size == candidates.size
  claim every one in candidates { made.calls.has(some(one.callback)) or losers.has(one) }

  // An agent who could have made a moved callback has one that it was fair to keep, or is needed on
  // the line.
  claim every loser in losers {
    every at in 0..made.agents.size {
      if made.agents[at].skills.has(loser.callback.subject) {
        if made.calls[at] is some(call) {
          stays_fairly(candidates, call, loser)
        } else {
          staying == limit
        }
      }
    }
  }

  ranked = candidates.sorted_by(candidate => candidate.rank())

  var sheet = Sheet(agents), moved = List<Candidate>(), kept = 0
  for done, candidate in ranked {
    invariant kept == sheet.calls.count(call => call is not none) and kept <= limit
    invariant every call in sheet.calls {
      if call is some(held) {
        any one in ranked[..done] { one.callback == held }
      }
    }

    invariant every loser in moved { kept == limit or sheet.full.has(loser.callback.subject) }
    invariant every loser in moved {
      every at in 0..sheet.agents.size {
        if sheet.agents[at].skills.has(loser.callback.subject) and sheet.calls[at] is some(call) {
          stays_fairly(candidates, call, loser)
        }
      }
    }

    if kept < limit and sheet.add(candidate.callback) { kept += 1 } else { moved.push(candidate) }
  }

  Outcome { sheet, moved }
}
