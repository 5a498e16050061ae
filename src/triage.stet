// Decides which of a half hour's callbacks stay, when there aren't the agents for all of them.
import ./office { Urgency }
import ./sheet { Agent, Callback, Sheet }

pub data Candidate {
  callback: Callback,
  urgency: Urgency,
  moves: Size,           // how often the office has moved this appointment
  claimant_moves: Size,  // how often it has moved any of this claimant's
  booked_at: Moment,
} where moves <= claimant_moves

// Lower ranks stay first. Among equally urgent callbacks, those who have put up with more moves
// come first, and then those who booked earlier.
pub fn Candidate.rank(self) -> (Int, Int, Int, Moment) {
  (-@urgency, -@moves, -@claimant_moves, @booked_at)
}

pub fn Candidate.may_stay_before(self, other: Candidate) -> Bool {
  claim result == is_fair(self, other)

  @rank() <= other.rank()
}

// It's fair to keep `kept` and move `moved`. This is from NOTES.md's words, and not from `rank`.
pub spec fn is_fair(kept: Candidate, moved: Candidate) -> Bool {
  if kept.urgency != moved.urgency { return kept.urgency > moved.urgency }
  if kept.moves != moved.moves { return kept.moves > moved.moves }
  if kept.claimant_moves != moved.claimant_moves {
    return kept.claimant_moves > moved.claimant_moves
  }

  kept.booked_at <= moved.booked_at
}

// The harm that the spec rules out, whatever the order of the tie-breaks: someone who was moved
// before is moved again, while an equally urgent claimant who never was keeps their time.
pub proof fn nobody_is_moved_twice_first(kept: Candidate, moved: Candidate) {
  require is_fair(kept, moved)
  claim kept.urgency >= moved.urgency
  claim if kept.urgency == moved.urgency and moved.claimant_moves > 0 { kept.claimant_moves > 0 }
}

pub spec fn stays_fairly(candidates: [Candidate], callback: Callback, moved: Candidate) -> Bool {
  any kept in candidates { kept.callback == callback and is_fair(kept, moved) }
}

// Every agent who knows one of `subjects` has a callback about one of them, which it's fair to keep
// and move `moved`. However those are passed around, another can only be made in place of one.
pub spec fn are_all_taken_fairly(
  sheet: Sheet,
  subjects: Set<Text>,
  candidates: [Candidate],
  moved: Candidate,
) -> Bool {
  every subject in subjects {
    every at in 0..sheet.agents.size {
      if sheet.agents[at].skills.has(subject) {
        sheet.calls[at] is some(call)
          and subjects.has(call.subject)
          and stays_fairly(candidates, call, moved)
      }
    }
  }
}

pub spec fn all_stay_fairly(sheet: Sheet, candidates: [Candidate], moved: Candidate) -> Bool {
  every call in sheet.calls {
    if call is some(kept) { stays_fairly(candidates, kept, moved) }
  }
}

pub data Choice { sheet: Sheet, moved: List<Candidate> }

// Keeps at most `limit` callbacks. Each stays if it can be made along with those that rank ahead of
// it. No other choice keeps more, since the sets of callbacks that can be made form a matroid.
pub fn choose(take agents: List<Agent>, candidates: [Candidate], limit: Size) -> Choice {
  spec made = result.sheet
  spec losers = result.moved
  spec staying = made.calls.count(call => call is not none)
  claim identical(made.agents, old agents) and staying <= limit

  // Each callback either stays or is moved.
  claim staying + losers.size == candidates.size
  claim every one in candidates { made.calls.has(some(one.callback)) or losers.has(one) }
  claim every loser in losers { candidates.has(loser) }

  // An agent who could have made a moved callback has one that it was fair to keep, or is needed on
  // the line.
  claim every loser in losers {
    every at in 0..made.agents.size {
      if made.agents[at].skills.has(loser.callback.subject) {
        if made.calls[at] is some(call) {
          stays_fairly(candidates, call, loser)
        } else {
          staying == limit
        }
      }
    }
  }

  // Nor would passing callbacks between agents help. Either the line can spare nobody else and
  // every callback that stays was fair to keep, or those that are in the way were.
  claim every loser in losers {
    (staying == limit and all_stay_fairly(made, candidates, loser)) or any subjects: Set<Text> {
      subjects.has(loser.callback.subject)
        and are_all_taken_fairly(made, subjects, candidates, loser)
    }
  }

  ranked = candidates.sorted_by(candidate => candidate.rank())

  var sheet = Sheet(agents), moved = List<Candidate>(), kept = 0

  // For each of `moved`, the subjects that were full by its turn. Their callbacks rank ahead of it,
  // and stay with their agents from then on, so they're the `subjects` of the last claim.
  spec var full_when_moved = List<Set<Text>>()
  for done, candidate in ranked {
    invariant kept == sheet.calls.count(call => call is not none) and kept <= limit
    invariant every one in ranked[..done] { sheet.calls.has(some(one.callback)) or moved.has(one) }
    invariant every call in sheet.calls {
      if call is some(held) {
        any one in ranked[..done] { one.callback == held }
      }
    }

    invariant every loser in moved {
      every at in 0..sheet.agents.size {
        if sheet.agents[at].skills.has(loser.callback.subject) and sheet.calls[at] is some(call) {
          stays_fairly(candidates, call, loser)
        }
      }
    }

    invariant full_when_moved.size == moved.size
    invariant every nth in 0..moved.size { sheet.full.has_all(full_when_moved[nth]) }
    invariant every nth in 0..moved.size {
      if full_when_moved[nth].has(moved[nth].callback.subject) {
        are_all_taken_fairly(sheet, full_when_moved[nth], candidates, moved[nth])
      } else {
        kept == limit and all_stay_fairly(sheet, candidates, moved[nth])
      }
    }

    spec earlier = sheet
    is_kept = kept < limit and sheet.add(candidate.callback)
    prove every nth in 0..moved.size {
      if full_when_moved[nth].has(moved[nth].callback.subject) {
        are_all_taken_fairly(sheet, full_when_moved[nth], candidates, moved[nth])
      }
    } by {
      stay_taken(earlier, sheet, full_when_moved[nth], candidates, moved[nth])
    }

    if is_kept {
      kept += 1
    } else {
      prove all_stay_fairly(sheet, candidates, candidate)
      moved.push(candidate)
      spec full_when_moved = full_when_moved + [sheet.full]
    }
  }

  Choice { sheet, moved }
}

proof fn stay_taken(
  before: Sheet,
  after: Sheet,
  subjects: Set<Text>,
  candidates: [Candidate],
  moved: Candidate,
) {
  require identical(after.agents, before.agents) and before.full.has_all(subjects)
  require sheet.are_unmoved(before.calls, after.calls, before.full)
  require are_all_taken_fairly(before, subjects, candidates, moved)
  claim are_all_taken_fairly(after, subjects, candidates, moved)
}
