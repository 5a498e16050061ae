fn agent(name: Str, skills: [Text]) -> Agent { Agent { name, skills: Frozen.of(Set.of(skills)) } }

fn candidate(claimant: Str, subject: Str = "a") -> Candidate {
  callback = Callback { claimant, subject }
  Candidate { callback, urgency: 1, moves: 0, claimant_moves: 0, booked_at: Moment.epoch() }
}

// Returns who is moved when there's room for one of the two, whichever order they come in.
fn loser(a: Candidate, b: Candidate) -> Text {
  agents: List<Agent> = [agent("al", ["a"]), agent("bea", ["a"])]
  moved = choose(agents, [a, b], 1).moved
  expect moved.size == 1 and choose(agents, [b, a], 1).moved == moved
  moved[0].callback.claimant
}

test "urgency comes first, then earlier moves, and then who booked first" {
  (ann, bo) = (candidate("ann"), Candidate { ..candidate("bo"), booked_at: Moment.epoch() + 1s })
  moved_once = Candidate { ..bo, moves: 1, claimant_moves: 1 }
  expect loser(ann, bo) == "bo"
  expect loser(ann, moved_once) == "ann"
  expect loser(Candidate { ..ann, urgency: 2 }, moved_once) == "bo"

  // A move for another issue protects them too, but less than one of this appointment.
  expect loser(ann, Candidate { ..bo, claimant_moves: 1 }) == "ann"
  expect loser(Candidate { ..ann, claimant_moves: 3 }, moved_once) == "ann"

  // Of two claimants who have both been moved, the one who has been moved less often goes.
  expect loser(Candidate { ..ann, claimant_moves: 1 }, Candidate { ..bo, claimant_moves: 2 })
    == "ann"
}

test "a routine callback stays if moving it wouldn't help an urgent one" {
  urgent = Candidate { ..candidate("ann", "b"), urgency: 5 }
  expect choose([agent("al", ["a"])], [urgent, candidate("bo")], 1).moved == [urgent]
}

// ## Against a search of every choice

type Few = Int where 0 <= it <= 2
data Drawn { subject: Few, urgency: Few, moves: Few, other_moves: Few }

// Tries every way of giving the callbacks to agents.
fn can_all_be_made(agents: [Agent], callbacks: [Candidate]) -> Bool {
  first = callbacks.first() else return true
  for at, one in agents {
    others = agents[..at] + agents[at + 1..]
    if one.skills.has(first.callback.subject) and can_all_be_made(others, callbacks[1..]) {
      return true
    }
  }

  false
}

fn most_that_can_stay(agents: [Agent], chosen: [Candidate], rest: [Candidate]) -> Int {
  if not can_all_be_made(agents, chosen) { return 0 }
  next = rest.first() else return chosen.size
  max(
    most_that_can_stay(agents, chosen, rest[1..]),
    most_that_can_stay(agents, chosen + [next], rest[1..]),
  )
}

test "as few as possible are moved, and none in place of one that should have gone first" (
  skills: [[Bool; 3]; 4],
  drawn: [Drawn; 6],
) {
  agents = List.filled_by(4, at => {
    agent("{at}", [0, 1, 2].filter(subject => skills[at][subject]).map(subject => "{subject}"))
  })

  candidates = List.filled_by(6, at => {
    Drawn { subject, urgency, moves, other_moves } = drawn[at]
    plain = candidate("{at}", "{subject}")
    Candidate { ..plain, urgency: urgency + 1, moves, claimant_moves: moves + other_moves }
  })

  for limit in 0..=5 {
    Choice { sheet, moved } = choose(agents, candidates, limit)
    kept = candidates.filter(one => sheet.calls.has(one.callback))
    expect kept.size == min(limit, most_that_can_stay(agents, [], candidates))
    expect moved.size == 6 - kept.size and moved.all(one => not kept.has(one))

    for gone in moved {
      for stays in kept {
        if not can_all_be_made(agents, kept.filter(one => one != stays) + [gone]) { continue }
        expect gone.urgency <= stays.urgency
        if gone.urgency == stays.urgency {
          expect gone.moves <= stays.moves
          expect gone.claimant_moves == 0 or stays.claimant_moves > 0
          expect gone.moves < stays.moves or gone.claimant_moves <= stays.claimant_moves
        }
      }
    }
  }
}
