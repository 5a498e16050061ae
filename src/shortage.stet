// Reads from the stored data what triage needs to know about a half hour that's short of agents.
import ./appointment { Appointment, Issue }
import ./diary
import ./half_hour { HalfHour }
import ./sheet { Agent, Callback }
import ./state { State }
import ./triage { Candidate }

// `one` has the agent, the urgency and the counts that are stored for its callback.
pub spec fn is_as_stored(state: State, one: Candidate) -> Bool {
  state.appointments.row(one.callback.issue()) is some(row)
    and one.callback.agent == row.slot?.agent
    and state.office.subjects.row(one.callback.subject)?.urgency == one.urgency
    and one.moves == row.moves
    and one.claimant_moves == (state.claimant_moves.row(one.callback.claimant) else 0)
    and one.booked_at == row.booked_at
}

// `one` is a stored callback in this half hour, which can't be under way.
pub spec fn is_movable(state: State, one: Candidate, start: HalfHour, now: HalfHour) -> Bool {
  is_as_stored(state, one)
    and state.appointments.row(one.callback.issue())?.slot is some(slot)
    and slot.start == start
    and not (start == now and state.office.can_call(slot.agent, one.callback.subject, start))
}

pub fn candidate(state: State, issue: Issue, row: Appointment) -> Candidate {
  proved require state.appointments.row(issue) is some(stored) and identical(stored, row)
  claim result.callback.issue() == issue and is_as_stored(state, result)

  (claimant, subject) = issue
  Candidate {
    callback: Callback { claimant, subject, agent: row.slot?.agent },
    urgency: state.office.subjects.get(subject)?.urgency else panic("subjects are never removed"),
    moves: row.moves,
    claimant_moves: state.times_moved(claimant),
    booked_at: row.booked_at,
  }
}

// `limit` is how many of `agents` the line can spare.
pub data Shortage { agents: List<Agent>, candidates: List<Candidate>, limit: Size }

pub fn gather(state: State, start: HalfHour, now: HalfHour) -> Shortage {
  claim every one: Candidate {
    result.candidates.has(one) == is_movable(state, one, start, now)
  }

  claim result.candidates.all_distinct(one => one.callback.issue())
  claim every agent in result.agents {
    state.office.is_at_work(agent.name, start)
      and state.office.skills.row(agent.name) is some(skills)
      and identical(skills, agent.skills)
  }

  // Until the half hour begins, it has all who are at work, and the line keeps just what it needs.
  claim if start != now {
    result.agents.size == state.office.headcount(start)
      and result.limit
        == max(state.office.headcount(start) - (state.office.forecast(start)?.need else 0), 0)
      and every name: Text {
        if state.office.is_at_work(name, start) { result.agents.any(agent => agent.name == name) }
      }
  }

  // In the running half hour, an agent who is still there may be on the call already.
  var candidates = List<Candidate>(), booked = Set<Text>(), on_a_call = Set<Text>()
  rows = state.callbacks_in(start)
  for done, (issue, row) in rows {
    invariant start == now or on_a_call.is_empty()
    invariant every one in candidates { rows[..done].any(entry => entry.0 == one.callback.issue()) }
    invariant every one: Candidate {
      if is_movable(state, one, start, now)
          and rows[..done].any(entry => entry.0 == one.callback.issue()) {
        candidates.has(one)
      }
    }

    agent = row.slot?.agent else panic("the index has only those with a slot")
    booked.add(agent)
    if start == now and state.office.can_call(agent, issue.1, start) {
      on_a_call.add(agent)
    } else {
      candidates.push(candidate(state, issue, row))
    }
  }

  // Those with no callback go first, so that the others mostly keep the ones that they have.
  var agents = diary.agents_on_duty(state.office, start)
  agents.retain(agent => not on_a_call.has(agent.name))
  agents.sort_by(agent => booked.has(agent.name))

  // If the counts have been removed, nothing says that the line needs these agents.
  need = state.office.forecast(start)?.need else 0
  Shortage { limit: max(agents.size - need, 0), agents, candidates }
}
