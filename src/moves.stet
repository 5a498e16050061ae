// Moves callbacks out of half hours that can no longer make them, and finds them new times.
import ./appointment { Issue, Slot }
import ./diary { disturbs_nobody, keeps_records, slot_of, spares_the_line }
import ./half_hour { HalfHour, Period }
import ./shortage { Shortage, is_movable }
import ./state { State }
import ./triage { Candidate, Choice }

// A new time begins at least this long after the running half hour has ended.
const notice = 1h

// Moves what can't stay in `starts`, and then gives new times to all who are waiting. No time is
// given until every half hour has been relieved, so one change doesn't move a callback twice.
pub fn rebalance(edit state: State, starts: [HalfHour], moment: Moment) {
  claim spares_the_line(old state, state)
  claim keeps_records(old state, state)

  now = state.office.half_hour_at(moment)
  for start in starts.sorted() {
    if start >= now {
      relieve(edit state, start, now, state.office.can_hand_over(start, moment))
    }
  }

  place_all_waiting(edit state, now)
}

pub fn place_all_waiting(edit state: State, now: HalfHour) {
  claim spares_the_line(old state, state)
  claim keeps_records(old state, state)
  claim disturbs_nobody(old state, state)

  place_waiting(edit state, state.office.rosters.all().from(now).keys(), now)
}

// Gives the line back the agents that it lacks after the forecast has risen, and returns the half
// hours in which it lacked any.
pub fn relieve_shortfalls(edit state: State, period: Period, moment: Moment) -> List<HalfHour> {
  claim spares_the_line(old state, state)
  claim keeps_records(old state, state)

  now = state.office.half_hour_at(moment)
  starts = period.half_hours().filter(start => start > now and diary.room(state, start) < 0)
  rebalance(edit state, starts, moment)
  starts
}

pub data SickCall { agent: Text, period: Period }

// The sick agent was to make this callback in the period, today or yesterday, and it's over.
spec fn is_missed(slot: Slot?, sick_call: SickCall, now: HalfHour) -> Bool {
  slot is some(due)
    and due.agent == sick_call.agent
    and sick_call.period.from <= due.start < sick_call.period.to
    and due.start < now
    and now.number.floor_div(48) - due.start.number.floor_div(48) <= 1
}

spec fn has_lost_its_time(before: State, after: State, issue: Issue) -> Bool {
  before.appointments.row(issue) is some(was)
    and after.appointments.row(issue) is some(row)
    and row.slot is none
    and row.moved_from == was.slot?.start
    and row.moves == was.moves + 1
}

// Leaves waiting the callbacks that the agent was to make in the half hours of a sick call that are
// over, back to the start of yesterday. It goes by whose they were, whatever the shifts now say.
pub fn take_missed(
  edit state: State,
  sick_call: SickCall,
  now: HalfHour,
  has_left: pure fn(Str) -> Bool,
) {
  claim spares_the_line(old state, state)
  claim keeps_records(old state, state)

  // Each missed callback waits for a new time and has the move counted, and no other is touched.
  claim every issue: Issue {
    if is_missed(slot_of(old state, issue), sick_call, now) and not has_left(issue.0) {
      has_lost_its_time(old state, state, issue)
    } else {
      identical(state.appointments.row(issue), (old state).appointments.row(issue))
    }
  }

  SickCall { agent, period } = sick_call
  first = max(period.from.number, now.start_of_yesterday().number)
  for number in first..min(period.to.number, now.number) {
    invariant every issue: Issue {
      if is_missed(slot_of(old state, issue), sick_call, now)
          and not has_left(issue.0)
          and slot_of(old state, issue) is some(slot)
          and slot.start.number < number {
        has_lost_its_time(old state, state, issue)
      } else {
        identical(state.appointments.row(issue), (old state).appointments.row(issue))
      }
    }

    start = HalfHour { number }
    (issue, _) = state.appointments.find(it => it.agent, (agent, start)) else continue
    if not has_left(issue.0) { take_time_from(edit state, issue, start) }
  }
}

// Leaves the callbacks that can't stay in this half hour waiting for a new time.
fn relieve(edit state: State, start: HalfHour, now: HalfHour, can_hand_over: Bool) {
  claim spares_the_line(old state, state)
  claim keeps_records(old state, state)

  // Only a callback in this half hour loses its time, and not one that may be under way.
  claim every issue: Issue {
    slot_of(state, issue)?.start == slot_of(old state, issue)?.start or any one: Candidate {
      one.callback.issue() == issue and is_movable(old state, one, start, now)
    }
  }

  // By the stored urgencies and counts, a callback is only moved if it's fair to keep each one
  // whose agent could have made it.
  claim every kept: Candidate {
    every gone: Candidate {
      if is_movable(old state, kept, start, now)
          and is_movable(old state, gone, start, now)
          and slot_of(state, gone.callback.issue()) is none
          and slot_of(state, kept.callback.issue()) is some(slot)
          and state.office.can_call(slot.agent, gone.callback.subject, start) {
        triage.is_fair(kept, gone)
      }
    }
  }

  // Once it's too late for a handover, nobody gets a new agent, and each that has lost theirs is
  // moved.
  claim if not can_hand_over {
    every issue: Issue {
      slot_of(state, issue) is none or slot_of(state, issue) == slot_of(old state, issue)
    }
  }

  claim every one: Candidate {
    if not can_hand_over and is_movable(old state, one, start, now) {
      slot_of(state, one.callback.issue()) is none
    }
  }

  if state.callback_count(start) == 0 { return }

  Shortage { agents, candidates, limit } = shortage.gather(state, start, now)

  // In the running half hour, every candidate has lost its agent, and could only stay with another.
  Choice { sheet, moved } = triage.choose(agents, candidates, if can_hand_over { limit } else { 0 })
  for done, loser in moved {
    invariant every nth in 0..done { slot_of(state, moved[nth].callback.issue()) is none }
    invariant every issue: Issue {
      slot_of(state, issue) == slot_of(old state, issue)
        or (slot_of(state, issue) is none and moved.any(one => one.callback.issue() == issue))
    }

    take_time_from(edit state, loser.callback.issue(), start)
  }

  diary.save_agents(edit state, sheet)
  prove every gone: Candidate {
    if is_movable(old state, gone, start, now) and slot_of(state, gone.callback.issue()) is none {
      moved.has(gone)
    }
  }

  prove every kept: Candidate {
    if is_movable(old state, kept, start, now)
        and slot_of(state, kept.callback.issue()) is some(slot) {
      any at in 0..sheet.agents.size {
        sheet.agents[at].name == slot.agent
          and sheet.calls[at] is some(call)
          and call.issue() == kept.callback.issue()
      }
    }
  }
}

// Leaves the issue's callback waiting for a new time, and counts the move.
pub fn take_time_from(edit state: State, issue: Issue, start: HalfHour) {
  claim spares_the_line(old state, state)
  claim keeps_records(old state, state)
  claim slot_of(state, issue) is none
  claim state.appointments.differs_only_at(old state.appointments, issue)

  state.claimant_moves.put(issue.0, state.times_moved(issue.0) + 1)
  is_found = state.appointments.update(issue, row => {
    row.slot = none
    row.moved_from = start
    row.moves += 1
  })

  if not is_found { panic("every callback is an appointment") }
}

// Offers the room in `starts`, earliest first, to those who are waiting, in the order of their
// rank. Nobody gets a time before the one that they lost, and no other callback is moved for them.
pub fn place_waiting(edit state: State, starts: [HalfHour], now: HalfHour) {
  claim spares_the_line(old state, state)
  claim keeps_records(old state, state)
  claim disturbs_nobody(old state, state)

  var waiting = List<(Candidate, HalfHour)>()
  for (issue, row) in state.appointments.all_by(it => it.waiting).to_list() {
    lost = row.moved_from else panic("the index has only those that were moved")
    waiting.push((shortage.candidate(state, issue, row), lost))
  }

  waiting.sort_by(((one, _)) => one.rank())
  office_zone = state.office.time_zone()
  earliest = now.plus(1).begins_at(office_zone) + notice
  for start in starts.sorted() {
    invariant every entry in waiting { slot_of(old state, entry.0.callback.issue()) is none }

    if waiting.is_empty() { return }
    if start.begins_at(office_zone) >= earliest { fill(edit state, start, edit waiting) }
  }
}

// Gives this half hour to as many of `waiting` as it has room for, and takes them off the list.
fn fill(edit state: State, start: HalfHour, edit waiting: List<(Candidate, HalfHour)>) {
  claim spares_the_line(old state, state)
  claim keeps_records(old state, state)
  claim every entry in waiting { (old waiting).has(entry) }
  claim every issue: Issue {
    if (old state).appointments.row(issue) is some(was) {
      state.appointments.row(issue) is some(row)
        and diary.has_same_history(was, row)
        and (row.slot?.start == was.slot?.start
          or (old waiting).any(entry => entry.0.callback.issue() == issue))
    }
  }

  if diary.room(state, start) <= 0 { return }

  var sheet = diary.load_sheet(state, start) else return
  var placed = Set<Issue>()
  for (Candidate { callback, .. }, lost) in waiting {
    if start < lost or sheet.full.has(callback.subject) { continue }
    if diary.room(state, start) <= 0 { break }
    if diary.has_had_call(state, callback.issue(), start) { continue }
    if diary.is_on_a_call(state, callback.claimant, start) or not sheet.add(callback) { continue }
    diary.give_time(edit state, callback.issue(), start, sheet)
    placed.add(callback.issue())
  }

  diary.save_agents(edit state, sheet)
  waiting.retain(((Candidate { callback, .. }, _)) => not placed.has(callback.issue()))
}
