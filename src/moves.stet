// Moves callbacks out of half hours that can no longer make them, and finds them new times.
import ./appointment { Appointment, Issue }
import ./diary { keeps_records, spares_the_line }
import ./half_hour { HalfHour }
import ./sheet { Callback }
import ./state { State }
import ./triage { Candidate, Outcome }

// A new time is at least this many half hours after the running one, which gives an hour's notice.
const notice = 3

// Moves what can't stay in `starts`, and then gives new times to all who are waiting. No time is
// given until every half hour has been relieved, so one change doesn't move a callback twice.
pub fn rebalance(edit state: State, starts: [HalfHour], now: HalfHour) {
  claim spares_the_line(old state, state)
  claim keeps_records(old state, state)

  for start in starts.sorted() {
    if start >= now { relieve(edit state, start, now) }
  }

  place_waiting(edit state, state.office.rosters.all().from(now).keys(), now)
}

fn candidate(state: State, issue: Issue, row: Appointment) -> Candidate {
  (claimant, subject) = issue
  Candidate {
    callback: Callback { claimant, subject, agent: row.slot?.agent },
    urgency: state.office.subjects.get(subject)?.urgency else panic("subjects are never removed"),
    moves: row.moves,
    claimant_moves: state.times_moved(claimant),
    booked_at: row.booked_at,
  }
}

// Leaves the callbacks that can't stay in this half hour waiting for a new time.
fn relieve(edit state: State, start: HalfHour, now: HalfHour) {
  claim spares_the_line(old state, state)
  claim keeps_records(old state, state)

  if state.callback_count(start) == 0 { return }

  // In the running half hour, an agent who is still there may be on the call already.
  var candidates = List<Candidate>(), booked = Set<Text>(), on_a_call = Set<Text>()
  for (issue, row) in state.appointments.all_with_key(it => it.start, start).to_list() {
    agent = row.slot?.agent else panic("the index has only those with a slot")
    booked.add(agent)
    if start == now and state.office.can_call(agent, issue.1, start) {
      on_a_call.add(agent)
    } else {
      candidates.push(candidate(state, issue, row))
    }
  }

  // Those with no callback go first, so that the others mostly keep the ones that they have.
  var agents = diary.agents_on_duty(state.office, start)
  agents.retain(agent => not on_a_call.has(agent.name))
  agents.sort_by(agent => booked.has(agent.name))

  // If the counts have been removed, nothing says that the line needs these agents.
  need = state.office.forecast(start)?.need else 0
  Outcome { sheet, moved } = triage.choose(agents, candidates, max(agents.size - need, 0))
  for loser in moved { take_time_from(edit state, loser.callback, start) }

  diary.save_agents(edit state, sheet)
}

fn take_time_from(edit state: State, callback: Callback, start: HalfHour) {
  claim spares_the_line(old state, state)
  claim keeps_records(old state, state)

  Callback { claimant, subject, .. } = callback
  state.claimant_moves.put(claimant, state.times_moved(claimant) + 1)
  is_found = state.appointments.update((claimant, subject), row => {
    row.slot = none
    row.moved_from = start
    row.moves += 1
  })

  if not is_found { panic("every callback is an appointment") }
}

// Offers the room in `starts`, earliest first, to those who are waiting, in the order of their
// rank. Nobody gets a time before the one that they lost, and no other callback is moved for them.
pub fn place_waiting(edit state: State, starts: [HalfHour], now: HalfHour) {
  claim spares_the_line(old state, state)
  claim keeps_records(old state, state)

  var waiting = List<(Candidate, HalfHour)>()
  for (issue, row) in state.appointments.all_by(it => it.waiting).to_list() {
    lost = row.moved_from else panic("the index has only those that were moved")
    waiting.push((candidate(state, issue, row), lost))
  }

  waiting.sort_by(((one, _)) => one.rank())
  for start in starts.sorted() {
    if waiting.is_empty() { return }
    if start >= now.plus(notice) { fill(edit state, start, edit waiting) }
  }
}

// Gives this half hour to as many of `waiting` as it has room for, and takes them off the list.
fn fill(edit state: State, start: HalfHour, edit waiting: List<(Candidate, HalfHour)>) {
  claim spares_the_line(old state, state)
  claim keeps_records(old state, state)

  if diary.room(state, start) <= 0 { return }

  var sheet = diary.load_sheet(state, start) else return
  var placed = Set<Issue>()
  for (Candidate { callback, .. }, lost) in waiting {
    if start < lost or sheet.full.has(callback.subject) { continue }
    if diary.room(state, start) <= 0 { break }
    if diary.is_on_a_call(state, callback.claimant, start) or not sheet.add(callback) { continue }
    diary.give_time(edit state, callback.issue(), start, sheet)
    placed.add(callback.issue())
  }

  diary.save_agents(edit state, sheet)
  waiting.retain(((Candidate { callback, .. }, _)) => not placed.has(callback.issue()))
}
