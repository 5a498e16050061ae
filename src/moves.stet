// Moves callbacks out of half hours that can no longer make them, and finds them new times.
import ./appointment { Issue }
import ./diary { keeps_records, spares_the_line }
import ./half_hour { HalfHour }
import ./sheet { Callback }
import ./shortage { Shortage }
import ./state { State }
import ./triage { Candidate, Outcome }

// A new time is at least this many half hours after the running one, which gives an hour's notice.
const notice = 3

// Moves what can't stay in `starts`, and then gives new times to all who are waiting. No time is
// given until every half hour has been relieved, so one change doesn't move a callback twice.
pub fn rebalance(edit state: State, starts: [HalfHour], now: HalfHour) {
  claim spares_the_line(old state, state)
  claim keeps_records(old state, state)

  for start in starts.sorted() {
    if start >= now { relieve(edit state, start, now) }
  }

  place_waiting(edit state, state.office.rosters.all().from(now).keys(), now)
}

// Leaves the callbacks that can't stay in this half hour waiting for a new time.
fn relieve(edit state: State, start: HalfHour, now: HalfHour) {
  claim spares_the_line(old state, state)
  claim keeps_records(old state, state)

  if state.callback_count(start) == 0 { return }

  Shortage { agents, candidates, limit } = shortage.gather(state, start, now)
  Outcome { sheet, moved } = triage.choose(agents, candidates, limit)
  for loser in moved { take_time_from(edit state, loser.callback, start) }

  diary.save_agents(edit state, sheet)
}

fn take_time_from(edit state: State, callback: Callback, start: HalfHour) {
  claim spares_the_line(old state, state)
  claim keeps_records(old state, state)

  Callback { claimant, subject, .. } = callback
  state.claimant_moves.put(claimant, state.times_moved(claimant) + 1)
  is_found = state.appointments.update((claimant, subject), row => {
    row.slot = none
    row.moved_from = start
    row.moves += 1
  })

  if not is_found { panic("every callback is an appointment") }
}

// Offers the room in `starts`, earliest first, to those who are waiting, in the order of their
// rank. Nobody gets a time before the one that they lost, and no other callback is moved for them.
pub fn place_waiting(edit state: State, starts: [HalfHour], now: HalfHour) {
  claim spares_the_line(old state, state)
  claim keeps_records(old state, state)

  var waiting = List<(Candidate, HalfHour)>()
  for (issue, row) in state.appointments.all_by(it => it.waiting).to_list() {
    lost = row.moved_from else panic("the index has only those that were moved")
    waiting.push((shortage.candidate(state, issue, row), lost))
  }

  waiting.sort_by(((one, _)) => one.rank())
  for start in starts.sorted() {
    if waiting.is_empty() { return }
    if start >= now.plus(notice) { fill(edit state, start, edit waiting) }
  }
}

// Gives this half hour to as many of `waiting` as it has room for, and takes them off the list.
fn fill(edit state: State, start: HalfHour, edit waiting: List<(Candidate, HalfHour)>) {
  claim spares_the_line(old state, state)
  claim keeps_records(old state, state)

  if diary.room(state, start) <= 0 { return }

  var sheet = diary.load_sheet(state, start) else return
  var placed = Set<Issue>()
  for (Candidate { callback, .. }, lost) in waiting {
    if start < lost or sheet.full.has(callback.subject) { continue }
    if diary.room(state, start) <= 0 { break }
    if diary.is_on_a_call(state, callback.claimant, start) or not sheet.add(callback) { continue }
    diary.give_time(edit state, callback.issue(), start, sheet)
    placed.add(callback.issue())
  }

  diary.save_agents(edit state, sheet)
  waiting.retain(((Candidate { callback, .. }, _)) => not placed.has(callback.issue()))
}
