// The one way that supervisors change staffing or forecasts, so that appointments always follow.
import error
import server/http { Request, Response, Staff }
import server/saved_state { Tx }
import ./access
import ./diary
import ./half_hour { HalfHour }
import ./moves { SickCall }
import ./office { Office }
import ./report
import ./state { State, database }

// Makes the edit, moves the callbacks that have to move, and responds with a report. If the edit
// records a sick call, pass that too, since nothing else moves a callback that's over.
pub inline fn write(
  caller: Staff<Text>,
  request: Request,
  sick_call: SickCall? = none,
  make_edit: pure fn(edit Office, HalfHour) fails error.Error,
) -> Response {
  database.write(request, caller, (state, tx) => {
    before = copy state
    make_edit(edit state.office, before.office.half_hour_at(tx.now))
    if sick_call is some(reported) {
      now = state.office.half_hour_at(tx.now)
      moves.take_missed(edit state, reported, now, claimant => access.has_left(tx, claimant))
    }

    starts = follow_office(edit state, before.office, tx.now)
    respond(caller, before, state, starts, tx)
  })
}

// Responds with the report of a change that relieved the half hours in `starts`.
pub fn respond(
  caller: Staff<Text>,
  before: State,
  after: State,
  starts: [HalfHour],
  tx: Tx,
) -> Response {
  now = after.office.half_hour_at(tx.now)
  reply =
    report.compare(before, after, starts, now, tx.members, row => access.any_phone(caller, row))
  http.json_of(200, reply)
}

// Brings the appointments into line with an office that has changed, and returns the half hours
// that lost staff. A higher forecast alone moves nobody, but a lower one may place those who wait.
pub fn follow_office(edit state: State, before: Office, moment: Moment) -> List<HalfHour> {
  claim diary.spares_the_line(old state, state)
  claim diary.keeps_records(old state, state)

  now = state.office.half_hour_at(moment)
  var starts = state.office.half_hours_that_lost_staff(before)
  for agent in state.office.agents_with_new_skills(before) {
    for ((_, subject), row) in state.callbacks_of(agent, now) {
      start = row.start() else panic("the index has only those with a slot")
      if not state.office.can_call(agent, subject, start) { starts.add(start) }
    }
  }

  // A new time zone may bring back half hours that had been left alone as over.
  for number in now.number..before.half_hour_at(moment).number {
    if state.callback_count(HalfHour { number }) > 0 { starts.add(HalfHour { number }) }
  }

  not_over = starts.keys().filter(start => start >= now)
  moves.rebalance(edit state, not_over, moment)
  not_over
}
