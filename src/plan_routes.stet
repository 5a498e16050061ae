// The plan that follows from the staff, the forecast and the callbacks, and relieving its
// shortfalls.
import json { Json }
import server/http { Request, Response, Staff }
import server/verbs { Verbs }
import ./diary
import ./half_hour { HalfHour }
import ./limits
import ./moves
import ./office_change
import ./query { PeriodQuery }
import ./state { State, database }
import ./views { LineView }

pub fn add_routes(edit router: http.Router<Text>) {
  router.read("GET /plan", show_plan)
  router.with(limits.office_changes, group => { group.write("POST /rebalance", rebalance) })
}

// `open` is how many more callbacks the line can spare agents for, and `shortfall` is how many
// agents it lacks.
data PlanRow {
  start: HalfHour,
  on_duty: Int,
  absent: List<Text>,
  need: Int?,
  callbacks: Int,
  open: Int,
  shortfall: Int,
  line: LineView?,
}

PlanRow is Json { writes_null = true }

data Plan is Json { half_hours: List<PlanRow> }

fn show_plan(_: Staff<Text>, request: Request, asked: PeriodQuery) -> Plan {
  (period, moment) = (asked.checked(), Clock.now())
  database.read(request, state => {
    now = state.office.half_hour_at(moment)
    not_over = period.half_hours().filter(start => start >= now)
    Plan { half_hours: not_over.filter_map(start => plan_row(state, start)) }
  })
}

// Returns none for a half hour with neither staff nor calls, when the office is closed.
fn plan_row(state: State, start: HalfHour) -> PlanRow? {
  (on_duty, need) = (state.office.headcount(start), state.office.forecast(start)?.need)
  (callbacks, absent) = (state.callback_count(start), state.office.absent(start))
  if on_duty == 0 and absent.is_empty() and callbacks == 0 and (need else 0) == 0 { return none }

  PlanRow {
    start,
    on_duty,
    absent,
    need,
    callbacks,
    open: max(diary.room(state, start), 0),
    shortfall: diary.shortfall(state, start),
    line: views.line(state.office, start, callbacks),
  }
}

fn rebalance(caller: Staff<Text>, request: Request, later: http.Later<PeriodQuery>) -> Response {
  period = query.period_of_write(request, later)
  database.write(request, caller, (state, tx) => {
    before = copy state
    starts = moves.relieve_shortfalls(edit state, period, tx.now)
    office_change.respond(caller, before, state, starts, tx)
  })
}
