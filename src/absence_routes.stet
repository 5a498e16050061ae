// Staff who call in sick, and the callbacks that are left waiting.
import error
import json { Json }
import server/http { Request, Response, Staff }
import server/verbs { Verbs }
import ./access
import ./half_hour { PeriodQuery }
import ./limits
import ./moves { SickCall }
import ./office { Name }
import ./office_change
import ./report { Move }
import ./state { database }

pub fn add_routes(edit router: http.Router<Text>) {
  router.read("GET /waiting", list_waiting)
  router.with(limits.office_changes, group => {
    group.write("PUT /absences/:agent", add_absence)
    group.write("DELETE /absences/:agent", withdraw_absence)
    group.write("POST /rebalance", rebalance)
  })
}

fn add_absence(
  caller: Staff<Text>,
  request: Request,
  agent: Name,
  later: http.Later<PeriodQuery>,
) -> Response {
  period = half_hour.query_of_write(request, later).checked()
  office_change.write(caller, request, sick_call: SickCall { agent, period }, (office, _) => {
    _ = error.found(office.skills.get(agent))
    office.add_absence(agent, period)
  })
}

fn withdraw_absence(
  caller: Staff<Text>,
  request: Request,
  agent: Name,
  later: http.Later<PeriodQuery>,
) -> Response {
  period = half_hour.query_of_write(request, later).checked()
  office_change.write(caller, request, (office, _) => {
    _ = error.found(office.skills.get(agent))
    office.withdraw_absence(agent, period)
  })
}

fn rebalance(caller: Staff<Text>, request: Request, later: http.Later<PeriodQuery>) -> Response {
  period = half_hour.query_of_write(request, later).checked()
  database.write(request, caller, (state, tx) => {
    (before, now) = (copy state, state.office.half_hour_at(tx.now))
    starts = moves.relieve_shortfalls(edit state, period, tx.now)
    reply =
      report.compare(before, state, starts, now, tx.members, row => access.any_phone(caller, row))
    http.json_of(200, reply)
  })
}

data PageQuery is http.Query { cursor: Text = "" }

data WaitingPage { waiting: List<Move>, next: Text? }
WaitingPage is Json { writes_null = true }

fn list_waiting(caller: Staff<Text>, request: Request, query: PageQuery) -> WaitingPage {
  (page, office_zone) = database.read(request, state => {
    rows = state.appointments.all_by(it => it.waiting)
    (
      rows.page(query.cursor, limits.page_size, (issue, row) => (issue, row)),
      state.office.time_zone(),
    )
  })

  accounts = database.members()
  waiting = page.items.map(((issue, row)) => {
    report.move_of(issue, row, accounts, access.any_phone(caller, row), office_zone)
  })

  WaitingPage { waiting, next: page.next }
}
