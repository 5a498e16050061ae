// Agents who call in sick.
import error
import server/http { Request, Response, Staff }
import server/verbs { Verbs }
import ./limits
import ./moves { SickCall }
import ./office { Name }
import ./office_change
import ./query { PeriodQuery }

pub fn add_routes(edit router: http.Router<Text>) {
  router.with(limits.office_changes, group => {
    group.write("PUT /absences/:agent", add_absence)
    group.write("DELETE /absences/:agent", withdraw_absence)
  })
}

fn add_absence(
  caller: Staff<Text>,
  request: Request,
  agent: Name,
  later: http.Later<PeriodQuery>,
) -> Response {
  period = query.period_of_write(request, later)
  office_change.write(caller, request, sick_call: SickCall { agent, period }, (office, _) => {
    _ = error.found(office.skills.get(agent))
    office.add_absence(agent, period)
  })
}

fn withdraw_absence(
  caller: Staff<Text>,
  request: Request,
  agent: Name,
  later: http.Later<PeriodQuery>,
) -> Response {
  period = query.period_of_write(request, later)
  office_change.write(caller, request, (office, _) => {
    _ = error.found(office.skills.get(agent))
    office.withdraw_absence(agent, period)
  })
}
