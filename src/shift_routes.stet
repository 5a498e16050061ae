// When the agents work.
import error
import json { Json }
import server/http { Request, Response, Staff }
import server/verbs { Verbs }
import ./half_hour { HalfHour, Period }
import ./limits
import ./office { Name, Shift }
import ./office_change
import ./query { PeriodQuery }

pub fn add_routes(edit router: http.Router<Text>) {
  router.with(limits.office_changes, group => { group.write("PUT /shifts", set_shifts) })
}

data ShiftForm is Json { agent: Name, from: HalfHour, to: HalfHour }
data ShiftUpload is Json { shifts: List<ShiftForm> }

fn set_shifts(
  caller: Staff<Text>,
  request: Request,
  later_query: http.Later<PeriodQuery>,
  later_upload: http.Later<ShiftUpload>,
) -> Response {
  (period, upload) = query.period_and_body(request, later_query, later_upload)
  shifts = upload.shifts.map(form => {
    Shift { agent: form.agent, period: Period { from: form.from, to: form.to } }
  })

  error.check(
    shifts.all(shift => shift.period.from < shift.period.to and period.covers(shift.period)),
    "a shift must end after it starts, and lie inside the period",
    code: "bad_shift",
  )

  office_change.write(caller, request, (office, now) => {
    are_known = shifts.all(shift => office.skills.has(shift.agent))
    error.check(are_known, "a shift's agent hasn't been added", code: "unknown_agent")
    office.set_shifts(period, shifts, now)
  })
}
