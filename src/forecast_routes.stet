// The past call counts and the target that supervisors upload, and the forecast that follows.
import error
import json { Json }
import tzdata
import server/http { Request, Response, Staff }
import server/verbs { Verbs }
import ./erlang { Target, TargetPercent, TargetSeconds }
import ./forecast { CallCount, Calls, Forecast, HandleSeconds }
import ./half_hour { HalfHour }
import ./limits
import ./office { Policy }
import ./office_change
import ./query { PeriodQuery }
import ./state { database }
import ./views { to_tenths }

pub fn add_routes(edit router: http.Router<Text>) {
  router.read("GET /policy", show_policy)
  router.read("GET /forecast", show_forecast)
  router.with(limits.office_changes, group => {
    group.write("PUT /policy", set_policy)
    group.write("POST /call-counts", add_counts)
    group.write("DELETE /call-counts", remove_counts)
  })
}

data PolicyForm is Json {
  time_zone: Text,
  answer_percent: TargetPercent,
  within_seconds: TargetSeconds,
}

fn show_policy(_: Staff<Text>) -> PolicyForm {
  Policy { time_zone, target } = database.state().office.policy
  PolicyForm { time_zone, answer_percent: target.percent, within_seconds: target.seconds }
}

fn set_policy(caller: Staff<Text>, request: Request, form: PolicyForm) -> Response {
  _ = error.check_field("time_zone", tzdata.load(form.time_zone), "must be an IANA zone's name")
  target = Target { percent: form.answer_percent, seconds: form.within_seconds }
  office_change.write(caller, request, (office, _) => {
    office.set_policy(Policy { time_zone: form.time_zone, target })
  })
}

data CountForm is Json { start: HalfHour, calls: Calls, handle_seconds: HandleSeconds }
  where calls == 0 or handle_seconds > 0, "must have a handling time if it has calls"

data CountUpload is Json { counts: List<CountForm> }

fn add_counts(caller: Staff<Text>, request: Request, upload: CountUpload) -> Response {
  // Two rows for one half hour may be for two queues, and keeping one would understate the need.
  starts = Set.of(upload.counts.map(row => row.start))
  error.check(starts.size == upload.counts.size, "a half hour is listed twice", code: "duplicate")

  counts = upload.counts.map(row => {
    (row.start, CallCount { calls: row.calls, handle_seconds: row.handle_seconds })
  })

  office_change.write(caller, request, (office, now) => {
    error.check(starts.all(start => start < now), "a half hour isn't over yet", code: "not_over")
    office.add_counts(counts)
  })
}

fn remove_counts(
  caller: Staff<Text>,
  request: Request,
  later: http.Later<PeriodQuery>,
) -> Response {
  period = query.period_of_write(request, later)
  office_change.write(caller, request, (office, _) => { office.remove_counts(period) })
}

data ForecastView is Json { start: HalfHour, calls: F64, handle_seconds: F64, need: Int }
data ForecastList is Json { half_hours: List<ForecastView> }

fn show_forecast(_: Staff<Text>, request: Request, asked: PeriodQuery) -> ForecastList {
  period = asked.checked()
  database.read(request, state => {
    half_hours = period.half_hours().filter_map(start => {
      Forecast { traffic, need } = try state.office.forecast(start)
      (calls, handle_seconds) = (to_tenths(traffic.calls), to_tenths(traffic.handle_seconds))
      ForecastView { start, calls, handle_seconds, need }
    })

    ForecastList { half_hours }
  })
}
