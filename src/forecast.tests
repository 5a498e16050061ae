fn count(calls: Calls, handle_seconds: HandleSeconds) -> CallCount {
  CallCount { calls, handle_seconds }
}

test "recent weeks weigh more, and the handling time is a mean over the calls" {
  expect from_counts([count(120, 150), count(60, 300)], Target {})
    == Forecast { traffic: Traffic { calls: 100.0, handle_seconds: 180.0 }, need: 14 }
}

test "no counts give no forecast, but counts of zero give a need of zero" {
  expect from_counts([], Target {}) is none
  expect from_counts([count(0, 0), count(0, 180)], Target {})?.need == 0
}

test "a steady line is forecast to stay as it is" (steady: CallCount) {
  made = from_counts(List.filled(weeks_used, steady), Target {}) else panic("there are counts")
  expect made.traffic.calls == F64(steady.calls)
  expect made.need * 1_800 >= steady.calls * steady.handle_seconds
}
