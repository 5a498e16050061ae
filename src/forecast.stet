// Forecasts a half hour from the same weekday and time in earlier weeks.
import ./erlang { Target, Traffic }

pub const weeks_used = 8

pub type Calls = Int where 0 <= it <= 20_000
pub type HandleSeconds = Int where 0 <= it <= 3_600

// The calls that came in one half hour, answered or not, and the mean time that one took.
pub data CallCount { calls: Calls, handle_seconds: HandleSeconds }
  where calls == 0 or handle_seconds > 0

// `need` is how many agents have to stay on the line.
pub data Forecast { traffic: Traffic, need: Size }

// Recent weeks weigh more, so that the forecast follows a wave of layoffs: of n weeks, the newest
// weighs n and the oldest 1. Returns none if there are no counts to go by.
pub fn from_counts(newest_first: [CallCount], target: Target) -> Forecast? {
  if newest_first.is_empty() { return none }

  var weights = 0, calls = 0, seconds = 0
  for age, count in newest_first {
    weight = newest_first.size - age
    weights += weight
    calls += weight * count.calls
    seconds += weight * count.calls * count.handle_seconds
  }

  traffic = Traffic {
    calls: F64(calls) / F64(weights),
    handle_seconds: if calls == 0 { 0.0 } else { F64(seconds) / F64(calls) },
  }

  Forecast { traffic, need: erlang.agents_needed(traffic, target) }
}
