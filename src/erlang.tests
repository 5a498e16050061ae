fn waiting(calls: F64, agents: Size) -> Waiting {
  expected_waiting(Traffic { calls, handle_seconds: 180.0 }, agents, Target {})
    else panic("the line is overloaded")
}

test "the usual worked example, of 100 calls of three minutes, needs 14 agents" {
  expect agents_needed(Traffic { calls: 100.0, handle_seconds: 180.0 }, Target {}) == 14
  expect waiting(100.0, 11).share_within_target.to_fixed(3) == "0.390"
  expect waiting(100.0, 13).share_within_target.to_fixed(3) == "0.796"
  expect waiting(100.0, 14).share_within_target.to_fixed(3) == "0.888"
  expect waiting(100.0, 14).mean_seconds.to_fixed(1) == "7.8"
}

test "no calls need no agents, and the rarest call needs one" {
  expect agents_needed(Traffic { calls: 0.0, handle_seconds: 0.0 }, Target {}) == 0
  expect waiting(0.0, 0).mean_seconds == 0.0
  expect agents_needed(Traffic { calls: 0.03, handle_seconds: 1.0 }, Target {}) == 1
}

test "a line with no agent to spare has no mean wait" {
  traffic = Traffic { calls: 100.0, handle_seconds: 180.0 }
  expect expected_waiting(traffic, each(0, 9, 10), Target {}) is none
}

test "a huge line needs a little more than its load" {
  traffic = Traffic { calls: 20_000.0, handle_seconds: 3_600.0 }
  expect 40_400 < agents_needed(traffic, Target { percent: 99, seconds: 0 }) < 40_600
}

// Erlang C as the textbook writes it, with powers and factorials.
fn textbook_share(calls: F64, handle_seconds: F64, agents: Int, seconds: Int) -> F64 {
  (load, n) = (calls * handle_seconds / 1_800.0, F64(agents))
  if n <= load { return 0.0 }

  var sum = 0.0, factorial = 1.0
  for k in 0..agents {
    sum += load.pow(F64(k)) / factorial
    factorial *= F64(k + 1)
  }

  top = load.pow(n) / factorial * n / (n - load)
  1.0 - top / (sum + top) * (-(n - load) * F64(seconds) / handle_seconds).exp()
}

type FewCalls = Int where 1 <= it <= 200
type ShortCall = Int where 1 <= it <= 900

test "the need is the fewest agents who meet the target by the textbook's formula" (
  calls: FewCalls,
  seconds: ShortCall,
  target: Target,
) {
  need = agents_needed(Traffic { calls: F64(calls), handle_seconds: F64(seconds) }, target)

  // The two formulas round differently, which shows when the share is exactly the target.
  (goal, rounding) = (F64(target.percent) / 100.0, 1e-12)
  expect textbook_share(F64(calls), F64(seconds), need, target.seconds) >= goal - rounding
  expect textbook_share(F64(calls), F64(seconds), need - 1, target.seconds) < goal + rounding
}
