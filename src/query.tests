import ./sample { at }

test "a request's period runs forward, for up to 31 days" {
  from = at("00:00")
  for to in [from.plus(1), from.plus(2), from.plus(31 * 48)] {
    expect PeriodQuery { from, to }.checked() == Period { from, to }
  }

  refused = PeriodQuery { from, to: from.plus(each(-1, 0, 31 * 48 + 1)) }
  expect refused.checked() fails error.Error { status: 400, .. }
}
