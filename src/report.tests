import ./booking
import ./forecast { CallCount }
import ./moves
import ./sample { at, moment, office_with }

test "the report has each move, and the wait with and without it" {
  // The line needs 14 of these 16 agents at 10:00.
  names = List.filled_by(16, number => "{number}")
  var before = office_with(names.map(name => (name[..], "forms")))
  busy = CallCount { calls: 100, handle_seconds: 180 }
  before.office.add_counts([(at("10:00").plus(-half_hour.per_week), busy)])
  for claimant in ["ann", "bo"] {
    booking.book(edit before, (claimant, "forms"), at("10:00"), "555", moment("07:00"))
  }

  var after = copy before
  after.office.rosters.put(at("10:00"), Frozen.of(Set.of(names[1..])))
  moves.rebalance(edit after, [at("10:00")], at("08:00"))
  report = compare(before, after, [at("10:00")], _ => "555")

  expect json.encode(report.moves)
    == `[{"claimant":"bo","subject":"forms","phone":"555",`
      + `"from":"2027-03-02T10:00","to":"2027-03-02T10:30","delay_minutes":30}]`
  expect report.waiting == 0
  expect report.half_hours.map(effect => effect.start) == [at("10:00"), at("10:30")]

  Effect { before: was, without_moves, after: now, .. } = report.half_hours[0]
  expect was?.agents == 14 and was?.mean_wait_seconds == 7.8
  expect without_moves?.agents == 13 and without_moves?.mean_wait_seconds == 17.1
  expect now == was
  expect report.half_hours[1].before?.agents == 16 and report.half_hours[1].after?.agents == 15
}
