import ./booking
import ./forecast { CallCount }
import ./moves
import ./office_change
import ./sample { at, clock_changes, moment, no_accounts, office_with }

test "the report has each move, and the wait with and without it" {
  // The line needs 14 of these 16 agents at 10:00.
  names = List.filled_by(16, number => "{number}")
  var before = office_with(names.map(name => (name[..], "forms")))
  busy = CallCount { calls: 100, handle_seconds: 180 }
  before.office.add_counts([(at("10:00").plus(-half_hour.per_week), busy)])
  for claimant in ["ann", "bo"] {
    booking.book(edit before, (claimant, "forms"), at("10:00"), "555", moment("07:00"))
  }

  var after = copy before
  after.office.rosters.put(at("10:00"), Frozen.of(Set.of(names[1..])))
  moves.rebalance(edit after, [at("10:00")], moment("08:00"))
  report = compare(before, after, [at("10:00")], at("08:00"), no_accounts(), _ => "555")

  expect json.encode(report.moves)
    == `[{"claimant":"bo","name":null,"subject":"forms","phone":"555",`
      + `"from":"2027-03-02T10:00","to":"2027-03-02T10:30","delay_minutes":30}]`
  expect report.waiting == 0
  expect report.half_hours.map(effect => effect.start) == [at("10:00"), at("10:30")]

  Effect { before: was, without_moves, after: with_moves, .. } = report.half_hours[0]
  expect was?.agents == 14 and was?.mean_wait_seconds == 7.8
  expect without_moves?.agents == 13 and without_moves?.mean_wait_seconds == 17.1
  expect with_moves == was
  expect report.half_hours[1].before?.agents == 16 and report.half_hours[1].after?.agents == 15
}

test "around any clock change, a move's notice and its delay are in real time" {
  change = each(clock_changes())
  starts = change.starts()
  empty = change.office(["al"])

  // Al goes off sick as Ann's half hour begins.
  for start, began in starts {
    if not (change.moment - 4h <= began <= change.moment + 4h) { continue }
    var before = copy empty
    booking.book(edit before, ("ann", "forms"), start, "555", began - 24h)
    var after = copy before
    after.office.add_absence("al", half_hour.Period { from: start, to: start.plus(1) })
    lost_staff = office_change.follow_office(edit after, before.office, began)
    report = compare(before, after, lost_staff, start, no_accounts(), _ => "555")
    [move] = report.moves else panic("Ann is moved")

    var ended = began
    while half_hour.running_at(ended, change.clock) == start { ended += 15m }

    due = starts.keys().first_where(later => starts[later] >= ended + 1h) else panic("there is one")
    expect move.to == due
    expect move.delay_minutes == (starts[due] - began).seconds() / 60
  }
}
