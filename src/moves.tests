import ./booking
import ./office_change
import ./sample { at, between, broken_rule, clock_changes, moment, office_with }

// Each booking is a claimant, a subject and a time. They're made a second apart, in this order.
fn book_all(edit state: State, bookings: [(Str, Str, Str)]) {
  for order, (claimant, subject, start) in bookings {
    booking.book(edit state, (claimant, subject), at(start), "555", moment("07:00") + 1s * order)
  }
}

// Puts a smaller team on duty for a while, and moves what has to be moved.
fn leave_only(edit state: State, agents: [Text], from: Str, to: Str, clock: Str = "08:00") {
  starts = between(from, to).half_hours()
  for start in starts { state.office.rosters.put(start, Frozen.of(Set.of(agents))) }

  rebalance(edit state, starts, moment(clock))
}

fn time_of(state: State, claimant: Str, subject: Str) -> Text {
  row = state.appointments.get((claimant, subject)) else panic("the appointment is lost")
  if row.start() is some(start) { "{start}".last_bytes(5) } else { "waiting" }
}

fn three_all_rounders() -> State {
  office_with([("al", "forms payment"), ("bea", "forms payment"), ("cy", "forms payment")])
}

test "the least urgent callback goes to the next opening, and a colleague takes the urgent one" {
  var state = three_all_rounders()
  book_all(edit state, [("ann", "forms", "10:00"), ("bo", "payment", "10:00")])
  leave_only(edit state, ["al", "cy"], "10:00", "10:30")
  expect time_of(state, "ann", "forms") == "10:30" and time_of(state, "bo", "payment") == "10:00"
  expect state.appointments.get(("bo", "payment"))?.slot?.agent != "bea"
}

test "someone who was moved stays while a comparable callback hasn't been" {
  var state = three_all_rounders()
  book_all(edit state, [("ann", "forms", "10:30"), ("bo", "forms", "10:00")])
  leave_only(edit state, ["al"], "10:00", "10:30")
  expect time_of(state, "bo", "forms") == "10:30"
  leave_only(edit state, ["al", "bea"], "10:30", "11:00")
  expect time_of(state, "bo", "forms") == "10:30" and time_of(state, "ann", "forms") == "11:00"
}

test "someone who was moved is still protected after canceling and booking again" {
  var state = three_all_rounders()
  book_all(edit state, [("bo", "forms", "10:00")])
  leave_only(edit state, ["al"], "10:00", "10:30")
  booking.cancel(edit state, ("bo", "forms"), at("08:00"))
  book_all(edit state, [("ann", "forms", "11:00"), ("bo", "forms", "11:00")])
  leave_only(edit state, ["al", "bea"], "11:00", "11:30")
  expect time_of(state, "bo", "forms") == "11:00" and time_of(state, "ann", "forms") == "11:30"
}

test "with no later opening a callback waits, and takes the first that's freed" {
  var state = office_with([("al", "forms"), ("bea", "forms")])
  book_all(edit state, [("ann", "forms", "11:00"), ("bo", "forms", "11:30")])
  leave_only(edit state, ["al"], "11:00", "11:30")
  expect time_of(state, "ann", "forms") == "waiting"
  expect book_all(edit state, [("ann", "forms", "10:00")]) fails :already_booked

  booking.reschedule(edit state, ("bo", "forms"), at("10:00"), at("08:00"))
  expect time_of(state, "ann", "forms") == "11:30"
  expect state.appointments.get(("ann", "forms"))?.moves == 1
}

test "a new time gives an hour's notice, and isn't during the claimant's other callback" {
  var state = three_all_rounders()
  book_all(edit state, [("ann", "forms", "10:00"), ("bo", "forms", "10:00")])
  book_all(edit state, [("bo", "payment", "11:00")])
  leave_only(edit state, ["al"], "10:00", "10:30", clock: "09:30")
  expect time_of(state, "ann", "forms") == "11:00" and time_of(state, "bo", "forms") == "11:30"
}

test "two of one claimant's callbacks aren't moved into the same half hour" {
  var state = three_all_rounders()
  book_all(edit state, [("ann", "forms", "10:00"), ("ann", "payment", "10:30")])
  leave_only(edit state, [], "10:00", "11:00")
  expect time_of(state, "ann", "payment") == "11:00" and time_of(state, "ann", "forms") == "11:30"
}

test "a call that may be under way stays, and one that's over is left alone" {
  var state = three_all_rounders()
  book_all(edit state, [("ann", "forms", "10:00"), ("bo", "payment", "10:00")])
  var later = copy state
  leave_only(edit state, ["al", "cy"], "10:00", "10:30", clock: "10:00")
  expect time_of(state, "ann", "forms") == "10:00" and time_of(state, "bo", "payment") == "11:30"
  leave_only(edit later, [], "10:00", "10:30", clock: "10:30")
  expect time_of(later, "ann", "forms") == "10:00" and time_of(later, "bo", "payment") == "10:00"
}

// ## Late sick calls

// Enters a sick call as its route does, and checks the change against the rules.
fn report_sick(edit state: State, agent: Str, period: Period, clock: Moment) {
  before = copy state
  state.office.add_absence(agent, period)
  take_missed(edit state, SickCall { agent, period }, state.office.half_hour_at(clock), _ => false)
  _ = office_change.follow_office(edit state, before.office, clock)
  expect broken_rule(before, "sue", 1, clock, after => after = copy state) == ""
}

test "a missed call counts for its claimant in the same change's later half hours" {
  var state = three_all_rounders()
  book_all(edit state, [("ann", "payment", "10:00"), ("bo", "forms", "11:00")])
  book_all(edit state, [("col", "forms", "10:00"), ("ann", "forms", "11:00")])
  expect state.appointments.update(("ann", "forms"), row => { row.booked_at = moment("07:30") })

  // Cy was spare at 10:00, and Col's call was less urgent. At 11:00 Ann was the last to book.
  report_sick(edit state, "al", between("10:00", "11:30"), moment("10:30"))
  expect time_of(state, "ann", "payment") == "waiting" and time_of(state, "col", "forms") == "10:00"
  expect time_of(state, "ann", "forms") == "11:00" and time_of(state, "bo", "forms") == "waiting"
  expect state.times_moved("ann") == 1
}

// Earlier releases saved a late sick call, and left its callbacks where they were.
test "an absence that's already saved moves a callback that's over only when it's sent again" {
  var state = three_all_rounders()
  book_all(edit state, [("ann", "forms", "10:00")])
  state.office.add_absence("al", between("10:00", "10:30"))
  report_sick(edit state, "bea", between("10:00", "10:30"), moment("11:00"))
  report_sick(edit state, "al", between("10:30", "11:00"), moment("11:00"))
  expect time_of(state, "ann", "forms") == "10:00"
  report_sick(edit state, "al", between("10:00", "10:30"), moment("11:00"))
  expect time_of(state, "ann", "forms") == "waiting"
}

test "around any clock change, a sick call reaches today and yesterday by the office's clock" {
  change = each(clock_changes())
  (period, starts) = (change.period(), change.starts())
  var booked = change.office(["al"])
  for start, began in starts {
    booking.book(edit booked, ("{start}", "forms"), start, "555", began - 24h)
  }

  for hours in 0..64 {
    var state = copy booked
    clock = change.moment + 1h * hours
    report_sick(edit state, "al", period, clock)
    today = change.clock.to_local(clock).date.day_number()
    for start, began in starts {
      is_reached = change.clock.to_local(began).date.day_number() >= today - 1
      expect (time_of(state, "{start}", "forms") == "waiting") == is_reached
    }
  }
}

// ## Handing over

test "around any clock change, a colleague takes over only in a half hour's first 15 minutes" {
  change = each(clock_changes())
  starts = change.starts()
  empty = change.office(["al", "bea"])

  for start, began in starts {
    if not (change.moment - 3h <= began <= change.moment + 3h) { continue }
    var booked = copy empty
    booking.book(edit booked, ("ann", "forms"), start, "555", began - 24h)
    agent = booked.appointments.get(("ann", "forms"))?.slot?.agent else panic("she has booked")

    // The later ones reach the times that the clock shows again.
    for gone in [0s, 15m - 1ms, 15m, 30m - 1ms, 35m, 65m, 125m] {
      var state = copy booked
      report_sick(edit state, agent, Period { from: start, to: start.plus(1) }, began + gone)
      row = state.appointments.get(("ann", "forms")) else panic("the appointment is lost")
      expect (row.start() == start, row.moves) == if gone < 15m { (true, 0) } else { (false, 1) }
    }
  }
}
