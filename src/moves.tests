import ./booking
import ./sample { at, between, moment, office_with }

// Each booking is a claimant, a subject and a time. They're made a second apart, in this order.
fn book_all(edit state: State, bookings: [(Str, Str, Str)]) {
  for order, (claimant, subject, start) in bookings {
    booking.book(edit state, (claimant, subject), at(start), "555", moment("07:00") + 1s * order)
  }
}

// Puts a smaller team on duty for a while, and moves what has to be moved.
fn leave_only(edit state: State, agents: [Text], from: Str, to: Str, now: Str = "08:00") {
  starts = between(from, to).half_hours()
  for start in starts { state.office.rosters.put(start, Frozen.of(Set.of(agents))) }

  rebalance(edit state, starts, at(now))
}

fn time_of(state: State, claimant: Str, subject: Str) -> Text {
  row = state.appointments.get((claimant, subject)) else panic("the appointment is lost")
  if row.start() is some(start) { "{start}".last_bytes(5) } else { "waiting" }
}

fn three_all_rounders() -> State {
  office_with([("al", "forms payment"), ("bea", "forms payment"), ("cy", "forms payment")])
}

test "the least urgent callback goes to the next opening, and a colleague takes the urgent one" {
  var state = three_all_rounders()
  book_all(edit state, [("ann", "forms", "10:00"), ("bo", "payment", "10:00")])
  leave_only(edit state, ["al", "cy"], "10:00", "10:30")
  expect time_of(state, "ann", "forms") == "10:30" and time_of(state, "bo", "payment") == "10:00"
  expect state.appointments.get(("bo", "payment"))?.slot?.agent != "bea"
}

test "someone who was moved stays while a comparable callback hasn't been" {
  var state = three_all_rounders()
  book_all(edit state, [("ann", "forms", "10:30"), ("bo", "forms", "10:00")])
  leave_only(edit state, ["al"], "10:00", "10:30")
  expect time_of(state, "bo", "forms") == "10:30"
  leave_only(edit state, ["al", "bea"], "10:30", "11:00")
  expect time_of(state, "bo", "forms") == "10:30" and time_of(state, "ann", "forms") == "11:00"
}

test "canceling and booking again doesn't lose that protection" {
  var state = three_all_rounders()
  book_all(edit state, [("bo", "forms", "10:00")])
  leave_only(edit state, ["al"], "10:00", "10:30")
  booking.cancel(edit state, ("bo", "forms"), at("08:00"))
  book_all(edit state, [("ann", "forms", "11:00"), ("bo", "forms", "11:00")])
  leave_only(edit state, ["al", "bea"], "11:00", "11:30")
  expect time_of(state, "bo", "forms") == "11:00" and time_of(state, "ann", "forms") == "11:30"
}

test "with no later opening a callback waits, and takes the first that's freed" {
  var state = office_with([("al", "forms"), ("bea", "forms")])
  book_all(edit state, [("ann", "forms", "11:00"), ("bo", "forms", "11:30")])
  leave_only(edit state, ["al"], "11:00", "11:30")
  expect time_of(state, "ann", "forms") == "waiting"
  expect book_all(edit state, [("ann", "forms", "10:00")]) fails :already_booked

  booking.reschedule(edit state, ("bo", "forms"), at("10:00"), at("08:00"))
  expect time_of(state, "ann", "forms") == "11:30"
  expect state.appointments.get(("ann", "forms"))?.moves == 1
}

test "a new time gives an hour's notice, and isn't during the claimant's other callback" {
  var state = three_all_rounders()
  book_all(edit state, [("ann", "forms", "10:00"), ("bo", "forms", "10:00")])
  book_all(edit state, [("bo", "payment", "11:00")])
  leave_only(edit state, ["al"], "10:00", "10:30", now: "09:30")
  expect time_of(state, "ann", "forms") == "11:00" and time_of(state, "bo", "forms") == "11:30"
}

test "two of one claimant's callbacks aren't moved into the same half hour" {
  var state = three_all_rounders()
  book_all(edit state, [("ann", "forms", "10:00"), ("ann", "payment", "10:30")])
  leave_only(edit state, [], "10:00", "11:00")
  expect time_of(state, "ann", "payment") == "11:00" and time_of(state, "ann", "forms") == "11:30"
}

test "a call that may be under way stays, and one that's over is left alone" {
  var state = three_all_rounders()
  book_all(edit state, [("ann", "forms", "10:00"), ("bo", "payment", "10:00")])
  var later = copy state
  leave_only(edit state, ["al", "cy"], "10:00", "10:30", now: "10:00")
  expect time_of(state, "ann", "forms") == "10:00" and time_of(state, "bo", "payment") == "11:30"
  leave_only(edit later, [], "10:00", "10:30", now: "10:30")
  expect time_of(later, "ann", "forms") == "10:00" and time_of(later, "bo", "payment") == "10:00"
}
