import ./appointment { Slot }
import ./sample { at, between, moment, office_with }

fn book_at(edit state: State, claimant: Str, subject: Str, start: Str, clock: Str = "08:00") {
  book(edit state, (claimant, subject), at(start), "555 0100", moment(clock))
}

test "the last agent whom the line needs can't be booked" {
  var state = office_with([("al", "forms"), ("bea", "forms"), ("cy", "forms")])
  book_at(edit state, "ann", "forms", "10:00")
  book_at(edit state, "bo", "forms", "10:00")
  expect book_at(edit state, "col", "forms", "10:00") fails :not_open
  expect openings(state, ("col", "forms"), between("09:00", "13:00"), at("08:00"))
    == [at("10:30"), at("11:00"), at("11:30")]
}

test "nothing can be booked without a forecast" {
  var state = office_with([("al", "forms"), ("bea", "forms")])
  state.office.remove_counts(Period { from: at("00:00").plus(-7 * 48), to: at("00:00") })
  expect book_at(edit state, "ann", "forms", "10:00") fails :not_open
}

test "a specialist hands a routine callback to a colleague, to take one that only they can" {
  var state = office_with([("al", "forms payment"), ("bea", "forms"), ("cy", ""), ("di", "")])
  book_at(edit state, "ann", "forms", "10:00")
  book_at(edit state, "bo", "payment", "10:00")
  expect state.appointments.get(("ann", "forms"))?.slot == Slot { start: at("10:00"), agent: "bea" }
  expect state.appointments.get(("bo", "payment"))?.slot == Slot { start: at("10:00"), agent: "al" }
  expect book_at(edit state, "col", each("forms", "payment"), "10:00") fails :not_open
}

test "an issue can be booked again only once its appointment is over" {
  var state = office_with([("al", "forms"), ("bea", "")])
  book_at(edit state, "ann", "forms", "10:00")
  expect book_at(edit state, "ann", "forms", "11:00", clock: "10:29") fails :already_booked
  book_at(edit state, "ann", "forms", "11:00", clock: "10:30")
  expect state.appointments.size() == 1
}

test "a booking needs a known subject, a half hour that hasn't begun, and a free claimant" {
  var state = office_with([("al", "forms"), ("bea", "payment"), ("cy", "")])
  expect book_at(edit state, "ann", "tax", "10:00") fails :unknown_subject
  expect book_at(edit state, "ann", "forms", "10:00", clock: "10:00") fails :too_late
  book_at(edit state, "ann", "forms", "10:00", clock: "09:59")
  expect book_at(edit state, "ann", "payment", "10:00") fails :clash
}

test "closing an account removes its link, and no other" {
  var state = State {}, tx = saved_state.fake_tx("alan", moment("08:00"))
  state.agent_accounts.put("al", "alan")
  state.agent_accounts.put("bea", "beatrice")
  remove_claimant(edit state, edit tx, "alan")
  expect state.agent_accounts.all().keys() == ["bea"]
}
