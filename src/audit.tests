import server/private_rows { Private }
import ./office { Subject }
import ./sample { at, between, moment, office_with }

// Each callback is a claimant, a subject and an agent. They're booked a second apart, in this
// order.
fn put_all(edit state: State, start: Str, callbacks: [(Str, Str, Str)]) {
  for order, (claimant, subject, agent) in callbacks {
    state.appointments.put((claimant, subject), Appointment {
      phone: Private(claimant, "555 0100"),
      booked_at: moment("07:00") + 1s * order,
      slot: Slot { start: at(start), agent },
    })
  }
}

// Judges a change that takes these callbacks' times, and does nothing else.
fn allows(before: State, moved: [(Str, Str)], clock: Str = "08:00") -> Bool {
  var after = copy before
  for (claimant, subject) in moved {
    expect after.appointments.update((claimant, subject), row => {
      row.slot = none
      row.moves += 1
    })
  }

  are_moves_fair(before, after, moment(clock))
}

// At 10:00 the line can spare one agent, and there are two callbacks.
fn one_too_many(first: Str = "forms", second: Str = "forms") -> State {
  var state = office_with([("al", "forms payment"), ("bea", "forms payment")])
  put_all(edit state, "10:00", [("ann", first, "al"), ("bo", second, "bea")])
  state
}

test "the one who is moved is the less urgent, the less moved, or else the later to book" {
  var state = one_too_many()
  expect allows(state, [("bo", "forms")]) and not allows(state, [("ann", "forms")])

  state.claimant_moves.put("ann", 1)
  state.claimant_moves.put("bo", 2)
  expect allows(state, [("ann", "forms")]) and not allows(state, [("bo", "forms")])

  expect state.appointments.update(("ann", "forms"), row => { row.moves = 1 })
  expect allows(state, [("bo", "forms")]) and not allows(state, [("ann", "forms")])

  var mixed = one_too_many(second: "payment")
  mixed.claimant_moves.put("ann", 5)
  expect allows(mixed, [("ann", "forms")]) and not allows(mixed, [("bo", "payment")])
}

test "no more are moved than have to be, and none that's over or may be under way" {
  expect not allows(one_too_many(), [("ann", "forms"), ("bo", "forms")])
  expect not allows(one_too_many(), [("bo", "forms")], clock: each("10:00", "10:30"))
}

test "a callback that has lost its agent goes past a spare colleague only from 15 minutes in" {
  var state = office_with([("al", "forms"), ("bea", "forms"), ("cy", "forms"), ("di", "forms")])
  put_all(edit state, "10:00", [("ann", "forms", "al"), ("bo", "forms", "bea")])
  state.office.add_absence("al", between("10:00", "10:30"))
  expect not allows(state, [("ann", "forms")], clock: "10:14")
  expect allows(state, [("ann", "forms")], clock: "10:15")
  expect not allows(state, [("ann", "forms"), ("bo", "forms")], clock: "10:15")
}

test "a callback that's over can be moved only if its agent was off sick, today or yesterday" {
  var state = one_too_many(first: "payment")
  state.office.add_absence("al", between("10:00", "10:30"))
  expect allows(state, [("ann", "payment")], clock: "10:30")
  expect not allows(state, [("bo", "forms")], clock: "10:30")
  expect not allows(state, [("ann", "payment"), ("bo", "forms")], clock: "10:30")

  var after = copy state
  expect after.appointments.update(("ann", "payment"), row => {
    row.slot = none
    row.moves += 1
  })

  expect are_moves_fair(state, after, moment("23:30") + 24h)
  expect not are_moves_fair(state, after, moment("23:30") + 24h + 30m)
}

test "a routine callback can't stay while the agent for an urgent one is put on the line" {
  var state = office_with([("al", "forms"), ("bea", "payment")])
  put_all(edit state, "10:00", [("ann", "forms", "al"), ("bo", "payment", "bea")])
  expect allows(state, [("ann", "forms")]) and not allows(state, [("bo", "payment")])
}

test "a routine callback can't stay if moving it frees an agent by way of a colleague" {
  var state =
    office_with([("al", "payment address"), ("bea", "address forms"), ("cy", ""), ("di", "")])
  state.office.subjects.put("address", Subject { title: "Address", urgency: 5 })
  put_all(edit state, "10:00", [
    ("ann", "address", "al"),
    ("bo", "forms", "bea"),
    ("col", "payment", "gone"),
  ])
  expect not allows(state, [("col", "payment")])

  state.office.skills.put("bea", Frozen.of(Set.of(["forms"])))
  expect allows(state, [("col", "payment")])
}

test "a move earlier in the same change protects its claimant" {
  var state = one_too_many()
  put_all(edit state, "10:30", [("col", "forms", "al"), ("bo", "address", "bea")])
  for agent in ["al", "bea"] {
    state.office.skills.put(agent, Frozen.of(Set.of(["forms", "address"])))
  }

  expect allows(state, [("bo", "forms"), ("col", "forms")])
  expect not allows(state, [("bo", "forms"), ("bo", "address")])
}
