// These tests break each rule in `State.rules` on purpose. The routes never do, so nothing else
// would notice if a rule were weakened or removed.
import server/members { Members }
import server/private_rows { Private }
import ./appointment { Slot, Unanswered }
import ./moves { SickCall }
import ./office { Policy, Subject }
import ./outcome { Recorded }
import ./sample { at, between, broken_rule, moment, office_with }

// Returns the id of an account that's open, and the members that have it.
fn open_account() -> (Text, Members) {
  var tx = saved_state.fake_tx("", moment("07:00"))
  id = members.add_account(edit tx, "ann", members.no_password(), database).to_member().id
  (id, tx.members)
}

test "only a supervisor changes the office's data" {
  subject = Subject { title: "Forms", urgency: 1 }
  expect broken_rule(State {}, "sue", 1, state => state.office.subjects.put("forms", subject)) == ""
  expect broken_rule(State {}, "ann", 0, state => state.office.subjects.put("forms", subject))
    == "only a supervisor changes the office's data"
}

test "only a supervisor links or unlinks an account that's open" {
  rule = "only a supervisor links or unlinks an account that's open"
  var linked = State {}
  linked.agent_accounts.put("al", "alan")
  expect broken_rule(linked, "sue", 1, state => state.agent_accounts.put("al", "ann")) == ""
  expect broken_rule(linked, "ann", 0, state => state.agent_accounts.put("bea", "ann")) == rule
  expect broken_rule(linked, "alan", 0, state => state.agent_accounts.put("al", "ann")) == rule
  expect broken_rule(linked, "ann", 0, state => state.agent_accounts.clear()) == rule

  // With no accounts, Alan has left.
  expect broken_rule(linked, "alan", 0, state => state.agent_accounts.clear()) == ""
}

fn put(edit state: State, claimant: Str, start: Str, agent: Str) {
  state.appointments.put((claimant, "forms"), Appointment {
    phone: Private(claimant, "555 0100"),
    booked_at: moment("07:00"),
    slot: Slot { start: at(start), agent },
  })
}

// Ann has the only callback that the line can spare at 10:00.
fn with_ann() -> State {
  var state = office_with([("al", "forms"), ("bea", "forms")])
  put(edit state, "ann", "10:00", "al")
  state
}

test "a new callback leaves the line the agents that it needs" {
  expect broken_rule(with_ann(), "bo", 0, state => put(edit state, "bo", "10:30", "bea")) == ""
  expect broken_rule(with_ann(), "bo", 0, state => put(edit state, "bo", "10:00", "bea"))
    == "a new callback leaves the line the agents that it needs"
}

test "a callback goes to an agent who is on duty and has the skill" {
  var before = office_with([("al", "forms"), ("bea", "payment")])
  before.office.skills.put("cy", Frozen.of(Set.of(["forms"])))
  expect broken_rule(before, "bo", 0, state => put(edit state, "bo", "10:00", each("bea", "cy")))
    == "a callback goes to an agent who is on duty and has the skill"
}

test "the store refuses two callbacks at once for an agent or for a claimant" {
  appointments = with_ann().appointments
  anns = appointments.get(("ann", "forms")) else panic("she has one")
  with_bea = Appointment { ..anns, slot: Slot { start: at("10:00"), agent: "bea" } }
  expect appointments.has_conflict(("bo", "forms"), anns)
  expect appointments.has_conflict(("ann", "payment"), with_bea)
  expect not appointments.has_conflict(("bo", "forms"), with_bea)
}

test "only its holder books or cancels an appointment" {
  rule = "only its holder books or cancels an appointment"
  role = each(0, 2)
  expect broken_rule(with_ann(), "ann", role, state => state.appointments.clear()) == ""
  expect broken_rule(with_ann(), "bo", role, state => put(edit state, "ann", "10:00", "bea")) == ""
  expect broken_rule(with_ann(), "bo", role, state => state.appointments.clear()) == rule
  expect broken_rule(with_ann(), "bo", role, state => put(edit state, "col", "11:00", "al")) == rule
}

test "an appointment and its moves are kept until it's over or canceled" {
  rule = "an appointment and its moves are kept until it's over or canceled"
  var moved = with_ann()
  move_ann(edit moved, "11:00", 1)
  expect broken_rule(moved, "ann", 0, state => move_ann(edit state, "11:30", 0)) == rule
  expect rule == broken_rule(with_ann(), "ann", 0, state => {
    _ = state.appointments.update(("ann", "forms"), row => { row.booked_at = moment("08:00") })
  })

  var over = with_ann()
  move_ann(edit over, "07:30", 1)
  expect broken_rule(over, "ann", 0, state => put(edit state, "ann", "11:00", "al")) == ""
}

test "a new time zone passes over no callback" {
  refusal = "that time zone would put the clock past a callback, so set it when none is due"

  // These put the clock from 08:00 to 07:00, 09:00, 10:00 and 11:00.
  (time_zone, expected) = each(
    ("Atlantic/Cape_Verde", ""),
    ("Africa/Lagos", ""),
    ("Africa/Maputo", refusal),
    ("Africa/Nairobi", refusal),
  )

  expect broken_rule(with_ann(), "sue", 1, state => state.office.set_policy(Policy { time_zone }))
    == expected
}

fn move_ann(edit state: State, start: Str, moves: Size) {
  row = state.appointments.get(("ann", "forms")) else panic("she has one")
  slot = Slot { start: at(start), agent: "al" }
  state.appointments.put(("ann", "forms"), Appointment {
    ..row,
    slot,
    moves,
    moved_from: row.start(),
  })

  if moves > 0 { state.claimant_moves.put("ann", moves) }
}

test "the office only postpones an appointment, and counts each move" {
  rule = "the office only postpones an appointment, and counts each move"
  var before = with_ann()
  put(edit before, "ann", "11:00", "al")
  before.office.add_absence("bea", between("11:00", "11:30"))
  expect broken_rule(before, "sue", 1, state => move_ann(edit state, "11:30", 1)) == ""
  expect broken_rule(before, "bo", 0, state => move_ann(edit state, "11:30", 1)) == rule
  expect broken_rule(before, "sue", 1, state => move_ann(edit state, "10:30", 1)) == rule
  expect broken_rule(before, "sue", 1, state => move_ann(edit state, "11:30", 0)) == rule
}

test "the office only postpones a supervisor's own appointment, though they may pick a time" {
  rule = "the office only postpones an appointment, and counts each move"
  var before = with_ann()
  put(edit before, "ann", "11:00", "al")
  before.office.add_absence("bea", between("11:00", "11:30"))
  expect broken_rule(before, "ann", 1, state => move_ann(edit state, "11:30", 1)) == ""
  expect broken_rule(before, "ann", 1, state => move_ann(edit state, "10:30", 1)) == rule
  expect broken_rule(before, "ann", 1, state => move_ann(edit state, "11:30", 0)) == rule

  // She may pick an earlier time herself, but that isn't part of a change to the office.
  expect broken_rule(before, "ann", 1, state => put(edit state, "ann", "10:30", "al")) == ""
  expect rule == broken_rule(before, "ann", 1, state => {
    state.office.add_absence("al", between("11:00", "11:30"))
    put(edit state, "ann", "10:30", "al")
  })
}

test "a claimant's count of moves lasts as long as their account" {
  rule = "a claimant's count of moves lasts as long as their account"
  (ann, accounts) = open_account()
  var before = State {}
  before.claimant_moves.put(ann, 2)
  expect broken_rule(before, "sue", 2, state => state.claimant_moves.put(ann, 1)) == rule
  expect broken_rule(before, "sue", 2, state => state.claimant_moves.remove(ann)) == rule

  // With no accounts, she has left.
  expect broken_rule(before, ann, 0, state => state.claimant_moves.remove(ann)) == ""
  expect broken_rule(before, ann, 0, accounts: accounts, state => state.claimant_moves.remove(ann))
    == rule
}

test "a claimant's count goes up by their moves" {
  rule = "a claimant's count goes up by their moves"
  expect broken_rule(with_ann(), "sue", 1, state => state.claimant_moves.put("ann", 1)) == rule
  expect broken_rule(with_ann(), "ann", 0, state => state.claimant_moves.put("ann", 1)) == rule
  count = each(0, 2)
  expect rule == broken_rule(with_ann(), "sue", 1, state => {
    move_ann(edit state, "11:30", 1)
    state.claimant_moves.put("ann", count)
  })
}

test "a change of staff leaves no callback without its agent" {
  rule = "a change of staff leaves no callback without its agent"
  morning = between("09:00", "12:00")
  expect broken_rule(with_ann(), "sue", 1, state => state.office.add_absence("al", morning)) == rule
  nothing = Frozen.of(Set<Text>())
  expect broken_rule(with_ann(), "sue", 1, state => state.office.skills.put("bea", nothing)) == ""
  expect broken_rule(with_ann(), "sue", 1, state => state.office.skills.put("al", nothing)) == rule
  expect broken_rule(with_ann(), "sue", 1, state => state.office.rosters.remove(at("10:00")))
    == rule
}

test "a new time zone doesn't bring back a callback that has lost its agent" {
  var before = office_with([("al", "forms"), ("bea", "forms")])
  before.office.set_policy(Policy { time_zone: "Africa/Nairobi" })  // It's 11:00 there.
  put(edit before, "ann", "10:00", "al")
  expect broken_rule(before, "sue", 1, state => state.office.set_policy(Policy {})) == ""

  before.office.add_absence("al", between("10:00", "10:30"))
  expect broken_rule(before, "sue", 1, state => state.office.set_policy(Policy {}))
    == "a change of staff leaves no callback without its agent"
}

test "a colleague is handed a callback in time to make it" {
  rule = "a colleague is handed a callback in time to make it"
  (later, expected) = each((-1h, ""), (15m - 1ms, ""), (15m, rule), (30m, rule))
  expect expected == broken_rule(with_ann(), "sue", 1, moment("10:00") + later, state => {
    put(edit state, "ann", "10:00", "bea")
  })
}

test "a late sick call moves the callbacks that were missed" {
  rule = "a late sick call moves the callbacks that were missed"

  // Al is reported sick for 10:00. Ann's callback is left with him, given to Bea, or moved.
  (later, agent, expected) = each(
    (30m, "al", rule),
    (30m, "bea", rule),
    (30m, "", ""),
    (38h - 1ms, "al", rule),
    (38h, "al", ""),
  )

  (ann, accounts) = open_account()
  var before = office_with([("al", "forms"), ("bea", "forms")])
  put(edit before, ann, "10:00", "al")
  sick_call = SickCall { agent: "al", period: between("10:00", "10:30") }
  expect expected == broken_rule(before, "sue", 1, moment("10:00") + later, accounts, state => {
    state.office.add_absence("al", sick_call.period)
    if agent == "" {
      moves.take_missed(edit state, sick_call, at("10:30"), _ => false)
    } else {
      put(edit state, ann, "10:00", agent)
    }
  })
}

test "a callback is moved only if one has to be, and after those that should go first" {
  expect broken_rule(with_ann(), "sue", 1, state => move_ann(edit state, "11:30", 1))
    == "a callback is moved only if one has to be, and after those that should go first"
}

// ## Outcomes

// It's 08:00, and Al is ringing Ann. His account is alan, and Bea's is beatrice.
fn ringing(start: Str = "08:00") -> State {
  var state = office_with([("al", "forms"), ("bea", "forms")])
  put(edit state, "ann", start, "al")
  state.agent_accounts.put("al", "alan")
  state.agent_accounts.put("bea", "beatrice")
  state
}

fn add_outcome(edit state: State, outcome: Outcome, start: Str = "08:00", agent: Str = "al") {
  state.outcomes.put(("ann", "forms", at(start)), Recorded { agent, outcome })
}

fn edit_ann(edit state: State, make_edit: fn(Appointment) -> Appointment) {
  row = state.appointments.get(("ann", "forms")) else panic("she has one")
  state.appointments.put(("ann", "forms"), make_edit(row))
}

fn end_ann(edit state: State) {
  edit_ann(edit state, row => Appointment { ..row, slot: none, ended_at: row.start() })
}

fn reach_ann(edit state: State, start: Str = "08:00", agent: Str = "al") {
  add_outcome(edit state, :reached, start, agent)
  end_ann(edit state)
}

test "a call's agent or a supervisor records its outcome, in time" {
  rule = "a call's agent or a supervisor records its outcome, in time"
  expect broken_rule(ringing(), "alan", 0, state => reach_ann(edit state)) == ""
  expect broken_rule(ringing(), "sue", 1, state => reach_ann(edit state)) == ""
  expect broken_rule(ringing(), each("ann", "beatrice"), 0, state => reach_ann(edit state)) == rule
  expect broken_rule(ringing(), "beatrice", 0, state => reach_ann(edit state, agent: "bea")) == rule
  expect broken_rule(ringing(), "sue", 1, state => add_outcome(edit state, :reached, "07:30"))
    == rule
  expect broken_rule(ringing("08:30"), "sue", 1, state => reach_ann(edit state, "08:30")) == rule
}

test "an outcome never changes, and lasts as long as its claimant's account" {
  rule = "an outcome never changes, and lasts as long as its claimant's account"
  var done = ringing()
  reach_ann(edit done)
  expect broken_rule(done, "sue", 2, state => add_outcome(edit state, :reached, agent: "bea"))
    == rule
  expect broken_rule(done, "sue", 2, state => state.outcomes.clear()) == rule

  // With no accounts, Ann has left.
  expect broken_rule(done, "ann", 0, state => state.outcomes.clear()) == ""
}

test "an appointment follows its outcomes" {
  rule = "an appointment follows its outcomes"
  expect broken_rule(ringing(), "alan", 0, state => add_outcome(edit state, :reached)) == rule
  expect rule == broken_rule(ringing(), "alan", 0, state => {
    add_outcome(edit state, :reached)
    move_ann(edit state, "11:00", 0)
  })

  var waiting = ringing()
  edit_ann(edit waiting, row => Appointment { ..row, slot: none, moved_from: row.start() })
  expect rule == broken_rule(waiting, "sue", 1, state => {
    edit_ann(edit state, row => Appointment { ..row, ended_at: at("08:00") })
  })
}

fn retry_ann(edit state: State, unanswered: Unanswered) {
  edit_ann(edit state, row => Appointment {
    ..row,
    slot: none,
    moved_from: row.start(),
    unanswered,
  })
}

// The rule that refuses a wrong count of unanswered calls.
fn rule_on_count(earlier: Int, unanswered: Int) -> Text {
  if unanswered < earlier {
    return "an appointment and its moves are kept until it's over or canceled"
  }

  "an appointment follows its outcomes"
}

test "only a first unanswered call earns a retry, and only a second ends the appointment" {
  (earlier, unanswered, ends) = (each(0, 1), each(0, 1, 2), each(false, true))
  rule = rule_on_count(earlier, unanswered)
  var before = ringing()
  edit_ann(edit before, row => Appointment { ..row, unanswered: earlier })
  verdict = broken_rule(before, "alan", 0, state => {
    add_outcome(edit state, :no_answer)
    if ends {
      end_ann(edit state)
      edit_ann(edit state, row => Appointment { ..row, unanswered })
    } else {
      retry_ann(edit state, unanswered)
    }
  })

  expect verdict == if unanswered == earlier + 1 and ends == (earlier == 1) { "" } else { rule }
}

test "nothing but an outcome changes the count of unanswered calls" {
  (earlier, unanswered) = each((0, 1), (1, 0))
  var before = ringing("10:00")
  edit_ann(edit before, row => Appointment { ..row, unanswered: earlier })
  expect rule_on_count(earlier, unanswered) == broken_rule(before, "ann", 0, state => {
    edit_ann(edit state, row => Appointment { ..row, unanswered })
  })
}

test "a call that wasn't made is one move, which nobody else's outcome excuses" {
  (count, expected) = each(
    (0, "an appointment follows its outcomes"),
    (1, ""),
    (2, "an appointment follows its outcomes"),
  )
  expect expected == broken_rule(ringing(), "alan", 0, state => {
    add_outcome(edit state, :not_made)
    move_ann(edit state, "11:00", count)
  })

  var before = ringing()
  put(edit before, "bo", "10:00", "al")
  verdict = broken_rule(before, "alan", 0, state => {
    add_outcome(edit state, :not_made)
    move_ann(edit state, "11:00", 1)
    moves.take_time_from(edit state, ("bo", "forms"), at("10:00"))
  })

  expect verdict == "the office only postpones an appointment, and counts each move"
}

test "a call that has an outcome can't be booked again" {
  var before = office_with([("al", "forms"), ("bea", "forms")])
  add_outcome(edit before, :reached, "10:00")
  expect broken_rule(before, "ann", 0, state => put(edit state, "ann", "10:30", "al")) == ""
  expect broken_rule(before, "ann", 0, state => put(edit state, "ann", "10:00", "al"))
    == "an appointment follows its outcomes"
}

test "an appointment that has ended isn't brought back" {
  var done = ringing()
  reach_ann(edit done)
  expect broken_rule(done, "sue", 1, state => put(edit state, "ann", "11:00", "al"))
    == "an appointment and its moves are kept until it's over or canceled"
}

test "an account that's still open can't drop its own link or outcomes" {
  (id, accounts) = open_account()
  var before = State {}
  before.agent_accounts.put("al", id)
  before.outcomes.put((id, "forms", at("07:00")), Recorded { agent: "al", outcome: :no_answer })
  expect broken_rule(before, id, 0, accounts: copy accounts, state => state.agent_accounts.clear())
    == "only a supervisor links or unlinks an account that's open"
  expect broken_rule(before, id, 0, accounts: accounts, state => state.outcomes.clear())
    == "an outcome never changes, and lasts as long as its claimant's account"
}

// ## Changes of subject

// Ann has the only callback that the line can spare at 11:00. It has been moved, and gone
// unanswered.
fn with_history() -> State {
  var state = office_with([("al", "forms payment"), ("bea", "forms payment")])
  put(edit state, "ann", "10:00", "al")
  move_ann(edit state, "11:00", 1)
  edit_ann(edit state, row => Appointment { ..row, unanswered: 1 })
  state
}

fn make_it_payment(edit state: State) {
  row = state.appointments.get(("ann", "forms")) else panic("she has one")
  state.appointments.remove(("ann", "forms"))
  state.appointments.put(("ann", "payment"), row)
}

test "a change of subject comes in time, and keeps the rest of the appointment" {
  rule = "a change of subject comes in time, and keeps the rest of the appointment"
  expect broken_rule(with_history(), "ann", 0, state => make_it_payment(edit state)) == ""

  slip = each("time", "no time", "moves", "moved_from", "unanswered", "phone")
  expect rule == broken_rule(with_history(), "ann", 0, state => {
    edit_ann(edit state, row => match slip {
      "time" => Appointment { ..row, slot: Slot { start: at("11:30"), agent: "al" } }
      "no time" => Appointment { ..row, slot: none }
      "moves" => Appointment { ..row, moves: 0 }
      "moved_from" => Appointment { ..row, moved_from: none }
      "unanswered" => Appointment { ..row, unanswered: 0 }
      else => Appointment { ..row, phone: Private("ann", "555 0199") }
    })

    make_it_payment(edit state)
  })

  var done = ringing()
  reach_ann(edit done)
  for before in [ringing("07:30"), ringing("08:00"), done] {
    expect broken_rule(before, "ann", 0, state => make_it_payment(edit state)) == rule
  }
}

test "a change of subject replaces an appointment that's over, even one booked at the same moment" {
  (start, expected) = each(
    ("07:30", ""),
    ("08:00", "an appointment and its moves are kept until it's over or canceled"),
  )
  var before = with_history()
  before.appointments.put(("ann", "payment"), Appointment {
    phone: Private("ann", "555 0199"),
    booked_at: moment(each("06:00", "07:00")),
    slot: Slot { start: at(start), agent: "al" },
  })

  expect broken_rule(before, "ann", 0, state => make_it_payment(edit state)) == expected
}

test "a change of subject is no new callback for the line, unless the appointment was waiting" {
  rule = "a new callback leaves the line the agents that it needs"
  var short = with_history()
  short.office.add_absence("bea", between("11:00", "11:30"))
  expect broken_rule(short, "ann", 0, state => make_it_payment(edit state)) == ""

  // This is a cancellation and a new booking.
  expect rule == broken_rule(short, "ann", 0, state => {
    edit_ann(edit state, row => Appointment {
      phone: row.phone,
      booked_at: moment("08:00"),
      slot: row.slot,
    })

    make_it_payment(edit state)
  })

  edit_ann(edit short, row => Appointment { ..row, slot: none })
  (start, expected) = each(
    ("11:30", ""),
    ("11:00", rule),
    ("09:30", "the office only postpones an appointment, and counts each move"),
  )

  expect expected == broken_rule(short, "ann", 0, state => {
    edit_ann(edit state, row => Appointment { ..row, slot: Slot { start: at(start), agent: "al" } })
    make_it_payment(edit state)
  })
}
