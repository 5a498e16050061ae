// These tests break each rule in `State.rules` on purpose. The routes never do, so nothing else
// would notice if a rule were weakened or removed.
import ./office { Subject }

// Returns the name of the rule that refuses this edit, or "" if it's allowed.
fn broken_rule(before: State, user_id: Str, role: Int, make_edit: fn(edit State)) -> Text {
  var after = copy before, tx = saved_state.fake_tx(user_id, Moment.epoch(), role: role)
  make_edit(edit after)
  saved_state.run_rules(before, after, edit tx)
  if tx.broken_rule is some(broken) { "{broken.text()}" } else { "" }
}

test "only a supervisor changes the office's data" {
  subject = Subject { title: "Forms", urgency: 1 }
  expect broken_rule(State {}, "sue", 1, state => state.office.subjects.put("forms", subject)) == ""
  expect broken_rule(State {}, "ann", 0, state => state.office.subjects.put("forms", subject))
    == "only a supervisor changes the office's data"
}
