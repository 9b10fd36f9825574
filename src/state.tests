// These tests break each rule in `State.rules` on purpose. The mutations never do, so nothing else
// would notice if a rule were weakened or removed.
import ../share/terms { sample_terms }

// Returns whether the rules let `user_id` make this edit, starting from an empty State.
fn is_allowed(user_id: Str, role: Int = 0, make_edit: fn(edit State)) -> Bool {
  before = State {}
  var after = copy before, tx = saved_state.fake_tx(user_id, Moment.epoch(), role)
  make_edit(edit after)
  saved_state.run_rules(before, after, edit tx)
  tx.broken_rule is none  // It's an Error, whose text() is the rule's message, or else its name.
}

test "only a manager can set someone else's name" {
  expect is_allowed("ann", current => current.names.put("ann", "Ann"))
  expect not is_allowed("bo", current => current.names.put("ann", "Ann"))
  expect is_allowed("bo", Role.manager.rank(), current => current.names.put("ann", "Ann"))
}

test "only a manager runs a week" {
  (monday, week) = (
    Date { year: 2027, month: 3, day: 1 },
    Week { stage: :open, book: Book { terms: sample_terms } },
  )
  expect is_allowed("ngozi", Role.manager.rank(), current => current.weeks.put(monday, week))
  expect not is_allowed("ada", current => current.weeks.put(monday, week))
}
