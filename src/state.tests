// These tests break each rule in `State.rules` on purpose. The mutations never do, so nothing else
// would notice if a rule were weakened or removed.
import ../share/calendar { next_monday, this_monday }
import ../share/terms { sample_terms }

// Ngozi is a manager, and everyone else is a trader.
fn broken_rule(before: State, user_id: Str, make_edit: fn(edit State)) -> Text? {
  role = if user_id == "ngozi" { Role.manager } else { Role.trader }
  var after = copy before
  var tx = saved_state.fake_tx(user_id, this_monday.start_of_day(), role.rank())
  make_edit(edit after)
  saved_state.run_rules(before, after, edit tx)
  tx.broken_rule.map(rule => "{rule.text()}")
}

const new_week = Week { stage: :open, book: Book { terms: sample_terms } }

fn sample(stage: Stage) -> State {
  var db = State {}
  db.weeks.insert(this_monday, Week { ..new_week, stage })
  db
}

fn edit_week(edit db: State, change: fn(edit Week)) { _ = db.weeks.update(this_monday, change) }

test "only a manager can set someone else's name" {
  expect broken_rule(State {}, each("ada", "ngozi"), db => db.names.put("ada", "Ada")) is none
  expect broken_rule(State {}, "bola", db => db.names.put("ada", "Ada"))
    == "only a manager can set someone else's name"
}

test "only a manager runs a week" {
  (open, rule) = (sample(:open), "only a manager runs a week")
  expect broken_rule(open, "ngozi", db => db.weeks.put(next_monday, new_week)) is none
  expect broken_rule(open, "ada", db => db.weeks.put(next_monday, new_week)) == rule
  expect broken_rule(open, "ada", db => edit_week(edit db, week => { week.stage = :closed }))
    == rule
  expect broken_rule(open, "ada", db => edit_week(edit db, week => {
    week.book.terms.prices.fine = 100
  })) == rule
}

test "a closed week never changes" {
  expect broken_rule(sample(:closed), "ngozi", db => edit_week(edit db, week => {
    week.stage = :open
  })) == "a closed week never changes"
}

test "a week never needs more batches than can be made" {
  expect broken_rule(sample(:open), "ada", db => edit_week(edit db, week => {
    week.book.full_price.fine = 37
  })) == "a week never needs more batches than can be made"
}
