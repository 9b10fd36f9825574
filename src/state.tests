// These tests break each rule in `State.rules` on purpose. The mutations never do, so nothing else
// would notice if a rule were weakened or removed.
import ../share/grades { Grade }
import ../share/quote { Lot }
import ../share/samples { next_monday, sample_terms, this_monday }

// Ngozi is a manager, and everyone else is a trader.
fn broken_rule(
  before: State,
  user_id: Str,
  day: Date = this_monday,
  make_edit: fn(edit State),
) -> Text? {
  role = if user_id == "ngozi" { Role.manager } else { Role.trader }
  var after = copy before
  var tx = saved_state.fake_tx(user_id, day.start_of_day(), role.rank())
  make_edit(edit after)
  saved_state.run_rules(before, after, edit tx)
  tx.broken_rule.map(rule => "{rule.text()}")
}

const new_week = Week { stage: :open, book: Book { terms: sample_terms } }

// Ada has ordered 7 bags of fine. That takes 3 batches, which leave 6 bags of coarse.
fn sample(stage: Stage) -> State {
  var db = State {}
  db.weeks.insert(this_monday, Week { ..new_week, stage })
  force_order(edit db, "ada", fine(7))
  db
}

fn fine(bags: Int, price: Int = 40_000) -> Quote {
  Quote { grade: :fine, discounted: Lot(0, 0), full_price: Lot(bags, price) }
}

fn discounted_coarse(bags: Int) -> Quote {
  Quote { grade: :coarse, discounted: Lot(bags, 25_500), full_price: Lot(0, 0) }
}

// Saves an order under its trader's id, and leaves the week's totals alone.
fn put_order(edit db: State, trader: Str, quote: Quote, status: Status = :placed) {
  db.orders.put(trader, Private(trader, Order {
    monday: this_monday,
    quote,
    status,
    trader_email: "",
  }))
}

// Saves an order and counts it, without any of the mutation's checks.
fn force_order(edit db: State, trader: Str, quote: Quote) {
  put_order(edit db, trader, quote)
  edit_week(edit db, week => { week.book = week.book.with_order(quote) })
}

fn edit_week(edit db: State, change: fn(edit Week)) { _ = db.weeks.update(this_monday, change) }

test "only a manager can set someone else's name" {
  expect broken_rule(State {}, each("ada", "ngozi"), db => db.names.put("ada", "Ada")) is none
  expect broken_rule(State {}, "bola", db => db.names.put("ada", "Ada"))
    == "only a manager can set someone else's name"
}

test "only a manager runs a week" {
  (open, rule) = (sample(:open), "only a manager runs a week")
  expect broken_rule(open, "ngozi", db => db.weeks.put(next_monday, new_week)) is none
  expect broken_rule(open, "ada", db => db.weeks.put(next_monday, new_week)) == rule
  expect broken_rule(open, "ada", db => edit_week(edit db, week => { week.stage = :closed }))
    == rule
  expect broken_rule(open, "ada", db => edit_week(edit db, week => {
    week.book.terms.prices.fine = 100
  })) == rule

  expect broken_rule(open, "ada", db => edit_week(edit db, week => { week.book.stock.fine = 1 }))
    == rule
}

test "a closed week never changes" {
  expect broken_rule(sample(:closed), "ngozi", db => edit_week(edit db, week => {
    week.stage = :open
  })) == "a closed week never changes"
}

// Gives the rule that Bola would break with this order.
fn broken_by_order(quote: Quote, stage: Stage = :open) -> Text? {
  broken_rule(sample(stage), "bola", db => force_order(edit db, "bola", quote))
}

test "a week never needs more batches than can be made" {
  expect broken_by_order(fine(29)) is none
  expect broken_by_order(fine(30)) == "a week never needs more batches than can be made"
}

test "discounted bags never force an extra batch" {
  expect broken_by_order(discounted_coarse(6)) is none
  expect broken_by_order(discounted_coarse(7)) == "discounted bags never force an extra batch"
}

test "a trader keeps the price that they accepted" {
  (open, rule) = (sample(:open), "a trader keeps the price that they accepted")
  expect broken_rule(open, "ngozi", db => put_order(edit db, "ada", fine(7, price: 45_000))) == rule
  expect broken_rule(open, "ngozi", db => {
    db.orders.remove("ada")
    db.weeks.put(this_monday, new_week)
  }) == rule
}

test "an order is placed at the prices of a week that's taking orders" {
  rule = "an order is placed at the prices of a week that's taking orders"
  expect broken_by_order(fine(1, price: 39_999)) == rule
  expect broken_by_order(fine(1), :in_production) == rule
  expect broken_rule(
    sample(:open),
    "bola",
    day: next_monday,
    db => force_order(edit db, "bola", fine(1)),
  ) == rule
}

test "a trader who has given up a discount orders at the list price" {
  var db = sample(:open)
  force_order(edit db, "bola", discounted_coarse(6))
  set_status(edit db, :cancelled)

  // Her next order is saved under "ada" too, so the cancelled one makes way.
  db.orders.put("a cancelled order", db.orders.get("ada") else panic("she has ordered"))
  db.orders.remove("ada")
  spare_fine = Quote { grade: :fine, discounted: Lot(7, 34_000), full_price: Lot(0, 0) }
  expect broken_rule(db, "ada", after => force_order(edit after, "ada", fine(7))) is none
  expect broken_rule(db, "chidi", after => force_order(edit after, "chidi", spare_fine)) is none
  expect broken_rule(db, "ada", after => force_order(edit after, "ada", spare_fine))
    == "an order is placed at the prices of a week that's taking orders"
}

test "only a trader orders, and only in their own name" {
  (open, rule) = (sample(:open), "only a trader orders, and only in their own name")
  expect broken_rule(open, "ada", db => force_order(edit db, "bola", fine(1))) == rule
  expect broken_rule(open, "ngozi", db => force_order(edit db, "ngozi", fine(1))) == rule
}

test "a trader has a limited number of orders in a week, even if they're cancelled" {
  (saved, is_limit_reached) = each((499, false), (500, true))
  var db = sample(:open)
  order = Order { monday: this_monday, quote: fine(1), status: :cancelled, trader_email: "" }
  for i in 0..saved { db.orders.insert("{i}", Private("bola", order)) }
  rule = broken_rule(db, "bola", after => force_order(edit after, "bola", fine(1)))
  expect rule
    == if is_limit_reached {
      some("a trader has a limited number of orders in a week")
    } else {
      none
    }
}

test "a week's totals are the sum of its orders" {
  (open, rule) = (sample(:open), "a week's totals are the sum of its orders")
  uncounted = each(fine(1), discounted_coarse(1))
  expect broken_rule(open, "bola", db => put_order(edit db, "bola", uncounted)) == rule
  expect broken_rule(open, "ngozi", db => db.weeks.put(this_monday, new_week)) == rule
}

test "no total can gain a bag that nobody ordered" {
  (grade, is_discounted) = (each(Grade.fine, Grade.medium, Grade.coarse), each(false, true))
  expect broken_rule(sample(:open), "ngozi", db => edit_week(edit db, week => {
    edit totals = if is_discounted { week.book.discounted } else { week.book.full_price }
    totals.set(grade, totals.get(grade) + 1)
  })) == "a week's totals are the sum of its orders"
}

// Whether the rules let someone give Ada's order that status.
fn may_set(before: State, user_id: Str, status: Status, day: Date = this_monday) -> Bool {
  broken_rule(before, user_id, day: day, db => set_status(edit db, status)) is none
}

fn set_status(edit db: State, status: Status) {
  put_order(edit db, "ada", fine(7), status)
  edit_week(edit db, week => {
    week.book.full_price.fine = if status.is_cancelled() { 0 } else { 7 }
  })
}

test "only its trader or a manager cancels an order, and only while its week is open" {
  expect may_set(sample(:open), "ada", :cancelled)
  expect may_set(sample(:open), "ngozi", :cancelled_by_manager)
  expect not may_set(sample(:open), "ada", :cancelled, day: next_monday)
  expect not may_set(sample(:open), "bola", each(:cancelled, :cancelled_by_manager))
  expect not may_set(sample(:in_production), "ada", :cancelled)
  expect not may_set(sample(:in_production), "ngozi", :cancelled_by_manager)
}

test "a cancelled order never comes back" {
  var cancelled = sample(:open)
  set_status(edit cancelled, :cancelled)
  expect not may_set(cancelled, each("ada", "ngozi"), :placed)
}

test "only a manager marks an order as collected, and only after its week is closed" {
  expect may_set(sample(:closed), "ngozi", :collected)
  expect not may_set(sample(:closed), "ada", :collected)
  expect not may_set(sample(each(:open, :in_production)), "ngozi", :collected)
}

test "every order has its week, even if it's cancelled" {
  var cancelled = sample(:open)
  set_status(edit cancelled, :cancelled)
  expect broken_rule(cancelled, "ngozi", db => db.weeks.remove(this_monday))
    == "every order has its week"
}

// ## Reducing an order

// Leaves a trader's order with those bags, without any of the mutation's checks.
fn force_reduction(edit db: State, trader: Str, left: Quote, first: Quote?) {
  was = copy rules.inside(db.orders.get(trader) else panic("they have ordered"))
  db.orders.put(trader, Private(trader, Order { ..was, quote: left, reduced_from: first }))
  if was.status.is_cancelled() { return }
  edit_week(edit db, week => {
    week.book = week.book.without_order(was.quote).with_order(left)
  })
}

// Gives the rule that someone would break by reducing Ada's order to 5 bags.
fn broken_by_reducing(before: State, user_id: Str, day: Date = this_monday) -> Text? {
  broken_rule(before, user_id, day: day, db => force_reduction(edit db, "ada", fine(5), fine(7)))
}

test "only its trader reduces an order, while its week takes orders" {
  (open, rule) = (sample(:open), "only its trader reduces an order, while its week takes orders")
  expect broken_by_reducing(open, "ada") is none
  expect broken_by_reducing(open, each("bola", "ngozi")) == rule
  expect broken_by_reducing(open, "ada", day: next_monday) == rule
  expect broken_by_reducing(sample(:in_production), "ada") == rule

  var cancelled = sample(:open)
  set_status(edit cancelled, :cancelled)
  expect broken_by_reducing(cancelled, "ada") == rule

  // Ngozi ordered before she became a manager.
  var promoted = sample(:open)
  force_order(edit promoted, "ngozi", fine(2))
  expect broken_rule(promoted, "ngozi", db => force_reduction(edit db, "ngozi", fine(1), fine(2)))
    == rule
}

fn mixed_coarse(discounted: Int, full_price: Int) -> Quote {
  Quote { ..discounted_coarse(discounted), full_price: Lot(full_price, 30_000) }
}

test "a reduction takes full-price bags first, and keeps the prices and the first order" {
  var before = sample(:open)
  first = mixed_coarse(6, 3)
  force_order(edit before, "bola", first)
  force_reduction(edit before, "bola", mixed_coarse(6, 2), first)
  for left in [mixed_coarse(6, 1), mixed_coarse(1, 0)] {
    expect broken_rule(before, "bola", db => force_reduction(edit db, "bola", left, first)) is none
  }

  wrong: [(Quote, Quote?)] = [
    (mixed_coarse(6, 3), first),
    (mixed_coarse(5, 2), first),
    (mixed_coarse(0, 0), first),
    (Quote { ..first, full_price: Lot(1, 31_000) }, first),
    (Quote { ..discounted_coarse(1), discounted: Lot(1, 25_000) }, first),
    (Quote { ..mixed_coarse(6, 1), grade: :medium }, first),
    (mixed_coarse(6, 1), mixed_coarse(6, 2)),
    (mixed_coarse(6, 2), none),
  ]
  for (left, remembered) in wrong {
    expect broken_rule(before, "bola", db => force_reduction(edit db, "bola", left, remembered))
      == "a trader keeps the price that they accepted"
  }
}

test "a new order hasn't been reduced" {
  expect broken_rule(sample(:open), "bola", db => {
    force_order(edit db, "bola", fine(1))
    force_reduction(edit db, "bola", fine(1), fine(2))
  }) == "an order is placed at the prices of a week that's taking orders"
}

test "taking off a full-price bag gives up the discount, and taking off a discounted one doesn't" {
  (first, has_given_up) = each((mixed_coarse(5, 1), true), (discounted_coarse(6), false))
  var db = sample(:open)
  force_order(edit db, "bola", first)
  force_reduction(edit db, "bola", discounted_coarse(5), first)
  expect db.has_given_up("bola", this_monday, :coarse) == has_given_up
}

// ## The store

// Moves bags of coarse on Monday, without any of the mutations' checks.
fn force_movement(edit db: State, bags: Int, cause: Cause, manager_id: Str = "ngozi") {
  db.storehouse.free.coarse += bags
  db.movements.insert("{db.movements.size()}", Movement {
    at: this_monday.start_of_day(),
    manager_id,
    bags: PerGrade { fine: 0, medium: 0, coarse: bags },
    cause,
  })
}

const found = Cause.corrected("found")

test "only a manager moves bags, under their name and date" {
  (empty, rule) = (State {}, "only a manager moves bags, under their name and date")
  expect broken_rule(empty, "ngozi", db => force_movement(edit db, 5, found)) is none
  expect broken_rule(empty, each("ada", "ngozi"), db => {
    force_movement(edit db, 5, found, manager_id: "ada")
  }) == rule

  expect broken_rule(empty, "ngozi", day: next_monday, db => force_movement(edit db, 5, found))
    == rule
}

test "a movement is never changed or erased" {
  var stocked = State {}
  force_movement(edit stocked, 5, found)
  is_replaced = each(false, true)
  expect broken_rule(stocked, "ngozi", db => {
    db.movements.remove("0")
    db.storehouse.free.coarse = 0
    if is_replaced { force_movement(edit db, 5, :corrected("a gift")) }
  }) == "a movement is never changed or erased"
}

test "the free bags are the sum of the movements" {
  grade = each(Grade.fine, Grade.medium, Grade.coarse)
  expect broken_rule(State {}, "ngozi", db => db.movements.insert("0", Movement {
    at: this_monday.start_of_day(),
    manager_id: "ngozi",
    bags: grades.per_grade(it => if it == grade { 1 } else { 0 }),
    cause: :week_closed(this_monday),
  })) == "the free bags are the sum of the movements"
}

// Closes Ada's week, which has 2 bags of fine, 15 of medium and 6 of coarse spare.
fn force_close(edit db: State, stored: PerGrade<FreeBags>) {
  edit_week(edit db, week => { week.stage = :closed })
  db.storehouse.free = stored
  db.movements.insert("closing", Movement {
    at: this_monday.start_of_day(),
    manager_id: "ngozi",
    bags: grades.per_grade(grade => Int(stored.get(grade))),
    cause: :week_closed(this_monday),
  })
}

test "a week that closes gives the store neither more nor less than its spare bags" {
  var stored: PerGrade<FreeBags> = PerGrade { fine: 2, medium: 15, coarse: 6 }
  (grade, slip) = (each(Grade.fine, Grade.medium, Grade.coarse), each(-1, 0, 1))
  stored.set(grade, stored.get(grade) + slip)
  expect broken_rule(sample(:in_production), "ngozi", db => force_close(edit db, stored))
    == if slip == 0 { none } else { some("every bag is accounted for") }
}

// Gives the rule that a manager would break by giving Ada's week 5 bags of coarse.
fn broken_by_stocking(stage: Stage, taken_from_store: Int) -> Text? {
  var before = sample(stage)
  force_movement(edit before, 9, found)
  broken_rule(before, "ngozi", db => {
    edit_week(edit db, week => { week.book.stock.coarse = 5 })
    force_movement(edit db, -taken_from_store, :stock_set(this_monday))
  })
}

test "a week's stock comes out of the free bags, and only while it's open" {
  expect broken_by_stocking(:open, 5) is none
  expect broken_by_stocking(:open, each(0, 4, 6)) == "every bag is accounted for"
  expect broken_by_stocking(:in_production, 5) == "a week's stock changes only while it's open"
}

test "a week's stock isn't lost when the week is removed" {
  var stocked = State {}
  stocked.weeks.insert(this_monday, new_week)
  edit_week(edit stocked, week => { week.book.stock.medium = 5 })
  expect broken_rule(stocked, "ngozi", db => db.weeks.remove(this_monday))
    == "every bag is accounted for"
}
