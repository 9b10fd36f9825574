// What each rule in state.stet means. Each function compares the saved data before a change with
// the data after it, and says whether its rule was kept.
import time { Date }
import server/private_rows { Private }
import ../share/book { Book, no_stock }
import ../share/calendar
import ../share/grades { Grade }
import ../share/quote { OrderSize }
import ./state { Movement, Order, State, Week, max_orders_a_week }

// The rules look inside every order, but all that they give out is yes or no. main.stet
// claims that no query or mutation calls this.
pub fn inside(stored: Private<Order>) -> read Order {
  from stored

  claim never panics

  stored.read(private_rows.read_as(stored.owner)) else panic("a row opens for its owner")
}

// ## Weeks

pub fn terms_stock_and_stages_stay(before: State, after: State) -> Bool {
  after.weeks.all_changes(before.weeks, (_, old_week, new_week) => {
    old_week?.stage == new_week?.stage
      and old_week?.book.terms == new_week?.book.terms
      and old_week?.book.stock == new_week?.book.stock
  })
}

pub fn only_open_weeks_change_stock(before: State, after: State) -> Bool {
  after.weeks.all_changes(before.weeks, (_, old_week, new_week) => {
    was = old_week else return true
    was.stage is :open or new_week?.book.stock == was.book.stock
  })
}

pub fn closed_weeks_stay(before: State, after: State) -> Bool {
  after.weeks.all_old_rows(before.weeks, week => week.stage != :closed)
}

// No change takes a week over its limit, and none starts there.
pub fn batches_can_be_made(before: State, after: State) -> Bool {
  after.weeks.all_changes(before.weeks, (_, old_week, new_week) => {
    is_over_limit(old_week) or not is_over_limit(new_week)
  })
}

fn is_over_limit(week: Week?) -> Bool {
  week?.book is some(book) and book.batches() > book.terms.max_batches
}

// Had a change added only its discounted bags, the batch count would be no higher.
pub fn discounts_come_from_surplus(before: State, after: State) -> Bool {
  after.weeks.all_changes(before.weeks, (_, old_week, new_week) => {
    new_book = new_week?.book else return true
    old_book = old_week?.book else Book { terms: new_book.terms, stock: no_stock }
    Book { ..old_book, discounted: new_book.discounted }.batches() <= old_book.batches()
  })
}

// ## Orders

// An order is never erased. Its status can change, or else it can lose some bags, and then it
// remembers what was first ordered.
pub fn orders_keep_their_quotes(before: State, after: State) -> Bool {
  after.orders.all_changes(before.orders, (_, old_row, new_row) => {
    was = old_row else return true
    now = new_row else return false
    now.owner == was.owner
      and (inside(now) == Order { ..inside(was), status: inside(now).status }
        or is_reduction(inside(was), inside(now)))
  })
}

fn is_reduction(was: Order, now: Order) -> Bool {
  first = was.reduced_from else was.quote
  now.quote.is_reduction_of(was.quote)
    and now == Order { ..was, quote: now.quote, reduced_from: first }
}

pub fn only_own_orders_are_reduced(
  before: State,
  after: State,
  user_id: Str,
  is_manager: Bool,
  now: Moment,
) -> Bool {
  after.orders.all_changes(before.orders, (_, old_row, new_row) => {
    (some(stored), some(changed)) = (old_row, new_row) else return true
    order = inside(stored)
    if inside(changed).quote == order.quote { return true }
    stored.owner == user_id
      and not is_manager
      and order.status is :placed
      and before.weeks.get(order.monday)?.stage == :open
      and not calendar.has_ended(order.monday, now)
  })
}

// `Book.quote` also made the order, so it's that function's claims that say what the prices are.
pub fn new_orders_are_quoted(before: State, after: State, now: Moment) -> Bool {
  after.orders.all_changes(before.orders, (_, old_row, new_row) => {
    (none, some(added)) = (old_row, new_row) else return true
    Order { monday, quote, status, reduced_from, .. } = inside(added)
    week = before.weeks.get(monday) else return false
    bags = OrderSize.of(quote.bags()) else return false
    has_given_up = before.has_given_up(added.owner, monday, quote.grade)
    status is :placed
      and reduced_from is none
      and week.stage is :open
      and not calendar.has_ended(monday, now)
      and quote == week.book.quote(quote.grade, bags, has_given_up: has_given_up)
  })
}

// Cancelled orders count too. One that's already saved can always change its status.
pub fn orders_are_few(before: State, after: State) -> Bool {
  after.orders.all_changes(before.orders, (_, old_row, new_row) => {
    (none, some(added)) = (old_row, new_row) else return true
    placed = after.orders.count_by(it => it.trader_and_week, (added.owner, monday_of(added)))
    placed <= max_orders_a_week
  })
}

pub fn statuses_move_properly(
  before: State,
  after: State,
  user_id: Str,
  is_manager: Bool,
  now: Moment,
) -> Bool {
  after.orders.all_changes(before.orders, (_, old_row, new_row) => {
    (some(stored), some(changed)) = (old_row, new_row) else return true
    order = inside(stored)
    stage = before.weeks.get(order.monday)?.stage
    match (order.status, inside(changed).status) {
      (:placed, :cancelled) =>
        stored.owner == user_id and stage == :open and not calendar.has_ended(order.monday, now)
      (:placed, :cancelled_by_manager) => is_manager and stage == :open
      (:placed, :collected) | (:collected, :placed) => is_manager and stage == :closed
      (old_status, new_status) => old_status == new_status
    }
  })
}

// No trader comes to hold discounted bags in place of full-price ones that they cancelled or took
// off. Those who did so under an earlier release keep theirs.
pub spec fn cancelling_buys_no_discount(before: State, after: State) -> Bool {
  every first: Text {
    every later: Text {
      if is_swapped(after, first, later) { is_swapped(before, first, later) }
    }
  }
}

// Whether a trader has withdrawn full-price bags of `first`, and holds discounted bags of the
// same grade and week by `later`. Ids sort in the order that they were given out.
spec fn is_swapped(db: State, first: Text, later: Text) -> Bool {
  gone = db.orders.row(first) else return false
  held = db.orders.row(later) else return false
  first < later
    and gone.owner == held.owner
    and inside(gone).monday == inside(held).monday
    and inside(gone).quote.grade == inside(held).quote.grade
    and has_withdrawn_full_price(inside(gone))
    and stands(held)
    and inside(held).quote.discounted.bags > 0
}

// Whether an order's own trader has cancelled any of its full-price bags, or taken any off.
pub spec fn has_withdrawn_full_price(order: Order) -> Bool {
  (order.status is :cancelled and order.quote.full_price.bags > 0)
    or (order.reduced_from is some(first) and first.full_price.bags > order.quote.full_price.bags)
}

// ## How weeks and orders agree

pub fn orders_have_weeks(before: State, after: State) -> Bool {
  after.orders.all_new_values(
    before.orders,
    stored => stored,
    stored => after.weeks.has(inside(stored).monday),
  )
    and after.weeks.all_changes(before.weeks, (monday, _, week) => {
      week is not none or after.orders.count_by(it => it.week, monday) == 0
    })
}

pub fn totals_add_up(before: State, after: State) -> Bool {
  total_adds_up(before, after, full_price_fine, book => book.full_price.fine)
    and total_adds_up(before, after, full_price_medium, book => book.full_price.medium)
    and total_adds_up(before, after, full_price_coarse, book => book.full_price.coarse)
    and total_adds_up(before, after, discounted_fine, book => book.discounted.fine)
    and total_adds_up(before, after, discounted_medium, book => book.discounted.medium)
    and total_adds_up(before, after, discounted_coarse, book => book.discounted.coarse)
}

inline fn total_adds_up(
  before: State,
  after: State,
  bags: pure fn(Private<Order>) -> Int,
  total: pure fn(Book) -> Int,
) -> Bool {
  after.orders.totals_match(
    before.orders,
    key: monday_of,
    amount: bags,
    totals: after.weeks,
    totals_before: before.weeks,
    total: week => total(week.book),
  )
}

// The prover follows a sum through private rows if each amount is a named function, and not a
// closure.
fn full_price_fine(stored: Private<Order>) -> Int {
  if stands(stored) { inside(stored).quote.full_price_bags(:fine) } else { 0 }
}

fn full_price_medium(stored: Private<Order>) -> Int {
  if stands(stored) { inside(stored).quote.full_price_bags(:medium) } else { 0 }
}

fn full_price_coarse(stored: Private<Order>) -> Int {
  if stands(stored) { inside(stored).quote.full_price_bags(:coarse) } else { 0 }
}

fn discounted_fine(stored: Private<Order>) -> Int {
  if stands(stored) { inside(stored).quote.discounted_bags(:fine) } else { 0 }
}

fn discounted_medium(stored: Private<Order>) -> Int {
  if stands(stored) { inside(stored).quote.discounted_bags(:medium) } else { 0 }
}

fn discounted_coarse(stored: Private<Order>) -> Int {
  if stands(stored) { inside(stored).quote.discounted_bags(:coarse) } else { 0 }
}

fn monday_of(stored: Private<Order>) -> Date { inside(stored).monday }
fn stands(stored: Private<Order>) -> Bool { inside(stored).status is :placed | :collected }

// ## The store

// The free bags and the stock of unclosed weeks gain just what the weeks that close have made, less
// their orders, and what's corrected. This is about each change, and not about all the rows, since
// the weeks that were closed before there was a store added nothing.
pub fn bags_are_accounted_for(before: State, after: State) -> Bool {
  is_accounted_for(before, after, :fine)
    and is_accounted_for(before, after, :medium)
    and is_accounted_for(before, after, :coarse)
}

inline fn is_accounted_for(before: State, after: State, grade: Grade) -> Bool {
  held = after.weeks.total_change(before.weeks, week => held_by(week, grade))
  made = after.weeks.total_change(before.weeks, week => made_less_orders(week, grade))
  corrected = after.movements.total_change(before.movements, it => corrected_by(it, grade))
  freed(before, after, grade) + held == made + corrected
}

fn held_by(week: Week, grade: Grade) -> Int {
  if week.stage is :closed { 0 } else { week.book.stock.get(grade) }
}

fn made_less_orders(week: Week, grade: Grade) -> Int {
  if week.stage is :closed { week.book.made(grade) - week.book.ordered(grade) } else { 0 }
}

fn corrected_by(movement: Movement, grade: Grade) -> Int {
  if movement.cause is :corrected(_) { movement.bags.get(grade) } else { 0 }
}

pub fn movements_add_up(before: State, after: State) -> Bool {
  movements_add_up_for(before, after, :fine)
    and movements_add_up_for(before, after, :medium)
    and movements_add_up_for(before, after, :coarse)
}

inline fn movements_add_up_for(before: State, after: State, grade: Grade) -> Bool {
  freed(before, after, grade)
    == after.movements.total_change(before.movements, movement => movement.bags.get(grade))
}

fn freed(before: State, after: State, grade: Grade) -> i128 {
  i128(after.storehouse.free.get(grade)) - i128(before.storehouse.free.get(grade))
}
