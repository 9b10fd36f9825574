// When each request is valid, and what it then does. Only the mutations' claims use these. The
// rules in state.stet can't see a request, so they'd pass a server that refused it or saved
// something else.
import calls { Edit }
import time { Date }
import server/backend { User }
import ../share/book { Book, Stock }
import ../share/calendar
import ../share/grades { Grade }
import ../share/quote { Quote }
import ../share/terms { Terms }
import ./access
import ./dependence { Offer }
import ./roles { Role }
import ./rules { inside }
import ./state { Cause, Order, Stage, State, Status, Week }

spec fn is_manager(user: User) -> Bool { user.role >= Role.manager.rank() }

// ## Ordering

// The order is at the trader's present prices, and the week's batches can still be made with it.
pub spec fn is_for_sale(book: Book, order: Quote, has_given_up: Bool) -> Bool {
  grade = order.grade
  bags = order.full_price.bags + order.discounted.bags
  sold = book.full_price.get(grade) + book.discounted.get(grade)
  1 <= bags <= 10_000
    and sold + bags
      <= book.stock.get(grade) + book.terms.max_batches * book.terms.per_batch.get(grade)
    and order == book.quote(grade, bags, has_given_up: has_given_up)
}

pub spec fn may_order(db: State, user: User, monday: Date, order: Quote, now: Moment) -> Bool {
  week = db.weeks.row(monday) else return false
  week.stage is :open
    and not calendar.has_ended(monday, now)
    and not is_manager(user)
    and db.orders.count_by(it => it.trader_and_week, (user.id, monday)) < 500
    and is_for_sale(week.book, order, db.has_given_up(user.id, monday, order.grade))
}

// One order is added, with the quote that the trader accepted, and its bags join its week's totals.
// The last line carries what's proved about ties over to the saved book.
pub spec fn is_placed(
  before: State,
  after: State,
  id: Text,
  user: User,
  monday: Date,
  accepted: Quote,
) -> Bool {
  added = after.orders.row(id) else return false
  old_week = before.weeks.row(monday) else return false
  new_week = after.weeks.row(monday) else return false
  before.orders.row(id) is none
    and after.orders.differs_only_at(before.orders, id)
    and added.owner == user.id
    and identical(inside(added), Order {
      ..inside(added),
      monday,
      quote: accepted,
      status: :placed,
      leeway: dependence.first_leeway(
        Offer(old_week.book, accepted.grade),
        accepted,
        access.own_orders_in(before, user, monday),
      ),
      taken_from: Offer(old_week.book, accepted.grade),
      reduced_from: none,
    })
    and after.weeks.differs_only_at(before.weeks, monday)
    and new_week.stage == old_week.stage
    and new_week.book.is_sum_of(old_week.book, accepted)
    and identical(new_week.book, old_week.book.with_order(accepted))
}

// ## What cancelling and reducing share

// Rule 17, which dependence.stet spells out, for the bags `going` of a saved order. It doesn't bind
// a manager.
spec fn has_dependents(db: State, user: User, id: Text, going: Quote) -> Bool {
  opaque
  stored = db.orders.row(id) else return false
  week = db.weeks.row(inside(stored).monday) else return false
  own_orders = access.own_orders_in(db, user, inside(stored).monday)
  not is_manager(user) and dependence.has_dependents_by_rule(week.book, id, going, own_orders)
}

// Rule 20: whether a trader's order has full-price bags, and a later one of theirs stands with
// discounted bags of the same grade and week.
pub spec fn is_before_own_discount(db: State, user: User, id: Text) -> Bool {
  stored = db.orders.row(id) else return false
  order = inside(stored)
  not is_manager(user) and order.quote.full_price.bags > 0 and any later: Text {
    later > id
      and standing_quote(db, user, order.monday, later) is some(quote)
      and quote.grade == order.quote.grade
      and quote.discounted.bags > 0
  }
}

// Whether no later order of the user's stands in that order's week.
pub spec fn is_latest(db: State, user: User, id: Text) -> Bool {
  stored = db.orders.row(id) else return false
  every later: Text {
    if later > id {
      standing_quote(db, user, inside(stored).monday, later) is none
    }
  }
}

// Gives none unless that order is the user's, is in that week, and isn't cancelled.
spec fn standing_quote(db: State, user: User, monday: Date, id: Text) -> Quote? {
  stored = try db.orders.row(id)
  order = inside(stored)
  if stored.owner != user.id or order.monday != monday { return none }
  if order.status is :placed | :collected { order.quote } else { none }
}

// ## Cancelling

pub spec fn may_cancel(db: State, user: User, id: Text, now: Moment) -> Bool {
  stored = db.orders.row(id) else return false
  monday = inside(stored).monday
  inside(stored).status is :placed
    and db.weeks.row(monday)?.stage == :open
    and (is_manager(user) or (stored.owner == user.id and not calendar.has_ended(monday, now)))
}

// Whether a later discount of the trader's depends on that order.
pub spec fn order_has_dependents(db: State, user: User, id: Text) -> Bool {
  stored = db.orders.row(id) else return false
  has_dependents(db, user, id, inside(stored).quote)
}

// Just that order is cancelled, and its bags leave its week's totals.
pub spec fn is_cancelled(before: State, after: State, user: User, id: Text) -> Bool {
  stored = before.orders.row(id) else return false
  monday = inside(stored).monday
  old_week = before.weeks.row(monday) else return false
  new_week = after.weeks.row(monday) else return false
  is_marked(before, after, id, if is_manager(user) { :cancelled_by_manager } else { :cancelled })
    and after.weeks.differs_only_at(before.weeks, monday)
    and new_week.stage == old_week.stage
    and old_week.book.is_sum_of(new_week.book, inside(stored).quote)
    and identical(new_week.book, old_week.book.without_order(inside(stored).quote))
}

// That order has the status, and nothing else about any order has changed.
pub spec fn is_marked(before: State, after: State, id: Text, status: Status) -> Bool {
  was = before.orders.row(id) else return false
  now = after.orders.row(id) else return false
  after.orders.differs_only_at(before.orders, id)
    and now.owner == was.owner
    and identical(inside(now), Order { ..inside(was), status })
}

// ## Reducing

pub spec fn may_reduce(db: State, user: User, id: Text, bags: Int, now: Moment) -> Bool {
  stored = db.orders.row(id) else return false
  quote = inside(stored).quote
  not is_manager(user)
    and may_cancel(db, user, id, now)
    and 1 <= bags < quote.full_price.bags + quote.discounted.bags
}

// Whether a later discount of the trader's depends on the bags that would come off that order.
pub spec fn part_has_dependents(db: State, user: User, id: Text, kept: Int) -> Bool {
  stored = db.orders.row(id) else return false
  left = inside(stored).quote.reduced_to(kept) else return false
  has_dependents(db, user, id, inside(stored).quote.less(left))
}

// Just that order changes. It keeps that many of its bags at their prices, and the rest leave its
// week as a cancelled order's do.
pub spec fn is_reduced(before: State, after: State, id: Text, bags: Int) -> Bool {
  was = before.orders.row(id) else return false
  now = after.orders.row(id) else return false
  (monday, whole, left) = (inside(was).monday, inside(was).quote, inside(now).quote)
  first = inside(was).reduced_from else whole
  old_week = before.weeks.row(monday) else return false
  new_week = after.weeks.row(monday) else return false
  after.orders.differs_only_at(before.orders, id)
    and now.owner == was.owner
    and identical(inside(now), Order { ..inside(was), quote: left, reduced_from: first })
    and left.bags() == bags
    and left.is_reduction_of(whole)
    and after.weeks.differs_only_at(before.weeks, monday)
    and new_week.stage == old_week.stage
    and old_week.book.is_sum_of(new_week.book, whole.less(left))
    and identical(new_week.book, old_week.book.without_order(whole.less(left)))
}

pub spec fn adds_no_batch(before: State, after: State) -> Bool {
  every monday: Date {
    if after.weeks.row(monday) is some(week) {
      before.weeks.row(monday) is some(was) and week.book.needs_no_more_batches_than(was.book)
    }
  }
}

// ## Running a week

// That week is now `week`, or has gone if that's none, and no other week or order has changed.
pub spec fn is_week_set(before: State, after: State, monday: Date, week: Week?) -> Bool {
  identical(after.weeks.row(monday), week)
    and after.weeks.differs_only_at(before.weeks, monday)
    and identical(after.orders, before.orders)
}

// The form is up to date, and the new limit covers what's been ordered.
pub spec fn may_change_terms(db: State, monday: Date, change: Edit<Terms>) -> Bool {
  week = db.weeks.row(monday) else return false
  week.stage is not :closed
    and change.over(week.book.terms) returns terms
    and Book { ..week.book, terms }.is_covered_by(terms.max_batches)
}

pub spec fn may_move(from: Stage, to: Stage) -> Bool {
  from is :in_production or (from is :open and to is not :closed)
}

// Bags are handed over only if they're still waiting.
pub spec fn may_tick_off(db: State, user: User, id: Text, is_collected: Bool) -> Bool {
  stored = db.orders.row(id) else return false
  status = inside(stored).status
  is_manager(user)
    and (status is :placed or (status is :collected and not is_collected))
    and db.weeks.row(inside(stored).monday)?.stage == :closed
}

// ## The store

pub spec fn is_store_unchanged(before: State, after: State) -> Bool {
  identical(after.storehouse, before.storehouse) and identical(after.movements, before.movements)
}

// How many free bags the store has gained.
pub spec fn freed(before: State, after: State, grade: Grade) -> Int {
  after.storehouse.free.get(grade) - before.storehouse.free.get(grade)
}

// One movement is added, with that cause and what the free bags gained. If no bags moved, none is.
pub spec fn is_recorded(before: State, after: State, cause: Cause) -> Bool {
  if after.storehouse == before.storehouse { return identical(after.movements, before.movements) }
  any id: Text { is_recorded_at(before, after, id, cause) }
}

pub spec fn is_recorded_at(before: State, after: State, id: Text, cause: Cause) -> Bool {
  added = after.movements.row(id) else return false
  before.movements.row(id) is none
    and after.movements.differs_only_at(before.movements, id)
    and added.cause == cause
    and added.bags.fine == freed(before, after, :fine)
    and added.bags.medium == freed(before, after, :medium)
    and added.bags.coarse == freed(before, after, :coarse)
}

// The form is up to date, the bags are there, and the week's limit still covers what's been
// ordered.
pub spec fn may_set_stock(db: State, monday: Date, change: Edit<Stock>) -> Bool {
  week = db.weeks.row(monday) else return false
  week.stage is :open
    and change.over(week.book.stock) returns stock
    and Book { ..week.book, stock }.is_covered_by(week.book.terms.max_batches)
    and every grade: Grade {
      stock.get(grade) <= week.book.stock.get(grade) + db.storehouse.free.get(grade)
    }
}
