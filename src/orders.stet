// A trader's orders.
import calls
import json { Json }
import time { Date }
import server/backend { Now, Tx, User }
import server/private_rows { Private }
import ../share/book { Book, Supply }
import ../share/quote { OrderSize, Quote }
import ../share/words
import ./access { OpenedOrder }
import ./account
import ./dependence { Offer }
import ./requests
import ./state { Stage, State, Status }
import ./withdrawing

// How far an order has got, which depends on its week as well as on itself.
pub table Progress     | label: Str             | stands: Bool {
  ordered              | "Ordered"              | true
  being_made           | "Being made"           | true
  being_packed         | "Being packed"         | true
  ready                | "Ready to collect"     | true
  collected            | "Collected"            | true
  cancelled            | "Cancelled"            | false
  cancelled_by_manager | "Cancelled by manager" | false
}

pub data Order {
  key id: Text,
  trader_id: Text,
  trader: Text,
  trader_email: Text,
  monday: Date,
  quote: Quote,
  reduced_from: Int?,  // how many bags were first ordered, if some have been taken off
  progress: Progress,
  may_reduce: Bool,
  may_cancel: Bool,
  withdrawing_gives_up_discount: Bool,
  may_tick_off: Bool,
}

// A page that's still open from an earlier release reads that field by its old name.
pub Order is Json {
  withdrawing_gives_up_discount as "cancelling_gives_up_discount"
}

pub fn shown(db: State, user: User, order: OpenedOrder, now: Moment) -> Order {
  state.Order { monday, quote, status, trader_email, reduced_from, .. } = order.saved
  week = access.week(db, monday)
  Order {
    id: order.id,
    trader_id: order.trader_id,
    trader: account.name_of(db, order.trader_id),
    trader_email,
    monday,
    quote,
    reduced_from: reduced_from?.bags(),
    progress: progress_of(status, week.stage, week.book.supply()),
    may_reduce: quote.bags() > 1
      and access.withdrawal_refusal(db, user, :reduction, order.saved, now) is none,
    may_cancel: access.withdrawal_refusal(db, user, :cancellation, order.saved, now) is none,
    withdrawing_gives_up_discount: access.withdrawing_gives_up_discount(db, user, order.saved),
    may_tick_off: access.collection_refusal(db, user, order.saved) is none,
  }
}

table progress_of(status: Status, stage: Stage, supply: Supply) -> Progress {
  :placed               | :open          | _                => :ordered
  :placed               | :in_production | :batches         => :being_made
  :placed               | :in_production | :stock or :empty => :being_packed
  :placed               | :closed        | _                => :ready
  :collected            | _              | _                => :collected
  :cancelled            | _              | _                => :cancelled
  :cancelled_by_manager | _              | _                => :cancelled_by_manager
}

// Gives the newest first.
export query mine(user: User, db: State, now: Now) -> List<Order> {
  access.own_orders(db, user).reversed().map(order => shown(db, user, order, now))
}

// `accepted` is the quote that the trader agreed to. It comes from the browser, so it's only
// compared with the server's own.
export mutation place(user: User, edit db: State, edit tx: Tx, monday: Date, accepted: Quote) {
  claim succeeds == requests.may_order(old db, user, monday, accepted, old tx.now)
  claim if succeeds {
    any id: Text { requests.is_placed(old db, db, id, user, monday, accepted) }
  }

  claim requests.is_store_unchanged(old db, db)

  var week = access.week_to_order_from(db, user, monday, tx.now)
  quote = current_quote(week.book, accepted, db.has_given_up(user.id, monday, accepted.grade))
  taken_from = Offer(week.book, quote.grade)
  leeway = dependence.first_leeway(taken_from, quote, access.own_orders_in(db, user, monday))
  spec before = week.book
  week.book = week.book.with_order(quote)
  proof book.an_order_fits_the_batches(before, quote, week.book)
  db.weeks.put(monday, week)

  trader_email = tx.members.get(user.id)?.name else panic("whoever is signed in has an account")
  order = state.Order { monday, quote, status: :placed, trader_email, leeway, taken_from }
  id = tx.new_id()
  db.orders.insert(id, Private(user.id, order))

  // These steps only shorten the search.
  prove db.weeks.row(monday) is some(saved)
    and (old db).weeks.row(monday) is some(was)
    and saved.book.is_sum_of(was.book, accepted)
    and identical(saved.book, was.book.with_order(accepted))
  prove (old db).weeks.row(monday) is some(was)
    and taken_from == Offer(was.book, accepted.grade)
    and leeway
      == dependence.first_leeway(taken_from, accepted, access.own_orders_in(old db, user, monday))
  prove requests.is_placed(old db, db, id, user, monday, accepted)
}

fn current_quote(book: Book, accepted: Quote, has_given_up: Bool) -> Quote {
  // A trader is never given a price that they didn't accept.
  claim if succeeds { result == accepted }
  claim succeeds == requests.is_for_sale(book, accepted, has_given_up)

  grade = accepted.grade
  bags = OrderSize.of(accepted.bags()) else fail calls.invalid("Order from 1 to 10,000 bags.")
  if bags > book.room_for(grade) {
    fail calls.invalid(words.room_left(book.room_for(grade), grade))
  }

  quote = book.quote(grade, bags, has_given_up: has_given_up)
  if quote != accepted {
    new_price = "{words.naira(quote.total())} for {words.bags_of(bags, grade)}"
    fail calls.invalid("The price has changed, so nothing was ordered. It's now {new_price}.")
  }

  quote
}

// An order never gains bags or changes its prices, so its id says all that the person decided on.
export mutation cancel(user: User, edit db: State, edit tx: Tx, id: Text) {
  spec is_allowed = requests.may_cancel(old db, user, id, old tx.now)
    and not requests.is_before_own_discount(old db, user, id)
  claim succeeds == (is_allowed and not requests.order_has_dependents(old db, user, id))

  // No rule about discounts can trap a trader, since none applies to their latest standing order.
  claim if requests.may_cancel(old db, user, id, old tx.now)
      and requests.is_latest(old db, user, id) {
    succeeds
  }

  claim if succeeds { requests.is_cancelled(old db, db, user, id) }
  claim requests.is_store_unchanged(old db, db)

  order = access.order(db, user, id)
  if access.withdrawal_refusal(db, user, :cancellation, order.saved, tx.now) is some(reason) {
    fail calls.forbidden(reason)
  }

  var week = access.week(db, order.saved.monday)
  by_manager = access.is_manager(user)
  if not by_manager {
    own_orders = access.own_orders_in(db, user, order.saved.monday)
    withdrawing.check_own_discounts(:cancellation, week.book, order, order.saved.quote, own_orders)
  }

  week.book = week.book.without_order(order.saved.quote)
  db.weeks.put(order.saved.monday, week)
  status: Status = if by_manager { :cancelled_by_manager } else { :cancelled }
  set_status(edit db, order, status)
  prove requests.is_marked(old db, db, id, status)
}

// `bags` is how many the trader keeps. That says all that they decided on, since it leaves the same
// bags however far the order has been reduced meanwhile.
export mutation reduce(user: User, edit db: State, edit tx: Tx, id: Text, bags: OrderSize) {
  spec is_allowed = requests.may_reduce(old db, user, id, bags, old tx.now)
    and not requests.is_before_own_discount(old db, user, id)
  claim succeeds == (is_allowed and not requests.part_has_dependents(old db, user, id, bags))

  claim if requests.may_reduce(old db, user, id, bags, old tx.now)
      and requests.is_latest(old db, user, id) {
    succeeds
  }

  claim if succeeds { requests.is_reduced(old db, db, id, bags) }
  claim if succeeds { requests.adds_no_batch(old db, db) }
  claim requests.is_store_unchanged(old db, db)

  order = access.order(db, user, id)
  if access.withdrawal_refusal(db, user, :reduction, order.saved, tx.now) is some(reason) {
    fail calls.forbidden(reason)
  }

  state.Order { monday, quote, .. } = order.saved
  left = quote.reduced_to(bags) else fail calls.invalid(words.reduction_range(quote.bags()))
  taken_off = quote.less(left)
  var week = access.week(db, monday)
  own_orders = access.own_orders_in(db, user, monday)
  withdrawing.check_own_discounts(:reduction, week.book, order, taken_off, own_orders)

  week.book = week.book.without_order(taken_off)
  db.weeks.put(monday, week)
  db.orders.put(id, Private(order.trader_id, order.saved.reduced_to(left)))
}

pub fn set_status(edit db: State, order: OpenedOrder, status: Status) {
  db.orders.put(order.id, Private(order.trader_id, state.Order { ..order.saved, status }))
}
