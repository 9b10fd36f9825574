// Who may see and do what. Queries and mutations get their rows from these functions. One that
// takes `Staff` is only for managers and admins.
import calls
import time { Date }
import server/backend { User }
import server/private_rows { Private }
import ../share/book { Supply }
import ../share/calendar
import ./roles { Role }
import ./rules { inside }
import ./state { Order, Stage, State, Week, max_orders_a_week }
import ./withdrawing { Withdrawal }

pub fn is_manager(user: User) -> Bool { user.role >= Role.manager.rank() }

// ## Weeks

// Everyone who is signed in may see every week.
pub fn week(db: State, monday: Date) -> Week {
  db.weeks.get(monday) else fail calls.not_found("There's no order book for that week.")
}

pub fn unclosed_week(db: State, monday: Date) -> Week {
  found = week(db, monday)
  if found.stage is :closed {
    fail calls.invalid("That week is closed, so it can't be changed.")
  }

  found
}

pub fn week_to_stock(db: State, monday: Date) -> Week {
  found = unclosed_week(db, monday)
  if found.stage is :in_production {
    fail calls.invalid("That week is in production, so its stock can't be changed.")
  }

  found
}

// Returns why `user` can't order from a week, or none if they can. The page is sent this too, so it
// offers only what the server would allow.
pub fn order_refusal(user: User, monday: Date, saved: Week, now: Moment) -> Str? {
  order_rules(saved.stage, saved.book.supply(), calendar.has_ended(monday, now), is_manager(user))
}

table order_rules(stage: Stage, supply: Supply, has_ended: Bool, by_manager: Bool) -> Str? {
  :closed        | :batches | _     | _     => "This week is closed. Its batches have been made."
  :closed        | :stock   | _     | _     => "This week is closed. Its bags came from stock."
  :closed        | :empty   | _     | _     => "This week is closed. It needed no batch."
  :in_production | :batches | _     | _     => "Orders have stopped, because this week's batches are being made."
  :in_production | :stock   | _     | _     => "Orders have stopped. This week's bags come from stock."
  :in_production | :empty   | _     | _     => "Orders have stopped. This week needs no batch."
  :open          | _        | true  | _     => "This week has ended."
  :open          | _        | false | true  => "Managers set the prices, so they can't place orders."
  :open          | _        | false | false => none
}

pub fn week_to_order_from(db: State, user: User, monday: Date, now: Moment) -> Week {
  found = week(db, monday)
  if order_refusal(user, monday, found, now) is some(reason) { fail calls.forbidden(reason) }
  if db.orders.count_by(it => it.trader_and_week, (user.id, monday)) >= max_orders_a_week {
    fail calls.forbidden(
      "You've placed {max_orders_a_week} orders for this week, counting the cancelled ones, "
        + "which is the most that anyone can."
    )
  }

  found
}

pub fn removal_refusal(db: State, monday: Date) -> Text? {
  if week(db, monday).stage is not :open { return "Only an open week can be removed." }
  if db.orders.count_by(it => it.week, monday) == 0 { return none }
  "Someone has ordered from that week, so it can't be removed."
}

// ## Orders

// This is the only way for a query or a mutation to look inside an order.
pub fn read_order(user: User, stored: Private<Order>) -> Order? {
  claim (result is not none) == (stored.owner == user.id or user.role >= Role.manager.rank())

  stored.read(private_rows.read_as(if is_manager(user) { stored.owner } else { user.id }))
}

pub data OpenedOrder { id: Text, trader_id: Text, saved: Order }

fn opened(user: User, id: Str, stored: Private<Order>) -> OpenedOrder? {
  OpenedOrder { id, trader_id: stored.owner, saved: try read_order(user, stored) }
}

// Gives the oldest first.
pub fn own_orders(db: State, user: User) -> List<OpenedOrder> {
  rows = db.orders.all_with_key(it => it.trader, user.id).to_list()
  rows.filter_map(((id, stored)) => opened(user, id, stored))
}

// Gives the oldest first, with the cancelled ones.
pub fn own_orders_in(db: State, user: User, monday: Date) -> List<OpenedOrder> {
  // It finds all of the user's orders in that week, and no others.
  claim every it in result {
    db.orders.row(it.id) is some(stored)
      and stored.owner == user.id
      and identical(it.saved, inside(stored))
      and it.saved.monday == monday
  }

  claim every id: Text {
    if db.orders.row(id) is some(stored)
        and stored.owner == user.id
        and inside(stored).monday == monday {
      any it in result { it.id == id }
    }
  }

  rows = db.orders.all_with_key(it => it.trader_and_week, (user.id, monday)).to_list()
  own = rows.filter_map(((id, stored)) => opened(user, id, stored))
  prove every id: Text {
    if db.orders.rows_with(it => it.trader_and_week, (user.id, monday)).has(id) {
      rows.map(row => row.0).has(id)
    }
  }

  prove every row in rows {
    any it in own { it.id == row.0 }
  }

  own
}

// Gives those of a week's orders that `user` may see, oldest first.
pub fn orders_in(db: State, user: User, monday: Date) -> List<OpenedOrder> {
  rows = db.orders.all_with_key(it => it.week, monday).to_list()
  rows.filter_map(((id, stored)) => opened(user, id, stored))
}

// Someone else's order gets the same answer as one that doesn't exist.
pub fn order(db: State, user: User, id: Str) -> OpenedOrder {
  stored = db.orders.get(id) else fail calls.not_found("There's no such order.")
  opened(user, id, stored) else fail calls.not_found("There's no such order.")
}

// Returns why `user` can't cancel or reduce an order that they may see, or none if they can. Anyone
// but a manager sees only their own.
pub fn withdrawal_refusal(
  db: State,
  user: User,
  withdrawal: Withdrawal,
  saved: Order,
  now: Moment,
) -> Text? {
  if withdrawal is :reduction and is_manager(user) {
    return "A manager can only cancel a whole order."
  }

  if saved.status.is_cancelled() { return "That order has already been cancelled." }
  if saved.status is :collected { return "That order has already been collected." }
  found = week(db, saved.monday)
  if why_too_late(found.stage, found.book.supply()) is some(reason) {
    return "{withdrawal.too_late}, because {reason}."
  }

  if calendar.has_ended(saved.monday, now) and not is_manager(user) {
    return "That week has ended, so only a manager can cancel its orders."
  }

  none
}

table why_too_late(stage: Stage, supply: Supply) -> Str? {
  :closed        | :batches         => "the bags have been made"
  :closed        | :stock or :empty => "the bags have been packed"
  :in_production | :batches         => "the bags are being made"
  :in_production | :stock or :empty => "the bags are being packed"
  :open          | _                => none
}

// Whether `user` would lose a discount that they still have, by cancelling or reducing an order
// that they may.
pub fn withdrawing_gives_up_discount(db: State, user: User, saved: Order) -> Bool {
  not is_manager(user)
    and saved.quote.full_price.bags > 0
    and not db.has_given_up(user.id, saved.monday, saved.quote.grade)
}

// Returns why `user` can't say whether an order has been collected, or none if they can.
pub fn collection_refusal(db: State, user: User, saved: Order) -> Text? {
  if not is_manager(user) { return "Only a manager can hand over bags." }
  if saved.status.is_cancelled() { return "That order was cancelled." }
  if week(db, saved.monday).stage is :closed { return none }
  "Bags can't be collected until their week is closed."
}
