// What the server saves, and the rules that it follows. Rows are held in memory, and each change is
// synced to a log on disk before the reply is sent.
import time { Date }
import server/members
import server/private_rows { Private }
import server/saved_state
import server/store
import ../share/book { Book }
import ../share/grades { Grade, PerGrade }
import ../share/quote { Quote }
import ./dependence { Offer }
import ./roles { Role }
import ./rules

// A form shows the message that follows each `where`.
pub type UserName = Text
  where not it.is_blank() and it.char_count() <= 100, "Enter a name of up to 100 characters."

// A week takes orders while it's open. Production freezes them, so that the harvest doesn't move.
pub type Stage = open | in_production | closed

pub data Week { stage: Stage, book: Book }

pub type Status = placed | cancelled | cancelled_by_manager | collected

pub fn Status.is_cancelled(self) -> Bool { self is :cancelled | :cancelled_by_manager }

pub data Order {
  monday: Date,
  quote: Quote,  // the bags that are left, at the prices that were accepted
  status: Status,

  // Two traders can have the same name, so a manager needs the address to tell them apart.
  trader_email: Text,

  // What rule 17 needs to know of when it was placed: the offer that it was taken from, and the
  // leeway that this gave its first quote. An older order has only the leeway, or neither, and
  // `present_leeway` in dependence.stet says how each is judged.
  leeway: PerGrade<Int>? = none,
  taken_from: Offer? = none,

  // What was first ordered, if its trader has since taken bags off.
  reduced_from: Quote? = none,
}

pub fn Order.first_quote(self) -> Quote { @reduced_from else @quote }

pub fn Order.reduced_to(self, left: Quote) -> Order {
  Order { ..self, quote: left, reduced_from: @first_quote() }
}

// An order is never erased, and a manager's sheet lists them all, so nobody may add them without
// end. 303 orders are enough to buy every bag of the largest week.
pub const max_orders_a_week = 500

pub data OrderIndexes {
  trader: store.Index<Text>,
  week: store.Index<Date>,
  trader_and_week: store.Index<(Text, Date)>,

  // The discounts that traders have given up, by trader, week and grade.
  given_up: store.Index<(Text, Date, Int)>,
}

pub OrderIndexes is store.Indexes<Text, Private<Order>> {
  fn add_keys(edit self, _id: Text, stored: Private<Order>) {
    @trader.add(stored.owner)
    @week.add(stored.read_for_index(@week).monday)
    @trader_and_week.add((stored.owner, stored.read_for_index(@trader_and_week).monday))

    order = stored.read_for_index(@given_up)
    full_price = order.quote.full_price.bags
    is_full_price_reduced = full_price < order.first_quote().full_price.bags
    if is_full_price_reduced or (order.status is :cancelled and full_price > 0) {
      @given_up.add((stored.owner, order.monday, Int(order.quote.grade)))
    }
  }
}

pub type FreeBags = Int where 0 <= it

// The cooperative's store. Its free bags are those that no week holds.
pub data Storehouse { free: PerGrade<FreeBags> = PerGrade { fine: 0, medium: 0, coarse: 0 } }

pub type Reason = Text
  where not it.is_blank() and it.char_count() <= 200, "Give a reason, of up to 200 characters."

// A week is known by its Monday.
pub type Cause = week_closed(Date) | stock_set(Date) | week_removed(Date) | corrected(Reason)

// `bags` is what the store's free bags gained, so it's negative for any that left.
pub data Movement { at: Moment, manager_id: Text, bags: PerGrade<Int>, cause: Cause }

pub type State {
  // By user id. Show these to others, and not email addresses.
  pub names: store.Table<Text, UserName> = store.Table(),
  pub weeks: store.Table<Date, Week> = store.Table(),  // by their Mondays

  // By id. Each one's owner is the trader who placed it.
  pub orders: store.Table<Text, Private<Order>, store.InMemory, OrderIndexes> = store.Table(),

  pub storehouse: Storehouse = Storehouse {},
  pub movements: store.Table<Text, Movement> = store.Table(),  // by id
}

pub State is store.Tables

// Whether a trader has themselves cancelled or taken off full-price bags of that grade and week,
// and so pays the list price for it.
pub fn State.has_given_up(self, trader_id: Text, monday: Date, grade: Grade) -> Bool {
  claim result == any id: Text {
    @orders.row(id) is some(stored)
      and stored.owner == trader_id
      and rules.inside(stored).monday == monday
      and rules.inside(stored).quote.grade == grade
      and rules.has_withdrawn_full_price(rules.inside(stored))
  }

  spec found = @orders.rows_with(it => it.given_up, (trader_id, monday, Int(grade)))
  prove if found.size() > 0 { found.has(found.keys()[0]) }

  @orders.count_by(it => it.given_up, (trader_id, monday, Int(grade))) > 0
}

pub const database = saved_state.Database<State>.new()

// Users sign in with an email address that they've shown is theirs. Their session is in a cookie.
pub const store_options: saved_state.Options = saved_state.Options {
  members: members.Options {
    token_transport: :cookie,
    names: :confirmed_emails,
    // So that an admin who leaves can be removed by another. Any admin can then demote or disable
    // the rest, so say that in your README.
    top_role: Role.admin.rank(),
  },
}

pub State is saved_state.Stored {
  keeps_members = true
  keeps_jobs = true
  staff_role = Role.manager.rank()  // The lowest rank for an export that takes `Staff`.

  // This runs after every change, whichever mutation, job or sign-up made it. If a rule is broken,
  // nothing is saved. rules.stet spells them out.
  fn rules(before: State, after: State, edit tx: saved_state.Tx) {
    State { names, weeks: _, orders: _, storehouse: _, movements } = after
    is_manager = tx.role >= Role.manager.rank()

    only_own_name = names.all_changes(before.names, (member_id, _, _) => member_id == tx.user_id)
    tx.guard_rule("only a manager can set someone else's name", only_own_name or is_manager)

    kept_managed = tx.keeps_rule(
      "only a manager runs a week",
      is_manager or rules.terms_stock_and_stages_stay(before, after),
    )
    proved require kept_managed

    kept_closed =
      tx.keeps_rule("a closed week never changes", rules.closed_weeks_stay(before, after))
    proved require kept_closed

    kept_stock = tx.keeps_rule(
      "a week's stock changes only while it's open",
      rules.only_open_weeks_change_stock(before, after),
    )
    proved require kept_stock

    kept_limit = tx.keeps_rule(
      "a week never needs more batches than can be made",
      rules.batches_can_be_made(before, after),
    )
    proved require kept_limit

    kept_discounts = tx.keeps_rule(
      "discounted bags never force an extra batch",
      rules.discounts_come_from_surplus(before, after),
    )
    proved require kept_discounts

    kept_prices = tx.keeps_rule(
      "a trader keeps the price that they accepted",
      rules.orders_keep_their_quotes(before, after),
    )
    proved require kept_prices

    kept_reductions = tx.keeps_rule(
      "only its trader reduces an order, while its week takes orders",
      rules.only_own_orders_are_reduced(before, after, tx.user_id, is_manager, tx.now),
    )
    proved require kept_reductions

    kept_quotes = tx.keeps_rule(
      "an order is placed at the prices of a week that's taking orders",
      rules.new_orders_are_quoted(before, after, tx.now),
    )
    proved require kept_quotes

    is_own = after.orders.all_new_values(
      before.orders,
      stored => stored.owner,
      owner => owner == tx.user_id and not is_manager,
    )
    kept_own = tx.keeps_rule("only a trader orders, and only in their own name", is_own)
    proved require kept_own

    kept_count = tx.keeps_rule(
      "a trader has a limited number of orders in a week",
      rules.orders_are_few(before, after),
    )
    proved require kept_count

    kept_statuses = tx.keeps_rule(
      "an order is only cancelled or collected by the right person, at the right time",
      rules.statuses_move_properly(before, after, tx.user_id, is_manager, tx.now),
    )
    proved require kept_statuses

    is_signed = movements.all_new_values(
      before.movements,
      movement => movement,
      movement => is_manager and movement.manager_id == tx.user_id and movement.at == tx.now,
    )
    kept_signed = tx.keeps_rule("only a manager moves bags, under their name and date", is_signed)
    proved require kept_signed

    kept_movements = tx.keeps_rule(
      "a movement is never changed or erased",
      movements.all_old_rows(before.movements, _ => false),
    )
    proved require kept_movements

    kept_bags =
      tx.keeps_rule("every bag is accounted for", rules.bags_are_accounted_for(before, after))
    proved require kept_bags

    // This one is only proved, since it's about every pair of orders.
    if not tx.skips_proof {
      proved require rules.cancelling_buys_no_discount(before, after)
    }
  }

  // This also runs on the rows that a new release starts with.
  fn invariants(before: State, after: State, edit checks: saved_state.Checks) {
    kept_weeks =
      checks.keeps_rule("every order has its week", rules.orders_have_weeks(before, after))
    proved require kept_weeks

    kept_totals = checks.keeps_rule(
      "a week's totals are the sum of its orders",
      rules.totals_add_up(before, after),
    )
    proved require kept_totals

    kept_free = checks.keeps_rule(
      "the free bags are the sum of the movements",
      rules.movements_add_up(before, after),
    )
    proved require kept_free
  }
}
