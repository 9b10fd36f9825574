// Rule 17, on a book with no server: by example, and then against slow models. A withdrawal has to
// pass rule 20 as well, so these ask both. dependence_scenes.tests goes through the server.
//
// A batch makes 3 bags of fine, 5 of medium and 2 of coarse.
import ../share/book { leader_by_hand, no_stock, strike_out }
import ../share/quote { OrderSize }
import ../share/samples { Few, FewOrNone, sample_terms, stock_of, this_monday }
import ../share/terms { Terms }
import ./state { Status }
import ./withdrawing { swaps_for_discount }

// A book, and one trader's orders in it, oldest first. `saved` has the cancelled ones too.
type Trader { book: Book = Book { terms: sample_terms }, saved: List<OpenedOrder> = [] }

fn Trader.standing(self) -> List<OpenedOrder> { @saved.filter(it => it.saved.status is :placed) }
fn Trader.orders(self) -> List<Quote> { @standing().map(it => it.saved.quote) }

fn Trader.place(edit self, bags: OrderSize, grade: Grade) {
  has_given_up = @saved.any(it => {
    it.saved.first_quote().full_price_bags(grade) > 0
      and (it.saved.status is :cancelled or it.saved.reduced_from is not none)
  })

  @accept(@book.quote(grade, bags, has_given_up: has_given_up))
}

fn Trader.accept(edit self, quote: Quote) {
  taken_from = Offer(@book, quote.grade)
  order = Order {
    monday: this_monday,
    quote,
    status: :placed,
    trader_email: "",
    leeway: first_leeway(taken_from, quote, @saved),
    taken_from,
  }

  @saved.push(OpenedOrder { id: @saved.size.zero_pad(6), trader_id: "ada", saved: order })
  @book = @book.with_order(quote)
}

// Gives the order, which is somebody else's.
fn Trader.sees_ordered(edit self, bags: OrderSize, grade: Grade) -> Quote {
  order = @book.quote(grade, bags)
  @book = @book.with_order(order)
  order
}

fn Trader.cancel(edit self, at: Int, status: Status = :cancelled) {
  order = @standing()[at]
  @book = @book.without_order(order.saved.quote)
  for edit it in @saved {
    if it.id == order.id { it.saved.status = status }
  }
}

fn Trader.left_of(self, at: Int, bags: Int) -> Quote {
  @orders()[at].reduced_to(bags) else panic("the order has more bags than that")
}

fn Trader.taken_off(self, at: Int, bags: Int) -> Quote { @orders()[at].less(@left_of(at, bags)) }

fn Trader.reduce(edit self, at: Int, bags: Int) {
  (id, left) = (copy @standing()[at].id, @left_of(at, bags))
  @book = @book.without_order(@taken_off(at, bags))
  for edit it in @saved {
    if it.id == id { it.saved = it.saved.reduced_to(left) }
  }
}

fn Trader.may_withdraw(self, at: Int, going: Quote) -> Bool {
  order = @standing()[at]
  not has_dependents(@book, order.id, going, @saved) and not swaps_for_discount(order, @saved)
}

fn Trader.may_cancel(self, at: Int) -> Bool { @may_withdraw(at, @orders()[at]) }
fn Trader.may_reduce(self, at: Int, bags: Int) -> Bool { @may_withdraw(at, @taken_off(at, bags)) }

test "the order behind a discount can't be cancelled until someone else's takes its place" {
  var ada = Trader {}
  ada.place(9, :fine)
  ada.place(6, :coarse)
  expect not ada.may_cancel(0) and ada.may_cancel(1)
  _ = ada.sees_ordered(6, :fine)
  expect not ada.may_cancel(0)
  _ = ada.sees_ordered(1, :fine)
  expect ada.may_cancel(0)
}

test "adding full-price bags to a discounted order doesn't hide its discount" {
  var ada = Trader {}
  ada.place(9, :fine)
  ada.place(20, :coarse)
  expect not ada.may_cancel(0)
}

test "a newer order, which could be cancelled next, can't stand in for the first" {
  var ada = Trader {}
  ada.place(1, :fine)
  ada.place(1, :medium)
  ada.place(1, :fine)
  expect not ada.may_cancel(0) and ada.may_cancel(2)
}

test "a later discount can depend on a discounted order too" {
  var ada = Trader {}
  _ = ada.sees_ordered(9, :fine)
  ada.place(6, :coarse)
  ada.place(6, :coarse)
  ada.place(30, :medium)
  expect not ada.may_cancel(0) and not ada.may_cancel(1)
}

test "someone else's cancellation doesn't trap a trader who only took offers" {
  var ada = Trader {}
  fine = ada.sees_ordered(9, :fine)
  ada.place(1, :medium)
  ada.place(6, :coarse)
  ada.book = ada.book.without_order(fine)
  expect ada.may_cancel(0) and ada.may_cancel(1)
}

test "a discount on the leader's odd bags depends on the order that overtook it" {
  var ada = Trader {}
  _ = ada.sees_ordered(7, :fine)
  ada.place(7, :coarse)
  ada.place(2, :fine)
  expect ada.orders()[1].discounted.bags == 2 and not ada.may_cancel(0)
}

test "in a tie, only the odd bags of the grade that got there first depend on an order" {
  (first, second) = each((Grade.fine, Grade.medium), (Grade.medium, Grade.fine))
  var ada = Trader {}
  for grade in [first, second] { _ = ada.sees_ordered(1, grade) }
  ada.place(3, :coarse)
  ada.place(2, :fine)
  expect ada.may_cancel(0) == (first is :medium)
}

test "new proportions can make a later discount depend on a discounted order" {
  var ada = Trader {}
  ada.place(1, :coarse)
  ada.place(2, :fine)
  ada.book = ada.book.with_terms(Terms {
    ..sample_terms,
    per_batch: PerGrade { fine: 1, medium: 1, coarse: 1 },
  })

  ada.place(2, :medium)
  expect not ada.may_cancel(1)
}

test "an order from before leeway was saved is judged by the book as it is now" {
  var ada = Trader {}
  fine = ada.sees_ordered(30, :fine)
  ada.place(1, :fine)
  ada.place(20, :coarse)
  ada.saved[1].saved.leeway = none
  expect ada.may_cancel(0)
  ada.book = ada.book.without_order(fine)
  expect not ada.may_cancel(0)
}

test "a discount can't replace the full-price bags of its grade that came before it" {
  var ada = Trader {}
  _ = ada.sees_ordered(6, :coarse)
  ada.place(2, :fine)
  ada.place(10, :fine)
  _ = ada.sees_ordered(20, :coarse)
  ada.place(1, :medium)
  expect ada.orders().map(it => it.full_price.bags) == [0, 3, 0]
  expect ada.may_cancel(0) and ada.may_cancel(1)
  ada.place(1, :fine)
  expect ada.may_cancel(0) and not ada.may_cancel(1)
  ada.cancel(3, status: each(:cancelled, :cancelled_by_manager))
  expect ada.may_cancel(1)
}

test "discounted bags that the stock alone covers depend on no order" {
  (coarse, is_covered) = each((14, true), (15, false))
  var ada = Trader {}
  ada.book = ada.book.with_stock(stock_of(0, 0, 14))
  ada.place(30, :fine)
  ada.place(coarse, :coarse)
  expect ada.may_cancel(0) == is_covered

  // They were covered then, whatever happens to the stock.
  ada.book = ada.book.with_stock(no_stock)
  expect ada.may_cancel(0) == is_covered
}

test "stock that comes later frees an order, for as long as it's there" {
  var ada = Trader {}
  ada.place(30, :fine)
  ada.place(14, :coarse)
  for (coarse, is_covered) in [(13, false), (14, true), (0, false)] {
    ada.book = ada.book.with_stock(stock_of(0, 0, coarse))
    expect ada.may_cancel(0) == is_covered
  }
}

test "a discount on stock can't take the place of full-price bags either" {
  var ada = Trader {}
  ada.place(10, :coarse)
  ada.book = ada.book.with_stock(stock_of(0, 0, 20))
  ada.place(10, :coarse)
  expect ada.orders()[1].discounted.bags == 10 and not ada.may_cancel(0)
}

test "an order can be reduced just as far as a later discount allows, in one step or several" {
  var ada = Trader {}
  ada.place(30, :fine)
  ada.place(10, :coarse)
  for bags in each([30][..0], [20][..], [20, 14][..]) { ada.reduce(0, bags) }
  expect ada.may_reduce(0, 13) and not ada.may_reduce(0, 12)
}

test "bags that were taken off stay off when a manager cancels the rest" {
  var ada = Trader {}
  ada.place(15, :fine)
  ada.place(15, :fine)
  ada.place(10, :coarse)
  ada.reduce(0, 5)
  ada.cancel(0, status: :cancelled_by_manager)
  expect ada.may_reduce(0, 8) and not ada.may_reduce(0, 7)
}

test "discounted bags that have come off depend on nothing" {
  var ada = Trader {}
  others = ada.sees_ordered(3, :fine)
  ada.place(27, :fine)
  ada.place(20, :coarse)
  ada.book = ada.book.without_order(others)
  ada.reduce(1, 3)
  expect not ada.may_cancel(0)
  ada.reduce(1, 2)
  expect ada.may_cancel(0)
}

test "a discount from before orders could be reduced is judged then by its first size" {
  var ada = Trader {}
  others = ada.sees_ordered(3, :fine)
  ada.place(27, :fine)
  ada.place(20, :coarse)
  ada.saved[1].saved.taken_from = none
  ada.reduce(1, 2)
  expect ada.may_cancel(0)
  ada.book = ada.book.without_order(others)
  expect not ada.may_cancel(0)
}

test "bags that were taken off before a discount aren't counted against it" {
  var ada = Trader {}
  others = ada.sees_ordered(15, :fine)
  ada.place(21, :fine)
  ada.reduce(0, 6)
  ada.place(10, :coarse)
  ada.book = ada.book.without_order(others)
  expect ada.may_cancel(0)
}

type Step = place(Few, Grade) | cancel(u8) | reduce(u8, Few)

// Gives the position of an order that may be reduced to that many bags, if there is one.
fn Trader.reducible(self, choice: u8, bags: Int) -> Int? {
  larger = List.filled_by(@orders().size, at => at).filter(at => @orders()[at].bags() > bags)
  if larger.is_empty() { return none }
  at = larger[choice % larger.size]
  if @may_reduce(at, bags) { at } else { none }
}

fn Trader.attempt(edit self, step: Step) {
  match step {
    :place(bags, grade) => @place(bags, grade)
    :cancel(choice) => {
      if @orders().is_empty() { return }
      at = choice % @orders().size
      if @may_cancel(at) { @cancel(at) }
    }
    :reduce(choice, bags) => if @reducible(choice, bags) is some(at) { @reduce(at, bags) }
  }
}

// Packs each grade's bags into the batches in the order that they were asked for, and says of each
// batch whether it was started for a full-price bag.
fn paid_batches(orders: [Quote]) -> List<Bool> {
  var batches = List<Bool>(), packed = [0, 0, 0]
  for order in orders {
    for bag in 0..order.bags() {
      batch = packed[Int(order.grade)] / sample_terms.per_batch.get(order.grade)
      packed[Int(order.grade)] += 1
      if batch == batches.size { batches.push(bag >= order.discounted.bags) }
    }
  }

  batches
}

test "one full-price bag pays for only one batch" {
  var ada = Trader {}
  ada.place(1, :fine)
  ada.place(8, :fine)
  ada.place(6, :coarse)
  expect paid_batches([ada.orders()[0], ada.orders()[2]]) == [true, false, false]
  expect ada.may_cancel(0) and not ada.may_cancel(1)
}

test "a trader alone never has a batch made for nothing but discounted bags" (steps: List<Step>) {
  var ada = Trader {}
  for step in steps {
    ada.attempt(step)
    expect paid_batches(ada.orders()) == List.filled(ada.book.batches(), true)
  }
}

test "cancelling or reducing never gets a trader a discount that ordering alone wouldn't" (
  stock: (FewOrNone, FewOrNone, FewOrNone)?,
  others: List<(Few, Grade)>,
  steps: List<Step>,
) {
  var ada = Trader {}
  if stock is some((fine, medium, coarse)) {
    ada.book = ada.book.with_stock(stock_of(fine, medium, coarse))
  }

  for (bags, grade) in others { _ = ada.sees_ordered(bags, grade) }
  before_ada = copy ada.book
  for step in steps {
    ada.attempt(step)
    var honest = before_ada
    for order in ada.orders() {
      // Ties go by who really got there first.
      honest.places = ada.book.places
      expect order.discounted.bags <= honest.on_offer(order.grade)
      honest = honest.with_order(order)
    }
  }
}

test "a grade keeps its place in a tie when the order that took it there is cancelled" {
  var ada = Trader {}
  ada.place(1, :coarse)
  ada.cancel(0)
  for bags in [1, 2] { ada.place(bags, :coarse) }
  for bags in [6, 4] { ada.place(bags, :fine) }
  ada.place(1, :coarse)
  for at in [2, 0] {
    expect ada.may_cancel(at)
    ada.cancel(at)
  }

  // Placed afresh, these orders would take fine to 2 batches first. But coarse has never left them.
  expect ada.orders().map(it => (it.full_price.bags, it.grade))
    == [(2, :coarse), (4, :fine), (1, :coarse)]
  expect ada.book.most_demanded() == :coarse and ada.book.on_offer(:fine) == 2
}

// ## With other people

// An earlier release gave the discount whatever a trader had cancelled, and its orders are still
// saved.
type Event =
  | own(Step)
  | old_order(Few, Grade)
  | others(Step)
  | manager_cancels(u8)
  | proportions(Few, Few, Few)
  | stock(FewOrNone, FewOrNone, FewOrNone)

type Events = List<Event> where it.size <= 60  // The model is too slow for hundreds.

// `taken_from` has the whole book that each of Ada's orders was priced by, less the earlier bags
// that she has since cancelled or taken off. `turns` has everyone's bags, in the order that settles
// a tie.
type Market {
  ada: Trader = Trader {},
  taken_from: List<Book> = [],
  others: List<Quote> = [],
  turns: List<Grade> = [],
}

// An order of the same grade can't have made the offer, so it's left in.
fn Market.taken_from_without(self, later: Int, going: Quote) -> Book {
  book = @taken_from[later]
  if going.grade == @ada.orders()[later].grade { book } else { book.without_order(going) }
}

// Whether Ada's later order would have been offered its discount without those bags.
fn Market.was_on_offer(self, later: Int, going: Quote) -> Bool {
  taken = @ada.orders()[later]
  taken.discounted.bags <= @taken_from_without(later, going).on_offer(taken.grade)
}

// Takes bags of the order at `at` out of the books that her later ones were priced by.
fn Market.forget(edit self, at: Int, going: Quote) {
  for later in at + 1..@taken_from.size { @taken_from[later] = @taken_from_without(later, going) }
}

fn Market.apply(edit self, event: Event) {
  before = copy @ada.book
  @act(event)
  after = @ada.book
  for grade in Grade.all {
    added = after.ordered(grade) - before.ordered(grade)
    if added > 0 { @turns.grow_by(added, grade) } else { strike_out(edit @turns, grade, -added) }
  }

  // After new proportions or stock, the leader comes first, and then the finer grade.
  if after.terms.per_batch != before.terms.per_batch or after.stock != before.stock {
    leader = leader_by_hand(before.terms, before.stock, @turns)
    @turns.sort_by(grade => (leader != grade, Int(grade)))
  }
}

fn Market.act(edit self, event: Event) {
  count = @ada.orders().size
  match event {
    :own(:place(bags, grade)) => {
      @taken_from.push(@ada.book)
      @ada.place(bags, grade)
    }
    :old_order(bags, grade) => {
      @taken_from.push(@ada.book)
      @ada.accept(@ada.book.quote(grade, bags))
    }
    :own(:cancel(choice)) if count > 0 and @ada.may_cancel(choice % count) => {
      at = choice % count
      @forget(at, copy @ada.orders()[at])
      @taken_from.remove(at)
      @ada.cancel(at)
    }
    :own(:reduce(choice, bags)) => if @ada.reducible(choice, bags) is some(at) {
      @forget(at, @ada.taken_off(at, bags))
      @ada.reduce(at, bags)
    }
    :manager_cancels(choice) if count > 0 => {
      @taken_from.remove(choice % count)
      @ada.cancel(choice % count, status: :cancelled_by_manager)
    }
    :others(:place(bags, grade)) => @others.push(@ada.sees_ordered(bags, grade))
    :others(:cancel(choice)) if not @others.is_empty() =>
      @ada.book = @ada.book.without_order(@others.remove(choice % @others.size))
    :others(:reduce(choice, bags)) if not @others.is_empty() => {
      at = choice % @others.size
      left = @others[at].reduced_to(bags) else return
      @ada.book = @ada.book.without_order(@others[at].less(left))
      @others[at] = left
    }
    :proportions(fine, medium, coarse) => @ada.book =
      @ada.book.with_terms(Terms { ..sample_terms, per_batch: PerGrade { fine, medium, coarse } })
    :stock(fine, medium, coarse) => @ada.book = @ada.book.with_stock(stock_of(fine, medium, coarse))
    else => {}
  }
}

// Whether her later order's discount is on offer now, less the bags `going`, that order and her
// orders after it. It goes bag by bag, and not by the book's queues.
fn Market.is_on_offer_now(self, later: Int, going: Quote) -> Bool {
  (orders, terms, stock) = (@ada.orders(), @ada.book.terms, @ada.book.stock)
  var turns = @turns
  for grade in Grade.all {
    bags = going.bags_of(grade) + orders[later..].sum(order => order.bags_of(grade))
    strike_out(edit turns, grade, bags)
  }

  taken = orders[later]
  leader = leader_by_hand(terms, stock, turns)
  if leader == taken.grade { return taken.discounted.bags == 0 }
  batches = if leader is some(grade) {
    (turns.count(bag => bag == grade) - stock.get(grade)).ceil_div(terms.per_batch.get(grade))
  } else {
    0
  }

  turns.count(bag => bag == taken.grade) + taken.discounted.bags
    <= stock.get(taken.grade) + batches * terms.per_batch.get(taken.grade)
}

fn Market.is_refused(self, at: Int, going: Quote) -> Bool {
  orders = @ada.orders()
  for later in at + 1..orders.size {
    if not @was_on_offer(later, going) and not @is_on_offer_now(later, going) { return true }
  }

  going.full_price.bags > 0
    and orders[at + 1..].any(it => it.grade == going.grade and it.discounted.bags > 0)
}

test "a withdrawal is refused just when a discount depends on its bags or would replace them" (
  events: Events,
  kept: Few,
) {
  var market = Market {}
  for event in events {
    market.apply(event)
    for at, order in market.ada.orders() {
      expect market.ada.may_cancel(at) == not market.is_refused(at, order)
      if kept < order.bags() {
        expect market.ada.may_reduce(at, kept)
          == not market.is_refused(at, market.ada.taken_off(at, kept))
      }
    }
  }
}
