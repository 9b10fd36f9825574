// Rule 17 in NOTES.md: a trader can't withdraw bags that a later discount of their own depends on.
// Otherwise they could order plenty of fine, take the coarse that it leaves at the discount, and
// then cancel the fine.
//
// A discount depends on some bags if, without them, it wouldn't have been on offer *then*, when it
// was taken, and wouldn't be *now*. The week's book is enough to work out *now*. It doesn't
// remember *then*, so each order saves what's needed for that.
//
// In this file, `going` is the bags that would be withdrawn, which are all or part of one order.
// `own_orders` is all of the trader's orders in the week, oldest first, with the cancelled ones.
import ../share/book { Book, Stock }
import ../share/grades { Grade, PerGrade, per_grade }
import ../share/quote { Quote }
import ../share/terms { BagsPerBatch }
import ./access { OpenedOrder }
import ./state { Order }

// Whether any discount that the trader took after the order `id` depends on `going`.
pub fn has_dependents(book: Book, id: Text, going: Quote, own_orders: [OpenedOrder]) -> Bool {
  claim result == has_dependents_by_rule(book, id, going, own_orders)

  // Nobody is trapped in an order unless they have a later discount to give up.
  claim if result {
    any it in own_orders {
      it.id > id and it.saved.status is :placed and it.saved.quote.discounted.bags > 0
    }
  }

  // The newest goes first, so that bags are only ever taken out. Any that were put back would join
  // the end of their queues, and lose a tie that they'd won.
  later = own_orders.filter(it => it.saved.status is :placed and it.id > id)
  var left = book.without_order(going)
  for at, order in reverse later {
    invariant is_left(left, book, going, later[at..])
    invariant every i in at..later.size { not is_dependent(book, going, own_orders, later, i) }

    taken = order.saved.quote
    left = left.without_order(taken)
    proof offer_is_what_is_left(left, book, going, later[at..], taken.grade)
    is_on_offer_now = taken.discounted.bags <= left.on_offer(taken.grade)
    if not is_on_offer_now and not was_on_offer_then(order, going, own_orders) { return true }
  }

  false
}

// ## Then
// A discount is on offer as long as any one of the other grades has enough orders to make it. So
// it was on offer without some bags if, for any grade, they're within its *leeway*: the most bags
// of that grade that the trader could withdraw from their earlier orders, counting any so far.

fn was_on_offer_then(order: OpenedOrder, going: Quote, own_orders: [OpenedOrder]) -> Bool {
  leeway = present_leeway(order.saved) else return false
  earlier = own_orders.filter(it => it.id < order.id)
  Grade.all.any(grade => withdrawn(earlier, grade) + going.bags_of(grade) <= leeway.get(grade))
}

// What a manager cancels isn't withdrawn, but what the trader had already taken off is.
fn withdrawn(orders: [OpenedOrder], grade: Grade) -> Int {
  orders.sum(it => {
    kept = if it.saved.status is :cancelled { 0 } else { it.saved.quote.bags_of(grade) }
    it.saved.first_quote().bags_of(grade) - kept
  })
}

// A new order saves this as its `leeway`, and the offer as its `taken_from`. The bags that have
// been withdrawn so far had already left the offer's book, so they don't use up any of its slack.
pub fn first_leeway(taken_from: Offer, quote: Quote, own_orders: [OpenedOrder]) -> PerGrade<Int> {
  per_grade(grade => withdrawn(own_orders, grade) + taken_from.slack(quote, grade))
}

// The leeway of the discounted bags that an order still has. Its saved `leeway` is for those that
// were first ordered, and fewer have more slack, which only `taken_from` can work out. What an
// order has saved depends on the release that placed it:
// - Neither, in the first releases. It has no leeway, so it's judged only by *now*.
// - Only `leeway`, from saved/0003. It keeps that, however far it's reduced.
// - Both, since orders could be reduced, from saved/0006.
fn present_leeway(order: Order) -> PerGrade<Int>? {
  saved_leeway = try order.leeway
  taken_from = order.taken_from else return saved_leeway
  first_quote = order.reduced_from else return saved_leeway
  per_grade(grade => {
    withdrawn_before = saved_leeway.get(grade) - taken_from.slack(first_quote, grade)
    withdrawn_before + taken_from.slack(order.quote, grade)
  })
}

// As much of a book as decides one grade's offer. Unlike a book with its queues, it's small enough
// to save with each order.
pub data Offer {
  per_batch: PerGrade<BagsPerBatch>,
  stock: Stock,
  ordered: PerGrade<Int>,
  wins_tie: PerGrade<Bool>,  // whether each grade comes before the one on offer, at its last batch
}

pub fn Offer.new(book: Book, grade: Grade) -> Offer {
  Offer {
    per_batch: book.terms.per_batch,
    stock: book.stock,
    ordered: per_grade(other => book.ordered(other)),
    wins_tie: per_grade(other => book.wins_tie(other, grade, book.batches_for(grade))),
  }
}

// How many bags of `other` could go, with that grade alone still keeping the discounted bags of
// `taken` on offer. It's negative if that grade doesn't do so as it is.
fn Offer.slack(self, taken: Quote, other: Grade) -> Int {
  // A grade's own orders never put it on offer, so withdrawing them earns no credit.
  grade = taken.grade
  if other == grade { return -1 }

  // These are the batches that the discounted grade needs without those bags, and with them.
  (to_make, per_batch) = (@ordered.get(grade) - @stock.get(grade), @per_batch.get(grade))
  needed_before = max(0, to_make).ceil_div(per_batch)
  needed_after = max(0, to_make + taken.discounted.bags).ceil_div(per_batch)

  // If the stock alone covers them, they're on offer whatever else goes.
  if needed_after == 0 { return @ordered.get(other) }

  // Otherwise they're spare only if `other` needs as many batches. It also has to come before their
  // grade, since the most demanded is never discounted. Where it would lose the tie, that takes one
  // more batch.
  loses_tie = needed_after == needed_before and not @wins_tie.get(other)
  batches = if loses_tie { needed_after + 1 } else { needed_after }

  // To need that many, it has to use up its stock, fill all but the last, and have one bag more.
  fewest_bags = @stock.get(other) + (batches - 1) * @per_batch.get(other) + 1
  @ordered.get(other) - fewest_bags
}

// ## The same rule, for claims
// These work out *now* by counting bags, and not by taking orders out of a book. They share
// `was_on_offer_then` with the code, so *then* is only tested.

pub spec fn has_dependents_by_rule(
  book: Book,
  id: Text,
  going: Quote,
  own_orders: [OpenedOrder],
) -> Bool {
  opaque
  later = own_orders.filter(it => it.saved.status is :placed and it.id > id)
  any at in 0..later.size { is_dependent(book, going, own_orders, later, at) }
}

// Whether the discount of `later[at]` depends on `going`. *Now* leaves out that order and those
// after it too.
spec fn is_dependent(
  book: Book,
  going: Quote,
  own_orders: [OpenedOrder],
  later: [OpenedOrder],
  at: Int,
) -> Bool {
  require 0 <= at < later.size

  taken = later[at].saved.quote
  not was_on_offer_then(later[at], going, own_orders)
    and taken.discounted.bags > offer_left(book, going, later[at..], taken.grade)
}

// What would be on offer once `going` and the orders `left_out` had gone.
spec fn offer_left(book: Book, going: Quote, left_out: [OpenedOrder], grade: Grade) -> Int {
  opaque
  if leads_what_is_left(book, going, left_out, grade) { return 0 }
  fine = batches_left(book, going, left_out, :fine)
  medium = batches_left(book, going, left_out, :medium)
  coarse = batches_left(book, going, left_out, :coarse)
  made = max(fine, max(medium, coarse)) * book.terms.per_batch.get(grade)
  book.stock.get(grade) + made - bags_left(book, going, left_out, grade)
}

// Whether `grade` would be the most demanded. A tie goes to the grade that really got there first,
// as `book` remembers it.
spec fn leads_what_is_left(
  book: Book,
  going: Quote,
  left_out: [OpenedOrder],
  grade: Grade,
) -> Bool {
  batches = batches_left(book, going, left_out, grade)
  batches > 0 and every other: Grade {
    other == grade
      or batches > batches_left(book, going, left_out, other)
      or (batches == batches_left(book, going, left_out, other)
        and book.wins_tie(grade, other, batches))
  }
}

spec fn batches_left(book: Book, going: Quote, left_out: [OpenedOrder], grade: Grade) -> Int {
  to_make = max(0, bags_left(book, going, left_out, grade) - book.stock.get(grade))
  to_make.ceil_div(book.terms.per_batch.get(grade))
}

spec fn bags_left(book: Book, going: Quote, left_out: [OpenedOrder], grade: Grade) -> Int {
  book.ordered(grade) - bags_in(going, grade) - left_out.sum(it => bags_in(it.saved.quote, grade))
}

spec fn bags_in(quote: Quote, grade: Grade) -> Int {
  quote.full_price_bags(grade) + quote.discounted_bags(grade)
}

// Whether `left` is `book` less those bags, with its ties as they were.
spec fn is_left(left: Book, book: Book, going: Quote, left_out: [OpenedOrder]) -> Bool {
  left.terms == book.terms
    and left.stock == book.stock
    and left.last_leader == book.last_leader
    and identical(left.places, book.places)
    and left.ordered(:fine) == bags_left(book, going, left_out, :fine)
    and left.ordered(:medium) == bags_left(book, going, left_out, :medium)
    and left.ordered(:coarse) == bags_left(book, going, left_out, :coarse)
}

proof fn offer_is_what_is_left(
  left: Book,
  book: Book,
  going: Quote,
  left_out: [OpenedOrder],
  grade: Grade,
) {
  require is_left(left, book, going, left_out)

  claim left.on_offer(grade) == offer_left(book, going, left_out, grade)

  prove left.batches_for(:fine) == batches_left(book, going, left_out, :fine)
  prove left.batches_for(:medium) == batches_left(book, going, left_out, :medium)
  prove left.batches_for(:coarse) == batches_left(book, going, left_out, :coarse)
}

// ## The proof that `slack` is right

// `slack` says exactly which withdrawals in the other grades a discount would have survived.
pub proof fn slack_is_exact(book: Book, smaller: Book, taken: Quote) {
  require taken.discounted.bags > 0
  require smaller.terms == book.terms and smaller.last_leader == book.last_leader
  require smaller.stock == book.stock and identical(smaller.places, book.places)
  require smaller.ordered(taken.grade) == book.ordered(taken.grade)

  claim (taken.discounted.bags <= smaller.on_offer(taken.grade)) == any other: Grade {
    book.ordered(other) - smaller.ordered(other) <= Offer(book, taken.grade).slack(taken, other)
  }

  offered_if_a_grade_makes_it(smaller, taken)
  slack_keeps_the_offer(book, smaller, taken, :fine)
  slack_keeps_the_offer(book, smaller, taken, :medium)
  slack_keeps_the_offer(book, smaller, taken, :coarse)
}

// Whether `other` comes before the grade of `taken`, and needs enough batches for its discounted
// bags. Those that the stock covers need no grade to come before theirs.
spec fn makes_offer(book: Book, taken: Quote, other: Grade) -> Bool {
  opaque
  grade = taken.grade
  batches = book.batches_for(other)
  to_make = book.ordered(grade) + taken.discounted.bags - book.stock.get(grade)
  other != grade
    and to_make <= batches * book.terms.per_batch.get(grade)
    and (to_make <= 0 or batches > book.batches_for(grade) or book.wins_tie(other, grade, batches))
}

proof fn offered_if_a_grade_makes_it(book: Book, taken: Quote) {
  require taken.discounted.bags > 0

  claim (taken.discounted.bags <= book.on_offer(taken.grade))
    == (makes_offer(book, taken, :fine)
      or makes_offer(book, taken, :medium)
      or makes_offer(book, taken, :coarse))

  unfold makes_offer(book, taken, :fine)
  unfold makes_offer(book, taken, :medium)
  unfold makes_offer(book, taken, :coarse)
}

proof fn slack_keeps_the_offer(book: Book, smaller: Book, taken: Quote, other: Grade) {
  require taken.discounted.bags > 0
  require smaller.terms == book.terms and smaller.last_leader == book.last_leader
  require smaller.stock == book.stock and identical(smaller.places, book.places)
  require smaller.ordered(taken.grade) == book.ordered(taken.grade)

  claim makes_offer(smaller, taken, other)
    == (book.ordered(other) - smaller.ordered(other)
      <= Offer(book, taken.grade).slack(taken, other))

  unfold makes_offer(smaller, taken, other)
}
