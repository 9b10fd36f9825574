// A trader could order plenty of fine, take the coarse that it leaves at the discount, and then
// cancel the fine. Or they could take more fine at the discount, and cancel what they'd paid full
// price for. This spots those cancellations, whether of a whole order or of part of one.
import ../share/book { Book }
import ../share/grades { Grade, PerGrade }
import ../share/quote { Quote }
import ./access { OpenedOrder }
import ./state { Order }

// Whether discounted bags that the trader took later depend on `bags`, which are all or part of the
// order `id`. They don't if they'd have been on offer without those when they were taken, or if
// they would be now. `own` is all of the trader's orders in the week, oldest first.
pub fn strands_discounts(book: Book, id: Text, bags: Quote, own: [OpenedOrder]) -> Bool {
  claim result == is_holding(book, id, bags, own)

  // Nobody is trapped in an order unless they have a later discount to give up.
  claim if result {
    any it in own {
      it.id > id and it.saved.status is :placed and it.saved.quote.discounted.bags > 0
    }
  }

  // The newest goes first, so that bags are only ever taken out. Any that were put back would join
  // the end of their queues, and lose a tie that they'd won.
  later = own.filter(it => it.saved.status is :placed and it.id > id)
  var left = book.without_order(bags)
  for at, other in reverse later {
    invariant is_left(left, book, bags, later[at..])
    invariant every i in at..later.size { not is_stranded(book, bags, own, later, i) }

    taken = other.saved.quote
    left = left.without_order(taken)
    proof offer_is_what_is_left(left, book, bags, later[at..], taken.grade)
    is_on_offer = taken.discounted.bags <= left.on_offer(taken.grade)
    if not is_on_offer and not was_on_offer(other, bags, own) { return true }
  }

  false
}

// Whether `order` has full-price bags, and the trader holds discounted ones of its grade that they
// took later. Full-price bags come off first, so that stops any reduction too.
pub fn swaps_for_discount(order: OpenedOrder, own: [OpenedOrder]) -> Bool {
  quote = order.saved.quote
  quote.full_price.bags > 0 and own.any(it => {
    it.id > order.id
      and not it.saved.status.is_cancelled()
      and it.saved.quote.discounted_bags(quote.grade) > 0
  })
}

// ## What a discount relied on

// What's saved with a new order. For each grade, it's how many bags the trader's own cancellations
// may come to, counting those so far, before that grade would no longer have made this offer.
pub fn leeway(book: Book, order: Quote, own: [OpenedOrder]) -> PerGrade<Int> {
  PerGrade {
    fine: withdrawn(own, :fine) + book.slack(order, :fine),
    medium: withdrawn(own, :medium) + book.slack(order, :medium),
    coarse: withdrawn(own, :coarse) + book.slack(order, :coarse),
  }
}

// Whether `taken` would have been offered its discount without `order`, and without the other
// bags before it that its trader has cancelled or taken off. Orders of its own grade are never left
// out.
fn was_on_offer(taken: OpenedOrder, order: Quote, own: [OpenedOrder]) -> Bool {
  allowed = taken.saved.leeway else return false
  earlier = own.filter(it => it.id < taken.id)
  Grade.all.any(grade => {
    withdrawn(earlier, grade) + order.bags_of(grade)
      <= allowed.get(grade) + gained(taken.saved, grade)
  })
}

// How much leeway an order has gained by being reduced, since fewer discounted bags rely on less.
fn gained(order: Order, grade: Grade) -> Int {
  (some(first), some(offer)) = (order.reduced_from, order.taken_from) else return 0
  offer.slack(order.quote, grade) - offer.slack(first, grade)
}

// What a manager cancels isn't held against the trader, but what they'd already taken off is.
fn withdrawn(orders: [OpenedOrder], grade: Grade) -> Int {
  orders.sum(it => {
    kept = if it.saved.status is :cancelled { 0 } else { it.saved.quote.bags_of(grade) }
    it.saved.first_quote().bags_of(grade) - kept
  })
}

// ## The same rule, for claims

pub spec fn is_holding(book: Book, id: Text, bags: Quote, own: [OpenedOrder]) -> Bool {
  opaque
  later = own.filter(it => it.saved.status is :placed and it.id > id)
  any at in 0..later.size { is_stranded(book, bags, own, later, at) }
}

// Whether `later[at]` relied on `order`, and has more discounted bags than are on offer once it,
// the orders after it and `order` have gone.
spec fn is_stranded(
  book: Book,
  order: Quote,
  own: [OpenedOrder],
  later: [OpenedOrder],
  at: Int,
) -> Bool {
  require 0 <= at < later.size

  taken = later[at].saved.quote
  not was_on_offer(later[at], order, own)
    and taken.discounted.bags > offer_left(book, order, later[at..], taken.grade)
}

spec fn offer_left(book: Book, order: Quote, gone: [OpenedOrder], grade: Grade) -> Int {
  opaque
  if leads_what_is_left(book, order, gone, grade) { return 0 }
  fine = batches_left(book, order, gone, :fine)
  medium = batches_left(book, order, gone, :medium)
  coarse = batches_left(book, order, gone, :coarse)
  made = max(fine, max(medium, coarse)) * book.terms.per_batch.get(grade)
  book.stock.get(grade) + made - bags_left(book, order, gone, grade)
}

// Whether `grade` would be the most demanded. A tie goes to the grade that really got there first,
// as `book` remembers it.
spec fn leads_what_is_left(book: Book, order: Quote, gone: [OpenedOrder], grade: Grade) -> Bool {
  own = batches_left(book, order, gone, grade)
  own > 0 and every other: Grade {
    other == grade
      or own > batches_left(book, order, gone, other)
      or (own == batches_left(book, order, gone, other) and book.wins_tie(grade, other, own))
  }
}

spec fn batches_left(book: Book, order: Quote, gone: [OpenedOrder], grade: Grade) -> Int {
  to_make = max(0, bags_left(book, order, gone, grade) - book.stock.get(grade))
  to_make.ceil_div(book.terms.per_batch.get(grade))
}

spec fn bags_left(book: Book, order: Quote, gone: [OpenedOrder], grade: Grade) -> Int {
  book.ordered(grade) - bags_in(order, grade) - gone.sum(other => bags_in(other.saved.quote, grade))
}

spec fn bags_in(order: Quote, grade: Grade) -> Int {
  order.full_price_bags(grade) + order.discounted_bags(grade)
}

spec fn is_left(left: Book, book: Book, order: Quote, gone: [OpenedOrder]) -> Bool {
  left.terms == book.terms
    and left.stock == book.stock
    and left.last_leader == book.last_leader
    and identical(left.places, book.places)
    and left.ordered(:fine) == bags_left(book, order, gone, :fine)
    and left.ordered(:medium) == bags_left(book, order, gone, :medium)
    and left.ordered(:coarse) == bags_left(book, order, gone, :coarse)
}

proof fn offer_is_what_is_left(
  left: Book,
  book: Book,
  order: Quote,
  gone: [OpenedOrder],
  grade: Grade,
) {
  require is_left(left, book, order, gone)

  claim left.on_offer(grade) == offer_left(book, order, gone, grade)

  prove left.batches_for(:fine) == batches_left(book, order, gone, :fine)
  prove left.batches_for(:medium) == batches_left(book, order, gone, :medium)
  prove left.batches_for(:coarse) == batches_left(book, order, gone, :coarse)
}
