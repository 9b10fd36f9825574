// A trader could order plenty of fine, take the coarse that it leaves at the discount, and then
// cancel the fine. This spots that cancellation.
import ../share/book { Book }
import ../share/grades { Grade }
import ../share/quote { Quote }

// Whether discounted bags that the trader took later wouldn't be on offer without `order`.
// `earlier` and `later` are their other orders in the book, oldest first. Their newest order has
// nothing later, so they can always cancel their way back.
pub fn strands_discounts(book: Book, earlier: [Quote], order: Quote, later: [Quote]) -> Bool {
  spec has_paid = has_paid_for(order.grade, earlier + [order] + later)
  claim if has_paid and strands_any(book, order, later, :offered) { result }
  claim if result { has_paid and strands_any(book, order, later, :not_offered) }

  // Only a grade that they've paid full price for can have added batches, and so made any surplus.
  made_surplus = order.full_price.bags > 0
    or has_full_price(earlier, order.grade)
    or has_full_price(later, order.grade)
  if not made_surplus { return false }

  var replayed = book.without_order(order)
  for at, other in later {
    invariant is_left(replayed, book, order, later[..at])

    replayed = replayed.without_order(other)
  }

  for at, other in later {
    invariant is_left(replayed, book, order, later[at..])
    invariant every i in 0..at { not is_stranded(book, order, later, i, :offered) }

    proof offer_is_what_is_left(replayed, book, order, later[at..], other.grade)
    if other.discounted.bags > replayed.on_offer(other.grade) { return true }
    replayed = replayed.with_order(other)
  }

  false
}

fn has_full_price(orders: [Quote], grade: Grade) -> Bool {
  orders.any(order => order.grade == grade and order.full_price.bags > 0)
}

// ## The same rule, for claims

spec fn has_paid_for(grade: Grade, orders: [Quote]) -> Bool {
  any order in orders { order.grade == grade and order.full_price.bags > 0 }
}

// These go by totals, which don't say who wins a tie for the most demanded grade. So a claim says
// what it takes a tied grade to be.
pub type InTie = offered | not_offered

pub spec fn strands_any(book: Book, order: Quote, later: [Quote], tie: InTie) -> Bool {
  any at in 0..later.size { is_stranded(book, order, later, at, tie) }
}

// Whether `later[at]` has more discounted bags than are on offer once it, the orders after it and
// `order` have gone.
spec fn is_stranded(book: Book, order: Quote, later: [Quote], at: Int, tie: InTie) -> Bool {
  require 0 <= at < later.size

  later[at].discounted.bags > offer_left(book, order, later[at..], later[at].grade, tie)
}

spec fn offer_left(book: Book, order: Quote, gone: [Quote], grade: Grade, tie: InTie) -> Int {
  opaque
  fine = batches_left(book, order, gone, :fine)
  medium = batches_left(book, order, gone, :medium)
  coarse = batches_left(book, order, gone, :coarse)
  (own, others) = match grade {
    :fine => (fine, max(medium, coarse))
    :medium => (medium, max(fine, coarse))
    :coarse => (coarse, max(fine, medium))
  }

  if own > others or (own == others and tie is :not_offered) { return 0 }
  others * book.terms.per_batch.get(grade) - bags_left(book, order, gone, grade)
}

spec fn batches_left(book: Book, order: Quote, gone: [Quote], grade: Grade) -> Int {
  bags_left(book, order, gone, grade).ceil_div(book.terms.per_batch.get(grade))
}

spec fn bags_left(book: Book, order: Quote, gone: [Quote], grade: Grade) -> Int {
  book.ordered(grade) - bags_in(order, grade) - gone.sum(other => bags_in(other, grade))
}

spec fn bags_in(order: Quote, grade: Grade) -> Int {
  order.full_price_bags(grade) + order.discounted_bags(grade)
}

spec fn is_left(left: Book, book: Book, order: Quote, gone: [Quote]) -> Bool {
  left.terms == book.terms
    and left.ordered(:fine) == bags_left(book, order, gone, :fine)
    and left.ordered(:medium) == bags_left(book, order, gone, :medium)
    and left.ordered(:coarse) == bags_left(book, order, gone, :coarse)
}

proof fn offer_is_what_is_left(left: Book, book: Book, order: Quote, gone: [Quote], grade: Grade) {
  require is_left(left, book, order, gone)

  claim offer_left(book, order, gone, grade, :not_offered) <= left.on_offer(grade)
  claim left.on_offer(grade) <= offer_left(book, order, gone, grade, :offered)

  prove left.batches_for(:fine) == batches_left(book, order, gone, :fine)
  prove left.batches_for(:medium) == batches_left(book, order, gone, :medium)
  prove left.batches_for(:coarse) == batches_left(book, order, gone, :coarse)

  unfold offer_left(book, order, gone, grade, :not_offered)
  unfold offer_left(book, order, gone, grade, :offered)
}
