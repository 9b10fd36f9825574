// A trader could order plenty of fine, take the coarse that it leaves at the discount, and then
// cancel the fine. This spots that cancellation.
import ../share/book { Book }
import ../share/grades { Grade }
import ../share/quote { Quote }

// Whether discounted bags that the trader took later would have forced a batch without `order`.
// `earlier` and `later` are their other orders in the book, oldest first. Their newest order has
// nothing later, so they can always cancel their way back.
pub fn strands_discounts(book: Book, earlier: [Quote], order: Quote, later: [Quote]) -> Bool {
  claim result
    == (has_paid_for(order.grade, earlier + [order] + later) and strands_any(book, order, later))

  // Only a grade that they've paid full price for can have added batches, and so made any surplus.
  made_surplus = order.full_price.bags > 0
    or has_full_price(earlier, order.grade)
    or has_full_price(later, order.grade)
  if not made_surplus { return false }

  var replayed = book.without_order(order)
  for at, other in later {
    invariant is_left(replayed, book, order, later[..at])

    replayed = replayed.without_order(other)
  }

  for at, other in later {
    invariant is_left(replayed, book, order, later[at..])
    invariant every i in 0..at { not is_stranded(book, order, later, i) }

    proof spare_is_what_is_left(replayed, book, order, later[at..], other.grade)
    if other.discounted.bags > replayed.spare(other.grade) { return true }
    replayed = replayed.with_order(other)
  }

  false
}

fn has_full_price(orders: [Quote], grade: Grade) -> Bool {
  orders.any(order => order.grade == grade and order.full_price.bags > 0)
}

// ## The same rule, for claims

spec fn has_paid_for(grade: Grade, orders: [Quote]) -> Bool {
  any order in orders { order.grade == grade and order.full_price.bags > 0 }
}

pub spec fn strands_any(book: Book, order: Quote, later: [Quote]) -> Bool {
  any at in 0..later.size { is_stranded(book, order, later, at) }
}

// Whether `later[at]` has discounted bags that don't fit in the batches which are left once it,
// the orders after it and `order` have gone.
spec fn is_stranded(book: Book, order: Quote, later: [Quote], at: Int) -> Bool {
  require 0 <= at < later.size

  later[at].discounted.bags > spare_left(book, order, later[at..], later[at].grade)
}

spec fn spare_left(book: Book, order: Quote, gone: [Quote], grade: Grade) -> Int {
  opaque
  per_batch = book.terms.per_batch
  fine = bags_left(book, order, gone, :fine).ceil_div(per_batch.fine)
  medium = bags_left(book, order, gone, :medium).ceil_div(per_batch.medium)
  coarse = bags_left(book, order, gone, :coarse).ceil_div(per_batch.coarse)
  max(fine, max(medium, coarse)) * per_batch.get(grade) - bags_left(book, order, gone, grade)
}

spec fn bags_left(book: Book, order: Quote, gone: [Quote], grade: Grade) -> Int {
  book.ordered(grade) - bags_in(order, grade) - gone.sum(other => bags_in(other, grade))
}

spec fn bags_in(order: Quote, grade: Grade) -> Int {
  order.full_price_bags(grade) + order.discounted_bags(grade)
}

spec fn is_left(left: Book, book: Book, order: Quote, gone: [Quote]) -> Bool {
  left.terms == book.terms
    and left.ordered(:fine) == bags_left(book, order, gone, :fine)
    and left.ordered(:medium) == bags_left(book, order, gone, :medium)
    and left.ordered(:coarse) == bags_left(book, order, gone, :coarse)
}

proof fn spare_is_what_is_left(left: Book, book: Book, order: Quote, gone: [Quote], grade: Grade) {
  require is_left(left, book, order, gone)

  claim left.spare(grade) == spare_left(book, order, gone, grade)

  unfold spare_left(book, order, gone, grade)
}
