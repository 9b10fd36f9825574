// A trader could order plenty of fine, take the coarse that it leaves at the discount, and then
// cancel the fine. This spots that cancellation.
import ../share/book { Book }
import ../share/grades { Grade }
import ../share/quote { Quote }

// Whether discounted bags that the trader took later would have forced a batch without `order`.
// `earlier` and `later` are their other orders in the book, oldest first. Their newest order has
// nothing later, so they can always cancel their way back.
pub fn strands_discounts(book: Book, earlier: [Quote], order: Quote, later: [Quote]) -> Bool {
  // Only a grade that they've paid full price for can have added batches, and so made any surplus.
  made_surplus = order.full_price.bags > 0
    or has_full_price(earlier, order.grade)
    or has_full_price(later, order.grade)
  if not made_surplus { return false }

  var replayed = book.without_order(order)
  for other in later { replayed = replayed.without_order(other) }
  for other in later {
    if other.discounted.bags > replayed.spare(other.grade) { return true }
    replayed = replayed.with_order(other)
  }

  false
}

fn has_full_price(orders: [Quote], grade: Grade) -> Bool {
  orders.any(order => order.grade == grade and order.full_price.bags > 0)
}
