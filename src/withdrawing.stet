// A trader withdraws bags from a week by cancelling an order, or by reducing it. The rules are the
// same for both, and go by the bags that would go. Only the words of a refusal differ.
import calls
import ../share/book { Book }
import ../share/quote { Quote }
import ./access { OpenedOrder }
import ./dependence

pub table Withdrawal | too_late: Str                | without_bags: Str {
  cancellation       | "It's too late to cancel"    | "Without this order"
  reduction          | "It's too late to reduce it" | "Without the bags that would come off"
}

// Fails if a later discount of the trader's own is in the way, by rule 17 or rule 20. `going` is
// the bags of `order` that would go, and `own_orders` is all of the trader's orders in its week.
pub fn check_own_discounts(
  withdrawal: Withdrawal,
  book: Book,
  order: OpenedOrder,
  going: Quote,
  own_orders: [OpenedOrder],
) {
  spec is_swap = swaps_for_discount(order, own_orders)
  claim fails == (is_swap or dependence.has_dependents_by_rule(book, order.id, going, own_orders))

  if dependence.has_dependents(book, order.id, going, own_orders) {
    fail calls.invalid(
      "{withdrawal.without_bags}, the discounted bags that you took later wouldn't be on offer. "
        + "Cancel those first, or ask a manager."
    )
  }

  if swaps_for_discount(order, own_orders) {
    fail calls.invalid(
      "This order has full-price bags, and you ordered {order.saved.quote.grade.name} at the "
        + "discount after it. Cancel that order first, or ask a manager."
    )
  }
}

// Rule 20: whether `order` has full-price bags, and the trader holds discounted ones of its grade
// that they took later. Full-price bags come off first, so any withdrawal would take some.
pub fn swaps_for_discount(order: OpenedOrder, own_orders: [OpenedOrder]) -> Bool {
  quote = order.saved.quote
  quote.full_price.bags > 0 and own_orders.any(it => {
    it.id > order.id
      and not it.saved.status.is_cancelled()
      and it.saved.quote.discounted_bags(quote.grade) > 0
  })
}
