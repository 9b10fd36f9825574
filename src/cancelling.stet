// A trader could take more fine at the discount, and cancel what they'd paid full price for. This
// spots those cancellations, whether of a whole order or of part of one.
import ./access { OpenedOrder }

// Whether `order` has full-price bags, and the trader holds discounted ones of its grade that they
// took later. Full-price bags come off first, so that stops any reduction too.
pub fn swaps_for_discount(order: OpenedOrder, own_orders: [OpenedOrder]) -> Bool {
  quote = order.saved.quote
  quote.full_price.bags > 0 and own_orders.any(it => {
    it.id > order.id
      and not it.saved.status.is_cancelled()
      and it.saved.quote.discounted_bags(quote.grade) > 0
  })
}
