// What an order costs. A trader accepts a quote, and each bag then keeps its price for good.
import ./grades { BagCount, Grade }
import ./terms { max_price }

pub type OrderSize = BagCount
  where 1 <= it <= 10_000, "Enter a whole number of bags, from 1 to 10,000."

type LotPrice = Int where 0 <= it <= max_price

// Some bags at one price each.
pub data Lot { bags: BagCount, price: LotPrice }

// An empty lot has no price, so a quote doesn't change with a price that it doesn't charge.
pub fn Lot.new(bags: BagCount, price: LotPrice) -> Lot {
  Lot { bags, price: if bags == 0 { 0 } else { price } }
}

pub fn Lot.total(self) -> Int { @bags * @price }

pub data Quote { grade: Grade, discounted: Lot, full_price: Lot }

pub fn Quote.bags(self) -> Int { @discounted.bags + @full_price.bags }

pub fn Quote.bags_of(self, grade: Grade) -> Int {
  if grade == @grade { @bags() } else { 0 }
}

pub fn Quote.total(self) -> Int {
  // A trader pays for each bag once, at its own price.
  claim result == @discounted.bags * @discounted.price + @full_price.bags * @full_price.price

  @discounted.total() + @full_price.total()
}

pub fn Quote.discounted_part(self) -> Quote { Quote { ..self, full_price: Lot(0, 0) } }

// What an order adds to a week's totals for one grade.
pub fn Quote.full_price_bags(self, grade: Grade) -> BagCount {
  if grade == @grade { @full_price.bags } else { 0 }
}

pub fn Quote.discounted_bags(self, grade: Grade) -> BagCount {
  if grade == @grade { @discounted.bags } else { 0 }
}

// ## Reducing an order

// What's left of an order that keeps only that many bags, or none if it can't be reduced to that.
pub fn Quote.reduced_to(self, bags: Int) -> Quote? {
  claim (result is not none) == (1 <= bags < @discounted.bags + @full_price.bags)
  claim if result is some(left) { left.bags() == bags and left.is_reduction_of(self) }

  // A trader never pays more for keeping fewer bags.
  claim if result is some(left) { left.total() <= @total() }

  if bags < 1 or bags >= @bags() { return none }
  discounted = min(bags, @discounted.bags)
  Quote {
    grade: @grade,
    discounted: Lot(discounted, @discounted.price),
    full_price: Lot(bags - discounted, @full_price.price),
  }
}

// Whether this is some of the bags of `whole` but not all, each at the price that it had, with the
// full-price ones gone first. It shares no code with `reduced_to`, which it judges.
pub fn Quote.is_reduction_of(self, whole: Quote) -> Bool {
  @grade == whole.grade
    and 1 <= @bags() < whole.bags()
    and @discounted.is_part_of(whole.discounted)
    and @full_price.is_part_of(whole.full_price)
    and (@full_price.bags == 0 or @discounted.bags == whole.discounted.bags)
}

fn Lot.is_part_of(self, whole: Lot) -> Bool {
  @bags <= whole.bags and (@bags == 0 or @price == whole.price)
}

// The bags that come off when this order is reduced to `left`.
pub fn Quote.less(self, left: Quote) -> Quote {
  claim result.grade == @grade
  claim result.discounted.bags + left.discounted.bags == @discounted.bags
  claim result.full_price.bags + left.full_price.bags == @full_price.bags

  Quote {
    grade: @grade,
    discounted: Lot(@discounted.bags - left.discounted.bags, @discounted.price),
    full_price: Lot(@full_price.bags - left.full_price.bags, @full_price.price),
  }
}

// So what a trader is shown is what they get, even if another tab has since reduced the order.
pub proof fn reducing_in_steps_leaves_the_same(order: Quote, first: Int, bags: Int) {
  claim if order.reduced_to(first) is some(between) and between.reduced_to(bags) is some(left) {
    order.reduced_to(bags) == left
  }
}
