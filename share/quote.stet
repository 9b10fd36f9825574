// What an order costs. A trader accepts a quote, and their order then keeps it for good.
import ./grades { BagCount, Grade }
import ./terms { max_price }

pub type OrderSize = BagCount
  where 1 <= it <= 10_000, "Enter a whole number of bags, from 1 to 10,000."

type LotPrice = Int where 0 <= it <= max_price

// Some bags at one price each.
pub data Lot { bags: BagCount, price: LotPrice }

// An empty lot has no price, so a quote doesn't change with a price that it doesn't charge.
pub fn Lot.new(bags: BagCount, price: LotPrice) -> Lot {
  Lot { bags, price: if bags == 0 { 0 } else { price } }
}

pub fn Lot.total(self) -> Int { @bags * @price }

pub data Quote { grade: Grade, discounted: Lot, full_price: Lot }

pub fn Quote.bags(self) -> Int { @discounted.bags + @full_price.bags }

pub fn Quote.bags_of(self, grade: Grade) -> Int {
  if grade == @grade { @bags() } else { 0 }
}

pub fn Quote.total(self) -> Int {
  // A trader pays for each bag once, at its own price.
  claim result == @discounted.bags * @discounted.price + @full_price.bags * @full_price.price

  @discounted.total() + @full_price.total()
}

pub fn Quote.discounted_part(self) -> Quote { Quote { ..self, full_price: Lot(0, 0) } }

// What an order adds to a week's totals for one grade.
pub fn Quote.full_price_bags(self, grade: Grade) -> BagCount {
  if grade == @grade { @full_price.bags } else { 0 }
}

pub fn Quote.discounted_bags(self, grade: Grade) -> BagCount {
  if grade == @grade { @discounted.bags } else { 0 }
}
