// What the manager enters for a week. The upper limits are far beyond any cooperative's needs, and
// are there to catch a slip of the finger.
import ./grades { Grade, PerGrade }

pub const max_price = 10_000_000

pub type BagsPerBatch = Int where 1 <= it <= 1_000, "Enter from 1 to 1,000 bags."
pub type RootsKg = Int where 1 <= it <= 1_000_000, "Enter from 1 to 1,000,000 kg."
pub type BatchLimit = Int where 1 <= it <= 1_000, "Enter from 1 to 1,000 batches."
pub type Price = Int where 100 <= it <= max_price, "Enter a price from ₦100 to ₦10,000,000."
pub type Discount = Int where 1 <= it <= 90, "Enter a discount from 1% to 90%."

pub data Terms {
  per_batch: PerGrade<BagsPerBatch>,
  roots_kg_per_batch: RootsKg,
  max_batches: BatchLimit,
  prices: PerGrade<Price>,  // in naira, for one bag
  discount_percent: Discount,
}

pub fn Terms.discounted_price(self, grade: Grade) -> Int {
  // A discounted bag is always cheaper, and never free.
  claim 0 < result < @prices.get(grade)

  // The trader saves the week's percentage, rounded up to the naira.
  spec saving = @prices.get(grade) - result
  claim (saving - 1) * 100 < @prices.get(grade) * @discount_percent <= saving * 100

  @prices.get(grade) * (100 - @discount_percent) / 100
}
