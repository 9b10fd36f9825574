// A week's order book: how many bags of each grade are ordered, and what has to be made for them.
// The server decides with this, and the page uses it to show what an order or a change would do.
import ./grades { Grade, PerGrade }
import ./terms { Terms }

// The most batches that a week can have, of the most bags each.
pub type BagCount = Int where 0 <= it <= 1_000_000

pub const no_bags: PerGrade<BagCount> = PerGrade { fine: 0, medium: 0, coarse: 0 }

pub data Book {
  terms: Terms,
  full_price: PerGrade<BagCount> = no_bags,
  discounted: PerGrade<BagCount> = no_bags,
}

pub fn Book.ordered(self, grade: Grade) -> Int { @full_price.get(grade) + @discounted.get(grade) }

// Whether that many batches make enough of every grade. It shares no code with what it judges.
pub spec fn Book.is_covered_by(self, batches: Int) -> Bool {
  batches * @terms.per_batch.fine >= @full_price.fine + @discounted.fine
    and batches * @terms.per_batch.medium >= @full_price.medium + @discounted.medium
    and batches * @terms.per_batch.coarse >= @full_price.coarse + @discounted.coarse
}

// How many batches one grade's orders would need by themselves.
pub fn Book.batches_for(self, grade: Grade) -> Int {
  @ordered(grade).ceil_div(@terms.per_batch.get(grade))
}

pub fn Book.batches(self) -> Int {
  // The batch count is the smallest that covers every grade's orders.
  claim @is_covered_by(result)
  claim every fewer: Int {
    if fewer < result { not @is_covered_by(fewer) }
  }

  max(@batches_for(:fine), max(@batches_for(:medium), @batches_for(:coarse)))
}

pub fn Book.made(self, grade: Grade) -> Int { @batches() * @terms.per_batch.get(grade) }

pub fn Book.spare(self, grade: Grade) -> Int {
  // No bag is promised that won't be made.
  claim result >= 0

  @made(grade) - @ordered(grade)
}

pub fn Book.roots_kg(self) -> Int { @batches() * @terms.roots_kg_per_batch }
