// A week's order book: how many bags of each grade are ordered, and what has to be made for them.
// The server decides with this, and the page uses it to show what an order or a change would do.
import ./grades { BagCount, Grade, PerGrade }
import ./quote { Lot, OrderSize, Quote }
import ./terms { Terms }

pub const no_bags: PerGrade<BagCount> = PerGrade { fine: 0, medium: 0, coarse: 0 }

pub data Book {
  terms: Terms,
  full_price: PerGrade<BagCount> = no_bags,
  discounted: PerGrade<BagCount> = no_bags,
  last_leader: Grade = :fine,  // the most demanded grade before the latest order, which wins a tie
}

pub fn Book.ordered(self, grade: Grade) -> Int { @full_price.get(grade) + @discounted.get(grade) }

// Whether that many batches make enough of every grade. It shares no code with what it judges.
pub spec fn Book.is_covered_by(self, batches: Int) -> Bool {
  batches * @terms.per_batch.fine >= @full_price.fine + @discounted.fine
    and batches * @terms.per_batch.medium >= @full_price.medium + @discounted.medium
    and batches * @terms.per_batch.coarse >= @full_price.coarse + @discounted.coarse
}

// How many batches one grade's orders would need by themselves.
pub fn Book.batches_for(self, grade: Grade) -> Int {
  @ordered(grade).ceil_div(@terms.per_batch.get(grade))
}

pub fn Book.batches(self) -> Int {
  // The batch count is the smallest that covers every grade's orders.
  claim @is_covered_by(result)
  claim every fewer: Int {
    if fewer < result { not @is_covered_by(fewer) }
  }

  max(@batches_for(:fine), max(@batches_for(:medium), @batches_for(:coarse)))
}

pub fn Book.made(self, grade: Grade) -> Int { @batches() * @terms.per_batch.get(grade) }

pub fn Book.spare(self, grade: Grade) -> Int {
  // No bag is promised that won't be made.
  claim result >= 0

  @made(grade) - @ordered(grade)
}

pub fn Book.total_ordered(self) -> Int { Grade.all.sum(grade => @ordered(grade)) }
pub fn Book.total_spare(self) -> Int { Grade.all.sum(grade => @spare(grade)) }
pub fn Book.roots_kg(self) -> Int { @batches() * @terms.roots_kg_per_batch }

// ## Offers

// The grade that forces the batch count. In a tie the earlier leader stays, or else taking part of
// an offer could withdraw the rest of it.
pub fn Book.most_demanded(self) -> Grade {
  claim @batches_for(result) == @batches()

  if @batches_for(@last_leader) == @batches() { return @last_leader }
  if @batches_for(:fine) == @batches() { return :fine }
  if @batches_for(:medium) == @batches() { :medium } else { :coarse }
}

// How many bags are for sale at the discount.
pub fn Book.on_offer(self, grade: Grade) -> Int {
  if grade == @most_demanded() { 0 } else { @spare(grade) }
}

// How many more bags can be ordered before the week would need more batches than can be made.
pub fn Book.room_for(self, grade: Grade) -> Int {
  @terms.max_batches * @terms.per_batch.get(grade) - @ordered(grade)
}

pub fn Book.quote(self, grade: Grade, bags: OrderSize) -> Quote {
  claim result.grade == grade and result.bags() == bags

  // Nobody is asked for more than the list price.
  claim result.total() <= bags * @terms.prices.get(grade)

  discounted_bags = min(bags, @on_offer(grade))
  Quote {
    grade,
    discounted: Lot(discounted_bags, @terms.discounted_price(grade)),
    full_price: Lot(bags - discounted_bags, @terms.prices.get(grade)),
  }
}

// ## Orders

pub fn Book.with_order(self, order: Quote) -> Book {
  grade = order.grade
  var book = Book { ..self, last_leader: @most_demanded() }
  book.full_price.set(grade, @full_price.get(grade) + order.full_price.bags)
  book.discounted.set(grade, @discounted.get(grade) + order.discounted.bags)
  book
}

pub fn Book.without_order(self, order: Quote) -> Book {
  // A cancellation never adds a batch.
  claim result.batches() <= @batches() and result.terms == @terms

  grade = order.grade
  var book = self
  book.full_price.set(grade, @full_price.get(grade) - order.full_price.bags)
  book.discounted.set(grade, @discounted.get(grade) - order.discounted.bags)
  book
}

pub proof fn discounted_bags_force_no_batch(book: Book, grade: Grade, bags: OrderSize) {
  spec discounted_part = book.quote(grade, bags).discounted_part()
  claim if bags <= book.room_for(grade) {
    book.with_order(discounted_part).batches() == book.batches()
  }
}

// The claim above would hold if nothing were ever discounted. This one says that all of the other
// grades' surplus is: an order of one costs full price only if it takes another batch.
pub proof fn all_surplus_is_offered(book: Book, grade: Grade, bags: OrderSize) {
  spec order = book.quote(grade, bags)
  claim if grade != book.most_demanded() and bags <= book.room_for(grade) {
    (order.full_price.bags > 0) == (book.with_order(order).batches() > book.batches())
  }
}
