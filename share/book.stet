// A week's order book: how many bags of each grade are ordered, and what has to be made for them.
// The server decides with this, and the page uses it to show what an order or a change would do.
import ./grades { BagCount, Grade, PerGrade, StockSize, max_bags, max_stock, per_grade }
import ./quote { Lot, OrderSize, Quote }
import ./terms { Terms }

pub type Stock = PerGrade<StockSize>

pub const no_stock: Stock = PerGrade { fine: 0, medium: 0, coarse: 0 }
pub const no_bags: PerGrade<BagCount> = PerGrade { fine: 0, medium: 0, coarse: 0 }
const no_places: PerGrade<List<Int>> = PerGrade { fine: [], medium: [], coarse: [] }

pub data Book {
  terms: Terms,
  full_price: PerGrade<BagCount> = no_bags,
  discounted: PerGrade<BagCount> = no_bags,

  // The grades queue for each batch in the order that they come to need it. This is each grade's
  // place in the queue for the first batch, the second and so on. A cancellation can bring back a
  // tie at any earlier batch, so it isn't enough to remember one leader.
  places: PerGrade<List<Int>> = no_places,

  // The most demanded grade when `places` was last emptied. It wins a tie between equal places.
  last_leader: Grade = :fine,

  // Bags from the store, which are used before anything is made.
  stock: Stock = no_stock,
}

pub fn Book.ordered(self, grade: Grade) -> Int { @full_price.get(grade) + @discounted.get(grade) }

// Whether the stock and that many batches are enough of every grade. It shares no code with what it
// judges.
pub spec fn Book.is_covered_by(self, batches: Int) -> Bool {
  @stock.fine + batches * @terms.per_batch.fine >= @full_price.fine + @discounted.fine
    and @stock.medium + batches * @terms.per_batch.medium >= @full_price.medium + @discounted.medium
    and @stock.coarse + batches * @terms.per_batch.coarse >= @full_price.coarse + @discounted.coarse
}

// How many batches one grade's orders would need by themselves.
// Only the bags beyond the stock have to be made.
pub fn Book.batches_for(self, grade: Grade) -> Int {
  max(0, @ordered(grade) - @stock.get(grade)).ceil_div(@terms.per_batch.get(grade))
}

pub fn Book.batches(self) -> Int {
  // The batch count is the smallest that, with the stock, covers every grade's orders.
  claim result >= 0 and @is_covered_by(result)
  claim every fewer: Int {
    if 0 <= fewer < result { not @is_covered_by(fewer) }
  }

  max(@batches_for(:fine), max(@batches_for(:medium), @batches_for(:coarse)))
}

pub fn Book.has_stock(self) -> Bool { @stock != no_stock }

// Where a week's bags come from, which decides what's said about making them. There are two ways to
// need no batch, and an empty week mustn't be told that its bags come from stock.
pub type Supply =
  | batches  // It needs at least one, whether or not it has stock too.
  | stock    // It has stock, which covers any orders.
  | empty    // It has no stock, and no bags are ordered.

pub fn Book.supply(self) -> Supply {
  if @batches() > 0 { :batches } else if @has_stock() { :stock } else { :empty }
}

pub fn Book.made(self, grade: Grade) -> Int { @batches() * @terms.per_batch.get(grade) }

pub fn Book.spare(self, grade: Grade) -> Int {
  // No bag is promised that isn't in stock and won't be made.
  claim result >= 0
  claim @full_price.get(grade) + @discounted.get(grade) + result
    == @stock.get(grade) + @batches() * @terms.per_batch.get(grade)

  @stock.get(grade) + @made(grade) - @ordered(grade)
}

pub fn Book.stock_bags(self) -> PerGrade<Int> { per_grade(grade => Int(@stock.get(grade))) }
pub fn Book.spare_bags(self) -> PerGrade<Int> { per_grade(grade => @spare(grade)) }
pub fn Book.total_ordered(self) -> Int { Grade.all.sum(grade => @ordered(grade)) }
pub fn Book.total_spare(self) -> Int { Grade.all.sum(grade => @spare(grade)) }
pub fn Book.roots_kg(self) -> Int { @batches() * @terms.roots_kg_per_batch }

// ## The most demanded grade

// Batches count from 1. A grade with no place has needed the batch since before there was a queue.
fn Book.place(self, grade: Grade, batch: Int) -> Int { @places.get(grade).get(batch - 1) else 0 }

fn Book.next_place(self, batch: Int) -> Int {
  max(@place(:fine, batch), max(@place(:medium, batch), @place(:coarse, batch))) + 1
}

// A grade joins the back of the queue for each batch that it didn't need before.
fn Book.places_after_joining(self, grade: Grade, needed_before: Int) -> List<Int> {
  List.filled_by(@batches_for(grade), at => {
    if at < needed_before { @place(grade, at + 1) } else { @next_place(at + 1) }
  })
}

fn Book.is_ahead(self, grade: Grade, other: Grade) -> Bool {
  batches = @batches_for(grade)
  if batches != @batches_for(other) { return batches > @batches_for(other) }
  @place(grade, batches) < @place(other, batches)
}

// Whether `grade` would come before `other` if both needed that many batches.
pub fn Book.wins_tie(self, grade: Grade, other: Grade, batches: Int) -> Bool {
  (place, others_place) = (@place(grade, batches), @place(other, batches))
  if place != others_place { return place < others_place }
  grade == @last_leader or (other != @last_leader and Int(grade) < Int(other))
}

// Whether `grade` came to need that many batches before `other` did, or `other` has yet to.
spec fn Book.got_there_first(self, grade: Grade, other: Grade, batches: Size) -> Bool {
  @batches_for(grade) >= batches
    and (@batches_for(other) < batches or @place(grade, batches) < @place(other, batches))
}

// A grade that got to a batch first stays first, for as long as it needs that batch.
spec fn Book.keeps_queues_of(self, earlier: Book) -> Bool {
  opaque
  every grade: Grade {
    every other: Grade {
      every batches: Size {
        if earlier.got_there_first(grade, other, batches) and @batches_for(grade) >= batches {
          @got_there_first(grade, other, batches)
        }
      }
    }
  }
}

// The grade that forces the batch count, if there are any batches. In a tie it's the one that got
// there first, or else taking part of an offer could withdraw the rest of it.
pub fn Book.most_demanded(self) -> Grade? {
  claim (result is none) == (@batches() == 0)
  claim if result is some(grade) {
    @batches_for(grade) == @batches()
      and every other: Grade { not @got_there_first(other, grade, @batches()) }
  }

  if @batches() == 0 { return none }
  var leader = @last_leader
  if @is_ahead(:fine, leader) { leader = :fine }
  if @is_ahead(:medium, leader) { leader = :medium }
  if @is_ahead(:coarse, leader) { leader = :coarse }
  leader
}

// The leader comes first in the new queues. If there's none, the finer grade does.
fn Book.restart_queues(edit self) {
  @last_leader = @most_demanded() else :fine
  @places = no_places
}

// The leader stays, unless another grade now needs more batches or none needs any.
spec fn Book.keeps_leader_of(self, earlier: Book) -> Bool {
  leader = earlier.most_demanded() else return true
  if @batches_for(leader) == @batches() > 0 { @most_demanded() == leader } else { true }
}

// New proportions give the batches other bags, so the queues start again.
pub fn Book.with_terms(take self, terms: Terms) -> Book {
  claim result.terms == terms and result.stock == old @stock
  claim result.full_price == old @full_price and result.discounted == old @discounted
  claim if terms.per_batch == old @terms.per_batch { result.keeps_queues_of(old self) }
  claim result.keeps_leader_of(old self)

  if terms.per_batch != @terms.per_batch { @restart_queues() }
  Book { ..self, terms }
}

// A change of stock settles ties as new proportions do.
pub fn Book.with_stock(take self, stock: Stock) -> Book {
  claim result.stock == stock and result.terms == old @terms
  claim result.full_price == old @full_price and result.discounted == old @discounted
  claim if stock == old @stock { identical(result, old self) }
  claim result.keeps_leader_of(old self)

  // If no grade led, the finer comes first.
  claim if old @batches() == 0 and result.most_demanded() is some(leader) {
    every other: Grade {
      if result.batches_for(other) == result.batches() { Int(leader) <= Int(other) }
    }
  }

  if stock != @stock { @restart_queues() }
  Book { ..self, stock }
}

// How many fewer batches the week would need with as many of those bags as it may hold.
pub fn Book.batches_saved_by(self, free: PerGrade<Int>) -> Int {
  most = per_grade(grade => StockSize(min(max_stock, @stock.get(grade) + free.get(grade))))
  @batches() - Book { ..self, stock: most }.batches()
}

// ## Offers

// How many bags are for sale at the discount.
pub fn Book.on_offer(self, grade: Grade) -> Int {
  if @most_demanded() == grade { 0 } else { @spare(grade) }
}

// How many more bags can be ordered before the week would need more batches than can be made.
pub fn Book.room_for(self, grade: Grade) -> Int {
  @stock.get(grade) + @terms.max_batches * @terms.per_batch.get(grade) - @ordered(grade)
}

// `has_given_up` is for a trader who has given up this grade's discount, by cancelling full-price
// bags of it or taking some off an order (rule 20).
pub fn Book.quote(self, grade: Grade, bags: OrderSize, has_given_up: Bool = false) -> Quote {
  spec discounted = result.discounted
  spec full_price = result.full_price
  claim result.grade == grade and result.bags() == bags == discounted.bags + full_price.bags

  // The most demanded grade has no discount. Any other has it on all the spare bags that it takes,
  // unless the trader has given it up.
  claim discounted.bags
    == if has_given_up or @most_demanded() == grade { 0 } else { min(bags, @spare(grade)) }

  // Each bag costs the week's price for its kind.
  claim if full_price.bags > 0 { full_price.price == @terms.prices.get(grade) }
  claim if discounted.bags > 0 { discounted.price == @terms.discounted_price(grade) }

  // However ties are settled, a grade that alone needs the last batch is never discounted.
  claim if discounted.bags > 0 {
    any other: Grade { other != grade and @batches_for(other) == @batches() }
  }

  // Nobody is asked for more than the list price.
  claim result.total() <= bags * @terms.prices.get(grade)

  discounted_bags = if has_given_up { 0 } else { min(bags, @on_offer(grade)) }
  Quote {
    grade,
    discounted: Lot(discounted_bags, @terms.discounted_price(grade)),
    full_price: Lot(bags - discounted_bags, @terms.prices.get(grade)),
  }
}

// ## Orders

// Whether this book has the terms, stock and bags of `smaller`, and the bags of `order` besides.
pub spec fn Book.is_sum_of(self, smaller: Book, order: Quote) -> Bool {
  @terms == smaller.terms
    and @stock == smaller.stock
    and @full_price.fine == smaller.full_price.fine + order.full_price_bags(:fine)
    and @full_price.medium == smaller.full_price.medium + order.full_price_bags(:medium)
    and @full_price.coarse == smaller.full_price.coarse + order.full_price_bags(:coarse)
    and @discounted.fine == smaller.discounted.fine + order.discounted_bags(:fine)
    and @discounted.medium == smaller.discounted.medium + order.discounted_bags(:medium)
    and @discounted.coarse == smaller.discounted.coarse + order.discounted_bags(:coarse)
}

pub fn Book.with_order(take self, order: Quote) -> Book {
  require @ordered(order.grade) + order.bags() <= max_bags

  claim result.is_sum_of(old self, order)

  grade = order.grade
  needed_before = @batches_for(grade)
  @full_price.set(grade, @full_price.get(grade) + order.full_price.bags)
  @discounted.set(grade, @discounted.get(grade) + order.discounted.bags)
  @places.set(grade, @places_after_joining(grade, needed_before))
  self
}

pub spec fn Book.needs_no_more_batches_than(self, other: Book) -> Bool {
  opaque
  @batches() <= other.batches()
}

pub fn Book.without_order(take self, order: Quote) -> Book {
  claim (old self).is_sum_of(result, order)

  // A cancellation never adds a batch.
  claim result.needs_no_more_batches_than(old self)

  grade = order.grade
  @full_price.set(grade, @full_price.get(grade) - order.full_price.bags)
  @discounted.set(grade, @discounted.get(grade) - order.discounted.bags)
  self
}

// ## What an order or a cancellation can do
// These aren't claims of the two functions above, where they'd slow every proof about the store.

pub proof fn only_a_new_batch_takes_the_lead(book: Book, order: Quote) {
  require order.bags() <= book.room_for(order.grade)

  claim if book.with_order(order) returns after { after.keeps_queues_of(book) }
  claim if order.bags() <= book.spare(order.grade) and book.with_order(order) returns after {
    after.batches() == book.batches() and after.most_demanded() == book.most_demanded()
  }

  claim if order.bags() > book.spare(order.grade) and book.with_order(order) returns after {
    after.batches() > book.batches() and after.most_demanded() == order.grade
  }
}

pub proof fn only_falling_back_loses_the_lead(book: Book, order: Quote) {
  claim if book.without_order(order) returns after { after.keeps_queues_of(book) }
  claim if book.most_demanded() is some(leader)
      and book.without_order(order) returns after
      and after.batches_for(leader) == book.batches() {
    after.most_demanded() == leader
  }
}

pub proof fn discounted_bags_force_no_batch(book: Book, grade: Grade, bags: OrderSize) {
  spec discounted_part = book.quote(grade, bags).discounted_part()
  claim if bags <= book.room_for(grade) {
    book.with_order(discounted_part).batches() == book.batches()
  }
}

// The claim above would hold if nothing were ever discounted. This one says that all of the other
// grades' surplus is: an order of one costs full price only if it takes another batch, for a trader
// who still has the discount.
pub proof fn all_surplus_is_offered(book: Book, grade: Grade, bags: OrderSize) {
  spec order = book.quote(grade, bags)
  claim if book.most_demanded() != grade and bags <= book.room_for(grade) {
    (order.full_price.bags > 0) == (book.with_order(order).batches() > book.batches())
  }
}

// What `State.rules` asks of an order, in the terms of its rules.
pub proof fn an_order_fits_the_batches(book: Book, order: Quote, after: Book) {
  require order.bags() <= book.room_for(order.grade)
  require order.discounted.bags <= book.spare(order.grade)
  require after.is_sum_of(book, order)

  claim if book.batches() <= book.terms.max_batches { after.batches() <= after.terms.max_batches }
  claim Book { ..book, discounted: after.discounted }.batches() <= book.batches()
}

// With no stock, a book is what it was before there was a store: each grade's orders need batches
// of their own, and only what those make can be spare or sold.
pub proof fn without_stock_every_bag_is_made(book: Book, grade: Grade) {
  require book.stock == no_stock

  spec (ordered, per_batch) = (book.ordered(grade), book.terms.per_batch.get(grade))
  claim book.batches_for(grade) == ordered.ceil_div(per_batch)
  claim book.spare(grade) == book.batches() * per_batch - ordered
  claim book.room_for(grade) == book.terms.max_batches * per_batch - ordered
  claim if book.most_demanded() is none { book.on_offer(grade) == 0 }
}

// Giving a week more stock never makes the cooperative harvest more.
pub proof fn more_stock_adds_no_batch(book: Book, stock: Stock) {
  require every grade: Grade { stock.get(grade) >= book.stock.get(grade) }

  claim book.with_stock(stock).batches() <= book.batches()
}

// Discounted bags that the stock alone covers are on offer, whatever the other grades' orders are.
pub proof fn stock_needs_no_other_order(book: Book, grade: Grade, bags: OrderSize) {
  claim if book.ordered(grade) + bags <= book.stock.get(grade) { bags <= book.on_offer(grade) }
}

// Nobody can change the offers by placing an order and cancelling it straight away.
pub fn a_cancelled_order_leaves_no_trace(book: Book, order: Quote, grade: Grade) -> Bool {
  claim result

  if order.bags() > book.room_for(order.grade) { return true }
  cancelled = book.with_order(order).without_order(order)
  prove cancelled.full_price == book.full_price and cancelled.discounted == book.discounted
  prove every other: Grade {
    cancelled.place(other, book.batches_for(other)) == book.place(other, book.batches_for(other))
  }

  prove cancelled.most_demanded() == book.most_demanded()
  cancelled.on_offer(grade) == book.on_offer(grade)
}
