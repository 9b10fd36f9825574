// A batch of the sample terms makes 3 bags of fine, 5 of medium and 2 of coarse.
import ./samples { Few, FewOrNone, offers, sample_terms, stock_of }
import ./terms

fn book_of(fine: BagCount, medium: BagCount, coarse: BagCount) -> Book {
  Book { terms: sample_terms, full_price: PerGrade { fine, medium, coarse } }
}

test "with no orders, nothing is made or harvested" {
  book = book_of(0, 0, 0)
  expect book.batches() == 0 and book.roots_kg() == 0 and book.spare(:medium) == 0
}

test "one bag past a whole batch takes another" {
  expect book_of(9, 0, 0).batches() == 3
  expect book_of(10, 0, 0).batches() == 4
}

test "the grade that needs the most batches decides, even if it has the fewest bags" {
  book = book_of(10, 16, 9)
  expect book.batches() == 5 and book.roots_kg() == 11_000
  expect Grade.all.map(grade => book.spare(grade)) == [5, 9, 1]
}

test "discounted bags have to be made too" {
  book = Book { ..book_of(3, 4, 0), discounted: PerGrade { fine: 0, medium: 2, coarse: 0 } }
  expect book.batches() == 2
}

fn after(book: Book, grade: Grade, bags: OrderSize) -> Book {
  book.with_order(book.quote(grade, bags))
}

test "the other grades' surplus is on offer, and the most demanded grade's odd bags aren't" {
  expect offers(book_of(0, 0, 0)) == [0, 0, 0]
  expect offers(book_of(7, 4, 0)) == [0, 11, 6]
}

test "bags beyond the offer cost full price, and their grade takes the lead" {
  book = book_of(7, 0, 0)
  order = book.quote(:coarse, 9)
  expect order.discounted == Lot(6, 25_500) and order.full_price == Lot(3, 30_000)
  expect order.total() == 243_000
  expect offers(book.with_order(order)) == [8, 25, 0]
}

test "taking part of an offer leaves the rest of it" {
  book = after(book_of(0, 0, 0), :coarse, 1)
  expect offers(after(book, :fine, 1)) == [2, 5, 0]
}

test "a grade that falls back into a tie loses it to the one that got there first" {
  tied = after(after(book_of(0, 0, 0), :fine, 7), :coarse, 5)
  overtaking = tied.quote(:coarse, 4)
  overtaken = tied.with_order(overtaking)
  expect offers(overtaken) == [8, 25, 0]
  expect offers(overtaken.without_order(overtaking)) == [0, 15, 1]
  expect offers(after(overtaken, :medium, 1).without_order(overtaking)) == [0, 14, 1]
}

test "when the leader's order is cancelled, the grade that got there second leads" {
  first = book_of(0, 0, 0).quote(:medium, 15)
  tied = after(after(book_of(0, 0, 0).with_order(first), :coarse, 5), :fine, 7)
  expect offers(tied.without_order(first)) == [2, 15, 0]
}

test "the leader wins a tie that new proportions make, whatever was ordered last" {
  overtaken = after(after(book_of(0, 0, 0), :fine, 7), :coarse, 10)
  var terms = sample_terms
  terms.per_batch.coarse = 4
  expect offers(overtaken.with_terms(terms)) == [2, 15, 0]
  expect offers(after(overtaken, :medium, 1).with_terms(terms)) == [2, 14, 0]
}

test "a cancellation doesn't move a tie that new proportions made" {
  medium = book_of(7, 0, 10).quote(:medium, 1)
  var terms = sample_terms
  terms.per_batch.coarse = 4
  tied = book_of(7, 0, 10).with_order(medium).with_terms(terms)
  expect offers(tied.without_order(medium)) == [2, 15, 0]
}

test "new prices don't change which grade got there first" {
  tied = after(after(book_of(0, 0, 0), :medium, 14), :coarse, 5)
  overtaking = tied.quote(:coarse, 4)
  repriced = tied.with_order(overtaking).with_terms(Terms { ..sample_terms, discount_percent: 20 })
  expect offers(repriced.without_order(overtaking)) == [9, 0, 1]
}

// ## Stock

test "a grade needs batches only for the orders beyond its stock" {
  book = book_of(0, 0, 20).with_stock(stock_of(2, 27, 14))
  expect book.batches() == 3 and book.roots_kg() == 6_600 and offers(book) == [11, 42, 0]
  expect Grade.all.map(grade => book.room_for(grade)) == [38, 87, 18]
}

test "while a week needs no batch, all of its stock is on offer" {
  book = book_of(0, 0, 0).with_stock(stock_of(2, 27, 14))
  expect book.most_demanded() is none and offers(book) == [2, 27, 14]
  expect offers(after(book, :fine, 1)) == [1, 27, 14]
  expect offers(after(book, :fine, 3)) == [0, 32, 16]
  expect book.quote(:fine, 2, has_given_up: true).full_price == Lot(2, 40_000)
}

test "a week needs no batch either because its stock covers it, or because it's empty" {
  expect book_of(0, 0, 0).supply() is :empty and book_of(0, 0, 1).supply() is :batches
  for (coarse, supply) in [(0, Supply.stock), (14, Supply.stock), (15, Supply.batches)] {
    expect book_of(0, 0, coarse).with_stock(stock_of(0, 0, 14)).supply() == supply
  }
}

test "free bags save batches only as far as a week may hold them" {
  book = book_of(0, 0, 20)
  expect book.batches_saved_by(PerGrade { fine: 2, medium: 27, coarse: 14 }) == 7
  expect book.batches_saved_by(PerGrade { fine: 2, medium: 27, coarse: 1 }) == 0
  nearly_full = book_of(0, 0, 10_020).with_stock(stock_of(0, 0, 9_996))
  expect nearly_full.batches_saved_by(PerGrade { fine: 0, medium: 0, coarse: 500 }) == 2
}

test "the leader wins a tie that a change of stock makes" {
  coarse_leads = after(after(book_of(0, 0, 0), :fine, 10), :coarse, 11)
  expect offers(coarse_leads.with_stock(stock_of(0, 0, 4))) == [2, 20, 0]
}

test "if no grade led before a change of stock, the finer wins the tie" {
  covered = after(after(book_of(0, 0, 0), :coarse, 1), :medium, 1).with_stock(stock_of(1, 1, 1))
  expect covered.with_stock(no_stock).most_demanded() == :medium
  expect after(covered, :fine, 1).with_stock(no_stock).most_demanded() == :fine
}

test "setting the same stock doesn't change which grade got there first" {
  tied = after(after(book_of(0, 0, 0), :medium, 14), :coarse, 5)
  overtaking = tied.quote(:coarse, 4)
  saved_again = tied.with_order(overtaking).with_stock(no_stock)
  expect offers(saved_again.without_order(overtaking)) == [9, 0, 1]
}

// ## Against a plain list

type Step = place(Grade, Few) | cancel(u8)

// Makes one batch after another until every order can be filled.
fn batches_by_hand(per_batch: PerGrade<Few>, stock: Stock, orders: [Quote]) -> Int {
  var batches = 0
  for grade in Grade.all {
    wanted = orders.filter(order => order.grade == grade).sum(order => order.bags())
    while stock.get(grade) + batches * per_batch.get(grade) < wanted { batches += 1 }
  }

  batches
}

// Fills the bags one at a time, in the order that they were asked for, and gives the grade of the
// last one that had to wait for a new batch.
pub fn leader_by_hand(terms: Terms, stock: Stock, bags: [Grade]) -> Grade? {
  var in_stock = [Int(stock.fine), stock.medium, stock.coarse], leader: Grade? = none
  for bag in bags {
    if in_stock[Int(bag)] == 0 {
      leader = bag
      for grade in Grade.all { in_stock[Int(grade)] += terms.per_batch.get(grade) }
    }

    in_stock[Int(bag)] -= 1
  }

  leader
}

// A grade's later bags move up into the turns of those that are cancelled.
pub fn strike_out(edit bags: List<Grade>, grade: Grade, cancelled: Int) {
  for _ in 0..cancelled {
    bags.remove(bags.find_last_where(bag => bag == grade) else panic("it was ordered"))
  }
}

test "a book agrees with a plain list of orders" (
  per_batch: PerGrade<Few>,
  given: PerGrade<FewOrNone>?,
  steps: List<Step>,
) {
  stock = if given is some(it) { stock_of(it.fine, it.medium, it.coarse) } else { no_stock }
  PerGrade { fine, medium, coarse } = per_batch
  var book = Book { terms: Terms { ..sample_terms, per_batch: PerGrade { fine, medium, coarse } } }
  book = book.with_stock(stock)
  var orders = List<Quote>(), asked_for = List<Grade>()
  for step in steps {
    match step {
      :place(grade, bags) => {
        orders.push(book.quote(grade, bags))
        asked_for.grow_by(bags, grade)
        book = after(book, grade, bags)
      }
      :cancel(choice) => {
        if not orders.is_empty() {
          cancelled = orders.remove(choice % orders.size)
          strike_out(edit asked_for, cancelled.grade, cancelled.bags())
          book = book.without_order(cancelled)
        }
      }
    }

    expect book.batches() == batches_by_hand(per_batch, stock, orders)
    expect leader_by_hand(book.terms, stock, asked_for) == book.most_demanded()
  }
}
