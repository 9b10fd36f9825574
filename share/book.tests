// A batch of the sample terms makes 3 bags of fine, 5 of medium and 2 of coarse.
import ./terms { sample_terms }

fn book_of(fine: BagCount, medium: BagCount, coarse: BagCount) -> Book {
  Book { terms: sample_terms, full_price: PerGrade { fine, medium, coarse } }
}

test "with no orders, nothing is made or harvested" {
  book = book_of(0, 0, 0)
  expect book.batches() == 0 and book.roots_kg() == 0 and book.spare(:medium) == 0
}

test "one bag past a whole batch takes another" {
  expect book_of(9, 0, 0).batches() == 3
  expect book_of(10, 0, 0).batches() == 4
}

test "the grade that needs the most batches decides, even if it has the fewest bags" {
  book = book_of(10, 16, 9)
  expect book.batches() == 5 and book.roots_kg() == 11_000
  expect Grade.all.map(grade => book.spare(grade)) == [5, 9, 1]
}

test "discounted bags have to be made too" {
  book = Book { ..book_of(3, 4, 0), discounted: PerGrade { fine: 0, medium: 2, coarse: 0 } }
  expect book.batches() == 2
}

fn offers(book: Book) -> List<Int> { Grade.all.map(grade => book.on_offer(grade)) }

fn after(book: Book, grade: Grade, bags: OrderSize) -> Book {
  book.with_order(book.quote(grade, bags))
}

test "the other grades' surplus is on offer, and the most demanded grade's odd bags aren't" {
  expect offers(book_of(0, 0, 0)) == [0, 0, 0]
  expect offers(book_of(7, 4, 0)) == [0, 11, 6]
}

test "bags beyond the offer cost full price, and their grade takes the lead" {
  book = book_of(7, 0, 0)
  order = book.quote(:coarse, 9)
  expect order.discounted == Lot(6, 25_500) and order.full_price == Lot(3, 30_000)
  expect order.total() == 243_000
  expect offers(book.with_order(order)) == [8, 25, 0]
}

test "taking part of an offer leaves the rest of it" {
  book = after(book_of(0, 0, 0), :coarse, 1)
  expect offers(after(book, :fine, 1)) == [2, 5, 0]
}

type Few = Int where 1 <= it <= 9
type Step = place(Grade, Few) | cancel(u8)

// Makes one batch after another until every order can be filled.
fn batches_by_hand(per_batch: PerGrade<Few>, orders: [Quote]) -> Int {
  var batches = 0
  for grade in Grade.all {
    wanted = orders.filter(order => order.grade == grade).sum(order => order.bags())
    while batches * per_batch.get(grade) < wanted { batches += 1 }
  }

  batches
}

test "a book agrees with a plain list of orders" (per_batch: PerGrade<Few>, steps: List<Step>) {
  PerGrade { fine, medium, coarse } = per_batch
  var book = Book { terms: Terms { ..sample_terms, per_batch: PerGrade { fine, medium, coarse } } }
  var orders = List<Quote>()
  for step in steps {
    match step {
      :place(grade, bags) => {
        orders.push(book.quote(grade, bags))
        book = after(book, grade, bags)
      }
      :cancel(choice) => {
        if not orders.is_empty() {
          book = book.without_order(orders.remove(choice % orders.size))
        }
      }
    }

    expect book.batches() == batches_by_hand(per_batch, orders)
  }
}
