// A batch of the sample terms makes 3 bags of fine, 5 of medium and 2 of coarse.
import ./terms { sample_terms }

fn book_of(fine: BagCount, medium: BagCount, coarse: BagCount) -> Book {
  Book { terms: sample_terms, full_price: PerGrade { fine, medium, coarse } }
}

test "with no orders, nothing is made or harvested" {
  book = book_of(0, 0, 0)
  expect book.batches() == 0 and book.roots_kg() == 0 and book.spare(:medium) == 0
}

test "one bag past a whole batch takes another" {
  expect book_of(9, 0, 0).batches() == 3
  expect book_of(10, 0, 0).batches() == 4
}

test "the grade that needs the most batches decides, even if it has the fewest bags" {
  book = book_of(10, 16, 9)
  expect book.batches() == 5 and book.roots_kg() == 11_000
  expect Grade.all.map(grade => book.spare(grade)) == [5, 9, 1]
}

test "discounted bags have to be made too" {
  book = Book { ..book_of(3, 4, 0), discounted: PerGrade { fine: 0, medium: 2, coarse: 0 } }
  expect book.batches() == 2
}
