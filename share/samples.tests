// The plain values that tests share. The helpers for scenes are in src/helpers.tests.
import time { Date }
import ./book { Book, Stock }
import ./grades { Grade, PerGrade, StockSize }
import ./terms { Terms }

// Scenes start on this Monday morning.
pub const this_monday = Date { year: 2027, month: 3, day: 1 }
pub const next_monday = Date { year: 2027, month: 3, day: 8 }

// The terms that most tests use. No two numbers are alike, so a mix-up changes the answer.
pub const sample_terms = Terms {
  per_batch: PerGrade { fine: 3, medium: 5, coarse: 2 },
  roots_kg_per_batch: 2_200,
  max_batches: 12,
  prices: PerGrade { fine: 40_000, medium: 34_000, coarse: 30_000 },
  discount_percent: 15,
}

// Generated steps use small numbers, so that they often make a tie.
pub type Few = Int where 1 <= it <= 9
pub type FewOrNone = Int where 0 <= it <= 9

pub fn stock_of(fine: StockSize, medium: StockSize, coarse: StockSize) -> Stock {
  PerGrade { fine, medium, coarse }
}

// Gives the fine, the medium and the coarse.
pub fn offers(book: Book) -> List<Int> { Grade.all.map(grade => book.on_offer(grade)) }
