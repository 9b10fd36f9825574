// The terms that most tests use. No two numbers are alike, so a mix-up changes the answer.
pub const sample_terms = Terms {
  per_batch: PerGrade { fine: 3, medium: 5, coarse: 2 },
  roots_kg_per_batch: 2_200,
  max_batches: 12,
  prices: PerGrade { fine: 40_000, medium: 34_000, coarse: 30_000 },
  discount_percent: 15,
}

test "a discounted price is rounded down to the naira" {
  var terms = sample_terms
  terms.prices.coarse = 30_001  // 85% of that is 25,500.85.
  expect Grade.all.map(grade => terms.discounted_price(grade)) == [34_000, 28_900, 25_500]
}
