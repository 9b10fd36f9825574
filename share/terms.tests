// The terms that most tests use. No two numbers are alike, so a mix-up changes the answer.
pub const sample_terms = Terms {
  per_batch: PerGrade { fine: 3, medium: 5, coarse: 2 },
  roots_kg_per_batch: 2_200,
  max_batches: 12,
  prices: PerGrade { fine: 40_000, medium: 34_000, coarse: 30_000 },
  discount_percent: 15,
}
