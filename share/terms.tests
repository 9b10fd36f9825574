import ./samples { sample_terms }

test "a discounted price is rounded down to the naira" {
  var terms = sample_terms
  terms.prices.coarse = 30_001  // 85% of that is 25,500.85.
  expect Grade.all.map(grade => terms.discounted_price(grade)) == [34_000, 28_900, 25_500]
}
