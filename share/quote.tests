fn coarse(discounted: BagCount, full_price: BagCount) -> Quote {
  Quote { grade: :coarse, discounted: Lot(discounted, 25_500), full_price: Lot(full_price, 30_000) }
}

test "full-price bags come off first, and then discounted ones" {
  (bags, left, taken_off, total) = each(
    (15, coarse(14, 1), coarse(0, 1), 387_000),
    (14, coarse(14, 0), coarse(0, 2), 357_000),
    (10, coarse(10, 0), coarse(4, 2), 255_000),
    (1, coarse(1, 0), coarse(13, 2), 25_500),
  )
  order = coarse(14, 2)
  expect order.reduced_to(bags) == left and left.total() == total
  expect order.less(left) == taken_off and left.is_reduction_of(order)
}

test "an order keeps at least one bag, and loses at least one" {
  expect coarse(14, 2).reduced_to(each(Int.min_value(), -1, 0, 16, 17, Int.max_value())) is none
  expect coarse(0, 1).reduced_to(each(0, 1)) is none
}
