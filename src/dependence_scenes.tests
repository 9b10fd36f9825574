// Rule 17, through the server: a trader can't withdraw bags that their later discount depends on.
//
// A batch makes 3 bags of fine at ₦40,000, 5 of medium at ₦34,000 and 2 of coarse at ₦30,000. The
// discount is 15%, and at most 12 batches can be made.
import server/scenarios
import ../share/grades { Grade }
import ../share/quote { Lot }
import ../share/samples { next_monday, sample_terms, stock_of }
import ./helpers {
  book_for, bought, buy, cancel_newest, give, joined, open_this_week, open_week, open_with_stock,
  orders_of, reduce_newest, restart, set_terms, summaries, totals,
}
import ./main { play }
import ./orders

// ## Cancelling

test "a trader gives up their own discount before the order that made it" with scenarios {
  play(() => {
    (manager, ada) = (open_this_week(), joined("ada"))
    open_week(manager, next_monday)
    cancel_fine = Server.orders.cancel(bought(ada, 9, :fine))
    buy(ada, 6, :coarse)
    expect ada.send(cancel_fine) fails e and e.message.contains("Cancel those first")
    cancel_newest(ada)

    // A discount in another week has nothing to do with it.
    for grade in [Grade.fine, Grade.coarse] { buy(ada, 2, grade, next_monday) }
    ada.send(cancel_fine)
    expect book_for(ada).batches() == 0
  })
}

test "neither a cancelled order nor a newer one stands in for the one behind a discount"
    with scenarios {
  play(() => {
    (_, ada) = (open_this_week(), joined("ada"))
    for (bags, grade) in [(9, Grade.fine), (9, Grade.fine), (6, Grade.coarse), (9, Grade.fine)] {
      buy(ada, bags, grade)
    }

    [_, _, second, first] = orders_of(ada) else panic("she has four orders")
    ada.send(Server.orders.cancel(first.id))
    expect ada.send(Server.orders.cancel(second.id)) fails e
      and e.message.contains("Cancel those first")
  })
}

test "a trader can't overtake the most demanded grade just to have it at the discount"
    with scenarios {
  play(() => {
    (_, ada) = (open_this_week(), joined("ada"))
    buy(ada, 1, :fine)
    cancel_coarse = Server.orders.cancel(bought(ada, 3, :coarse))
    buy(ada, 2, :fine)
    expect orders_of(ada)[0].quote.discounted.bags == 2
    expect ada.send(cancel_coarse) fails e and e.message.contains("Cancel those first")
  })
}

test "what others do later doesn't tie an order to a discount that never needed it" with scenarios {
  play(() => {
    (manager, ada, bola) = (open_this_week(), joined("ada"), joined("bola"))
    buy(bola, 30, :fine)
    cancel_fine = Server.orders.cancel(bought(ada, 1, :fine))
    buy(ada, 20, :coarse)
    var more_fine = sample_terms
    more_fine.per_batch.fine = 6
    match each("a cancellation", "an order", "new proportions") {
      "a cancellation" => cancel_newest(bola)
      "an order" => buy(bola, 3, :coarse)
      else => set_terms(manager, more_fine)
    }

    restart()
    ada.send(cancel_fine)
    expect orders_of(ada)[0].quote.discounted == Lot(20, 25_500)
  })
}

test "a discount depends on a discounted order, if that's all that made it" with scenarios {
  has_paid = each(true, false)
  play(() => {
    (manager, ada, bola) = (open_this_week(), joined("ada"), joined("bola"))
    buy(if has_paid { ada } else { bola }, 1, :coarse)
    buy(bola, 11, :fine)
    buy(ada, 5, :coarse)
    coarse = orders_of(ada)[0]
    expect coarse.quote.full_price.bags == 0
    cancel_newest(bola)

    // Now only Ada's discounted coarse makes the medium spare.
    buy(ada, 15, :medium)
    cancelling = Server.orders.cancel(coarse.id)
    expect ada.send(cancelling) fails e and e.message.contains("Cancel those first")
    manager.send(cancelling)
    expect book_for(ada).ordered(:coarse) == 1
  })
}

test "cancelling bags of the discounted grade itself earns no credit" with scenarios {
  play(() => {
    (_, ada) = (open_this_week(), joined("ada"))
    buy(joined("bola"), 30, :fine)
    for (bags, grade) in [(4, Grade.coarse), (3, Grade.fine), (18, Grade.coarse)] {
      buy(ada, bags, grade)
    }

    [_, fine, first_coarse] = orders_of(ada) else panic("she has three orders")
    expect orders_of(ada).map(order => order.quote.discounted.bags) == [18, 0, 4]
    ada.send(Server.orders.cancel(first_coarse.id))
    buy(joined("chidi"), 4, :coarse)
    expect book_for(ada).discounted.coarse == 22 and book_for(ada).batches() == 11

    // The eleventh batch would be made for discounted bags alone.
    expect ada.send(Server.orders.cancel(fine.id)) fails e
      and e.message.contains("Cancel those first")
  })
}

test "an order can be cancelled if the stock alone covers the later discount" with scenarios {
  play(() => {
    (_, ada) = (open_with_stock(stock_of(0, 0, 14)), joined("ada"))
    cancel_fine = Server.orders.cancel(bought(ada, 30, :fine))
    buy(ada, each(14, 15), :coarse)
    if totals(ada)[0] == 357_000 {
      ada.send(cancel_fine)
      expect book_for(ada).batches() == 0
    } else {
      expect totals(ada)[0] == 382_500
      expect ada.send(cancel_fine) fails e and e.message.contains("Cancel those first")
    }
  })
}

// ## Reducing

test "a trader keeps the bags that their own later discount needs" with scenarios {
  play(() => {
    (_, ada) = (open_this_week(), joined("ada"))
    fine = bought(ada, 30, :fine)
    buy(ada, 10, :coarse)
    ada.send(Server.orders.reduce(fine, 13))
    expect ada.send(Server.orders.reduce(fine, 12)) fails e
      and e.message.starts_with("Without the bags that would come off, the discounted bags")
    expect summaries(ada) == [(10, 255_000, none), (13, 520_000, 30)]
  })
}

test "reducing a discount frees an order that only the bags taken off needed" with scenarios {
  play(() => {
    (_, ada, bola) = (open_this_week(), joined("ada"), joined("bola"))
    buy(bola, 3, :fine)
    cancel_fine = Server.orders.cancel(bought(ada, 27, :fine))
    buy(ada, 20, :coarse)
    cancel_newest(bola)
    restart()
    reduce_newest(ada, 3)
    expect ada.send(cancel_fine) fails e and e.message.contains("Cancel those first")

    // Bola's one batch had put 2 bags of coarse on offer.
    reduce_newest(ada, 2)
    ada.send(cancel_fine)
  })
}

test "a reduced discount is judged by the stock that it was taken from, after a restart too"
    with scenarios {
  play(() => {
    (manager, ada, bola) = (open_with_stock(stock_of(0, 0, 4)), joined("ada"), joined("bola"))
    buy(bola, 6, :fine)
    cancel_fine = Server.orders.cancel(bought(ada, 24, :fine))
    buy(ada, 24, :coarse)
    expect totals(ada)[0] == 612_000
    cancel_newest(bola)
    give(manager, stock_of(0, 0, 0))
    expect book_for(ada).batches() == 12
    restart()
    reduce_newest(ada, 9)
    expect ada.send(cancel_fine) fails e and e.message.contains("Cancel those first")

    // The stock and Bola's two batches had put 8 bags of coarse on offer.
    reduce_newest(ada, 8)
    ada.send(cancel_fine)
    expect book_for(ada).batches() == 4 and totals(ada)[0] == 204_000
  })
}

// ## Ties

test "a cancellation is refused if the discounted grade would win the tie that it leaves"
    with scenarios {
  play(() => {
    (_, ada, bola) = (open_this_week(), joined("ada"), joined("bola"))
    coarse = bought(ada, 3, :coarse)
    for bags in [1, 2] { buy(ada, bags, :fine) }
    buy(bola, 3, :medium)
    expect ada.send(Server.orders.cancel(coarse)) fails e
      and e.message.starts_with("Without this order, the discounted bags")
    expect book_for(ada).batches() == 2

    // With one bag left, coarse still leads.
    ada.send(Server.orders.reduce(coarse, 1))
    expect summaries(ada) == [(2, 68_000, none), (1, 34_000, none), (1, 30_000, 3)]
  })
}

test "an order can be cancelled if someone else's grade would win the tie that it leaves"
    with scenarios {
  play(() => {
    (_, ada, bola) = (open_this_week(), joined("ada"), joined("bola"))
    coarse = bought(ada, 3, :coarse)
    buy(bola, 3, :medium)
    for bags in [1, 2] { buy(ada, bags, :fine) }
    ada.send(Server.orders.cancel(coarse))
    expect summaries(ada)[..2] == [(2, 68_000, none), (1, 34_000, none)]
  })
}

test "a reduction is refused if the discounted grade would win the tie that it leaves"
    with scenarios {
  play(() => {
    (_, ada, bola) = (open_this_week(), joined("ada"), joined("bola"))
    fine = bought(ada, 5, :fine)
    buy(ada, 3, :coarse)
    buy(bola, 9, :medium)
    buy(ada, 2, :coarse)
    expect ada.send(Server.orders.reduce(fine, 3)) fails e
      and e.message.starts_with("Without the bags that would come off, the discounted bags")
    ada.send(Server.orders.reduce(fine, 4))
    expect summaries(ada) == [(2, 55_500, none), (3, 76_500, none), (4, 160_000, 5)]
    expect book_for(ada).batches() == 3
  })
}

test "an order can be cancelled if the rest of its grade would still win the tie" with scenarios {
  is_restarted = each(false, true)
  play(() => {
    (_, ada, bola) = (open_this_week(), joined("ada"), joined("bola"))
    fine = bought(ada, 27, :fine)
    buy(ada, 3, :fine)
    buy(bola, 4, :coarse)
    buy(ada, 1, :coarse)
    reduce_newest(bola, 1)
    if is_restarted { restart() }

    ada.send(Server.orders.cancel(fine))
    expect book_for(ada).batches() == 1 and summaries(ada)[0] == (1, 25_500, none)
  })
}

test "an order can be reduced if the rest of its grade would still win the tie" with scenarios {
  play(() => {
    (_, ada, bola) = (open_this_week(), joined("ada"), joined("bola"))
    fine = bought(ada, 7, :fine)
    buy(ada, 3, :fine)
    buy(bola, 6, :coarse)
    buy(ada, 1, :coarse)
    reduce_newest(bola, 3)
    ada.send(Server.orders.reduce(fine, 1))
    expect book_for(ada).batches() == 2 and book_for(ada).roots_kg() == 4_400
  })
}
