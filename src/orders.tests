// Placing an order.
//
// A batch makes 3 bags of fine at ₦40,000, 5 of medium at ₦34,000 and 2 of coarse at ₦30,000. The
// discount is 15%, and at most 12 batches can be made.
import tasks
import server/scenarios { wait }
import ../share/grades { PerGrade }
import ../share/quote { Lot }
import ../share/samples { next_monday, sample_terms, this_monday }
import ../share/terms { Terms }
import ./helpers {
  book_for, buy, cancel_newest, joined, open_this_week, open_week, orders_of, reduce_newest,
  restart, set_terms, signed_in, totals,
}
import ./main { play }

test "one trader's order puts the other grades on offer to the next" with scenarios {
  play(() => {
    (_, ada, bola) = (open_this_week(), joined("ada"), joined("bola"))
    buy(ada, 7, :fine)
    buy(bola, 6, :coarse)
    expect totals(ada) == [280_000]
    expect totals(bola) == [153_000]
    expect book_for(ada).batches() == 3
  })
}

test "five traders race for six spare bags, and no batch is added" with scenarios {
  play(() => {
    simulate(only: [], () => {
      (_, ada) = (open_this_week(), joined("ada"))
      buy(ada, 7, :fine)
      two_bags = Server.orders.place(this_monday, book_for(ada).quote(:coarse, 2))
      traders = ["bola", "chidi", "dayo", "efe", "femi"].map(name => joined(name))
      replies = tasks.map_index(traders.size, i => traders[i].post_call(two_bags))
      expect replies.count(reply => reply.status() == 200) == 3
      expect replies.count(reply => reply.contains("now ₦60,000 for 2 bags of coarse.")) == 2
      expect book_for(ada).batches() == 3
    })
  })
}

test "a trader can't name their own price or their own discount" with scenarios {
  play(() => {
    (_, ada) = (open_this_week(), joined("ada"))
    cheap = Quote { grade: :fine, discounted: Lot(0, 0), full_price: Lot(2, 100) }
    not_spare = Quote { grade: :fine, discounted: Lot(2, 34_000), full_price: Lot(0, 0) }
    for forged in [cheap, not_spare] {
      expect ada.send(Server.orders.place(this_monday, forged)) fails e
        and e.message.starts_with("The price has changed")
    }

    empty = Quote { grade: :fine, discounted: Lot(0, 0), full_price: Lot(0, 0) }
    expect ada.send(Server.orders.place(this_monday, empty)) fails e
      and e.message == "Order from 1 to 10,000 bags."
  })
}

test "neither an order nor new terms can take a week past its limit" with scenarios {
  play(() => {
    (manager, ada) = (open_this_week(), joined("ada"))
    buy(ada, 20, :coarse)
    expect buy(ada, 5, :coarse) fails e
      and e.message == "This week has room for only 4 bags of coarse."
    buy(ada, 4, :coarse)
    expect buy(ada, 1, :coarse) fails e and e.message == "Coarse is sold out for this week."
    expect set_terms(manager, Terms { ..sample_terms, max_batches: 11 }) fails e
      and e.message.contains("would need 12 batches")
  })
}

test "the largest orders are accepted, until they fill the largest week" with scenarios {
  set_time_limit(2m)
  play(() => {
    largest = Terms {
      per_batch: PerGrade { fine: 1_000, medium: 1_000, coarse: 1_000 },
      roots_kg_per_batch: 1_000_000,
      max_batches: 1_000,
      prices: PerGrade { fine: 10_000_000, medium: 10_000_000, coarse: 10_000_000 },
      discount_percent: 90,
    }

    open_week(signed_in("admin"), this_monday, largest)
    ada = joined("ada")
    fine = Quote { grade: :fine, discounted: Lot(0, 0), full_price: Lot(10_000, 10_000_000) }
    too_large = Quote { ..fine, full_price: Lot(10_001, 10_000_000) }
    expect ada.send(Server.orders.place(this_monday, too_large)) fails e
      and e.message == "Order from 1 to 10,000 bags."

    for _ in 0..100 { ada.send(Server.orders.place(this_monday, fine)) }
    expect buy(ada, 1, :fine) fails e and e.message == "Fine is sold out for this week."
    buy(ada, 10_000, :coarse)
    expect orders_of(ada)[0].quote.total() == 10_000_000_000
    expect book_for(ada).roots_kg() == 1_000_000_000

    // The limit on a trader's orders leaves room to buy the whole week.
    for _ in 0..99 { buy(ada, 10_000, :coarse) }
    medium = book_for(ada).quote(:medium, 10_000)
    for _ in 0..100 { ada.send(Server.orders.place(this_monday, medium)) }
    expect book_for(ada).total_ordered() == 3_000_000
    for bags in [9_999, 1] { reduce_newest(ada, bags) }
    expect book_for(ada).total_ordered() == 2_990_001
  })
}

test "a trader can't bury a week in cancelled orders" with scenarios {
  set_time_limit(2m)
  play(() => {
    (manager, ada) = (open_this_week(), joined("ada"))
    (one_bag, two_bags) = (book_for(ada).quote(:fine, 1), book_for(ada).quote(:fine, 2))
    for round in 0..20 {
      for _ in 0..23 { ada.send(Server.orders.place(this_monday, one_bag)) }

      // A reduced order counts only once.
      ada.send(Server.orders.place(this_monday, two_bags))
      reduce_newest(ada, 1)
      ada.send(Server.orders.place(this_monday, two_bags))
      if round == 19 { break }
      for order in orders_of(ada)[..25] { ada.send(Server.orders.cancel(order.id)) }
    }

    expect buy(ada, 1, :fine) fails e and e.message.starts_with("You've placed 500 orders")

    // That doesn't stop a reduction, a cancellation, another trader or another week.
    reduce_newest(ada, 1)
    cancel_newest(ada)
    buy(joined("bola"), 1, :fine)
    open_week(manager, next_monday)
    ada.send(Server.orders.place(next_monday, one_bag))
  })
}

test "an order keeps its price through a price rise and a restart" with scenarios {
  play(() => {
    (manager, ada) = (open_this_week(), joined("ada"))
    buy(ada, 1, :fine)
    var dearer = sample_terms
    dearer.prices.fine = 45_000
    set_terms(manager, dearer)
    restart()
    buy(ada, 1, :fine)
    expect totals(ada) == [45_000, 40_000]
  })
}

test "an order is saved once, even if the server crashes or its disk fails" with scenarios {
  play(() => {
    (_, ada) = (open_this_week(), joined("ada"))
    placing = Server.orders.place(this_monday, book_for(ada).quote(:fine, 7))
    same_call = ada.with_header("idempotency-key", "first-order")
    _ = simulate(() => same_call.post_call(placing))
    same_call.send(placing)
    expect orders_of(ada).size == 1 and book_for(ada).ordered(:fine) == 7
  })
}

test "managers can't order, and nobody can from a week that's over or not opened" with scenarios {
  play(() => {
    manager = open_this_week()
    expect buy(manager, 1, :fine) fails e and e.message.starts_with("Managers set the prices")
    wait(24h * 7)
    ada = joined("ada")
    expect buy(ada, 1, :fine) fails e and e.message == "This week has ended."
    expect ada.send(Server.orders.place(next_monday, book_for(ada).quote(:fine, 1))) fails e
      and e.kind is :not_found
  })
}
