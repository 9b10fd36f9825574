// A batch makes 3 bags of fine at ₦40,000, 5 of medium at ₦34,000 and 2 of coarse at ₦30,000. The
// discount is 15%, and at most 12 batches can be made.
import tasks
import server/scenarios { TestClient, wait }
import ../share/book
import ../share/grades { Grade, PerGrade }
import ../share/quote { Lot }
import ../share/samples { Few, next_monday, sample_terms, stock_of, this_monday }
import ../share/terms { Terms }
import ./helpers {
  book_for, bought, buy, cancel_newest, free_counts, joined, move_through, offered_to,
  open_this_week, open_week, open_with_stock, order_at, orders_of, reduce_newest, restart,
  set_terms, signed_in, summaries, totals,
}
import ./main { play, play_on }
import ./production
import ./weeks

test "one trader's order puts the other grades on offer to the next" with scenarios {
  play(() => {
    (_, ada, bola) = (open_this_week(), joined("ada"), joined("bola"))
    buy(ada, 7, :fine)
    buy(bola, 6, :coarse)
    expect totals(ada) == [280_000]
    expect totals(bola) == [153_000]
    expect book_for(ada).batches() == 3
  })
}

test "five traders race for six spare bags, and no batch is added" with scenarios {
  play(() => {
    simulate(only: [], () => {
      (_, ada) = (open_this_week(), joined("ada"))
      buy(ada, 7, :fine)
      two_bags = Server.orders.place(this_monday, book_for(ada).quote(:coarse, 2))
      traders = ["bola", "chidi", "dayo", "efe", "femi"].map(name => joined(name))
      replies = tasks.map_index(traders.size, i => traders[i].post_call(two_bags))
      expect replies.count(reply => reply.status() == 200) == 3
      expect replies.count(reply => reply.contains("now ₦60,000 for 2 bags of coarse.")) == 2
      expect book_for(ada).batches() == 3
    })
  })
}

test "a trader can't name their own price or their own discount" with scenarios {
  play(() => {
    (_, ada) = (open_this_week(), joined("ada"))
    cheap = Quote { grade: :fine, discounted: Lot(0, 0), full_price: Lot(2, 100) }
    not_spare = Quote { grade: :fine, discounted: Lot(2, 34_000), full_price: Lot(0, 0) }
    for forged in [cheap, not_spare] {
      expect ada.send(Server.orders.place(this_monday, forged)) fails e
        and e.message.starts_with("The price has changed")
    }

    empty = Quote { grade: :fine, discounted: Lot(0, 0), full_price: Lot(0, 0) }
    expect ada.send(Server.orders.place(this_monday, empty)) fails e
      and e.message == "Order from 1 to 10,000 bags."
  })
}

test "neither an order nor new terms can take a week past its limit" with scenarios {
  play(() => {
    (manager, ada) = (open_this_week(), joined("ada"))
    buy(ada, 20, :coarse)
    expect buy(ada, 5, :coarse) fails e
      and e.message == "This week has room for only 4 bags of coarse."
    buy(ada, 4, :coarse)
    expect buy(ada, 1, :coarse) fails e and e.message == "Coarse is sold out for this week."
    expect set_terms(manager, Terms { ..sample_terms, max_batches: 11 }) fails e
      and e.message.contains("would need 12 batches")
  })
}

test "the largest orders are accepted, until they fill the largest week" with scenarios {
  set_time_limit(2m)
  play(() => {
    largest = Terms {
      per_batch: PerGrade { fine: 1_000, medium: 1_000, coarse: 1_000 },
      roots_kg_per_batch: 1_000_000,
      max_batches: 1_000,
      prices: PerGrade { fine: 10_000_000, medium: 10_000_000, coarse: 10_000_000 },
      discount_percent: 90,
    }

    open_week(signed_in("admin"), this_monday, largest)
    ada = joined("ada")
    fine = Quote { grade: :fine, discounted: Lot(0, 0), full_price: Lot(10_000, 10_000_000) }
    too_large = Quote { ..fine, full_price: Lot(10_001, 10_000_000) }
    expect ada.send(Server.orders.place(this_monday, too_large)) fails e
      and e.message == "Order from 1 to 10,000 bags."

    for _ in 0..100 { ada.send(Server.orders.place(this_monday, fine)) }
    expect buy(ada, 1, :fine) fails e and e.message == "Fine is sold out for this week."
    buy(ada, 10_000, :coarse)
    expect orders_of(ada)[0].quote.total() == 10_000_000_000
    expect book_for(ada).roots_kg() == 1_000_000_000

    // The limit on a trader's orders leaves room to buy the whole week.
    for _ in 0..99 { buy(ada, 10_000, :coarse) }
    medium = book_for(ada).quote(:medium, 10_000)
    for _ in 0..100 { ada.send(Server.orders.place(this_monday, medium)) }
    expect book_for(ada).total_ordered() == 3_000_000
    for bags in [9_999, 1] { reduce_newest(ada, bags) }
    expect book_for(ada).total_ordered() == 2_990_001
  })
}

test "a trader can't bury a week in cancelled orders" with scenarios {
  set_time_limit(2m)
  play(() => {
    (manager, ada) = (open_this_week(), joined("ada"))
    (one_bag, two_bags) = (book_for(ada).quote(:fine, 1), book_for(ada).quote(:fine, 2))
    for round in 0..20 {
      for _ in 0..23 { ada.send(Server.orders.place(this_monday, one_bag)) }

      // A reduced order counts only once.
      ada.send(Server.orders.place(this_monday, two_bags))
      reduce_newest(ada, 1)
      ada.send(Server.orders.place(this_monday, two_bags))
      if round == 19 { break }
      for order in orders_of(ada)[..25] { ada.send(Server.orders.cancel(order.id)) }
    }

    expect buy(ada, 1, :fine) fails e and e.message.starts_with("You've placed 500 orders")

    // That doesn't stop a reduction, a cancellation, another trader or another week.
    reduce_newest(ada, 1)
    cancel_newest(ada)
    buy(joined("bola"), 1, :fine)
    open_week(manager, next_monday)
    ada.send(Server.orders.place(next_monday, one_bag))
  })
}

test "an order keeps its price through a price rise and a restart" with scenarios {
  play(() => {
    (manager, ada) = (open_this_week(), joined("ada"))
    buy(ada, 1, :fine)
    var dearer = sample_terms
    dearer.prices.fine = 45_000
    set_terms(manager, dearer)
    restart()
    buy(ada, 1, :fine)
    expect totals(ada) == [45_000, 40_000]
  })
}

test "an order is saved once, even if the server crashes or its disk fails" with scenarios {
  play(() => {
    (_, ada) = (open_this_week(), joined("ada"))
    placing = Server.orders.place(this_monday, book_for(ada).quote(:fine, 7))
    same_call = ada.with_header("idempotency-key", "first-order")
    _ = simulate(() => same_call.post_call(placing))
    same_call.send(placing)
    expect orders_of(ada).size == 1 and book_for(ada).ordered(:fine) == 7
  })
}

test "managers can't order, and nobody can from a week that's over or not opened" with scenarios {
  play(() => {
    manager = open_this_week()
    expect buy(manager, 1, :fine) fails e and e.message.starts_with("Managers set the prices")
    wait(24h * 7)
    ada = joined("ada")
    expect buy(ada, 1, :fine) fails e and e.message == "This week has ended."
    expect ada.send(Server.orders.place(next_monday, book_for(ada).quote(:fine, 1))) fails e
      and e.kind is :not_found
  })
}

// ## Cancelling

test "a discount is kept, and its bags are still made, when someone else cancels" with scenarios {
  play(() => {
    (_, ada, bola) = (open_this_week(), joined("ada"), joined("bola"))
    buy(ada, 12, :fine)
    buy(bola, 5, :coarse)
    cancel_newest(ada)
    expect orders_of(bola)[0].quote.discounted == Lot(5, 25_500)
    expect book_for(bola).batches() == 3 and book_for(bola).on_offer(:fine) == 9
    expect cancel_newest(ada) fails e and e.message == "That order has already been cancelled."
  })
}

test "after a cancellation and a restart, a tie goes to the grade that got there first"
    with scenarios {
  has_order_between = each(false, true)
  play(() => {
    (_, ada, bola) = (open_this_week(), joined("ada"), joined("bola"))
    buy(ada, 5, :coarse)
    buy(bola, 7, :fine)
    buy(bola, 4, :fine)
    if has_order_between { buy(ada, 1, :medium) }
    restart()
    cancel_newest(bola)
    expect book_for(ada).on_offer(:fine) == 2 and book_for(ada).on_offer(:coarse) == 0
  })
}

test "a trader gives up their own discount before the order that made it" with scenarios {
  play(() => {
    (manager, ada) = (open_this_week(), joined("ada"))
    open_week(manager, next_monday)
    cancel_fine = Server.orders.cancel(bought(ada, 9, :fine))
    buy(ada, 6, :coarse)
    expect ada.send(cancel_fine) fails e and e.message.contains("Cancel those first")
    cancel_newest(ada)

    // A discount in another week has nothing to do with it.
    for grade in [Grade.fine, Grade.coarse] { buy(ada, 2, grade, next_monday) }
    ada.send(cancel_fine)
    expect book_for(ada).batches() == 0
  })
}

test "neither a cancelled order nor a newer one stands in for the one behind a discount"
    with scenarios {
  play(() => {
    (_, ada) = (open_this_week(), joined("ada"))
    for (bags, grade) in [(9, Grade.fine), (9, Grade.fine), (6, Grade.coarse), (9, Grade.fine)] {
      buy(ada, bags, grade)
    }

    [_, _, second, first] = orders_of(ada) else panic("she has four orders")
    ada.send(Server.orders.cancel(first.id))
    expect ada.send(Server.orders.cancel(second.id)) fails e
      and e.message.contains("Cancel those first")
  })
}

test "a trader can't overtake the most demanded grade just to have it at the discount"
    with scenarios {
  play(() => {
    (_, ada) = (open_this_week(), joined("ada"))
    buy(ada, 1, :fine)
    cancel_coarse = Server.orders.cancel(bought(ada, 3, :coarse))
    buy(ada, 2, :fine)
    expect orders_of(ada)[0].quote.discounted.bags == 2
    expect ada.send(cancel_coarse) fails e and e.message.contains("Cancel those first")
  })
}

test "what others do later doesn't tie an order to a discount that never needed it" with scenarios {
  play(() => {
    (manager, ada, bola) = (open_this_week(), joined("ada"), joined("bola"))
    buy(bola, 30, :fine)
    cancel_fine = Server.orders.cancel(bought(ada, 1, :fine))
    buy(ada, 20, :coarse)
    var more_fine = sample_terms
    more_fine.per_batch.fine = 6
    match each("a cancellation", "an order", "new proportions") {
      "a cancellation" => cancel_newest(bola)
      "an order" => buy(bola, 3, :coarse)
      else => set_terms(manager, more_fine)
    }

    restart()
    ada.send(cancel_fine)
    expect orders_of(ada)[0].quote.discounted == Lot(20, 25_500)
  })
}

test "a discounted order is held too, if it's all that made a later discount" with scenarios {
  has_paid = each(true, false)
  play(() => {
    (manager, ada, bola) = (open_this_week(), joined("ada"), joined("bola"))
    buy(if has_paid { ada } else { bola }, 1, :coarse)
    buy(bola, 11, :fine)
    buy(ada, 5, :coarse)
    coarse = orders_of(ada)[0]
    expect coarse.quote.full_price.bags == 0
    cancel_newest(bola)

    // Now only Ada's discounted coarse makes the medium spare.
    buy(ada, 15, :medium)
    cancelling = Server.orders.cancel(coarse.id)
    expect ada.send(cancelling) fails e and e.message.contains("Cancel those first")
    manager.send(cancelling)
    expect book_for(ada).ordered(:coarse) == 1
  })
}

test "cancelling bags of the discounted grade itself earns no credit" with scenarios {
  play(() => {
    (_, ada) = (open_this_week(), joined("ada"))
    buy(joined("bola"), 30, :fine)
    for (bags, grade) in [(4, Grade.coarse), (3, Grade.fine), (18, Grade.coarse)] {
      buy(ada, bags, grade)
    }

    [_, fine, first_coarse] = orders_of(ada) else panic("she has three orders")
    expect orders_of(ada).map(order => order.quote.discounted.bags) == [18, 0, 4]
    ada.send(Server.orders.cancel(first_coarse.id))
    buy(joined("chidi"), 4, :coarse)
    expect book_for(ada).discounted.coarse == 22 and book_for(ada).batches() == 11

    // The eleventh batch would be made for discounted bags alone.
    expect ada.send(Server.orders.cancel(fine.id)) fails e
      and e.message.contains("Cancel those first")
  })
}

test "only a manager can cancel another's order, or one whose week has ended" with scenarios {
  play(() => {
    (manager, ada, bola) = (open_this_week(), joined("ada"), joined("bola"))
    cancel_fine = Server.orders.cancel(bought(ada, 9, :fine))
    expect bola.send(cancel_fine) fails e and e.kind is :not_found
    wait(24h * 7)
    expect not orders_of(ada)[0].may_cancel
    expect ada.send(cancel_fine) fails e and e.message.starts_with("That week has ended")
    manager.send(cancel_fine)
    expect orders_of(ada)[0].progress is :cancelled_by_manager
  })
}

// ## Giving up a discount

test "a trader who cancels full-price bags can't have them back at the discount" with scenarios {
  play(() => {
    (_, ada, bola) = (open_this_week(), joined("ada"), joined("bola"))
    buy(ada, 30, :fine)
    order_at(bola, :coarse, Lot(20, 25_500), Lot(0, 0))
    cancel_newest(ada)
    restart()
    expect book_for(ada).batches() == 10
    expect order_at(ada, :fine, Lot(30, 34_000), Lot(0, 0)) fails e
      and e.message.ends_with("It's now ₦1,200,000 for 30 bags of fine.")
    order_at(ada, :fine, Lot(0, 0), Lot(30, 40_000))
    expect book_for(ada).batches() == 10

    // She still has the other grades' discounts.
    order_at(ada, :medium, Lot(50, 28_900), Lot(0, 0))
  })
}

test "a trader can't take the discount first, and then cancel the full-price bags" with scenarios {
  play(() => {
    (_, ada, bola) = (open_this_week(), joined("ada"), joined("bola"))
    buy(ada, 18, :fine)
    buy(bola, 12, :coarse)
    buy(ada, 12, :coarse)
    buy(ada, 18, :fine)
    (placed, book) = (orders_of(ada), book_for(ada))
    expect placed.map(order => order.quote.total()) == [612_000, 360_000, 720_000]
    expect book.batches() == 12

    cancel_first = Server.orders.cancel(placed[2].id)
    expect ada.send(cancel_first) fails e
      and e.message.ends_with("Cancel that order first, or ask a manager.")
    expect orders_of(ada) == placed and book_for(ada) == book

    cancel_newest(ada)
    ada.send(cancel_first)
    order_at(ada, :fine, Lot(0, 0), Lot(18, 40_000))
  })
}

test "a trader gives up nothing when a manager cancels their order" with scenarios {
  play(() => {
    (manager, ada) = (open_this_week(), joined("ada"))
    fine = bought(ada, 30, :fine)
    buy(joined("bola"), 20, :coarse)
    manager.send(Server.orders.cancel(fine))
    buy(ada, 30, :fine)
    expect orders_of(ada)[0].quote.total() == 1_020_000
  })
}

test "cancelling a wholly discounted order gives up nothing" with scenarios {
  play(() => {
    (_, ada) = (open_this_week(), joined("ada"))
    buy(joined("bola"), 30, :fine)
    buy(ada, 10, :coarse)
    cancel_newest(ada)
    buy(ada, 10, :coarse)
    expect totals(ada) == [255_000, 255_000]
  })
}

test "cancelling a partly discounted order gives up the discount, for that week alone"
    with scenarios {
  play(() => {
    (manager, ada, bola) = (open_this_week(), joined("ada"), joined("bola"))
    buy(bola, 30, :fine)
    buy(ada, 24, :coarse)
    expect orders_of(ada)[0].quote.total() == 630_000 and book_for(ada).batches() == 12
    cancel_newest(ada)
    buy(ada, 20, :coarse)
    expect orders_of(ada)[0].quote.total() == 600_000 and book_for(ada).batches() == 10

    open_week(manager, next_monday)
    bola.send(Server.orders.place(next_monday, Book { terms: sample_terms }.quote(:fine, 30)))
    next_week = ada.send(Server.weeks.one(next_monday))
    expect not next_week.has_given_up.coarse
    ada.send(Server.orders.place(next_monday, next_week.book.quote(:coarse, 20)))
    expect orders_of(ada)[0].quote.total() == 510_000
  })
}

test "cancelling and taking the discount at the same time wins just one of them" with scenarios {
  play(() => {
    simulate(only: [], () => {
      (_, ada) = (open_this_week(), joined("ada"))
      cancelling = Server.orders.cancel(bought(ada, 18, :fine))
      buy(joined("bola"), 24, :coarse)
      placing = Server.orders.place(this_monday, book_for(ada).quote(:fine, 18))
      replies = tasks.map_index(2, i => ada.post_call(if i == 0 { cancelling } else { placing }))
      expect replies.count(reply => reply.status() == 200) == 1
      standing = orders_of(ada).filter(order => order.progress.stands)
      expect standing.map(order => order.quote.total())
        == if replies[0].status() == 200 { [] } else { [612_000, 720_000] }
    })
  })
}

// ## Reducing

test "an order loses its full-price bags first, and remembers its first size" with scenarios {
  play(() => {
    (_, ada, bola) = (open_this_week(), joined("ada"), joined("bola"))
    buy(ada, 19, :fine)
    order_at(bola, :coarse, Lot(14, 25_500), Lot(2, 30_000))
    expect summaries(bola) == [(16, 417_000, none)] and book_for(bola).batches() == 8
    reduce_newest(bola, 15)
    expect summaries(bola) == [(15, 387_000, 16)] and book_for(bola).batches() == 8
    reduce_newest(bola, 10)
    expect summaries(bola) == [(10, 255_000, 16)] and book_for(bola).batches() == 7
    expect offered_to(joined("chidi")) == [0, 35, 4]
  })
}

test "a discount is kept, and its bags are still made, when someone else reduces" with scenarios {
  play(() => {
    (_, ada, bola) = (open_this_week(), joined("ada"), joined("bola"))
    buy(ada, 30, :fine)
    buy(bola, 20, :coarse)
    reduce_newest(ada, 3)
    expect summaries(ada) == [(3, 120_000, 30)] and summaries(bola) == [(20, 510_000, none)]
    expect book_for(ada).batches() == 10 and book_for(ada).most_demanded() == :coarse
    expect offered_to(joined("chidi")) == [27, 50, 0]
  })
}

test "only its trader reduces an order, to fewer bags at their old price, until the week ends"
    with scenarios {
  play(() => {
    (manager, ada) = (open_this_week(), joined("ada"))
    id = bought(ada, 10, :fine)
    var dearer = sample_terms
    dearer.prices.fine = 45_000
    set_terms(manager, dearer)
    reduce_newest(ada, 6)
    book = book_for(ada)
    for bags in ["0", "-1", "6", "7", "2.5", "10001"] {
      expect ada.post("/_calls/orders/reduce", "\{\"id\":\"{id}\",\"bags\":{bags}\}").status()
        == 400
    }

    expect reduce_newest(ada, 6) fails e
      and e.message == "Enter from 1 to 5 bags. To keep none, cancel the order."
    to_five = Server.orders.reduce(id, 5)
    expect joined("bola").send(to_five) fails e and e.kind is :not_found
    expect manager.send(to_five) fails e and e.message == "A manager can only cancel a whole order."
    wait(24h * 7)
    expect not orders_of(ada)[0].may_reduce
    expect ada.send(to_five) fails e and e.message.starts_with("That week has ended")
    expect summaries(ada) == [(6, 240_000, 10)] and book_for(ada) == book
  })
}

test "after a reduction, a tie goes to the grade that got there first" with scenarios {
  play(() => {
    (_, ada, bola, chidi) = (open_this_week(), joined("ada"), joined("bola"), joined("chidi"))
    buy(bola, 7, :coarse)
    buy(ada, 17, :fine)
    expect summaries(ada) == [(17, 608_000, none)] and book_for(ada).batches() == 6
    reduce_newest(ada, 12)
    book = book_for(ada)
    expect summaries(ada) == [(12, 408_000, 17)] and book.spare(:coarse) == 1
    expect book.batches_for(:fine) == 4 and book.batches_for(:coarse) == 4
    order_at(chidi, :coarse, Lot(0, 0), Lot(1, 30_000))
  })
}

test "stock that comes off an order goes back to the store when the week closes" with scenarios {
  play(() => {
    (manager, ada) = (open_with_stock(stock_of(0, 0, 14)), joined("ada"))
    buy(ada, 14, :coarse)
    reduce_newest(ada, 9)
    move_through(manager, [:in_production])
    expect orders_of(ada)[0].progress.label == "Being packed"
    expect reduce_newest(ada, 8) fails e
      and e.message == "It's too late to reduce it, because the bags are being packed."
    move_through(manager, [:closed])
    expect summaries(ada) == [(9, 229_500, 14)] and free_counts(manager) == [0, 0, 5]
  })
}

test "a trader who takes off full-price bags can't have them back at the discount" with scenarios {
  play(() => {
    (manager, ada) = (open_this_week(), joined("ada"))
    fine = bought(ada, 30, :fine)
    buy(joined("bola"), 20, :coarse)
    reduce_newest(ada, 3)
    if each(false, true) { manager.send(Server.orders.cancel(fine)) }
    restart()
    expect offered_to(ada) == [0, 50, 0]
    expect order_at(ada, :fine, Lot(27, 34_000), Lot(0, 0)) fails e
      and e.message.ends_with("It's now ₦1,080,000 for 27 bags of fine.")
  })
}

test "a trader can't take the discount first, and then take off full-price bags" with scenarios {
  play(() => {
    (_, ada) = (open_this_week(), joined("ada"))
    to_one = Server.orders.reduce(bought(ada, 18, :fine), 1)
    buy(joined("bola"), 24, :coarse)
    order_at(ada, :fine, Lot(17, 34_000), Lot(0, 0))
    expect ada.send(to_one) fails e
      and e.message.ends_with("Cancel that order first, or ask a manager.")
    cancel_newest(ada)
    ada.send(to_one)
  })
}

test "a trader keeps the bags that their own later discount needs" with scenarios {
  play(() => {
    (_, ada) = (open_this_week(), joined("ada"))
    fine = bought(ada, 30, :fine)
    buy(ada, 10, :coarse)
    ada.send(Server.orders.reduce(fine, 13))
    expect ada.send(Server.orders.reduce(fine, 12)) fails e
      and e.message.starts_with("Without the bags that would come off, the discounted bags")
    expect summaries(ada) == [(10, 255_000, none), (13, 520_000, 30)]
  })
}

test "reducing a discount frees an order that only the bags taken off needed" with scenarios {
  play(() => {
    (_, ada, bola) = (open_this_week(), joined("ada"), joined("bola"))
    buy(bola, 3, :fine)
    cancel_fine = Server.orders.cancel(bought(ada, 27, :fine))
    buy(ada, 20, :coarse)
    cancel_newest(bola)
    restart()
    reduce_newest(ada, 3)
    expect ada.send(cancel_fine) fails e and e.message.contains("Cancel those first")

    // Bola's one batch had put 2 bags of coarse on offer.
    reduce_newest(ada, 2)
    ada.send(cancel_fine)
  })
}

test "reductions and a cancellation that race take each bag off once" with scenarios {
  is_cancelled = each(false, true)
  play(() => {
    simulate(only: [], () => {
      (manager, ada) = (open_this_week(), joined("ada"))
      (id, kept) = (bought(ada, 19, :fine), [12, 6, 6, 9])
      replies = tasks.map_index(if is_cancelled { 5 } else { 4 }, i => {
        if i == 4 { return manager.post_call(Server.orders.cancel(id)) }
        ada.post_call(Server.orders.reduce(id, kept[i]))
      })

      expect replies.all(reply => reply.status() is 200 | 400 | 403)
      if is_cancelled {
        expect replies[4].status() == 200 and book_for(ada).ordered(:fine) == 0
      } else {
        expect replies[1..3].count(reply => reply.status() == 200) == 1
        expect summaries(ada) == [(6, 240_000, 19)] and book_for(ada).ordered(:fine) == 6
      }
    })
  })
}

test "reducing and taking the discount at the same time wins just one of them" with scenarios {
  play(() => {
    simulate(only: [], () => {
      (_, ada) = (open_this_week(), joined("ada"))
      reducing = Server.orders.reduce(bought(ada, 18, :fine), 1)
      buy(joined("bola"), 24, :coarse)
      placing = Server.orders.place(this_monday, book_for(ada).quote(:fine, 17))
      replies = tasks.map_index(2, i => ada.post_call(if i == 0 { reducing } else { placing }))
      expect replies.count(reply => reply.status() == 200) == 1
      expect totals(ada) == if replies[0].status() == 200 { [40_000] } else { [578_000, 720_000] }
    })
  })
}

test "a reduction is saved once, even if the server crashes or its disk fails" with scenarios {
  play(() => {
    (_, ada) = (open_this_week(), joined("ada"))
    reducing = Server.orders.reduce(bought(ada, 19, :fine), 12)
    same_call = ada.with_header("idempotency-key", "first-reduction")
    _ = simulate(() => same_call.post_call(reducing))
    same_call.send(reducing)
    expect summaries(ada) == [(12, 480_000, 19)] and book_for(ada).ordered(:fine) == 12
  })
}

// The last release before orders could be reduced wrote these files. Ada has 19 bags of fine, and
// Bola 20 of medium at the discount.
const old_snapshot: [u8] = embed "before_reducing/state.0"
const old_log: [u8] = embed "before_reducing/state.1"
const old_end: [u8] = embed "before_reducing/state.end"

test "an order that the last release saved can be reduced, and then cancelled" with scenarios {
  files: [(Str, [u8])] = [
    ("data/state.0", old_snapshot),
    ("data/state.1", old_log),
    ("data/state.end", old_end),
  ]
  play_on(files, () => {
    wait(48h)  // Every scene draws the same idempotency keys, so let the saved ones expire.
    (ada, bola, chidi) = (signed_in("ada"), signed_in("bola"), joined("chidi"))
    expect summaries(bola) == [(20, 578_000, none)]
    reduce_newest(bola, 5)
    expect summaries(bola) == [(5, 144_500, 20)]
    restart()
    expect summaries(bola) == [(5, 144_500, 20)] and summaries(ada) == [(19, 760_000, none)]
    expect offered_to(chidi) == [0, 30, 14]
    cancel_newest(bola)
    expect offered_to(chidi) == [0, 35, 14] and offered_to(bola) == [0, 35, 14]
    expect not orders_of(bola)[0].may_reduce
    expect reduce_newest(bola, 4) fails e and e.message == "That order has already been cancelled."
  })
}

// ## Ties, when a later discount is judged

test "an order is held if the discounted grade would win the tie that it leaves" with scenarios {
  play(() => {
    (_, ada, bola) = (open_this_week(), joined("ada"), joined("bola"))
    coarse = bought(ada, 3, :coarse)
    for bags in [1, 2] { buy(ada, bags, :fine) }
    buy(bola, 3, :medium)
    expect ada.send(Server.orders.cancel(coarse)) fails e
      and e.message.starts_with("Without this order, the discounted bags")
    expect book_for(ada).batches() == 2

    // With one bag left, coarse still leads.
    ada.send(Server.orders.reduce(coarse, 1))
    expect summaries(ada) == [(2, 68_000, none), (1, 34_000, none), (1, 30_000, 3)]
  })
}

test "an order isn't held if someone else's grade would win the tie that it leaves" with scenarios {
  play(() => {
    (_, ada, bola) = (open_this_week(), joined("ada"), joined("bola"))
    coarse = bought(ada, 3, :coarse)
    buy(bola, 3, :medium)
    for bags in [1, 2] { buy(ada, bags, :fine) }
    ada.send(Server.orders.cancel(coarse))
    expect summaries(ada)[..2] == [(2, 68_000, none), (1, 34_000, none)]
  })
}

test "a reduction is refused if the discounted grade would win the tie that it leaves"
    with scenarios {
  play(() => {
    (_, ada, bola) = (open_this_week(), joined("ada"), joined("bola"))
    fine = bought(ada, 5, :fine)
    buy(ada, 3, :coarse)
    buy(bola, 9, :medium)
    buy(ada, 2, :coarse)
    expect ada.send(Server.orders.reduce(fine, 3)) fails e
      and e.message.starts_with("Without the bags that would come off, the discounted bags")
    ada.send(Server.orders.reduce(fine, 4))
    expect summaries(ada) == [(2, 55_500, none), (3, 76_500, none), (4, 160_000, 5)]
    expect book_for(ada).batches() == 3
  })
}

test "an order can be cancelled if the rest of its grade would still win the tie" with scenarios {
  is_restarted = each(false, true)
  play(() => {
    (_, ada, bola) = (open_this_week(), joined("ada"), joined("bola"))
    fine = bought(ada, 27, :fine)
    buy(ada, 3, :fine)
    buy(bola, 4, :coarse)
    buy(ada, 1, :coarse)
    reduce_newest(bola, 1)
    if is_restarted { restart() }

    ada.send(Server.orders.cancel(fine))
    expect book_for(ada).batches() == 1 and summaries(ada)[0] == (1, 25_500, none)
  })
}

test "an order can be reduced if the rest of its grade would still win the tie" with scenarios {
  play(() => {
    (_, ada, bola) = (open_this_week(), joined("ada"), joined("bola"))
    fine = bought(ada, 7, :fine)
    buy(ada, 3, :fine)
    buy(bola, 6, :coarse)
    buy(ada, 1, :coarse)
    reduce_newest(bola, 3)
    ada.send(Server.orders.reduce(fine, 1))
    expect book_for(ada).batches() == 2 and book_for(ada).roots_kg() == 4_400
  })
}

// ## Several traders, against a plain list

type Who = ada | bola

type Action =
  | order(Who, Grade, Few)
  | cancel(Who, u8)
  | reduce(Who, u8, u8)
  | manager_cancels(Who, u8)
  | restart

type Actions = List<Action> where it.size <= 24

// `withdrawn` has the orders that the trader cancelled or reduced themselves, as they were before.
fn expect_no_discount_bought(trader: TestClient, withdrawn: [Order]) {
  week = trader.send(Server.weeks.one(this_monday))
  for grade in Grade.all {
    lost = withdrawn.filter(it => it.quote.grade == grade and it.quote.full_price.bags > 0)
    expect week.has_given_up.get(grade) == not lost.is_empty()
    for order in orders_of(trader).filter(it => it.progress.stands and it.quote.grade == grade) {
      expect order.quote.discounted.bags == 0 or lost.all(it => it.id >= order.id)
      expect order.cancelling_gives_up_discount
        == (lost.is_empty() and order.quote.full_price.bags > 0)
    }
  }
}

test "a discount is given up just by withdrawing full-price bags, whoever else acts" (
  actions: Actions,
) with scenarios {
  set_time_limit(2m)
  play(() => {
    (manager, traders) = (open_this_week(), [joined("ada"), joined("bola")])
    var withdrawn = List.filled(2, List<Order>())
    for action in actions {
      match action {
        :order(who, grade, bags) => if bags <= book_for(manager).room_for(grade) {
          buy(traders[Int(who)], bags, grade)
        }
        :cancel(who, choice) => if standing_order(traders[Int(who)], choice) is some(order) {
          reply = traders[Int(who)].post_call(Server.orders.cancel(order.id))
          if reply.status() == 200 {
            withdrawn[Int(who)].push(order)
          } else {
            expect reply.contains("first, or ask a manager.")
          }
        }
        :reduce(who, choice, kept) => if standing_order(traders[Int(who)], choice) is some(order)
            and order.quote.bags() > 1 {
          bags = 1 + kept % (order.quote.bags() - 1)
          if is_reduced(manager, traders[Int(who)], order, bags) { withdrawn[Int(who)].push(order) }
        }
        :manager_cancels(who, choice) => if standing_order(traders[Int(who)], choice)
            is some(order) {
          manager.send(Server.orders.cancel(order.id))
        }
        :restart => restart()
      }

      for i, trader in traders { expect_no_discount_bought(trader, withdrawn[i]) }
    }
  })
}

// Gives what each of an order's bags costs, with the discounted ones first.
fn bag_prices(quote: Quote) -> List<Int> {
  [quote.discounted, quote.full_price].flat_map(lot => List.filled(lot.bags, Int(lot.price)))
}

// Tries a reduction, and checks that it changed just what it should.
fn is_reduced(manager: TestClient, trader: TestClient, order: Order, bags: OrderSize) -> Bool {
  before = manager.send(Server.production.sheet(this_monday))
  reply = trader.post_call(Server.orders.reduce(order.id, bags))
  after = manager.send(Server.production.sheet(this_monday))
  if reply.status() != 200 {
    expect reply.contains("first, or ask a manager.") and after == before
    return false
  }

  expect after.plan.batches <= before.plan.batches and after.orders.size == before.orders.size
  for i, was in before.orders {
    now = after.orders[i]
    if was.id == order.id {
      expect now.id == was.id and bag_prices(now.quote) == bag_prices(was.quote)[..bags]
      expect now.reduced_from == (was.reduced_from else was.quote.bags())
    } else {
      expect now == was
    }
  }

  true
}

fn standing_order(trader: TestClient, choice: u8) -> Order? {
  standing = orders_of(trader).filter(order => order.progress.stands)
  if standing.is_empty() { none } else { standing[choice % standing.size] }
}
