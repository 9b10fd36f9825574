// Cancelling and reducing. Their rules about discounts have tests of their own, in
// dependence.tests, dependence_scenes.tests and giving_up.tests.
//
// A batch makes 3 bags of fine at ₦40,000, 5 of medium at ₦34,000 and 2 of coarse at ₦30,000. The
// discount is 15%, and at most 12 batches can be made.
import tasks
import server/scenarios { wait }
import ../share/quote { Lot }
import ../share/samples { sample_terms, stock_of }
import ./helpers {
  book_for, bought, buy, cancel_newest, free_counts, invited, joined, move_through, offered_to,
  open_this_week, open_with_stock, order_at, orders_of, reduce_newest, restart, set_terms,
  summaries, totals,
}
import ./main { play }
import ./orders
import ./people

// ## Cancelling

test "a discount is kept, and its bags are still made, when someone else cancels" with scenarios {
  play(() => {
    (_, ada, bola) = (open_this_week(), joined("ada"), joined("bola"))
    buy(ada, 12, :fine)
    buy(bola, 5, :coarse)
    cancel_newest(ada)
    expect orders_of(bola)[0].quote.discounted == Lot(5, 25_500)
    expect book_for(bola).batches() == 3 and book_for(bola).on_offer(:fine) == 9
    expect cancel_newest(ada) fails e and e.message == "That order has already been cancelled."
  })
}

test "after a cancellation and a restart, a tie goes to the grade that got there first"
    with scenarios {
  has_order_between = each(false, true)
  play(() => {
    (_, ada, bola) = (open_this_week(), joined("ada"), joined("bola"))
    buy(ada, 5, :coarse)
    buy(bola, 7, :fine)
    buy(bola, 4, :fine)
    if has_order_between { buy(ada, 1, :medium) }
    restart()
    cancel_newest(bola)
    expect book_for(ada).on_offer(:fine) == 2 and book_for(ada).on_offer(:coarse) == 0
  })
}

test "only a manager can cancel another's order, or one whose week has ended" with scenarios {
  play(() => {
    (manager, ada, bola) = (open_this_week(), joined("ada"), joined("bola"))
    cancel_fine = Server.orders.cancel(bought(ada, 9, :fine))
    expect bola.send(cancel_fine) fails e and e.kind is :not_found
    wait(24h * 7)
    expect not orders_of(ada)[0].may_cancel
    expect ada.send(cancel_fine) fails e and e.message.starts_with("That week has ended")
    manager.send(cancel_fine)
    expect orders_of(ada)[0].progress is :cancelled_by_manager
  })
}

// ## Reducing

test "an order loses its full-price bags first, and remembers its first size" with scenarios {
  play(() => {
    (_, ada, bola) = (open_this_week(), joined("ada"), joined("bola"))
    buy(ada, 19, :fine)
    order_at(bola, :coarse, Lot(14, 25_500), Lot(2, 30_000))
    expect summaries(bola) == [(16, 417_000, none)] and book_for(bola).batches() == 8
    reduce_newest(bola, 15)
    expect summaries(bola) == [(15, 387_000, 16)] and book_for(bola).batches() == 8
    reduce_newest(bola, 10)
    expect summaries(bola) == [(10, 255_000, 16)] and book_for(bola).batches() == 7
    expect offered_to(joined("chidi")) == [0, 35, 4]
  })
}

test "a discount is kept, and its bags are still made, when someone else reduces" with scenarios {
  play(() => {
    (_, ada, bola) = (open_this_week(), joined("ada"), joined("bola"))
    buy(ada, 30, :fine)
    buy(bola, 20, :coarse)
    reduce_newest(ada, 3)
    expect summaries(ada) == [(3, 120_000, 30)] and summaries(bola) == [(20, 510_000, none)]
    expect book_for(ada).batches() == 10 and book_for(ada).most_demanded() == :coarse
    expect offered_to(joined("chidi")) == [27, 50, 0]
  })
}

test "only its trader reduces an order, to fewer bags at their old price, until the week ends"
    with scenarios {
  play(() => {
    (manager, ada) = (open_this_week(), joined("ada"))
    id = bought(ada, 10, :fine)
    var dearer = sample_terms
    dearer.prices.fine = 45_000
    set_terms(manager, dearer)
    reduce_newest(ada, 6)
    book = book_for(ada)
    for bags in ["0", "-1", "6", "7", "2.5", "10001"] {
      expect ada.post("/_calls/orders/reduce", "\{\"id\":\"{id}\",\"bags\":{bags}\}").status()
        == 400
    }

    expect reduce_newest(ada, 6) fails e
      and e.message == "Enter from 1 to 5 bags. To keep none, cancel the order."
    to_five = Server.orders.reduce(id, 5)
    expect joined("bola").send(to_five) fails e and e.kind is :not_found
    expect manager.send(to_five) fails e and e.message == "A manager can only cancel a whole order."
    wait(24h * 7)
    expect not orders_of(ada)[0].may_reduce
    expect ada.send(to_five) fails e and e.message.starts_with("That week has ended")
    expect summaries(ada) == [(6, 240_000, 10)] and book_for(ada) == book
  })
}

test "after a reduction, a tie goes to the grade that got there first" with scenarios {
  play(() => {
    (_, ada, bola, chidi) = (open_this_week(), joined("ada"), joined("bola"), joined("chidi"))
    buy(bola, 7, :coarse)
    buy(ada, 17, :fine)
    expect summaries(ada) == [(17, 608_000, none)] and book_for(ada).batches() == 6
    reduce_newest(ada, 12)
    book = book_for(ada)
    expect summaries(ada) == [(12, 408_000, 17)] and book.spare(:coarse) == 1
    expect book.batches_for(:fine) == 4 and book.batches_for(:coarse) == 4
    order_at(chidi, :coarse, Lot(0, 0), Lot(1, 30_000))
  })
}

test "stock that comes off an order goes back to the store when the week closes" with scenarios {
  play(() => {
    (manager, ada) = (open_with_stock(stock_of(0, 0, 14)), joined("ada"))
    buy(ada, 14, :coarse)
    reduce_newest(ada, 9)
    move_through(manager, [:in_production])
    expect orders_of(ada)[0].progress.label == "Being packed"
    expect reduce_newest(ada, 8) fails e
      and e.message == "It's too late to reduce it, because the bags are being packed."
    move_through(manager, [:closed])
    expect summaries(ada) == [(9, 229_500, 14)] and free_counts(manager) == [0, 0, 5]
  })
}

test "reductions and a cancellation that race take each bag off once" with scenarios {
  is_cancelled = each(false, true)
  play(() => {
    simulate(only: [], () => {
      (manager, ada) = (open_this_week(), joined("ada"))
      (id, kept) = (bought(ada, 19, :fine), [12, 6, 6, 9])
      replies = tasks.map_index(if is_cancelled { 5 } else { 4 }, i => {
        if i == 4 { return manager.post_call(Server.orders.cancel(id)) }
        ada.post_call(Server.orders.reduce(id, kept[i]))
      })

      expect replies.all(reply => reply.status() is 200 | 400 | 403)
      if is_cancelled {
        expect replies[4].status() == 200 and book_for(ada).ordered(:fine) == 0
      } else {
        expect replies[1..3].count(reply => reply.status() == 200) == 1
        expect summaries(ada) == [(6, 240_000, 19)] and book_for(ada).ordered(:fine) == 6
      }
    })
  })
}

test "a reduction is saved once, even if the server crashes or its disk fails" with scenarios {
  play(() => {
    (_, ada) = (open_this_week(), joined("ada"))
    reducing = Server.orders.reduce(bought(ada, 19, :fine), 12)
    same_call = ada.with_header("idempotency-key", "first-reduction")
    _ = simulate(() => same_call.post_call(reducing))
    same_call.send(reducing)
    expect summaries(ada) == [(12, 480_000, 19)] and book_for(ada).ordered(:fine) == 12
  })
}

// ## Which refusal is given

test "if both rules about discounts forbid a withdrawal, rule 17 gives the reason" with scenarios {
  play(() => {
    (manager, ada) = (open_this_week(), joined("ada"))
    (fine, coarse) = (bought(ada, 30, :fine), bought(ada, 20, :coarse))
    buy(joined("bola"), 4, :coarse)
    buy(ada, 6, :fine)
    expect totals(ada)[0] == 204_000

    depends = "the discounted bags that you took later wouldn't be on offer. "
      + "Cancel those first, or ask a manager."
    swaps = "This order has full-price bags, and you ordered fine at the discount after it. "
      + "Cancel that order first, or ask a manager."
    expect ada.send(Server.orders.cancel(fine)) fails e
      and e.message == "Without this order, {depends}"
    expect ada.send(Server.orders.reduce(fine, 1)) fails e
      and e.message == "Without the bags that would come off, {depends}"
    expect ada.send(Server.orders.reduce(fine, 29)) fails e and e.message == swaps
    manager.send(Server.orders.cancel(coarse))
    expect ada.send(Server.orders.cancel(fine)) fails e and e.message == swaps
  })
}

test "a trader who is made a manager can only cancel, and gives up nothing by it" with scenarios {
  play(() => {
    (admin, (ada, adas_id)) = (open_this_week(), invited("ada"))
    fine = bought(ada, 30, :fine)
    buy(ada, 20, :coarse)
    admin.send(Server.people.set_role(adas_id, :manager))
    expect ada.send(Server.orders.reduce(fine, 29)) fails e
      and e.message == "A manager can only cancel a whole order."
    ada.send(Server.orders.cancel(fine))
    expect orders_of(ada)[1].progress.label == "Cancelled by manager"

    admin.send(Server.people.set_role(adas_id, :trader))
    buy(ada, 30, :fine)
    expect totals(ada)[0] == 1_020_000
  })
}

test "an order of one bag can't be reduced" with scenarios {
  play(() => {
    (_, ada) = (open_this_week(), joined("ada"))
    buy(ada, 1, :medium)
    expect reduce_newest(ada, 1) fails e
      and e.message == "This order has only 1 bag. To keep none, cancel it."
  })
}

// ## Earlier releases

test "a page from an earlier release can still tell that a discount would be given up"
    with scenarios {
  play(() => {
    (_, ada) = (open_this_week(), joined("ada"))
    buy(ada, 2, :fine)
    expect ada.post_call(Server.orders.mine()).contains(`"cancelling_gives_up_discount":true`)
  })
}
