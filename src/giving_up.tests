// Rule 20: a trader can't have discounted bags in place of full-price ones that they withdraw.
//
// A batch makes 3 bags of fine at ₦40,000, 5 of medium at ₦34,000 and 2 of coarse at ₦30,000. The
// discount is 15%, and at most 12 batches can be made.
import tasks
import server/scenarios { TestClient }
import ../share/book { Book }
import ../share/grades { Grade }
import ../share/quote { Lot, OrderSize, Quote }
import ../share/samples { Few, next_monday, sample_terms, stock_of, this_monday }
import ./helpers {
  book_for, bought, buy, cancel_newest, joined, offered_to, open_this_week, open_week,
  open_with_stock, order_at, orders_of, reduce_newest, restart, totals,
}
import ./main { play }
import ./orders { Order }
import ./production
import ./weeks

// ## Withdrawing first, which gives up the discount

test "a trader who cancels full-price bags can't have them back at the discount" with scenarios {
  play(() => {
    (_, ada, bola) = (open_this_week(), joined("ada"), joined("bola"))
    buy(ada, 30, :fine)
    order_at(bola, :coarse, Lot(20, 25_500), Lot(0, 0))
    cancel_newest(ada)
    restart()
    expect book_for(ada).batches() == 10
    expect order_at(ada, :fine, Lot(30, 34_000), Lot(0, 0)) fails e
      and e.message.ends_with("It's now ₦1,200,000 for 30 bags of fine.")
    order_at(ada, :fine, Lot(0, 0), Lot(30, 40_000))
    expect book_for(ada).batches() == 10

    // She still has the other grades' discounts.
    order_at(ada, :medium, Lot(50, 28_900), Lot(0, 0))
  })
}

test "a trader who takes off full-price bags can't have them back at the discount" with scenarios {
  play(() => {
    (manager, ada) = (open_this_week(), joined("ada"))
    fine = bought(ada, 30, :fine)
    buy(joined("bola"), 20, :coarse)
    reduce_newest(ada, 3)
    if each(false, true) { manager.send(Server.orders.cancel(fine)) }
    restart()
    expect offered_to(ada) == [0, 50, 0]
    expect order_at(ada, :fine, Lot(27, 34_000), Lot(0, 0)) fails e
      and e.message.ends_with("It's now ₦1,080,000 for 27 bags of fine.")
  })
}

test "a trader gives up nothing when a manager cancels their order" with scenarios {
  play(() => {
    (manager, ada) = (open_this_week(), joined("ada"))
    fine = bought(ada, 30, :fine)
    buy(joined("bola"), 20, :coarse)
    manager.send(Server.orders.cancel(fine))
    buy(ada, 30, :fine)
    expect orders_of(ada)[0].quote.total() == 1_020_000
  })
}

test "cancelling a wholly discounted order gives up nothing" with scenarios {
  play(() => {
    (_, ada) = (open_this_week(), joined("ada"))
    buy(joined("bola"), 30, :fine)
    buy(ada, 10, :coarse)
    cancel_newest(ada)
    buy(ada, 10, :coarse)
    expect totals(ada) == [255_000, 255_000]
  })
}

test "cancelling a partly discounted order gives up the discount, for that week alone"
    with scenarios {
  play(() => {
    (manager, ada, bola) = (open_this_week(), joined("ada"), joined("bola"))
    buy(bola, 30, :fine)
    buy(ada, 24, :coarse)
    expect orders_of(ada)[0].quote.total() == 630_000 and book_for(ada).batches() == 12
    cancel_newest(ada)
    buy(ada, 20, :coarse)
    expect orders_of(ada)[0].quote.total() == 600_000 and book_for(ada).batches() == 10

    open_week(manager, next_monday)
    bola.send(Server.orders.place(next_monday, Book { terms: sample_terms }.quote(:fine, 30)))
    next_week = ada.send(Server.weeks.one(next_monday))
    expect not next_week.has_given_up.coarse
    ada.send(Server.orders.place(next_monday, next_week.book.quote(:coarse, 20)))
    expect orders_of(ada)[0].quote.total() == 510_000
  })
}

test "a trader who has given up a discount pays the list price for stock" with scenarios {
  play(() => {
    (_, ada) = (open_with_stock(stock_of(0, 0, 14)), joined("ada"))
    buy(ada, 15, :coarse)
    cancel_newest(ada)
    buy(ada, 14, :coarse)
    expect totals(ada)[0] == 420_000 and book_for(ada).batches() == 0
  })
}

// ## Taking the discount first

test "a trader can't take the discount first, and then cancel the full-price bags" with scenarios {
  play(() => {
    (_, ada, bola) = (open_this_week(), joined("ada"), joined("bola"))
    buy(ada, 18, :fine)
    buy(bola, 12, :coarse)
    buy(ada, 12, :coarse)
    buy(ada, 18, :fine)
    (placed, book) = (orders_of(ada), book_for(ada))
    expect placed.map(order => order.quote.total()) == [612_000, 360_000, 720_000]
    expect book.batches() == 12

    cancel_first = Server.orders.cancel(placed[2].id)
    expect ada.send(cancel_first) fails e
      and e.message.ends_with("Cancel that order first, or ask a manager.")
    expect orders_of(ada) == placed and book_for(ada) == book

    cancel_newest(ada)
    ada.send(cancel_first)
    order_at(ada, :fine, Lot(0, 0), Lot(18, 40_000))
  })
}

test "a trader can't take the discount first, and then take off full-price bags" with scenarios {
  play(() => {
    (_, ada) = (open_this_week(), joined("ada"))
    to_one = Server.orders.reduce(bought(ada, 18, :fine), 1)
    buy(joined("bola"), 24, :coarse)
    order_at(ada, :fine, Lot(17, 34_000), Lot(0, 0))
    expect ada.send(to_one) fails e
      and e.message.ends_with("Cancel that order first, or ask a manager.")
    cancel_newest(ada)
    ada.send(to_one)
  })
}

test "cancelling and taking the discount at the same time wins just one of them" with scenarios {
  play(() => {
    simulate(only: [], () => {
      (_, ada) = (open_this_week(), joined("ada"))
      cancelling = Server.orders.cancel(bought(ada, 18, :fine))
      buy(joined("bola"), 24, :coarse)
      placing = Server.orders.place(this_monday, book_for(ada).quote(:fine, 18))
      replies = tasks.map_index(2, i => ada.post_call(if i == 0 { cancelling } else { placing }))
      expect replies.count(reply => reply.status() == 200) == 1
      standing = orders_of(ada).filter(order => order.progress.stands)
      expect standing.map(order => order.quote.total())
        == if replies[0].status() == 200 { [] } else { [612_000, 720_000] }
    })
  })
}

test "reducing and taking the discount at the same time wins just one of them" with scenarios {
  play(() => {
    simulate(only: [], () => {
      (_, ada) = (open_this_week(), joined("ada"))
      reducing = Server.orders.reduce(bought(ada, 18, :fine), 1)
      buy(joined("bola"), 24, :coarse)
      placing = Server.orders.place(this_monday, book_for(ada).quote(:fine, 17))
      replies = tasks.map_index(2, i => ada.post_call(if i == 0 { reducing } else { placing }))
      expect replies.count(reply => reply.status() == 200) == 1
      expect totals(ada) == if replies[0].status() == 200 { [40_000] } else { [578_000, 720_000] }
    })
  })
}

// ## Several traders, against a plain list

type Who = ada | bola

type Action =
  | order(Who, Grade, Few)
  | cancel(Who, u8)
  | reduce(Who, u8, u8)
  | manager_cancels(Who, u8)
  | restart

type Actions = List<Action> where it.size <= 24

// `withdrawn` has the orders that the trader cancelled or reduced themselves, as they were before.
fn expect_no_discount_bought(trader: TestClient, withdrawn: [Order]) {
  week = trader.send(Server.weeks.one(this_monday))
  for grade in Grade.all {
    lost = withdrawn.filter(it => it.quote.grade == grade and it.quote.full_price.bags > 0)
    expect week.has_given_up.get(grade) == not lost.is_empty()
    for order in orders_of(trader).filter(it => it.progress.stands and it.quote.grade == grade) {
      expect order.quote.discounted.bags == 0 or lost.all(it => it.id >= order.id)
      expect order.withdrawing_gives_up_discount
        == (lost.is_empty() and order.quote.full_price.bags > 0)
    }
  }
}

test "a discount is given up just by withdrawing full-price bags, whoever else acts" (
  actions: Actions,
) with scenarios {
  set_time_limit(2m)
  play(() => {
    (manager, traders) = (open_this_week(), [joined("ada"), joined("bola")])
    var withdrawn = List.filled(2, List<Order>())
    for action in actions {
      match action {
        :order(who, grade, bags) => if bags <= book_for(manager).room_for(grade) {
          buy(traders[Int(who)], bags, grade)
        }
        :cancel(who, choice) => if standing_order(traders[Int(who)], choice) is some(order) {
          reply = traders[Int(who)].post_call(Server.orders.cancel(order.id))
          if reply.status() == 200 {
            withdrawn[Int(who)].push(order)
          } else {
            expect reply.contains("first, or ask a manager.")
          }
        }
        :reduce(who, choice, kept) => if standing_order(traders[Int(who)], choice) is some(order)
            and order.quote.bags() > 1 {
          bags = 1 + kept % (order.quote.bags() - 1)
          if is_reduced(manager, traders[Int(who)], order, bags) { withdrawn[Int(who)].push(order) }
        }
        :manager_cancels(who, choice) => if standing_order(traders[Int(who)], choice)
            is some(order) {
          manager.send(Server.orders.cancel(order.id))
        }
        :restart => restart()
      }

      for i, trader in traders { expect_no_discount_bought(trader, withdrawn[i]) }
    }
  })
}

// Gives what each of an order's bags costs, with the discounted ones first.
fn bag_prices(quote: Quote) -> List<Int> {
  [quote.discounted, quote.full_price].flat_map(lot => List.filled(lot.bags, Int(lot.price)))
}

// Tries a reduction, and checks that it changed just what it should.
fn is_reduced(manager: TestClient, trader: TestClient, order: Order, bags: OrderSize) -> Bool {
  before = manager.send(Server.production.sheet(this_monday))
  reply = trader.post_call(Server.orders.reduce(order.id, bags))
  after = manager.send(Server.production.sheet(this_monday))
  if reply.status() != 200 {
    expect reply.contains("first, or ask a manager.") and after == before
    return false
  }

  expect after.plan.batches <= before.plan.batches and after.orders.size == before.orders.size
  for i, was in before.orders {
    now = after.orders[i]
    if was.id == order.id {
      expect now.id == was.id and bag_prices(now.quote) == bag_prices(was.quote)[..bags]
      expect now.reduced_from == (was.reduced_from else was.quote.bags())
    } else {
      expect now == was
    }
  }

  true
}

fn standing_order(trader: TestClient, choice: u8) -> Order? {
  standing = orders_of(trader).filter(order => order.progress.stands)
  if standing.is_empty() { none } else { standing[choice % standing.size] }
}
