// A batch makes 3 bags of fine at ₦40,000, 5 of medium at ₦34,000 and 2 of coarse at ₦30,000. The
// discount is 15%, and at most 12 batches can be made.
import calls { Edit }
import tasks
import server/scenarios { TestClient, kill, start, wait }
import ../share/calendar { next_monday, this_monday }
import ../share/grades { Grade }
import ../share/quote { Lot }
import ../share/terms { sample_terms, Terms }
import ./account { joined }
import ./main { play }
import ./planning { open_this_week }
import ./weeks

pub fn this_book(client: TestClient) -> Book { client.send(Server.weeks.list())[0].book }

// Orders from this week at its present prices.
pub fn buy(trader: TestClient, bags: OrderSize, grade: Grade) {
  trader.send(Server.orders.place(this_monday, this_book(trader).quote(grade, bags)))
}

pub fn orders_of(trader: TestClient) -> List<Order> { trader.send(Server.orders.mine()) }

test "one trader's order puts the other grades on offer to the next" with scenarios {
  play(() => {
    (_, ada, bola) = (open_this_week(), joined("ada"), joined("bola"))
    buy(ada, 7, :fine)
    buy(bola, 6, :coarse)
    expect orders_of(ada).map(order => order.quote.total()) == [280_000]
    expect orders_of(bola).map(order => order.quote.total()) == [153_000]
    expect this_book(ada).batches() == 3
  })
}

test "five traders race for six spare bags, and no batch is added" with scenarios {
  play(() => {
    simulate(only: [], () => {
      (_, ada) = (open_this_week(), joined("ada"))
      buy(ada, 7, :fine)
      two_bags = Server.orders.place(this_monday, this_book(ada).quote(:coarse, 2))
      traders = ["bola", "chidi", "dayo", "efe", "femi"].map(name => joined(name))
      replies = tasks.map_index(traders.size, i => traders[i].post_call(two_bags))
      expect replies.count(reply => reply.status() == 200) == 3
      expect replies.count(reply => reply.contains("now ₦60,000 for 2 bags of coarse.")) == 2
      expect this_book(ada).batches() == 3
    })
  })
}

test "a trader can't name their own price or their own discount" with scenarios {
  play(() => {
    (_, ada) = (open_this_week(), joined("ada"))
    cheap = Quote { grade: :fine, discounted: Lot(0, 0), full_price: Lot(2, 100) }
    not_spare = Quote { grade: :fine, discounted: Lot(2, 34_000), full_price: Lot(0, 0) }
    for forged in [cheap, not_spare] {
      expect ada.send(Server.orders.place(this_monday, forged)) fails e
        and e.message.starts_with("The price has changed")
    }

    empty = Quote { grade: :fine, discounted: Lot(0, 0), full_price: Lot(0, 0) }
    expect ada.send(Server.orders.place(this_monday, empty)) fails e
      and e.message == "Order from 1 to 10,000 bags."
  })
}

test "neither an order nor new terms can take a week past its limit" with scenarios {
  play(() => {
    (manager, ada) = (open_this_week(), joined("ada"))
    buy(ada, 20, :coarse)
    expect buy(ada, 5, :coarse) fails e
      and e.message == "This week has room for only 4 bags of coarse."
    buy(ada, 4, :coarse)
    expect buy(ada, 1, :coarse) fails e and e.message == "Coarse is sold out for this week."
    fewer = Edit.of(sample_terms, Terms { ..sample_terms, max_batches: 11 })
    expect manager.send(Server.planning.change_terms(this_monday, fewer)) fails e
      and e.message.contains("would need 12 batches")
  })
}

test "an order keeps its price through a price rise and a restart" with scenarios {
  play(() => {
    (manager, ada) = (open_this_week(), joined("ada"))
    buy(ada, 1, :fine)
    var dearer = sample_terms
    dearer.prices.fine = 45_000
    _ = manager.send(Server.planning.change_terms(this_monday, Edit.of(sample_terms, dearer)))
    kill()
    start([])
    buy(ada, 1, :fine)
    expect orders_of(ada).map(order => order.quote.total()) == [45_000, 40_000]
  })
}

test "an order is saved once, even if the server crashes or its disk fails" with scenarios {
  play(() => {
    (_, ada) = (open_this_week(), joined("ada"))
    placing = Server.orders.place(this_monday, this_book(ada).quote(:fine, 7))
    same_call = ada.with_header("idempotency-key", "first-order")
    _ = simulate(() => same_call.post_call(placing))
    same_call.send(placing)
    expect orders_of(ada).size == 1 and this_book(ada).ordered(:fine) == 7
  })
}

test "managers can't order, and nobody can from a week that's over or not opened" with scenarios {
  play(() => {
    manager = open_this_week()
    expect buy(manager, 1, :fine) fails e and e.message.starts_with("Managers set the prices")
    wait(24h * 7)
    ada = joined("ada")
    expect buy(ada, 1, :fine) fails e and e.message == "This week has ended."
    expect ada.send(Server.orders.place(next_monday, this_book(ada).quote(:fine, 1))) fails e
      and e.kind is :not_found
  })
}
