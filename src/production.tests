import tasks
import server/scenarios { TestClient }
import ../share/samples { sample_terms, this_monday }
import ../share/terms { Terms }
import ./helpers {
  book_for, bought, buy, cancel_newest, invited, joined, move_through, open_this_week, orders_of,
  set_terms,
}
import ./main { play }
import ./orders

fn this_plan(manager: TestClient) -> Plan {
  manager.send(Server.production.sheet(this_monday)).plan
}

test "production freezes the orders until the week is reopened" with scenarios {
  play(() => {
    (manager, ada) = (open_this_week(), joined("ada"))
    cancelling = Server.orders.cancel(bought(ada, 7, :fine))
    move_through(manager, [:in_production])
    expect buy(ada, 1, :fine) fails e and e.message.starts_with("Orders have stopped")
    for person in [ada, manager] {
      expect person.send(cancelling) fails e and e.message.starts_with("It's too late to cancel")
    }

    move_through(manager, [:open])
    cancel_newest(ada)
  })
}

test "a week is closed only after production, and then for good" with scenarios {
  play(() => {
    (manager, ada) = (open_this_week(), joined("ada"))
    buy(ada, 7, :fine)
    expect move_through(manager, [:closed]) fails e and e.message.starts_with("Stop the week's")
    move_through(manager, [:in_production, :closed])

    expect set_terms(manager, Terms { ..sample_terms, max_batches: 9 }) fails e
      and e.message.starts_with("That week is closed")
    expect move_through(manager, [:open]) fails e and e.message.starts_with("That week is closed")
    expect buy(ada, 1, :coarse) fails e and e.message.starts_with("This week is closed")
    expect cancel_newest(ada) fails e and e.message.starts_with("It's too late to cancel")
  })
}

test "if an order races with the stop, only the plan that was seen is frozen" with scenarios {
  play(() => {
    simulate(only: [], () => {
      (manager, ada) = (open_this_week(), joined("ada"))
      stopping = Server.production.move_to(Seen.of(this_plan(manager)), :in_production)
      placing = Server.orders.place(this_monday, book_for(ada).quote(:fine, 7))
      replies = tasks.map_index(2, i => if i == 0 {
        manager.post_call(stopping)
      } else {
        ada.post_call(placing)
      })

      expect replies.count(reply => reply.status() == 200) == 1
      plan = this_plan(manager)
      expect (plan.stage, plan.batches) is (:in_production, 0) | (:open, 3)
    })
  })
}

test "an order that adds no batch doesn't get in the way of stopping orders" with scenarios {
  play(() => {
    (manager, ada) = (open_this_week(), joined("ada"))
    buy(ada, 7, :fine)
    stopping = Server.production.move_to(Seen.of(this_plan(manager)), :in_production)
    buy(ada, 2, :coarse)
    manager.send(stopping)
  })
}

test "a week isn't closed with other spare bags than the manager was told" with scenarios {
  (grade, per_batch, now) = each(
    (Grade.medium, 4, "2 bags of fine, 12 of medium and 6 of coarse"),
    (Grade.fine, 2, "1 bag of fine, 20 of medium and 8 of coarse"),
  )
  play(() => {
    manager = open_this_week()
    buy(joined("ada"), 7, :fine)
    move_through(manager, [:in_production])
    (seen, spare) = (Seen.of(this_plan(manager)), book_for(manager).spare_bags())
    var fewer = sample_terms
    fewer.per_batch.set(grade, per_batch)
    set_terms(manager, fewer)
    expect manager.send(Server.production.move_to(seen, :closed, spare)) fails e
      and e.message.ends_with("It now has {now}.")
    expect this_plan(manager).stage is :in_production
  })
}

test "a manager ticks off a standing order once its week is closed" with scenarios {
  play(() => {
    (manager, ada) = (open_this_week(), joined("ada"))
    cancelled = bought(ada, 1, :medium)
    cancel_newest(ada)
    standing = bought(ada, 7, :fine)
    collecting = Server.production.set_collected(standing, true)
    expect manager.send(collecting) fails e and e.message.contains("until their week is closed")

    move_through(manager, [:in_production, :closed])
    expect ada.send(collecting) fails e and e.kind is :forbidden
    expect manager.send(Server.production.set_collected(cancelled, true)) fails e
      and e.message == "That order was cancelled."
    manager.send(collecting)
    expect orders_of(ada)[0].progress is :collected
  })
}

test "if two managers hand over the same order, one is told that it's gone" with scenarios {
  play(() => {
    simulate(only: [], () => {
      (manager, (clerk, _), ada) = (open_this_week(), invited("clerk", :manager), joined("ada"))
      collecting = Server.production.set_collected(bought(ada, 7, :fine), true)
      move_through(manager, [:in_production, :closed])
      managers = [manager, clerk]
      replies = tasks.map_index(2, i => managers[i].post_call(collecting))
      expect replies.count(reply => reply.status() == 200) == 1
      expect replies.count(reply => reply.contains("has already been collected")) == 1
    })
  })
}
