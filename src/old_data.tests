// Data that earlier releases saved still opens, and can be used.
import server/scenarios { wait }
import ../share/book { no_stock }
import ../share/samples { next_monday, offers, this_monday }
import ./helpers {
  add_bags, book_for, cancel_newest, free_counts, joined, move_through, movements, offered_to,
  orders_of, reduce_newest, restart, signed_in, summaries,
}
import ./main { play_on }
import ./production
import ./weeks { Stage }

// The last release before the store wrote these files. Ada has 19 bags of fine and Bola 8 of medium
// in this week, which is closed, and the same in the next, which is in production.
const before_the_store = embed "before_the_store/"

test "a week that was closed before there was a store adds nothing to it" with scenarios {
  play_on(before_the_store, () => {
    manager = signed_in("admin")
    expect free_counts(manager) == [0, 0, 0] and movements(manager).is_empty()
    for (monday, stage) in [(this_monday, Stage.closed), (next_monday, Stage.in_production)] {
      (sheet, book) = (manager.send(Server.production.sheet(monday)), book_for(manager, monday))
      expect sheet.plan.stage == stage and sheet.plan.batches == 7 and sheet.plan.roots_kg == 15_400
      expect sheet.orders.map(it => (it.trader, it.quote.total()))
        == [("bola", 231_200), ("ada", 760_000)]
      expect book.stock == no_stock and offers(book) == [0, 27, 14] and book.spare(:fine) == 2
    }

    add_bags(manager, 40, :medium)
    move_through(manager, [:closed], next_monday)
    expect free_counts(manager) == [2, 67, 14]
    restart()
    expect free_counts(manager) == [2, 67, 14]
  })
}

// The last release before orders could be reduced wrote these files. Ada has 19 bags of fine, and
// Bola 20 of medium at the discount.
const before_reducing = embed "before_reducing/"

test "an order from before reductions can be reduced, and then cancelled" with scenarios {
  play_on(before_reducing, () => {
    wait(48h)  // Every scene draws the same idempotency keys, so let the saved ones expire.
    (ada, bola, chidi) = (signed_in("ada"), signed_in("bola"), joined("chidi"))
    expect summaries(bola) == [(20, 578_000, none)]
    reduce_newest(bola, 5)
    expect summaries(bola) == [(5, 144_500, 20)]
    restart()
    expect summaries(bola) == [(5, 144_500, 20)] and summaries(ada) == [(19, 760_000, none)]
    expect offered_to(chidi) == [0, 30, 14]
    cancel_newest(bola)
    expect offered_to(chidi) == [0, 35, 14] and offered_to(bola) == [0, 35, 14]
    expect not orders_of(bola)[0].may_reduce
    expect reduce_newest(bola, 4) fails e and e.message == "That order has already been cancelled."
  })
}
