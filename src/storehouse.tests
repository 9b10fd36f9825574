// A batch makes 3 bags of fine at ₦40,000, 5 of medium at ₦34,000 and 2 of coarse at ₦30,000, from
// 2,200 kg of roots. The discount is 15%, and at most 12 batches can be made.
import calls { Seen }
import tasks
import server/scenarios { TestClient, wait }
import ../share/book { no_stock }
import ../share/calendar { days_after }
import ../share/quote { Quote }
import ../share/samples { Few, FewOrNone, next_monday, offers, sample_terms, stock_of, this_monday }
import ../share/terms { Terms }
import ./helpers {
  add_bags, book_for, buy, free_counts, give, invited, joined, make_first_week, move_through,
  movements, open_this_week, open_week, open_with_stock, orders_of, restart, set_terms, signed_in,
  totals, write_off,
}
import ./main { play }
import ./orders { Order }
import ./planning
import ./production
import ./weeks

test "the store starts empty, and lists each correction with its date and manager" with scenarios {
  play(() => {
    (admin, (clerk, _)) = (signed_in("admin"), invited("clerk", :manager))
    expect free_counts(admin) == [0, 0, 0] and movements(admin).is_empty()
    add_bags(admin, 40, :medium)
    wait(14h + 30m)  // It's Tuesday in Nigeria, and still Monday in UTC.
    write_off(clerk, 3, :medium)
    restart()
    expect free_counts(admin) == [0, 37, 0]
    expect movements(admin)
      == [(:medium, -3, :corrected("damp")), (:medium, 40, :corrected("counted in the shed"))]
    expect admin.send(Server.storehouse.contents()).lines.map(line => (line.date, line.manager))
      == [(days_after(this_monday, 1), "clerk"), (this_monday, "Admin")]
  })
}

test "no more bags can be written off than are free" with scenarios {
  play(() => {
    manager = signed_in("admin")
    add_bags(manager, 8, :coarse)
    expect write_off(manager, 9, :coarse) fails e
      and e.message == "The store has only 8 bags of coarse free."
    expect write_off(manager, 1, :fine) fails e
      and e.message == "The store has no free bags of fine."
    write_off(manager, 8, :coarse)
    expect free_counts(manager) == [0, 0, 0] and movements(manager).size == 2
  })
}

test "a correction is for 1 to 10,000 bags, with a reason of up to 200 characters" with scenarios {
  play(() => {
    manager = signed_in("admin")
    longest = "ẹ".repeat(200)
    for (bags, reason, status) in [
      (0, "damp", 400),
      (-1, "damp", 400),
      (10_001, "damp", 400),
      (1, "", 400),
      (1, " \u{a0} ", 400),
      (1, "{longest}!", 400),
      (10_000, longest, 200),
      (1, "found", 200),
    ] {
      body = `{"correction":"add","grade":"fine","bags":` + "{bags},\"reason\":\"{reason}\"\}"
      expect manager.post("/_calls/storehouse/correct", body).status() == status
    }

    expect free_counts(manager) == [10_001, 0, 0]
  })
}

test "a correction is saved once, even if the server crashes or its disk fails" with scenarios {
  play(() => {
    manager = signed_in("admin")
    adding = Server.storehouse.correct(:add, 5, :fine, "found")
    same_call = manager.with_header("idempotency-key", "first-correction")
    _ = simulate(() => same_call.post_call(adding))
    same_call.send(adding)
    expect free_counts(manager) == [5, 0, 0] and movements(manager).size == 1
  })
}

// ## Closing a week

test "closing a week frees its spare bags, and never those awaiting collection" with scenarios {
  play(() => {
    (manager, ada) = make_first_week()
    expect free_counts(manager) == [0, 0, 0]
    move_through(manager, [:closed])
    closed = Cause.week_closed(this_monday)
    expect free_counts(manager) == [2, 27, 14]
    for is_collected in [true, false] {
      manager.send(Server.production.set_collected(orders_of(ada)[0].id, is_collected))
      expect free_counts(manager) == [2, 27, 14]
      expect movements(manager)
        == [(:fine, 2, closed), (:medium, 27, closed), (:coarse, 14, closed)]
    }
  })
}

test "if two managers close a week at once, its bags are stored once" with scenarios {
  play(() => {
    simulate(only: [], () => {
      managers = [make_first_week().0, invited("clerk", :manager).0]
      plan = managers[0].send(Server.production.sheet(this_monday)).plan
      spare = PerGrade { fine: 2, medium: 27, coarse: 14 }
      closing = Server.production.move_to(Seen.of(plan), :closed, spare)
      replies = tasks.map_index(2, i => managers[i].post_call(closing))
      expect replies.count(reply => reply.status() == 200) == 1
      expect free_counts(managers[0]) == [2, 27, 14]
    })
  })
}

// ## A week's stock

test "one week's leftovers save the next week's batches" with scenarios {
  play(() => {
    ((manager, _), chidi) = (make_first_week(), joined("chidi"))
    move_through(manager, [:closed])
    (first_week, third_monday) = (book_for(manager), days_after(next_monday, 7))
    for monday in [next_monday, third_monday] { open_week(manager, monday) }

    buy(chidi, 20, :coarse, next_monday)
    expect book_for(chidi, next_monday).roots_kg() == 22_000
    give(manager, stock_of(2, 27, 14), next_monday)
    stocked = book_for(chidi, next_monday)
    expect stocked.batches() == 3 and stocked.roots_kg() == 6_600 and offers(stocked) == [11, 42, 0]
    expect totals(chidi) == [600_000] and free_counts(manager) == [0, 0, 0]
    expect give(manager, stock_of(0, 0, 1), third_monday) fails e
      and e.message == "The store has no free bags of coarse."

    move_through(manager, [:in_production, :closed], next_monday)
    expect free_counts(manager) == [11, 42, 0] and book_for(manager) == first_week
    (given, closed) = (Cause.stock_set(next_monday), Cause.week_closed(next_monday))
    expect movements(manager)[..5] == [
      (:fine, 11, closed),
      (:medium, 42, closed),
      (:fine, -2, given),
      (:medium, -27, given),
      (:coarse, -14, given),
    ]
  })
}

test "stock is sold at the discount before any batch is needed" with scenarios {
  play(() => {
    (_, ada, bola) = (open_with_stock(stock_of(2, 27, 14)), joined("ada"), joined("bola"))
    expect book_for(ada).batches() == 0 and offers(book_for(ada)) == [2, 27, 14]
    buy(ada, 14, :coarse)
    expect totals(ada) == [357_000] and book_for(ada).batches() == 0
    buy(bola, 5, :fine)
    book = book_for(bola)
    expect totals(bola) == [188_000] and book.batches() == 1 and book.most_demanded() == :fine
    expect offers(book) == [0, 32, 2]
    expect buy(bola, 34, :fine) fails e
      and e.message == "This week has room for only 33 bags of fine."
    buy(bola, 33, :fine)
  })
}

test "taking stock back adds batches, as far as the week's limit" with scenarios {
  play(() => {
    (manager, ada) = (open_with_stock(stock_of(0, 0, 14)), joined("ada"))
    buy(ada, 30, :coarse)
    expect totals(ada) == [837_000] and book_for(ada).batches() == 8
    expect give(manager, stock_of(0, 0, 5)) fails e and e.message.contains("would need 13 batches")
    give(manager, stock_of(0, 0, 6))
    expect book_for(ada).batches() == 12 and free_counts(manager) == [0, 0, 8]
    expect totals(ada) == [837_000]
    expect write_off(manager, 9, :coarse) fails e and e.message.starts_with("The store has only 8")
    no_reason = `{"correction":"write_off","grade":"coarse","bags":8,"reason":""}`
    expect manager.post("/_calls/storehouse/correct", no_reason).status() == 400
    write_off(manager, 8, :coarse)
    expect free_counts(manager) == [0, 0, 0]
  })
}

test "the most demanded grade stays so when its stock brings a tie" with scenarios {
  play(() => {
    (manager, ada, bola) = (open_this_week(), joined("ada"), joined("bola"))
    buy(bola, 7, :coarse)
    buy(ada, 17, :fine)
    expect totals(ada) == [608_000] and book_for(ada).batches() == 6
    add_bags(manager, 6, :fine)
    give(manager, stock_of(6, 0, 0))
    book = book_for(ada)
    expect book.batches_for(:fine) == 4 and book.batches_for(:coarse) == 4
    expect book.most_demanded() == :fine and book.spare(:fine) == 1 and book.spare(:coarse) == 1
    for grade in [Grade.fine, Grade.coarse] { buy(bola, 1, grade) }
    expect totals(bola)[..2] == [25_500, 40_000]
  })
}

test "if two managers give the same bags to two weeks at once, one gets them" with scenarios {
  play(() => {
    simulate(only: [], () => {
      (managers, mondays) =
        ([open_this_week(), invited("clerk", :manager).0], [this_monday, next_monday])
      manager = managers[0]
      open_week(manager, next_monday)
      add_bags(manager, 14, :coarse)
      all = Edit.of(no_stock, stock_of(0, 0, 14))
      replies =
        tasks.map_index(2, i => managers[i].post_call(Server.storehouse.set_stock(mondays[i], all)))
      expect replies.count(reply => reply.status() == 200) == 1
      expect mondays.map(monday => book_for(manager, monday).stock.coarse)
        == replies.map(reply => if reply.status() == 200 { 14 } else { 0 })
      expect free_counts(manager) == [0, 0, 0]
    })
  })
}

test "production freezes a week's stock, and removing the week frees it" with scenarios {
  play(() => {
    manager = open_with_stock(stock_of(0, 0, 14))
    move_through(manager, [:in_production])
    expect give(manager, no_stock) fails e and e.message.starts_with("That week is in production")
    move_through(manager, [:open])
    manager.send(Server.planning.remove_week(this_monday))
    expect free_counts(manager) == [0, 0, 14]
    expect movements(manager)[0] == (:coarse, 14, :week_removed(this_monday))
  })
}

test "a form of stock that's out of date is refused" with scenarios {
  play(() => {
    manager = open_with_stock(stock_of(0, 0, 14))
    add_bags(manager, 14, :coarse)
    stale = Edit.of(no_stock, stock_of(0, 0, each(5, 14)))
    expect manager.send(Server.storehouse.set_stock(this_monday, stale)) fails e
      and e.code == "changed_elsewhere"
  })
}

test "a trader can't read the store, correct it or set a week's stock" with scenarios {
  play(() => {
    (_, ada) = (open_with_stock(stock_of(0, 0, 14)), joined("ada"))
    expect ada.send(Server.storehouse.contents()) fails e and e.kind is :forbidden
    expect ada.send(Server.storehouse.stocking(this_monday)) fails e and e.kind is :forbidden
    expect add_bags(ada, 1, :fine) fails e and e.kind is :forbidden
    expect give(ada, no_stock) fails e and e.kind is :forbidden
  })
}

// ## The largest week

test "the largest week sells all of its stock too, or stores it" with scenarios {
  set_time_limit(2m)
  play(() => {
    var largest = Terms { ..sample_terms, max_batches: 1_000 }
    largest.per_batch = PerGrade { fine: 1_000, medium: 1_000, coarse: 1_000 }
    (manager, ada) = (open_with_stock(stock_of(10_000, 10_000, 10_000)), joined("ada"))
    set_terms(manager, largest)

    // That gives up the discount, so that one total has all 1,010,000 bags.
    for bags in [10_000, 1] { buy(ada, bags, :fine) }
    for order in orders_of(ada) { ada.send(Server.orders.cancel(order.id)) }
    for _ in 0..101 { buy(ada, 10_000, :fine) }
    expect buy(ada, 1, :fine) fails e and e.message == "Fine is sold out for this week."
    move_through(manager, [:in_production, :closed])
    expect free_counts(manager) == [0, 1_010_000, 1_010_000]
  })
}

// ## Three weeks, against a count of the bags

type Action =
  | order(Grade, Few)
  | cancel_newest
  | stock(Grade, FewOrNone)
  | correct(Correction, Grade, Few)
  | stop_or_reopen
  | close
  | remove
  | restart

type WeekNumber = Int where 0 <= it <= 2
type Actions = List<(WeekNumber, Action)> where it.size <= 24

const small_terms = Terms { ..sample_terms, max_batches: 3 }

// Each list has the fine, the medium and the coarse.
type PlainWeek {
  stage: Stage = :open,
  stock: List<Int> = [0, 0, 0],
  ordered: List<Int> = [0, 0, 0],
  has_had_orders: Bool = false,
}

// Makes one batch after another, until there's enough of everything.
fn PlainWeek.batches(self) -> Int {
  var batches = 0
  for i, per_batch in [3, 5, 2] {
    while @stock[i] + batches * per_batch < @ordered[i] { batches += 1 }
  }

  batches
}

// The free bags aren't kept, but worked out as the owner would at a stocktaking.
type Cooperative { weeks: List<PlainWeek>, corrected: List<Int> = [0, 0, 0] }

fn Cooperative.free(self) -> List<Int> {
  List.filled_by(
    3,
    i => @corrected[i] + @weeks.sum(week => if week.stage is :closed {
      week.batches() * [3, 5, 2][i] - week.ordered[i]
    } else {
      -week.stock[i]
    }),
  )
}

fn Cooperative.is_possible(self) -> Bool {
  @free().all(bags => bags >= 0) and @weeks.all(week => week.batches() <= 3)
}

// Gives what the cooperative would be after the action, or none if its week doesn't allow it.
fn Cooperative.after(take self, number: Int, action: Action, newest: Quote?) -> Cooperative? {
  edit week = @weeks[number]
  match (action, week.stage) {
    (:order(grade, bags), :open) => {
      week.ordered[Int(grade)] += bags
      week.has_had_orders = true
    }
    (:cancel_newest, :open) => if newest is some(it) { week.ordered[Int(it.grade)] -= it.bags() }
    (:stock(grade, bags), :open) => week.stock[Int(grade)] = bags
    (:stop_or_reopen, :open) => week.stage = :in_production
    (:stop_or_reopen, :in_production) => week.stage = :open
    (:close, :open | :in_production) => week.stage = :closed
    (:remove, :open) if not week.has_had_orders => week.stock = [0, 0, 0]
    (:correct(:add, grade, bags), _) => @corrected[Int(grade)] += bags
    (:correct(:write_off, grade, bags), _) => @corrected[Int(grade)] -= bags
    (:restart, _) => {}
    (:cancel_newest, _) if newest is none => {}
    else => return none
  }

  self
}

fn newest_order(trader: TestClient, monday: Date) -> Order? {
  orders_of(trader).first_where(it => it.monday == monday and it.progress.stands).map(it => copy it)
}

fn attempt(manager: TestClient, ada: TestClient, monday: Date, action: Action) {
  week = manager.send(Server.weeks.one(monday))
  match action {
    :order(grade, bags) => buy(ada, bags, grade, monday)
    :cancel_newest => if newest_order(ada, monday) is some(it) {
      ada.send(Server.orders.cancel(it.id))
    }
    :stock(grade, bags) => {
      var stock = copy week.book.stock
      stock.set(grade, bags)
      give(manager, stock, monday)
    }
    :correct(correction, grade, bags) =>
      manager.send(Server.storehouse.correct(correction, bags, grade, "counted"))
    :stop_or_reopen =>
      move_through(manager, [if week.stage is :open { :in_production } else { :open }], monday)
    :close => move_through(manager, [:in_production, :closed], monday)
    :remove => {
      manager.send(Server.planning.remove_week(monday))
      open_week(manager, monday, small_terms)
    }
    :restart => restart()
  }
}

test "every bag is accounted for, and only the impossible is refused" (actions: Actions)
    with scenarios {
  set_time_limit(2m)
  play(() => {
    (manager, ada) = (signed_in("admin"), joined("ada"))
    mondays = [this_monday, next_monday, days_after(next_monday, 7)]
    for monday in mondays { open_week(manager, monday, small_terms) }
    for grade in Grade.all { add_bags(manager, 9, grade) }
    var model = Cooperative { weeks: List.filled(3, PlainWeek {}), corrected: [9, 9, 9] }
    for (number, action) in actions {
      (old_totals, old_movements) = (totals(ada), movements(manager))
      next = model.after(number, action, newest_order(ada, mondays[number])?.quote)
      var is_done = true
      attempt(manager, ada, mondays[number], action) catch e {
        expect e.kind is :invalid | :forbidden
        is_done = false
      }

      expect is_done == (next?.is_possible() == true)
      if is_done and next is some(it) { model = it }
      expect free_counts(manager) == model.free()
      for i, week in manager.send(Server.weeks.list()) {
        expect week.book.batches() == model.weeks[i].batches()
        expect Grade.all.map(grade => Int(week.book.stock.get(grade))) == model.weeks[i].stock
      }

      // Prices and movements stay as they were, under any new ones.
      expect totals(ada).reversed()[..old_totals.size] == old_totals.reversed()
      expect movements(manager).reversed()[..old_movements.size] == old_movements.reversed()
    }
  })
}
