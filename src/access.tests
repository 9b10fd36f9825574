import calls { Edit }
import time { Date }
import server/access_test { Customer }
import server/request_search
import server/scenarios { TestClient, anonymous }
import server/two_worlds
import ../share/book { Book, no_stock }
import ../share/calendar { days_after }
import ../share/grades { Grade }
import ../share/samples { next_monday, sample_terms, stock_of, this_monday }
import ../share/terms { Terms }
import ./account
import ./helpers {
  add_bags, buy, cancel_newest, give, invited, joined, move_through, open_this_week, open_week,
  orders_of, reduce_newest, set_terms, signed_in, write_off,
}
import ./main { play }
import ./orders
import ./people
import ./planning
import ./production
import ./roles { Role }

// This fails if a user can see or change what's another's, or use what's only for staff. It finds
// each export by itself.
test "each route keeps users apart" with scenarios {
  set_time_limit(5m)
  access_test.run(play, set_up_users, [
    :shared("/_calls/account/join"),
    :shared("/_calls/reset/*"),

    // Every trader sees the same weeks, orders from them, and so changes their totals.
    :shared("/_calls/weeks/*"),
    :shared_input("/_calls/orders/place", "monday"),
    :shared_table("weeks"),
  ])
}

// A request that reaches a rule would get a bare 500, where it should have had a reason.
test "no request breaks a rule or panics" (seed: request_search.Seed) with scenarios {
  set_time_limit(10m)
  request_search.run(play, seed, set_up_users)
}

// The first test lets a `:shared` route send anything. This one plays a scene twice, changing only
// a secret, and fails if any route then sends an outsider something different.
test "only managers can tell what a trader's email address is" with scenarios {
  set_time_limit(5m)
  two_worlds.run(play, worlds => {
    (admin, (bo, _)) = (open_this_week(), invited("bo"))
    _ = worlds.secretly_either(
      owner: admin,
      outsiders: [bo, anonymous()],
      () => admin.post_call(Server.people.invite("Ann", "ann@example.com", :trader)),
      () => admin.post_call(Server.people.invite("Ann", "amy@example.com", :trader)),
    )
    trade(bo)
  })
}

test "a trader can't tell whose orders make up a week's totals" with scenarios {
  set_time_limit(5m)
  two_worlds.run(play, worlds => {
    (_, ada, bola, chidi) = (open_this_week(), joined("ada"), joined("bola"), joined("chidi"))
    _ = worlds.secretly_either(
      owner: ada,
      outsiders: [chidi, anonymous()],
      () => ada.post_call(Server.orders.place(this_monday, first_order)),
      () => bola.post_call(Server.orders.place(this_monday, first_order)),
    )
    trade(chidi)
  })
}

test "a trader can't tell who is disabled" with scenarios {
  set_time_limit(5m)
  two_worlds.run(
    play,
    worlds => {
      (admin, (ada, adas_id), bola) = (open_this_week(), invited("ada"), joined("bola"))
      ada.send(Server.orders.place(this_monday, first_order))
      _ = worlds.secretly(
        owner: admin,
        outsiders: [bola, anonymous()],
        () => admin.post_call(Server.people.set_disabled(adas_id, true)),
      )
      trade(bola)

      // Signing in with Ada's own password is meant to tell, but a wrong one mustn't.
      guess = anonymous().post_call(Server.account.sign_in("ada@example.com", "another-password"))
      expect guess.contains("Those details don't match an account.")
    },
    except: ["POST /_calls/account/sign_in"],
  )
}

const first_order = Book { terms: sample_terms }.quote(:fine, 7)

// Sends the writes whose arguments two_worlds can't make up.
fn trade(trader: TestClient) {
  buy(trader, 2, :coarse)
  reduce_newest(trader, 1)
  cancel_newest(trader)
  change = Edit.of(sample_terms, Terms { ..sample_terms, discount_percent: 20 })
  for outsider in [copy trader, anonymous()] {
    _ = outsider.post_call(Server.planning.change_terms(this_monday, change))
  }
}

// List what a lower role may use after `except`, so that a route that's added later is refused too.
const only_for_admins = """
  /_calls/people/* except /_calls/people/list /_calls/people/invite /_calls/people/withdraw
  /_calls/people/set_disabled /_calls/people/disabled_ids
  """

// This is called for each of two users, on one server. If the test can't make an export work, it
// prints a line to add here, and a release waits for that.
fn set_up_users(name: Str) -> Customer {
  (user, signed_out, admin) = (joined(name), joined("old-{name}"), signed_in("admin"))
  expect signed_out.post("/_calls/sign_out", "").status() == 204
  ((clerk, clerk_id), (leaver, leaver_id)) =
    (invited("clerk-{name}", :manager), invited("left-{name}", :manager))
  monday = if name == access_test.names[0] { this_monday } else { next_monday }
  trade_for_two_weeks(admin, user, monday)
  add_bags(admin, 20, :coarse)
  write_off(admin, 1, :coarse)
  manage_and_undo(admin, monday)
  for role in [Role.trader, Role.manager] { admin.send(Server.people.set_role(clerk_id, role)) }
  Customer {
    people: [user],
    staff: [copy admin, copy clerk],  // They may see every user's data.
    staff_only: [
      "/_calls/people/*", "/_calls/planning/*", "/_calls/production/*", "/_calls/storehouse/*",
    ],
    refused: [(signed_out, "/_calls/account/my_name"), (clerk, only_for_admins)],
    leavers: [(leaver, admin.new_call(Server.people.set_disabled(leaver_id, true)))],
  }
}

// Leaves the trader with orders in an open week, and others in a closed one.
fn trade_for_two_weeks(manager: TestClient, trader: TestClient, open: Date) {
  closed = days_after(open, 14)
  for monday in [open, closed] {
    open_week(manager, monday)
    trader.send(Server.orders.place(monday, first_order))
  }

  buy(trader, 3, :medium, open)
  reduce_newest(trader, 2)
  for grade in [Grade.medium, Grade.coarse] { buy(trader, 2, grade, closed) }
  move_through(manager, [:in_production, :closed], closed)
  manager.send(Server.production.set_collected(orders_of(trader)[0].id, true))

  // This one is handed over and taken back, so that the search can hand it over again.
  for is_collected in [true, false] {
    manager.send(Server.production.set_collected(orders_of(trader)[1].id, is_collected))
  }
}

// The search replays the set-up's requests on the data that it left. So each of these is undone,
// which lets it work a second time.
fn manage_and_undo(manager: TestClient, open: Date) {
  // These terms only just cover the first order, so a few more requests can reach the limit.
  var tight = Terms { ..sample_terms, max_batches: 2 }
  tight.per_batch.fine = 4
  for terms in [tight, sample_terms] { set_terms(manager, terms, open) }
  move_through(manager, [:in_production, :open], open)
  for stock in [stock_of(0, 0, 14), no_stock] { give(manager, stock, open) }

  (left_unopened, left_empty) = (days_after(open, 28), days_after(open, 42))
  for monday in [left_unopened, left_empty] {
    open_week(manager, monday)
    manager.send(Server.planning.remove_week(monday))
  }

  open_week(manager, left_empty)
}
