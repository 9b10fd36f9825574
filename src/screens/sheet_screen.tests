import test_tabs { BrowserTab, css }
import server/scenarios { TestClient, becomes_true, wait }
import ../../share/grades { Grade }
import ../../share/samples { sample_terms, this_monday }
import ../../share/terms { Terms }
import ../../share/words
import ../helpers {
  book_for, bought, buy, cancel_newest, figures, free_counts, invited, joined, move_through,
  open_this_week, open_week, reduce_newest, rows, set_terms, signed_in, small_print,
}
import ../main { play }
import ../orders
import ../people
import ../production
import ../weeks

// Ada has 10 bags of fine, and Bola 5 of coarse at the discount, having cancelled some medium.
// Gives Ada and the manager's sheet.
fn busy_week() -> (TestClient, BrowserTab) {
  (manager, ada, bola) = (open_this_week(), joined("ada"), joined("bola"))
  buy(ada, 10, :fine)
  buy(bola, 3, :medium)
  cancel_newest(bola)
  buy(bola, 5, :coarse)
  tab = manager.open_tab("/")
  tab.click("Manage: Week of 1 March")
  (ada, tab)
}

test "the sheet has the harvest, the sales and every order" with scenarios, test_tabs {
  play(() => {
    (_, tab) = busy_week()
    expect tab.texts(css(".stats dt"))
      == ["Roots to harvest", "Batches to make", "Bags ordered", "Sales"]
    expect figures(tab) == ["8,800 kg", "4", "15", "₦527,500"]
    expect small_print(tab) == ["2,200 kg a batch", "of 12 at most", "and 25 spare", "₦0 collected"]
    expect rows(tab) == [
      "bola bola@example.com | Coarse | 5 | ₦25,500 | ₦127,500 | Ordered | Cancel",
      "bola bola@example.com | Medium | 3 | ₦28,900 | ₦86,700 | Cancelled",
      "ada ada@example.com | Fine | 10 | ₦40,000 | ₦400,000 | Ordered | Cancel",
    ]

    // Bola's bags still need three batches, and still cost what they did.
    tab.click("Cancel ada's 10 bags of fine")
    tab.click("Cancel order")
    expect figures(tab) == ["6,600 kg", "3", "5", "₦127,500"]
  })
}

test "a manager stops orders, closes the week and ticks off a collection"
    with scenarios, test_tabs {
  play(() => {
    (ada, tab) = busy_week()
    adas_tab = ada.open_tab("/orders")
    for button in ["Stop orders", "Reopen orders", "Stop orders", "Close the week", "Not yet"] {
      tab.click(button)
    }

    expect becomes_true(15s, () => adas_tab.texts(css("td .badge")) == ["Being made"])
    expect figures(adas_tab) == ["0 bags", "10 bags", "0 bags"]

    tab.click("Close the week")
    expect tab.has_text(css("dialog"), "This records 4 batches as made")
    expect tab.has_text(
      css("dialog"),
      "The store gets 2 bags of fine, 20 of medium and 3 of coarse.",
    )
    tab.click("Close it")
    tab.click("Hand over ada's 10 bags of fine")
    expect tab.is_visible("This week is closed. 1 order is waiting to be collected.")
    expect small_print(tab)[3] == "₦400,000 collected" and figures(tab)[3] == "₦527,500"
    tab.click("Undo handing over ada's 10 bags of fine")
    expect tab.texts(css("td .badge")) == ["Ready to collect", "Cancelled", "Ready to collect"]
  })
}

test "a manager is told if the harvest grew just before they stopped orders"
    with scenarios, test_tabs {
  play(() => {
    (ada, tab) = busy_week()
    tab.set_network(:late_request(2s))
    tab.click("Stop orders")
    buy(ada, 3, :fine)
    wait(20s)
    expect tab.has_text(css("body"), "changed since") and tab.is_visible("Taking orders")
    expect figures(tab)[0] == "11,000 kg"
  })
}

test "a long list of orders can be searched by a trader's name or address"
    with scenarios, test_tabs {
  play(() => {
    (ada, tab) = busy_week()
    for _ in 0..6 { buy(ada, 1, :medium) }
    tab.reload()
    tab.type("Search", each("bola", "bola@example.com"))
    wait(1s)
    expect tab.texts(css("td .grade-name")) == ["Coarse", "Medium"]
  })
}

test "a trader who types the sheet's address sees nobody's orders" with scenarios, test_tabs {
  play(() => {
    (ada, _) = busy_week()
    tab = ada.open_tab("/weeks/2027-03-01/sheet")
    expect tab.texts(css("h1")) == ["You don't have permission to do that."]
    expect not tab.received_text().contains("bola")
  })
}

test "a week can be removed, unless an order arrives first" with scenarios, test_tabs {
  play(() => {
    tab = open_this_week().open_tab("/weeks/2027-03-01/sheet")
    tab.click("More")
    tab.click("Remove this week")
    if each(false, true) {
      buy(joined("ada"), 1, :fine)
      tab.click("Remove it")
      expect tab.has_text(css("body"), "Someone has ordered from that week")
    } else {
      tab.click("Remove it")
      expect tab.address() == "/" and tab.is_visible("No week is taking orders yet.")
    }
  })
}

test "a printed sheet has every order, and not just a page of them" with scenarios, test_tabs {
  play(() => {
    (ada, tab) = busy_week()
    for _ in 0..40 { buy(ada, 1, :medium) }
    tab.reload()
    tab.set_printing(true)
    expect tab.count(css("td .grade-name")) == 43
  })
}

// ## Printing some of the orders

// Gives how many orders the paper lists, and what it says above them.
fn printed(tab: BrowserTab) -> (Int, List<Text>) {
  wait(1s)
  tab.set_printing(true)
  note = css("p", showing: "Showing")
  paper = (tab.count(css("td .grade-name")), tab.texts(note))
  if not paper.1.is_empty() {
    expect tab.bounding_box(note).y < tab.bounding_box(css("table")).y
  }

  tab.set_printing(false)
  paper
}

fn toggle_filter(tab: BrowserTab, column: Str, value: Str) {
  tab.click(css(".screen-only button", showing: column))
  tab.click(value)
  tab.press("escape")
}

test "a printed sheet says if a search or a filter has left orders out" with scenarios, test_tabs {
  play(() => {
    (manager, ada, bola) = (open_this_week(), joined("ada"), joined("bola"))
    buy(ada, 19, :fine)
    for i in 0..8 {
      buy(bola, 1, if i < 5 { :medium } else { :coarse })
    }

    tab = manager.open_tab("/weeks/2027-03-01/sheet")
    expect printed(tab) == (9, [])
    tab.type("Search", "ada")
    expect printed(tab) == (1, ["Showing 1 of 9 orders. Search: “ada”."])
    tab.type("Search", "")
    toggle_filter(tab, "Grade", "Coarse")
    expect printed(tab) == (3, ["Showing 3 of 9 orders. Grade: Coarse."])
  })
}

test "each page of a week with over 1,000 orders says so on paper" with scenarios, test_tabs {
  set_time_limit(5m)
  play(() => {
    manager = signed_in("admin")
    terms = Terms { ..sample_terms, max_batches: 1_000 }
    open_week(manager, this_monday, terms)
    one_bag = Server.orders.place(this_monday, book_for(manager).quote(:fine, 1))
    for (name, count) in [("ada", 500), ("bola", 500), ("chidi", 40)] {
      trader = joined(name)
      for _ in 0..count { trader.send(one_bag) }
    }

    tab = manager.open_tab("/weeks/2027-03-01/sheet")
    expect printed(tab) == (1_000, ["Showing 1,000 of 1,040 orders."])
    tab.click("Next page")
    expect printed(tab) == (40, ["Showing 40 of 1,040 orders."])
  })
}

test "any printed list of orders has them all, or says how many and why" with scenarios, test_tabs {
  set_time_limit(5m)
  address = each("/weeks/2027-03-01/sheet", "/weeks/2027-03-01", "/orders")
  play(() => {
    (manager, ada) = (open_this_week(), joined("ada"))
    for i in 0..27 {
      buy(ada, 1, if i % 3 == 0 { :coarse } else { :medium })
      if i % 4 == 0 { cancel_newest(ada) }
    }

    tab = (if address.ends_with("sheet") { manager } else { ada }).open_tab(address)
    var checked = List<Text>()

    // Each pass checks or unchecks one box. The searches match every order, some and none.
    for (column, value) in [
      ("Grade", "Coarse"), ("Status", "Cancelled"), ("Grade", "Medium"), ("Grade", "Coarse"),
      ("Grade", "Medium"), ("Status", "Ordered"), ("Status", "Cancelled"), ("Status", "Ordered"),
    ] {
      toggle_filter(tab, column, value)
      if checked.has(value) { checked.retain(it => it != value) } else { checked.push(value) }
      for search in ["e", "coarse", "nobody", ""] {
        tab.type("Search", search)
        (listed, notes) = printed(tab)
        expect notes.size == if listed == 27 { 0 } else { 1 }
        for note in notes {
          expect note.starts_with("Showing {listed} of 27 orders.")
          expect note.contains("Search: “{search}”.") == (search != "")
          for word in ["Medium", "Coarse", "Ordered", "Cancelled"] {
            expect note.contains(word) == checked.has(word)
          }
        }
      }
    }
  })
}

// ## Disabled traders

// Gives the grade of each order that's marked, newest first.
fn marked(tab: BrowserTab) -> List<Text> {
  rows(tab)
    .filter(row => row.contains("Trader disabled"))
    .map(row => Text(row.split_text(" | ").list()[1]))
}

fn warnings(tab: BrowserTab) -> List<Text> { tab.texts(css(".next-step .alert")) }

test "a disabled trader's order is marked and counted, until they're enabled or it's cancelled"
    with scenarios, test_tabs {
  play(() => {
    (manager, (ada, adas_id), bola) = (open_this_week(), invited("ada"), joined("bola"))
    buy(ada, 19, :fine)
    buy(ada, 1, :medium)
    cancel_newest(ada)
    buy(bola, 4, :coarse)
    tab = manager.open_tab("/weeks/2027-03-01/sheet")
    for is_disabled in [true, false, true] {
      manager.send(Server.people.set_disabled(adas_id, is_disabled))
      wait(5s)
      expect marked(tab) == if is_disabled { ["Fine"] } else { [] }
      expect warnings(tab)
        == if is_disabled {
          ["1 order is a disabled trader's. It counts until you cancel it."]
        } else {
          []
        }

      expect figures(tab)[..2] == ["15,400 kg", "7"]
    }

    tab.click("Cancel ada's 19 bags of fine")
    tab.click("Cancel order")
    expect marked(tab) == [] and warnings(tab) == [] and figures(tab)[1] == "2"
    expect rows(tab)[0].contains("| ₦102,000 |")
  })
}

test "a disabled trader's order is marked on paper too" with scenarios, test_tabs {
  play(() => {
    (manager, (ada, adas_id)) = (open_this_week(), invited("ada"))
    buy(ada, 19, :fine)
    manager.send(Server.people.set_disabled(adas_id, true))
    tab = manager.open_tab("/weeks/2027-03-01/sheet")
    tab.set_printing(true)
    expect tab.is_visible("Trader disabled")
  })
}

test "just the orders that still wait for a disabled trader are marked, at every stage"
    with scenarios, test_tabs {
  set_time_limit(2m)
  disabled = [each(false, true), each(false, true)]
  play(() => {
    (manager, traders) = (open_this_week(), [invited("ada"), invited("bola")])
    var to_collect = List<Text>()
    for (trader, _) in traders {
      buy(trader, 1, :medium)
      cancel_newest(trader)
      manager.send(Server.orders.cancel(bought(trader, 1, :medium)))
      to_collect.push(bought(trader, 2, :fine))
      buy(trader, 3, :coarse)
      reduce_newest(trader, 2)
    }

    tab = manager.open_tab("/weeks/2027-03-01/sheet")
    for i, (_, id) in traders {
      if disabled[i] { manager.send(Server.people.set_disabled(id, true)) }
    }

    for stage in ["open", "in production", "closed", "collected", "undone"] {
      match stage {
        "open" => {}
        "in production" => tab.click("Stop orders")
        "closed" => move_through(manager, [:closed])
        else => for id in to_collect {
          manager.send(Server.production.set_collected(id, stage == "collected"))
        }
      }

      wait(5s)
      expect rows(tab).size == 8 and tab.is_visible("Stop orders") == (stage == "open")
      for row in rows(tab) {
        is_waiting = not row.contains("| Cancelled") and not row.contains("| Collected")
        is_disabled = disabled[if row.starts_with("ada") { 0 } else { 1 }]
        expect row.contains("Trader disabled") == (is_waiting and is_disabled)
      }

      count = if stage == "open" { marked(tab).size } else { 0 }
      expect warnings(tab)
        == if count == 0 {
          []
        } else {
          ["{count} orders are disabled traders'. They count until you cancel them."]
        }
    }
  })
}

test "a closed week counts everyone's orders to collect, and marks only a disabled trader's"
    with scenarios, test_tabs {
  play(() => {
    (manager, (ada, adas_id)) = (open_this_week(), invited("ada"))
    buy(ada, 19, :fine)
    buy(joined("bola"), 4, :coarse)
    manager.send(Server.people.set_disabled(adas_id, true))
    move_through(manager, [:in_production, :closed])
    tab = manager.open_tab("/weeks/2027-03-01/sheet")
    expect tab.is_visible("This week is closed. 2 orders are waiting to be collected.")
    expect marked(tab) == ["Fine"]
    tab.click("Hand over bola's 4 bags of coarse")
    expect tab.is_visible("This week is closed. 1 order is waiting to be collected.")
    expect marked(tab) == ["Fine"]
    tab.click("Hand over ada's 19 bags of fine")
    expect tab.is_visible("This week is closed. No order is waiting to be collected.")
    expect marked(tab) == []
  })
}

// ## A question that goes out of date

// Ada has 19 bags of fine. Gives another manager, and the sheet of one who is being asked whether
// to close the week.
fn asked_to_close() -> (TestClient, BrowserTab) {
  (manager, (clerk, _)) = (open_this_week(), invited("clerk", :manager))
  buy(joined("ada"), 19, :fine)
  tab = manager.open_tab("/weeks/2027-03-01/sheet")
  tab.click("Stop orders")
  tab.click("Close the week")
  expect tab.has_text(
    css("dialog"),
    "The store gets 2 bags of fine, 35 of medium and 14 of coarse.",
  )
  (clerk, tab)
}

fn stage_of(manager: TestClient) -> weeks.Stage {
  manager.send(Server.weeks.one(this_monday)).stage
}

test "a manager whose closing is refused is told the new numbers, and can then close"
    with scenarios, test_tabs {
  (grade, per_batch, told, stored) = each(
    (Grade.fine, 2, "1 bag of fine, 50 of medium and 20 of coarse", [1, 50, 20]),
    (Grade.medium, 4, "2 bags of fine, 28 of medium and 14 of coarse", [2, 28, 14]),
  )
  play(() => {
    (clerk, tab) = asked_to_close()
    var terms = sample_terms
    terms.per_batch.set(grade, per_batch)
    set_terms(clerk, terms)
    wait(5s)
    tab.click("Close it")
    expect tab.has_text(css("#notices"), "the week wasn't closed. It now has {told}.")
    expect stage_of(clerk) is :in_production and free_counts(clerk) == [0, 0, 0]

    tab.click("Close the week")
    tab.click("Close it")
    expect stage_of(clerk) is :closed and free_counts(clerk) == stored
  })
}

test "a closing gives the new numbers just when they differ, whatever else has changed"
    with scenarios, test_tabs {
  set_time_limit(2m)
  var terms = sample_terms
  match each("nothing", "fine", "medium", "roots", "a price") {
    "fine" => terms.per_batch.fine = 2
    "medium" => terms.per_batch.medium = 4
    "roots" => terms.roots_kg_per_batch = 2_500
    "a price" => terms.prices.fine = 47_000
    else => {}
  }

  // A page that hears of a reopening withdraws the question.
  orders_are = each("stopped", "reopened", "added to and stopped again")
  has_page_heard = orders_are == "stopped" and each(false, true)
  play(() => {
    ((clerk, tab), bola) = (asked_to_close(), joined("bola"))
    asked = book_for(clerk)
    if not has_page_heard {
      tab.set_network(:late_request(2s))
      tab.click("Close it")
    }

    set_terms(clerk, terms)
    if orders_are != "stopped" { move_through(clerk, [:open]) }
    if orders_are == "added to and stopped again" {
      buy(bola, 3, :fine)
      move_through(clerk, [:in_production])
    }

    now = book_for(clerk)
    wait(10s)
    if has_page_heard { tab.click("Close it") }
    if orders_are != "reopened" and now.spare_bags() != asked.spare_bags() {
      told = "the week wasn't closed. It now has {words.bags_of_each(now.spare_bags())}."
      expect tab.has_text(css("#notices"), told) and stage_of(clerk) is :in_production
    } else if orders_are == "reopened" or now.roots_kg() != asked.roots_kg() {
      expect tab.has_text(css("#notices"), "changed since") and stage_of(clerk) is not :closed
    } else {
      expect stage_of(clerk) is :closed
    }
  })
}
