import test_tabs { BrowserTab, css }
import server/scenarios
import ../../share/book { Book }
import ../../share/samples { next_monday, sample_terms, stock_of }
import ../helpers {
  bought, buy, cancel_newest, joined, move_through, open_this_week, open_week, open_with_stock,
  rows,
}
import ../main { play }
import ../orders
import ../production

test "a trader sees their own orders, and totals that leave out the cancelled"
    with scenarios, test_tabs {
  play(() => {
    (manager, ada) = (open_this_week(), joined("ada"))
    expect ada.open_tab("/orders").is_visible("You haven't ordered yet. Choose a week to begin.")
    buy(joined("bola"), 7, :fine)
    buy(ada, 9, :coarse)
    buy(ada, 1, :medium)
    cancel_newest(ada)
    medium = bought(ada, 2, :medium)
    move_through(manager, [:in_production, :closed])
    manager.send(Server.production.set_collected(medium, true))
    open_week(manager, next_monday)
    ada.send(Server.orders.place(next_monday, Book { terms: sample_terms }.quote(:fine, 4)))

    tab = ada.open_tab("/")
    tab.click("My orders")
    expect tab.texts(css(".stats dt")) == ["Ready to collect", "On order", "Collected"]
    expect tab.texts(css(".stats dd"))
      == ["9 bags", "₦243,000", "4 bags", "₦160,000", "2 bags", "₦57,800"]
    expect rows(tab) == [
      "8 Mar 2027 | Fine | 4 | ₦40,000 | ₦160,000 | Ordered | Reduce Cancel",
      "1 Mar 2027 | Medium | 2 | ₦28,900 | ₦57,800 | Collected",
      "1 Mar 2027 | Medium | 1 | ₦28,900 | ₦28,900 | Cancelled",
      "1 Mar 2027 | Coarse | 9 | 6 at ₦25,500 3 at ₦30,000 | ₦243,000 | Ready to collect",
    ]

    expect tab.texts(css("td .discounted")) == ["₦28,900", "₦28,900", "6 at ₦25,500"]
    tab.click("Total")
    expect tab.texts(css("td .badge")) == ["Cancelled", "Collected", "Ordered", "Ready to collect"]

    tab.click("8 Mar 2027")
    expect rows(tab) == ["Fine | 4 | ₦40,000 | ₦160,000 | Ordered | Reduce Cancel"]
  })
}

test "a trader is asked before cancelling, and is told if a discount is in the way"
    with scenarios, test_tabs {
  play(() => {
    (_, ada) = (open_this_week(), joined("ada"))
    buy(ada, 7, :fine)
    buy(ada, 2, :coarse)
    tab = ada.open_tab("/weeks/2027-03-01")
    tab.click("Cancel ada's 2 bags of coarse")
    tab.click("Keep it")
    tab.click("Cancel ada's 7 bags of fine")
    expect tab.is_visible("Cancel 7 bags of fine for ₦280,000?")
    tab.click("Cancel order")
    expect tab.has_text(css("body"), "Cancel those first, or ask a manager.")

    for order in ["2 bags of coarse", "7 bags of fine"] {
      tab.click("Cancel ada's {order}")
      tab.click("Cancel order")
    }

    expect tab.texts(css("td .badge")) == ["Cancelled", "Cancelled"]
    expect tab.is_visible("No orders, so no batches")
  })
}

// Gives what's said under the question before that order is cancelled, and leaves it unanswered.
fn ask_to_cancel(tab: BrowserTab, order: Str) -> List<Text> {
  tab.click("Cancel ada's {order}")
  tab.texts(css("dialog p"))
}

test "a trader is warned just when cancelling would give up a discount" with scenarios, test_tabs {
  play(() => {
    (manager, ada) = (open_this_week(), joined("ada"))
    buy(ada, 30, :fine)
    buy(ada, 24, :coarse)
    buy(ada, 7, :medium)
    about = "Week of 1 March, ordered by ada."
    sheet = manager.open_tab("/weeks/2027-03-01/sheet")
    expect ask_to_cancel(sheet, "30 bags of fine") == [about]

    tab = ada.open_tab(each("/orders", "/weeks/2027-03-01"))
    expect ask_to_cancel(tab, "7 bags of medium")
      == ["{about} Its discount may not be offered again."]
    tab.click("Cancel order")
    for (bags, grade) in [(24, "coarse"), (30, "fine")] {
      warning = "You'll give up that week's discount on {grade}, and pay the list price even for spare bags."
      expect ask_to_cancel(tab, "{bags} bags of {grade}") == ["{about} {warning}"]
      tab.click("Cancel order")
    }

    // There's nothing left to give up.
    buy(ada, 2, :fine)
    tab.reload()
    expect ask_to_cancel(tab, "2 bags of fine") == [about]
  })
}

test "bags are being packed, and not made, just if their week needs no batch"
    with scenarios, test_tabs {
  (bags, total, work, badge) =
    each((14, "₦357,000", "packed", "Orders stopped"), (15, "₦387,000", "made", "In production"))
  play(() => {
    (manager, ada) = (open_with_stock(stock_of(0, 0, 14)), joined("ada"))
    buy(ada, bags, :coarse)
    move_through(manager, [:in_production])
    tab = ada.open_tab("/")
    expect tab.texts(css(".badge")) == [badge]
    tab.visit("/weeks/2027-03-01")
    expect tab.texts(css(".badge")) == [badge, "Being {work}"]
    expect tab.screen().contains("being made") == (work == "made")
    tab.visit("/orders")
    expect tab.texts(css("td .badge")) == ["Being {work}"]
    expect tab.texts(css(".stats dd"))[2..4] == ["{bags} bags", total]
    expect cancel_newest(ada) fails e and e.message.ends_with("the bags are being {work}.")

    move_through(manager, [:closed])
    tab.reload()
    expect tab.texts(css("td .badge")) == ["Ready to collect"]
    expect cancel_newest(ada) fails e and e.message.ends_with("the bags have been {work}.")
  })
}
