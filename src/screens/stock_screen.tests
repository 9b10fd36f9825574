import test_tabs { BrowserTab, css }
import server/scenarios { wait }
import ../../share/samples { next_monday, stock_of }
import ../helpers {
  add_bags, book_for, buy, figures, free_counts, give, joined, make_first_week, move_through,
  open_week, open_with_stock,
}
import ../main { play }

fn outcome(tab: BrowserTab) -> List<Text> { tab.texts(css("form p.alert[role=status]")) }

test "a manager is told what the free bags would save, and gives them to the week"
    with scenarios, test_tabs {
  play(() => {
    (manager, _) = make_first_week()
    move_through(manager, [:closed])
    open_week(manager, next_monday)
    buy(joined("chidi"), 20, :coarse, next_monday)

    // A week that's in production can't be given them.
    move_through(manager, [:in_production], next_monday)
    tab = manager.open_tab("/weeks/2027-03-08/sheet")
    expect not tab.screen().contains("would save") and not tab.is_visible("Set the stock")
    tab.click("Reopen orders")
    tab.click("The store's free bags would save 7 batches and 15,400 kg of roots.")

    expect tab.has_text(css("form"), "It has 2 bags of fine, 27 of medium and 14 of coarse free.")
    expect outcome(tab) == ["With this stock, the orders take 10 batches and 22,000 kg."]
    tab.type("Stock of fine", "2")
    tab.type("Stock of medium", "27")
    tab.type("Stock of coarse", "14")
    expect outcome(tab) == [
      "With this stock, the orders take 3 batches and 6,600 kg, in place of 10 batches and 22,000 kg.",
    ]
    tab.click("Save")
    expect figures(tab) == ["6,600 kg", "3", "20", "₦600,000"]
    expect not tab.screen().contains("would save") and free_counts(manager) == [0, 0, 0]
  })
}

test "a stock that can't be saved is explained, before and after trying" with scenarios, test_tabs {
  (typed, warning, refusal) = each(
    (
      "5",
      "The week's limit is 12 batches.",
      "The orders so far would need 13 batches, which is over the limit.",
    ),
    ("15", "The store has no free bags of coarse.", "The store has no free bags of coarse."),
    ("10001", "", "Enter from 0 to 10,000 bags."),
    ("-1", "", "Enter from 0 to 10,000 bags."),
  )
  play(() => {
    manager = open_with_stock(stock_of(0, 0, 14))
    buy(joined("ada"), 30, :coarse)
    tab = manager.open_tab("/weeks/2027-03-01/sheet")
    tab.click("Set the stock")
    tab.type("Stock of coarse", typed)
    expect if warning == "" { outcome(tab).is_empty() } else { outcome(tab)[0].ends_with(warning) }
    tab.click("Save")
    expect tab.is_visible(refusal) and book_for(manager).stock.coarse == 14
  })
}

test "the form isn't saved if the week's stock has changed meanwhile" with scenarios, test_tabs {
  play(() => {
    manager = open_with_stock(stock_of(0, 0, 14))
    add_bags(manager, 3, :fine)
    tab = manager.open_tab("/weeks/2027-03-01/stock")
    tab.type("Stock of coarse", "6")
    theirs = each(stock_of(0, 0, 10), stock_of(3, 0, 14))
    give(manager, theirs)
    if each(false, true) { wait(20s) }
    tab.click("Save")
    expect tab.address() == "/weeks/2027-03-01/stock" and book_for(manager).stock == theirs
  })
}

test "traders and managers see a week's stock, apart from what's to be made"
    with scenarios, test_tabs {
  play(() => {
    (manager, chidi) = (open_with_stock(stock_of(2, 27, 14)), joined("chidi"))
    buy(chidi, 20, :coarse)
    for tab in [chidi.open_tab("/weeks/2027-03-01"), manager.open_tab("/weeks/2027-03-01/sheet")] {
      expect tab.is_visible("The orders for coarse take 3 batches")
      expect tab.is_visible(
        "This week's stock is 2 bags of fine, 27 of medium and 14 of coarse, which is used first."
      )
      expect tab.texts(css(".grade-bar p")) == ["Fine 11 bags", "Medium 42 bags", "Coarse 20 bags"]
      expect tab.texts(css(".grade-fine .sources > span")) == ["2 from stock", "9 to be made"]
      expect tab.texts(css(".grade-coarse .sources > span")) == ["14 from stock", "6 to be made"]
      expect tab.texts(css(".grade-coarse .key li")) == ["6 full price", "14 discounted", "0 spare"]
      expect tab.attribute(css(".grade-coarse .line .from-stock"), "style") == "width: 70%;"
      expect tab.attribute(css(".grade-coarse .batches"), "style") == "width: 30%;"
    }
  })
}

test "a week sells its stock and is closed without making a batch" with scenarios, test_tabs {
  play(() => {
    (manager, ada) = (open_with_stock(stock_of(0, 27, 14)), joined("ada"))
    tab = ada.open_tab("/weeks/2027-03-01")
    expect tab.is_visible("No orders, so no batches")
    expect tab.texts(css(".offer"))
      == ["None spare right now", "27 bags spare, at 15% off", "14 bags spare, at 15% off"]
    tab.type("Bags of coarse", "10")
    tab.click("Order coarse")
    tab.click("Place order")
    expect tab.is_visible("You've ordered 10 bags of coarse for ₦255,000.")
    expect tab.is_visible("The stock covers the orders, so no batches")
    expect tab.texts(css(".grade-bar p")) == ["Fine 0 bags", "Medium 27 bags", "Coarse 14 bags"]
    expect tab.texts(css(".grade-coarse .sources > span")) == ["14 from stock", "0 to be made"]

    sheet = manager.open_tab("/weeks/2027-03-01/sheet")
    sheet.click("Stop orders")
    expect sheet.is_visible("Orders have stopped. No batch is needed, so the week can be closed.")
    tab.reload()
    expect tab.is_visible("Orders have stopped. This week's bags come from stock.")
    sheet.click("Close the week")
    expect sheet.has_text(css("dialog"), "This records no batch as made")
    expect sheet.has_text(css("dialog"), "gets 0 bags of fine, 27 of medium and 4 of coarse.")
    sheet.click("Close it")
    sheet.click("Hand over ada's 10 bags of coarse")
    expect sheet.texts(css(".grade-coarse .sources > span")) == ["14 from stock", "0 made"]
    tab.reload()
    expect tab.is_visible("This week is closed. Its bags came from stock.")
    expect free_counts(manager) == [0, 27, 4]
  })
}
