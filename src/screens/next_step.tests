// What a manager and a trader read at each stage of a week that needs no batch.
import test_tabs { css }
import server/scenarios { becomes_true }
import ../../share/samples { stock_of, this_monday }
import ../helpers {
  book_for, buy, joined, move_through, movements, open_this_week, open_with_stock, reduce_newest,
  totals,
}
import ../main { play }
import ../planning

test "an empty week goes through the usual stages, and stores nothing" with scenarios, test_tabs {
  play(() => {
    manager = open_this_week()
    tab = manager.open_tab("/weeks/2027-03-01/sheet")
    expect tab.has_text(css(".next-step"), "Ready to harvest?")
    tab.click("Stop orders")
    expect tab.texts(css(".badge")) == ["Orders stopped"]
    expect tab.is_visible("Orders have stopped. Close the week once the batches are made.")
    expect manager.send(Server.planning.remove_week(this_monday)) fails e
      and e.message == "Only an open week can be removed."

    tab.click("Close the week")
    expect tab.has_text(css("dialog"), "This records 0 batches as made")
    tab.click("Close it")
    adas_tab = joined("ada").open_tab("/weeks/2027-03-01")
    expect adas_tab.is_visible("This week is closed. It needed no batch.")
    expect movements(manager).is_empty()
  })
}

test "the sheet asks about the stock just while it covers the orders" with scenarios, test_tabs {
  play(() => {
    (manager, ada, bola) = (open_with_stock(stock_of(0, 0, 14)), joined("ada"), joined("bola"))
    buy(ada, 10, :coarse)
    tab = manager.open_tab("/weeks/2027-03-01/sheet")
    (question, about_stock) = (css(".next-step strong"), "Ready to hand over the stock?")
    expect totals(ada) == [255_000] and tab.has_text(question, about_stock)

    buy(bola, 5, :coarse)
    expect totals(bola) == [132_000] and book_for(bola).batches() == 1
    expect becomes_true(15s, () => tab.has_text(question, "Ready to harvest?"))
    reduce_newest(bola, 4)
    expect totals(bola) == [102_000]
      and becomes_true(15s, () => tab.has_text(question, about_stock))

    move_through(manager, [:in_production, :closed])
    expect reduce_newest(bola, 3) fails e
      and e.message == "It's too late to reduce it, because the bags have been packed."
  })
}
