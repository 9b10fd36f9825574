import test_tabs { BrowserTab, css }
import server/scenarios { becomes_true }
import ../../share/grades { Grade }
import ../helpers {
  buy, figures, joined, move_through, open_this_week, orders_of, reduce_newest, rows,
}
import ../main { play }

// Opens the dialog for that order, and gives the quote that it shows for keeping those bags.
fn ask_to_reduce(tab: BrowserTab, order: Str, bags: Str) -> List<Text> {
  tab.click("Reduce {order}")
  tab.type("Bags to keep", bags)
  tab.texts(css("dialog .quote dt, dialog .quote dd"))
}

test "a trader sees the new total, reduces their order, and the sheet follows"
    with scenarios, test_tabs {
  play(() => {
    (manager, ada) = (open_this_week(), joined("ada"))
    buy(ada, 19, :fine)
    tab = ada.open_tab(each("/orders", "/weeks/2027-03-01"))
    expect ask_to_reduce(tab, "ada's 19 bags of fine", "12")
      == ["12 bags at ₦40,000", "₦480,000", "Total", "₦480,000"]
    expect orders_of(ada)[0].quote.bags() == 19
    tab.click("Reduce order")
    expect tab.is_visible("Your order is now 12 bags of fine for ₦480,000.")
    expect tab.count(css("dialog form")) == 0
    [row] = rows(tab) else panic("it stays one order")
    expect row.ends_with("Fine | 12 reduced from 19 | ₦40,000 | ₦480,000 | Ordered | Reduce Cancel")

    sheet = manager.open_tab("/weeks/2027-03-01/sheet")
    expect rows(sheet)
      == ["ada ada@example.com | Fine | 12 reduced from 19 | ₦40,000 | ₦480,000 | Ordered | Cancel"]
    expect figures(sheet) == ["8,800 kg", "4", "12", "₦480,000"]
    expect joined("bola").open_tab("/weeks/2027-03-01").texts(css(".offer"))
      == ["Most in demand, so no discount", "20 bags spare, at 15% off", "8 bags spare, at 15% off"]
  })
}

test "a reduced order keeps its place, and its trader is warned once about the discount"
    with scenarios, test_tabs {
  play(() => {
    (_, bola) = (open_this_week(), joined("bola"))
    buy(joined("ada"), 19, :fine)
    for (bags, grade) in [(2, Grade.medium), (16, Grade.coarse), (1, Grade.medium)] {
      buy(bola, bags, grade)
    }

    tab = bola.open_tab("/weeks/2027-03-01")
    _ = ask_to_reduce(tab, "bola's 2 bags of medium", "1")
    expect tab.count(css("dialog .warning")) == 0
    tab.click("Leave it")

    expect ask_to_reduce(tab, "bola's 16 bags of coarse", "15")
      == ["14 bags at ₦25,500", "₦357,000", "1 bag at ₦30,000", "₦30,000", "Total", "₦387,000"]
    expect tab.has_text(css("dialog .warning"), "You'll give up that week's discount on coarse")
    tab.click("Reduce order")
    expect ask_to_reduce(tab, "bola's 15 bags of coarse", "10")
      == ["10 bags at ₦25,500", "₦255,000", "Total", "₦255,000"]
    expect tab.count(css("dialog .warning")) == 0
    tab.click("Reduce order")
    expect rows(tab) == [
      "Medium | 1 | ₦28,900 | ₦28,900 | Ordered | Cancel",
      "Coarse | 10 reduced from 16 | ₦25,500 | ₦255,000 | Ordered | Reduce Cancel",
      "Medium | 2 | ₦28,900 | ₦57,800 | Ordered | Reduce Cancel",
    ]

    expect tab.has_text(css(".grade-coarse .given-up"), "You gave up this week's discount")
  })
}

test "any number but 1 to one fewer than the order has is refused" with scenarios, test_tabs {
  play(() => {
    (_, ada) = (open_this_week(), joined("ada"))
    buy(ada, 6, :fine)
    tab = ada.open_tab("/orders")
    for bags in ["0", "6", "7", "2.5", "-1", "few"] {
      expect ask_to_reduce(tab, "ada's 6 bags of fine", bags).is_empty()
      expect tab.is_visible("Enter from 1 to 5 bags. To keep none, cancel the order.")
      expect tab.is_disabled("Reduce order")
      tab.click("Leave it")
    }

    tab.click("Reduce ada's 6 bags of fine")
    expect tab.value("Bags to keep") == ""
    tab.click("Reduce order")
    expect orders_of(ada)[0].quote.bags() == 6
  })
}

test "the dialog says why, if the order can no longer be reduced that far"
    with scenarios, test_tabs {
  play(() => {
    (manager, ada) = (open_this_week(), joined("ada"))
    buy(ada, 10, :fine)
    tab = ada.open_tab("/orders")
    _ = ask_to_reduce(tab, "ada's 10 bags of fine", "6")
    reduce_newest(ada, 2)
    tab.click("Reduce order")
    expect tab.has_text(css("dialog"), "Enter 1 bag. To keep none, cancel the order.")

    move_through(manager, [:in_production])
    tab.type("Bags to keep", "1")
    tab.click("Reduce order")
    expect tab.has_text(css("dialog"), "too late to reduce it, because the bags are being made.")
    tab.click("Leave it")
    left = "1 Mar 2027 | Fine | 2 reduced from 10 | ₦40,000 | ₦80,000 | Being made"
    expect becomes_true(15s, () => rows(tab) == [left])
  })
}

test "a reduction whose reply is lost is saved once, and isn't refused" with scenarios, test_tabs {
  play(() => {
    (_, ada) = (open_this_week(), joined("ada"))
    buy(ada, 10, :fine)
    tab = ada.open_tab("/orders")
    _ = ask_to_reduce(tab, "ada's 10 bags of fine", "6")
    tab.set_network(:lost_reply(1))
    tab.click("Reduce order")
    expect becomes_true(30s, () => tab.is_visible("Your order is now 6 bags of fine for ₦240,000."))
    expect orders_of(ada)[0].quote.bags() == 6
  })
}
