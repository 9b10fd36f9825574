// A batch makes 3 bags of fine at ₦40,000, 5 of medium at ₦34,000 and 2 of coarse at ₦30,000. The
// discount is 15%, and at most 12 batches can be made.
import test_tabs { BrowserTab, css }
import server/scenarios { TestClient, becomes_true, wait }
import ../helpers { buy, cancel_newest, joined, move_through, open_this_week, orders_of, totals }
import ../main { play }

// Ada orders 7 bags of fine, which leaves 15 of medium and 6 of coarse. Bola then opens the week.
fn market() -> (TestClient, TestClient, BrowserTab) {
  (_, ada, bola) = (open_this_week(), joined("ada"), joined("bola"))
  buy(ada, 7, :fine)
  tab = bola.open_tab("/")
  tab.click("Order bags: Week of 1 March")
  (ada, bola, tab)
}

test "a trader sees what an order costs before placing it, and the offers follow"
    with scenarios, test_tabs {
  play(() => {
    (_, bola, tab) = market()
    expect tab.texts(css(".offer"))
      == ["Most in demand, so no discount", "15 bags spare, at 15% off", "6 bags spare, at 15% off"]
    tab.type("Bags of coarse", "9")
    expect tab.texts(css(".quote dt")) == ["6 bags at ₦25,500", "3 bags at ₦30,000", "Total"]
    expect tab.texts(css(".quote dd")) == ["₦153,000", "₦90,000", "₦243,000"]

    tab.click("Order coarse")
    tab.click("Not now")
    expect orders_of(bola).is_empty() and tab.value("Bags of coarse") == "9"
    tab.click("Order coarse")
    tab.click("Place order")
    expect tab.is_visible("You've ordered 9 bags of coarse for ₦243,000.")
    expect tab.value("Bags of coarse") == ""
    expect tab.texts(css(".offer"))
      == ["8 bags spare, at 15% off", "25 bags spare, at 15% off", "Most in demand, so no discount"]
  })
}

test "if an offer goes while a trader is deciding, they aren't charged more"
    with scenarios, test_tabs {
  play(() => {
    (ada, bola, tab) = market()
    tab.type("Bags of coarse", "6")
    tab.click("Order coarse")
    buy(ada, 2, :coarse)
    wait(20s)
    expect tab.is_visible("Order 6 bags of coarse for ₦153,000?")
    tab.click("Place order")
    expect tab.has_text(css("body"), "nothing was ordered. It's now ₦162,000 for 6 bags of coarse.")
    expect orders_of(bola).is_empty()

    tab.click("Order coarse")
    tab.click("Place order")
    expect totals(bola) == [162_000]
  })
}

test "an order is placed once, whatever the network does" with scenarios, test_tabs {
  play(() => {
    (_, bola, tab) = market()
    tab.type("Bags of medium", "2")
    tab.click("Order medium")
    tab.set_network(each(:lost_request(1), :lost_reply(1), :repeat(5s)))
    tab.click("Place order")
    wait(45s)
    expect orders_of(bola).size == 1 and tab.value("Bags of medium") == ""
  })
}

test "a number of bags that can't be ordered is explained" with scenarios, test_tabs {
  play(() => {
    (_, _, tab) = market()
    tab.type("Bags of fine", "30")
    expect tab.is_visible("This week has room for only 29 bags of fine.")
      and tab.is_disabled("Order fine")
    tab.type("Bags of fine", "29")
    expect tab.is_enabled("Order fine")
    tab.type("Bags of fine", each("0", "-1", "2.5"))
    tab.click("Order fine")
    expect not tab.is_visible("Place order") and tab.count(css(".quote")) == 0
  })
}

test "the forms go, with the reason, when the manager stops orders" with scenarios, test_tabs {
  (needs_batch, reason) = each(
    (true, "Orders have stopped, because this week's batches are being made."),
    (false, "Orders have stopped. This week needs no batch."),
  )
  play(() => {
    (manager, tab) = (open_this_week(), joined("ada").open_tab("/weeks/2027-03-01"))
    expect tab.texts(css(".offer")) == List.filled(3, "None spare right now")
    if needs_batch { buy(joined("bola"), 1, :fine) }
    move_through(manager, [:in_production])
    expect becomes_true(15s, () => tab.count(css("form")) == 0)
    expect tab.is_visible(reason)
    tab.visit("/weeks/2027-03-08")
    expect tab.is_visible("There's no order book for that week.")
  })
}

test "the chart divides each grade's bags into full price, discounted and spare"
    with scenarios, test_tabs {
  play(() => {
    (_, bola, tab) = market()
    buy(bola, 5, :medium)
    buy(bola, 9, :coarse)
    expect becomes_true(15s, () => tab.is_visible("The orders for coarse take 5 batches"))
    expect tab.is_visible("A batch sifts into 3 bags of fine, 5 of medium and 2 of coarse.")
    expect tab.texts(css(".grade-bar p")) == ["Fine 15 bags", "Medium 25 bags", "Coarse 10 bags"]
    expect tab.texts(css(".grade-fine .key li")) == ["7 full price", "0 discounted", "8 spare"]
    expect tab.texts(css(".grade-medium .key li")) == ["0 full price", "5 discounted", "20 spare"]
    expect tab.texts(css(".grade-coarse .key li")) == ["3 full price", "6 discounted", "1 spare"]
    expect tab.attribute(css(".grade-coarse .bar .full-price"), "style") == "width: 30%;"
    expect tab.attribute(css(".grade-coarse .bar .discounted"), "style") == "width: 60%;"
    expect tab.count(css(".grade-coarse .batches i")) == 5
  })
}

test "a trader is told if orders stop while they're deciding" with scenarios, test_tabs {
  play(() => {
    (manager, tab) = (open_this_week(), joined("ada").open_tab("/weeks/2027-03-01"))
    tab.type("Bags of fine", "3")
    tab.click("Order fine")
    move_through(manager, [:in_production])
    wait(20s)
    expect not tab.is_visible("Place order")
    expect tab.has_text(css("body"), "This page changed before you could answer")
  })
}

test "whoever takes a week's last bags is told that they have them" with scenarios, test_tabs {
  play(() => {
    (_, _, tab) = market()
    tab.type("Bags of fine", "29")
    tab.click("Order fine")
    tab.click("Place order")
    expect tab.is_visible("You've ordered 29 bags of fine for ₦1,160,000.")
    expect tab.is_visible("Sold out for this week") and not tab.is_visible("Order fine")
  })
}

test "a trader who has given up a discount isn't offered it, and is told why"
    with scenarios, test_tabs {
  play(() => {
    (_, ada) = (open_this_week(), joined("ada"))
    buy(ada, 30, :fine)
    buy(joined("bola"), 20, :coarse)
    cancel_newest(ada)

    (tab, chidis) = (ada.open_tab("/"), joined("chidi").open_tab("/"))
    expect chidis.texts(css(".grade-line small")) == ["30 bags at 15% off", "50 bags at 15% off"]
    expect tab.texts(css(".grade-line small")) == ["50 bags at 15% off"]
    expect_fine_is_dearer(tab, chidis)

    for it in [tab, chidis] { it.click("Order bags: Week of 1 March") }
    expect_fine_is_dearer(tab, chidis)
    expect chidis.texts(css(".grade-fine .offer")) == ["30 bags spare, at 15% off"]
    expect tab.texts(css(".grade-fine .offer")) == ["30 bags spare, at the list price"]
    expect tab.texts(css(".given-up"))
      == ["You gave up this week's discount on fine when you cancelled full-price bags of it."]
    expect chidis.count(css(".given-up")) == 0
    expect tab.texts(css(".grade-card .primary")) == ["Order medium"]
    expect tab.texts(css(".grade-fine .key li")) == ["0 full price", "0 discounted", "30 spare"]
    expect tab.texts(css(".key li")) == chidis.texts(css(".key li"))

    tab.type("Bags of fine", "30")
    expect tab.texts(css(".quote dt")) == ["30 bags at ₦40,000", "Total"]
    tab.click("Order fine")
    tab.click("Place order")
    expect tab.is_visible("You've ordered 30 bags of fine for ₦1,200,000.")
    expect tab.is_visible("The orders for coarse take 10 batches")
  })
}

fn expect_fine_is_dearer(tab: BrowserTab, others: BrowserTab) {
  prices = css(".bag-price strong")
  expect tab.texts(prices) == ["₦40,000", "₦28,900", "₦30,000"] and tab.count(css(".offered")) == 1
  expect others.texts(prices) == ["₦34,000", "₦28,900", "₦30,000"]
}

// The browser draws these in red.
const marked = "input:user-invalid, input[aria-invalid=true]"

test "a field isn't marked as wrong once its order is placed" with scenarios, test_tabs {
  play(() => {
    (_, ada) = (open_this_week(), joined("ada"))
    buy(ada, 19, :fine)
    tab = joined("bola").open_tab("/weeks/2027-03-01")
    tab.type("Bags of medium", "8")
    if each(false, true) { tab.press("enter") } else { tab.click("Order medium") }
    tab.click("Place order")
    expect tab.is_visible("You've ordered 8 bags of medium for ₦231,200.")
    tab.type("Bags of coarse", "2")
    expect tab.value("Bags of medium") == "" and tab.count(css(marked)) == 0

    // The next mistake is marked again.
    mistake = each("", "0", "many")
    if mistake != "" { tab.type("Bags of medium", mistake) }
    tab.click("Order medium")
    expect tab.count(css(marked)) == 1 and tab.count(css(".grade-medium :is({marked})")) == 1
  })
}
