import test_tabs { css, open_tab }
import server/scenarios { anonymous, wait }
import ../helpers { buy, joined, move_through, open_this_week, rows, sign_in_by_form }
import ../main { play }
import ../weeks

test "a visitor has to sign in, and then finds that no week is open yet" with scenarios, test_tabs {
  play(() => {
    expect anonymous().send(Server.weeks.list()) fails e and e.kind is :signed_out
    tab = open_tab("/")
    _ = joined("ada")
    sign_in_by_form(tab, "ada", "a-password")
    expect tab.is_visible("No week is taking orders yet.") and not tab.is_visible("People")
    tab.click("Account menu")
    tab.click("Sign out")
    expect tab.is_visible("Sign in")
  })
}

test "a week's card shows its offers, and a manager its harvest" with scenarios, test_tabs {
  play(() => {
    (manager, ada) = (open_this_week(), joined("ada"))
    buy(ada, 36, :fine)
    buy(ada, 4, :medium)
    tab = ada.open_tab("/")
    expect tab.texts(css(".week hgroup > *")) == ["Week of 1 March", "Mon 1 Mar to Sun 7 Mar 2027"]
    expect tab.texts(css(".grade-line small"))
      == ["Sold out", "56 bags at 15% off", "24 bags at 15% off"]
    expect tab.texts(css(".bag-price strong")) == ["₦40,000", "₦28,900", "₦25,500"]
    expect tab.texts(css(".bag-price del")) == ["₦34,000", "₦30,000"]
    expect manager.open_tab("/").is_visible("12 batches, 26,400 kg of roots")
  })
}

test "no offer is shown for a week that's in production or has ended" with scenarios, test_tabs {
  play(() => {
    (manager, ada) = (open_this_week(), joined("ada"))
    buy(ada, 7, :fine)
    badge = each("In production", "Ended")
    if badge == "Ended" { wait(24h * 7) } else { move_through(manager, [:in_production]) }
    tab = ada.open_tab("/")
    expect tab.texts(css(".badge")) == [badge] and tab.count(css(".offered")) == 0
    expect tab.texts(css(".bag-price strong, .bag-price del")) == ["₦40,000", "₦34,000", "₦30,000"]
  })
}

test "a closed week goes in the manager's record, and its traders are told"
    with scenarios, test_tabs {
  play(() => {
    (manager, ada) = (open_this_week(), joined("ada"))
    buy(ada, 7, :fine)
    buy(joined("bola"), 2, :coarse)
    move_through(manager, [:in_production])
    expect ada.open_tab("/").count(css(".alert")) == 0
    move_through(manager, [:closed])
    expect ada.open_tab("/").is_visible("You have 7 bags ready to collect.")

    tab = manager.open_tab("/")
    expect tab.count(css(".week")) == 0 and rows(tab) == ["1 Mar 2027 | 3 | 6,600 | 9 | 21"]
    tab.click("1 Mar 2027")
    expect tab.is_visible("Roots harvested") and not tab.is_visible("Change the terms")
  })
}
