import test_tabs { css }
import server/scenarios
import ../../share/calendar { days_after }
import ../../share/samples { next_monday, stock_of }
import ../helpers {
  add_bags, figures, give, joined, make_first_week, move_through, open_week, rows, signed_in,
  small_print,
}
import ../main { play }
import ../planning

test "the store is empty until a week is closed, and then names that week"
    with scenarios, test_tabs {
  play(() => {
    tab = make_first_week().0.open_tab("/")
    tab.click("Store")
    expect figures(tab) == ["0", "0", "0"] and tab.is_visible("No bags have come or gone yet.")
    tab.click("1 Mar 2027")
    tab.click("Close the week")
    expect tab.has_text(
      css("dialog"),
      "The store gets 2 bags of fine, 27 of medium and 14 of coarse.",
    )
    tab.click("Close it")
    tab.click("Store")
    expect figures(tab) == ["2", "27", "14"] and tab.is_visible("No week is open or in production.")
    expect rows(tab, ".movements") == [
      "1 Mar 2027 | Admin | Fine | +2 | Left over from the week of 1 Mar 2027",
      "1 Mar 2027 | Admin | Medium | +27 | Left over from the week of 1 Mar 2027",
      "1 Mar 2027 | Admin | Coarse | +14 | Left over from the week of 1 Mar 2027",
    ]
  })
}

test "the store shows what each unclosed week holds, and how it got there"
    with scenarios, test_tabs {
  play(() => {
    (manager, _) = make_first_week()
    move_through(manager, [:closed])
    (third, fourth) = (days_after(next_monday, 7), days_after(next_monday, 14))
    for (monday, medium) in [(next_monday, 10), (third, 8), (fourth, 1)] {
      open_week(manager, monday)
      give(manager, stock_of(0, medium, 0), monday)
    }

    give(manager, stock_of(2, 5, 3), third)
    move_through(manager, [:in_production], next_monday)
    manager.send(Server.planning.remove_week(fourth))
    tab = manager.open_tab("/store")
    expect figures(tab) == ["0", "12", "11"]
    expect small_print(tab)
      == ["and 2 held by weeks", "and 15 held by weeks", "and 3 held by weeks"]
    expect rows(tab, ".holdings")
      == ["8 Mar 2027 | 0 | 10 | 0 | In production", "15 Mar 2027 | 2 | 5 | 3 | Open"]
    expect rows(tab, ".movements")[..3] == [
      "1 Mar 2027 | Admin | Medium | +1 | Back from the removed week of 22 Mar 2027",
      "1 Mar 2027 | Admin | Fine | −2 | Given to the week of 15 Mar 2027",
      "1 Mar 2027 | Admin | Medium | +3 | Taken back from the week of 15 Mar 2027",
    ]
  })
}

test "a manager writes off bags, once the number and the reason are right"
    with scenarios, test_tabs {
  play(() => {
    manager = signed_in("admin")
    add_bags(manager, 8, :coarse)
    tab = manager.open_tab("/store")
    tab.type("Correction", "write_off")
    tab.type(css("select[name=grade]"), "coarse")
    for (bags, reason, message) in [
      ("9", "damp", "The store has only 8 bags of coarse free."),
      ("0", "damp", "Enter a whole number of bags, from 1 to 10,000."),
      ("8", " ", "Give a reason, of up to 200 characters."),
      ("8", "damp", "The free bags have been corrected."),
    ] {
      expect figures(tab) == ["0", "0", "8"]
      tab.type("Bags", bags)
      tab.type("Reason", reason)
      tab.click("Save the correction")
      expect tab.is_visible(message)
    }

    expect figures(tab) == ["0", "0", "0"] and tab.value("Bags") == ""
    expect rows(tab, ".movements") == [
      "1 Mar 2027 | Admin | Coarse | −8 | Written off: damp",
      "1 Mar 2027 | Admin | Coarse | +8 | Added: counted in the shed",
    ]
  })
}

test "a trader isn't offered the store, and can't reach it" with scenarios, test_tabs {
  play(() => {
    tab = joined("ada").open_tab("/")
    expect not tab.is_visible("Store")
    tab.visit(each("/store", "/weeks/2027-03-01/stock"))
    expect tab.is_visible("You don't have permission to do that.")
  })
}
