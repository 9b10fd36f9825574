import test_tabs { BrowserTab, css }
import time { Date }
import server/scenarios { TestClient, kill, start, wait }
import ../../share/calendar { days_after }
import ../../share/samples { next_monday, sample_terms, this_monday }
import ../../share/terms
import ../helpers {
  book_for, buy, invited, joined, open_this_week, open_week, signed_in, type_sample_terms,
}
import ../main { play }
import ../planning
import ../weeks

test "a manager opens the first week, after mending a mistake" with scenarios, test_tabs {
  play(() => {
    manager = signed_in("admin")
    tab = manager.open_tab("/")
    tab.click("Open a week")
    type_sample_terms(tab)
    expect tab.is_visible("Spare bags will cost: fine ₦34,000, medium ₦28,900, coarse ₦25,500.")
    tab.type("Bags of coarse", "0")
    tab.click("Open for orders")
    expect tab.is_visible("Enter from 1 to 1,000 bags.")
    tab.type("Bags of coarse", "2")
    tab.click("Open for orders")
    expect tab.address() == "/weeks/2027-03-01/sheet" and book_for(manager).terms == sample_terms
  })
}

test "a later week needs only its date" with scenarios, test_tabs {
  play(() => {
    manager = open_this_week()
    tab = manager.open_tab("/new-week")
    expect tab.value("Production week") == "2027-03-08"
    tab.type("Production week", "2027-03-15")
    tab.click("Open for orders")
    expect tab.address() == "/weeks/2027-03-15/sheet"
    expect manager.send(Server.weeks.list())[1].book.terms == sample_terms
  })
}

// Gives each week's Monday, and its price for fine.
fn opened(manager: TestClient) -> List<(Date, Int)> {
  manager.send(Server.weeks.list()).map(week => (week.monday, Int(week.book.terms.prices.fine)))
}

const third_monday = days_after(next_monday, 7)

test "a manager whose week was opened by another is told, and can pick the next"
    with scenarios, test_tabs {
  play(() => {
    (manager, (clerk, _)) = (open_this_week(), invited("clerk", :manager))
    (first, second) = (manager.open_tab("/new-week"), clerk.open_tab("/new-week"))
    first.type("Fine (₦)", "47000")
    second.click("Open for orders")
    wait(10s)
    first.click("Open for orders")
    expect opened(manager) == [(this_monday, 40_000), (next_monday, 40_000)]
    expect first.has_text(css("form"), "That week has already been opened.")
    expect first.value("Fine (₦)") == "47000"

    first.type("Production week", "2027-03-15")
    first.click("Open for orders")
    expect opened(manager)[1..] == [(next_monday, 40_000), (third_monday, 47_000)]
  })
}

// That's five minutes before the week ends. The wait is much quicker with the server stopped.
fn wait_until_sunday_night() {
  kill()
  wait(24h * 6 + 13h + 55m)
  start([])
}

fn look_away(tab: BrowserTab) {
  tab.hide()
  wait(5m)
  tab.show()
}

test "a form whose week has ended opens nothing, and says why" with scenarios, test_tabs {
  play(() => {
    wait_until_sunday_night()
    manager = signed_in("admin")
    tab = manager.open_tab("/new-week")
    type_sample_terms(tab)
    look_away(tab)
    wait(10s)
    tab.click("Open for orders")
    expect opened(manager) == [] and tab.has_text(css("form"), "That week has ended.")
  })
}

test "a form keeps its week when an earlier one is removed" with scenarios, test_tabs {
  play(() => {
    (manager, (clerk, _)) = (open_this_week(), invited("clerk", :manager))
    open_week(clerk, next_monday)
    tab = manager.open_tab("/new-week")
    clerk.send(Server.planning.remove_week(next_monday))
    wait(10s)
    tab.click("Open for orders")
    expect opened(manager) == [(this_monday, 40_000), (third_monday, 40_000)]
  })
}

test "a form that comes back with what was typed comes back with its week too"
    with scenarios, test_tabs {
  is_reloaded = each(false, true)
  play(() => {
    manager = open_this_week()
    tab = manager.open_tab("/new-week")
    tab.type("Fine (₦)", "47000")
    if not is_reloaded { tab.click("Store") }
    open_week(manager, next_monday)
    if is_reloaded { tab.reload() } else { tab.back() }
    wait(5s)
    expect tab.value("Fine (₦)") == "47000"
    tab.click("Open for orders")
    expect opened(manager) == [(this_monday, 40_000), (next_monday, 40_000)]
    expect tab.has_text(css("form"), "That week has already been opened.")
  })
}

test "a week that's picked after a reload stays picked" with scenarios, test_tabs {
  play(() => {
    tab = open_this_week().open_tab("/new-week")
    for week in ["2027-03-15", "2027-03-08", "2027-03-22"] {
      tab.type("Production week", week)
      wait(5s)
      expect tab.value("Production week") == week
      tab.reload()
      wait(5s)
      expect tab.value("Production week") == week
    }
  })
}

test "an address that names no week shows the first that can be opened" with scenarios, test_tabs {
  week = each("2027-03-16", "9999-12-27", "soon")
  play(() => {
    tab = open_this_week().open_tab("/new-week?week={week}")
    expect tab.value("Production week") == "2027-03-08"
  })
}

test "on a phone, the reason that a week wasn't opened is in view" with scenarios, test_tabs {
  play(() => {
    manager = open_this_week()
    tab = manager.open_tab("/new-week")
    tab.resize(360, 640)
    tab.type("Fine (₦)", "47000")
    open_week(manager, next_monday)
    wait(10s)
    tab.click("Open for orders")
    wait(2s)
    reason = tab.bounding_box(css("form *", text: "That week has already been opened."))
    (top_bar, nav) = (tab.bounding_box(css(".shell > header")), tab.bounding_box(css("nav")))
    expect top_bar.y + top_bar.height <= reason.y and reason.y + reason.height <= nav.y
  })
}

type Soon = Int where 0 <= it <= 2  // weeks from this one

type Meanwhile = is_opened(Soon) | is_removed(Soon) | sunday_ends | reloads | picks(Soon) | presses

type Meanwhiles = List<Meanwhile> where it.size <= 8

fn monday_in(weeks: Soon) -> Date { days_after(this_monday, weeks * 7) }

test "only the week that a manager was first shown or then picked is opened, whatever happens" (
  steps: Meanwhiles,
) with scenarios, test_tabs {
  set_time_limit(2m)
  play(() => {
    wait_until_sunday_night()
    manager = signed_in("admin")
    open_week(manager, days_after(this_monday, 70))
    tab = manager.open_tab("/new-week")
    tab.type("Fine (₦)", "47000")
    var chosen = this_monday, has_ended = false
    for step in steps + [:presses] {
      weeks = opened(manager)
      is_open = weeks.any(week => week.0 == chosen)
      match step {
        :is_opened(soon) =>
          _ = manager.post_call(Server.planning.open_week(monday_in(soon), sample_terms))
        :is_removed(soon) => _ = manager.post_call(Server.planning.remove_week(monday_in(soon)))
        :sunday_ends => {
          look_away(tab)
          has_ended = true
        }
        :reloads => {
          tab.reload()
          wait(5s)

          // Stet quotes what was typed, if it can't put it back.
          if tab.value("Fine (₦)") != "47000" {
            expect tab.has_text(css("#notices"), "You had typed: “47000”")
            tab.type("Fine (₦)", "47000")
          }
        }
        :picks(soon) => if manager.send(Server.planning.choices()).mondays.has(monday_in(soon)) {
          chosen = monday_in(soon)
          tab.type("Production week", "{chosen}")
        }
        :presses => {
          tab.click("Open for orders")
          if not is_open and not (has_ended and chosen == this_monday) {
            expect opened(manager) == (weeks + [(chosen, 47_000)]).sorted()
            return
          }

          reason = if is_open { "has already been opened." } else { "has ended." }
          expect opened(manager) == weeks and tab.has_text(css("form"), "That week {reason}")
        }
      }

      wait(5s)
      expect tab.value("Production week") == "{chosen}" and tab.value("Fine (₦)") == "47000"
    }
  })
}

test "a manager sees what new proportions would do to the harvest" with scenarios, test_tabs {
  play(() => {
    manager = open_this_week()
    buy(joined("ada"), 7, :fine)
    tab = manager.open_tab("/weeks/2027-03-01/sheet")
    tab.click("Change the terms")
    expect tab.count(css(".alert")) == 0
    tab.type("Bags of fine", "2")
    expect tab.is_visible(
      "The orders would take 4 batches and 8,800 kg, in place of 3 batches and 6,600 kg."
    )
    tab.click("Save")
    expect tab.is_visible("The orders for fine take 4 batches")
  })
}

test "a trader is offered neither form, and can't reach them" with scenarios, test_tabs {
  play(() => {
    (_, tab) = (open_this_week(), joined("ada").open_tab("/"))
    expect not tab.is_visible("Open a week")
    for address in ["/new-week", "/weeks/2027-03-01/terms"] {
      tab.visit(address)
      expect tab.is_visible("You don't have permission to do that.")
    }
  })
}
