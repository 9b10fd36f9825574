import test_tabs { open_tab }
import server/scenarios { anonymous }
import ./account { join_by_form }
import ./main { play }

test "a visitor has to join, and then finds that no week is open yet" with scenarios, test_tabs {
  play(() => {
    expect anonymous().send(Server.weeks.list()) fails e and e.kind is :signed_out
    tab = open_tab("/")
    join_by_form(tab, "ada")
    expect tab.is_visible("No week is taking orders yet.")
  })
}
