// The steps of "Running a first week" in README.md, which has to change if these do.
import test_tabs { BrowserTab, css, open_tab }
import server/scenarios { checkpoint }
import ../helpers { figures, mailed_code, rows, sign_in_by_form, type_sample_terms }
import ../main { play }

fn accept_invitation(tab: BrowserTab, name: Str, code: Str) {
  tab.visit("/reset#{code}")
  tab.type("Password", "their-own-password")
  tab.click("Set password")
  tab.click("Sign in with it")
  sign_in_by_form(tab, name, "their-own-password")
}

fn order_by_form(tab: BrowserTab, bags: Int, grade: Str) {
  tab.type("Bags of {grade}", "{bags}")
  tab.click("Order {grade}")
  tab.click("Place order")
}

test "the README's first week runs as it's shown" with scenarios, test_tabs {
  play(() => {
    (office, since) = (open_tab("/"), checkpoint())
    sign_in_by_form(office, "admin", "a-password")
    office.click("Open a week")
    type_sample_terms(office)
    office.click("Open for orders")
    office.click("People")
    for name in ["Ada", "Bola"] {
      office.type("Their name", name)
      office.type("Their email", "{name.lower_ascii()}@example.com")
      office.click("Invite")
    }

    tab = open_tab("/", browser: "a private window")
    accept_invitation(tab, "ada", mailed_code("ada", since))
    tab.click("Order bags: Week of 1 March")
    order_by_form(tab, 19, "fine")
    expect tab.is_visible("You've ordered 19 bags of fine for ₦760,000.")

    accept_invitation(tab, "bola", mailed_code("bola", since))
    tab.click("Order bags: Week of 1 March")
    expect tab.texts(css(".offer"))[1..]
      == ["35 bags spare, at 15% off", "14 bags spare, at 15% off"]
    order_by_form(tab, 4, "coarse")
    expect tab.is_visible("You've ordered 4 bags of coarse for ₦102,000.")

    office.click("Weeks")
    office.click("Manage: Week of 1 March")
    expect figures(office)[..2] == ["15,400 kg", "7"]
    for button in ["Stop orders", "Close the week", "Close it"] { office.click(button) }
    expect rows(office) == [
      "Bola bola@example.com | Coarse | 4 | ₦25,500 | ₦102,000 | Ready to collect | Hand over",
      "Ada ada@example.com | Fine | 19 | ₦40,000 | ₦760,000 | Ready to collect | Hand over",
    ]

    office.click("Store")
    expect figures(office) == ["2", "35", "10"]
  })
}
