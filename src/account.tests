import test_tabs { css, open_tab }
import server/scenarios { anonymous, checkpoint, wait }
import ./helpers { joined, sign_in_by_form, signed_in }
import ./main { play }
import ./people
import ./reset

test "signing in takes the right password, which its owner can change" with scenarios, test_tabs {
  play(() => {
    (_, tab) = (joined("ann"), open_tab("/"))
    sign_in_by_form(tab, "ann", "a-wrong-one")
    expect tab.is_visible("Those details don't match an account.")
    sign_in_by_form(tab, "ann", "a-password")
    tab.visit("/account")
    tab.type("Current password", "a-password")
    tab.type("New password", "another-password")
    tab.click("Change password")
    expect tab.is_visible("Your password has been changed.")
    expect tab.count(css("input:user-invalid")) == 0
  })
}

test "a visitor can't join, and is told to ask for an invitation" with scenarios, test_tabs {
  play(() => {
    (tab, since) = (open_tab("/"), checkpoint())
    expect tab.is_visible("No account yet? Ask the cooperative's manager for an invitation.")
    expect tab.texts(css("button, a")) == ["Sign in", "Forgot your password?"]
    for code in ["null", `"123456"`] {
      form = `{"name":"bo","email":"bo@example.com","password":"a-password","code":` + "{code}\}"
      reply = anonymous().post("/_calls/account/join", form)
      expect reply.status() == 403 and reply.contains("You need an invitation to join.")
    }

    // A forgotten password is no way in either.
    anonymous().send(Server.reset.send_link("bo@example.com"))
    wait(1m)
    expect since.outgoing_calls("MAIL").is_empty()
    expect anonymous().send(Server.account.sign_in("bo@example.com", "a-password")) fails _
    expect signed_in("admin").send(Server.people.list()).map(person => person.name) == ["Admin"]
  })
}
