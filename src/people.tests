import test_tabs { css, open_tab }
import server/scenarios { anonymous, checkpoint }
import ./helpers {
  buy, id_of, invited, mailed_code, open_this_week, restart, sign_in_by_form, signed_in,
}
import ./main { play }
import ./people
import ./reset

test "an admin invites someone as a manager, demotes them, and disables them"
    with scenarios, test_tabs {
  play(() => {
    (office, since) = (signed_in("admin").open_tab("/account"), checkpoint())
    office.click("People")
    office.type("Their name", "ann")
    office.type("Their email", "ann@example.com")
    office.type("Their role", "manager")
    office.click("Invite")
    anonymous().send(Server.reset.set_password(mailed_code("ann", since), "a-password"))

    ann = signed_in("ann")
    expect ann.send(Server.people.list()).size == 2
    office.click("Change ann@example.com")
    office.click("Make trader")
    expect ann.send(Server.people.list()) fails e and e.kind is :forbidden
    office.click("Change ann@example.com")
    office.click("Disable")
    expect ann.send(Server.people.list()) fails e and e.kind is :signed_out
  })
}

test "a manager invites a trader, who chooses a password, signs in and orders"
    with scenarios, test_tabs {
  play(() => {
    (_, (manager, _)) = (open_this_week(), invited("ngozi", :manager))
    (office, since) = (manager.open_tab("/people"), checkpoint())
    office.type("Their name", "Ada")
    office.type("Their email", "ada@example.com")
    office.click("Invite")
    expect office.value("Their name") == "" and office.count(css("input:user-invalid")) == 0

    tab = open_tab("/reset#{mailed_code("ada", since)}", browser: "Ada's phone")
    tab.type("Password", "her-own-password")
    tab.click("Set password")
    tab.click("Sign in with it")
    sign_in_by_form(tab, "ada", "her-own-password")
    tab.click("Order bags: Week of 1 March")
    tab.type("Bags of fine", "3")
    tab.click("Order fine")
    tab.click("Place order")
    expect tab.is_visible("You've ordered 3 bags of fine for ₦120,000.")
  })
}

test "a trader who was never invited still signs in, and sees their orders"
    with scenarios, test_tabs {
  play(() => {
    // This is the only way left to make such an account, as joining did in earlier releases.
    admin = open_this_week()
    restart(["ADMIN_EMAIL=ada@example.com"])
    admin.send(Server.people.set_role(id_of(admin, "ada"), :trader))
    buy(signed_in("ada"), 3, :fine)

    tab = open_tab("/orders")
    sign_in_by_form(tab, "ada", "a-password")
    expect tab.texts(css(".stats dd"))[2..4] == ["3 bags", "₦120,000"]
  })
}

test "a manager can't give a role, or change their equals or an admin" with scenarios {
  play(() => {
    ((ann, _), _) = (invited("ann", :manager), invited("bo", :manager))
    inviting = Server.people.invite("cy", "cy@example.com", :manager)
    expect ann.send(inviting) fails e and e.kind is :forbidden
    for person in ann.send(Server.people.list()) {
      expect ann.send(Server.people.set_disabled(person.id, true)) fails e and e.kind is :forbidden
    }
  })
}

test "an admin can disable another, even the first, but not themselves" with scenarios {
  play(() => {
    ((ann, ann_id), first) = (invited("ann", :admin), signed_in("admin"))
    ann.send(Server.people.set_disabled(id_of(ann, "admin"), true))
    expect first.send(Server.people.list()) fails e and e.kind is :signed_out
    expect ann.send(Server.people.set_disabled(ann_id, true)) fails e and e.kind is :forbidden
  })
}

test "a withdrawn invitation's link doesn't work, and an accepted one can't be withdrawn"
    with scenarios {
  play(() => {
    (admin, (_, ann_id), since) = (signed_in("admin"), invited("ann"), checkpoint())
    admin.send(Server.people.invite("bo", "bo@example.com", :manager))
    code = mailed_code("bo", since)
    admin.send(Server.people.withdraw(id_of(admin, "bo")))
    expect anonymous().send(Server.reset.set_password(code, "a-password")) fails e
      and e.code == "bad-link"
    expect admin.post_call(Server.people.withdraw(ann_id)).status() == 409
    expect admin.send(Server.people.list()).map(person => person.name) == ["Admin", "ann"]
  })
}
