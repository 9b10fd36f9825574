import server/scenarios { anonymous, checkpoint, last_as_reply }
import ./account
import ./helpers { invited, restart, signed_in }
import ./main { play }
import ./people
import ./reset

test "an invitation's mail says what it is, and how long its link lasts" with scenarios {
  play(() => {
    since = checkpoint()
    _ = invited("ada")
    invitation = last_as_reply(since.outgoing_calls("MAIL ada@example.com"))
    expect invitation.header("Subject") == "You're invited"
    expect invitation.contains("open that link within a week of being invited.")
  })
}

test "a site that can't send mail says so, and still lets nobody join" with scenarios {
  play(() => {
    (admin, _) = (signed_in("admin"), invited("ada"))
    restart(["MAIL_FROM=not an address"])
    expect admin.send(Server.people.invite("bola", "bola@example.com", :trader)) fails e
      and e.message == "This site can't send email yet."
    expect anonymous().send(Server.reset.send_link("ada@example.com")) fails e
      and e.message == "This site can't send email yet."
    joining = Server.account.join("bola", "bola@example.com", "a-password", none)
    expect anonymous().send(joining) fails e and e.message == "You need an invitation to join."
    expect admin.send(Server.people.list()).map(person => person.name) == ["Admin", "ada"]
  })
}
