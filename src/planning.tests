import server/scenarios
import ../share/calendar { days_after }
import ../share/samples { next_monday, sample_terms, this_monday }
import ./helpers { joined, open_this_week, open_week, signed_in }
import ./main { play }
import ./weeks

test "a week is opened once, and the next one starts from its terms" with scenarios {
  play(() => {
    manager = open_this_week()
    expect joined("ada").send(Server.weeks.list())[0].book.terms == sample_terms
    expect open_week(manager, this_monday) fails e
      and e.message == "That week has already been opened."
    next = manager.send(Server.planning.choices())
    expect next.mondays[0] == next_monday and next.latest_terms == sample_terms
  })
}

test "a week can't be in the past, start on a Tuesday or be over a year away" with scenarios {
  play(() => {
    manager = signed_in("admin")
    advice = "Choose this week, or one in the coming year."
    for (days, why) in [(-7, "That week has ended. "), (1, ""), (53 * 7, "")] {
      opening = Server.planning.open_week(days_after(this_monday, days), sample_terms)
      expect manager.send(opening) fails e and e.message == why + advice
    }
  })
}

test "a form that's out of date doesn't undo another manager's change" with scenarios {
  play(() => {
    manager = open_this_week()
    first = Edit.of(sample_terms, Terms { ..sample_terms, discount_percent: 20 })
    second = Edit.of(sample_terms, Terms { ..sample_terms, max_batches: 9 })
    _ = manager.send(Server.planning.change_terms(this_monday, first))
    expect manager.send(Server.planning.change_terms(this_monday, second)) fails e
      and e.code == "changed_elsewhere"
  })
}
