// Closing a week: the question that comes first, and the call.
import calls { Seen }
import widgets/dialog
import ../../share/book { Book }
import ../../share/grades { PerGrade }
import ../../share/words
import ../../src/production { Plan }
import ../../src/weeks

// Gives the bags that the manager agreed to put in the store, or none if they declined.
pub fn ask(plan: Plan, book: Book) -> PerGrade<Int>? {
  to_store = book.spare_bags()
  made = match book.supply() {
    :batches | :empty => words.batches(plan.batches)
    :stock => "no batch"
  }

  is_sure = await dialog.confirm(
    "Close this week?",
    detail: "This records {made} as made, and shows traders that their bags are ready. The store gets {words.bags_of_each(to_store)}. It can't be undone.",
    accept: "Close it",
    decline: "Not yet",
  )
  if is_sure { to_store } else { none }
}

// If the spare bags are no longer `to_store`, this fails with the new numbers.
pub fn close_week(seen: Seen<Plan>, to_store: PerGrade<Int>) {
  await Server.production.move_to(seen, :closed, to_store) catch e {
    // Once the page has drawn a new plan, it stops the call itself, so the server can't say why.
    if e.code == "changed_elsewhere" {
      week = await Server.weeks.one(seen.value.monday)
      spare = week.book.spare_bags()
      if week.stage is :in_production and spare != to_store {
        fail calls.invalid(words.not_closed(spare))
      }
    }

    fail e
  }
}
