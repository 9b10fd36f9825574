// How a manager opens a week and sets its terms.
import calls { Edit }
import time { Date }
import server/backend { Now, Staff, Tx }
import ../share/book { Book }
import ../share/calendar
import ../share/grades { Grade }
import ../share/terms { Terms }
import ../share/words
import ./access
import ./requests
import ./state { State, Week }
import ./storehouse

// What the form for a new week starts from.
pub data Choices { mondays: List<Date>, latest_terms: Terms? }

export query choices(_: Staff, db: State, now: Now) -> Choices {
  Choices {
    mondays: calendar.coming_mondays(now).filter(monday => not db.weeks.has(monday)),
    latest_terms: db.weeks.all().reversed().limit(1).values().first()?.book.terms,
  }
}

export mutation open_week(_: Staff, edit db: State, now: Now, monday: Date, terms: Terms) {
  claim succeeds
    == ((old db).weeks.row(monday) is none and calendar.coming_mondays(now).has(monday))
  claim if succeeds {
    requests.is_week_set(old db, db, monday, Week { stage: :open, book: Book { terms } })
  }

  claim requests.is_store_unchanged(old db, db)

  if db.weeks.has(monday) {
    fail calls.invalid("That week has already been opened.", field: "monday")
  }

  if not calendar.coming_mondays(now).has(monday) {
    why = if calendar.has_ended(monday, now) { "That week has ended. " } else { "" }
    fail calls.invalid("{why}Choose this week, or one in the coming year.", field: "monday")
  }

  db.weeks.insert(monday, Week { stage: :open, book: Book { terms } })
}

export query book_to_change(_: Staff, db: State, monday: Date) -> Book {
  access.unclosed_week(db, monday).book
}

// The orders that have been placed keep their prices.
export mutation change_terms(_: Staff, edit db: State, monday: Date, change: Edit<Terms>) -> Terms {
  claim succeeds == requests.may_change_terms(old db, monday, change)
  claim if succeeds and (old db).weeks.row(monday) is some(was) {
    result == change.over(was.book.terms) and requests.is_week_set(old db, db, monday, Week {
      ..was,
      book: was.book.with_terms(result),
    })
  }

  claim requests.is_store_unchanged(old db, db)

  var week = access.unclosed_week(db, monday)
  week.book = week.book.with_terms(change.over(week.book.terms))
  batches = week.book.batches()
  if batches > week.book.terms.max_batches { fail calls.invalid(words.over_limit(batches)) }

  db.weeks.put(monday, week)
  week.book.terms
}

// This is for a week that was opened by mistake. Its stock goes back to the free bags.
export mutation remove_week(_: Staff, edit db: State, edit tx: Tx, monday: Date) {
  spec is_unused = (old db).orders.count_by(it => it.week, monday) == 0
  claim succeeds == ((old db).weeks.row(monday)?.stage == :open and is_unused)
  claim if succeeds { requests.is_week_set(old db, db, monday, none) }
  claim if succeeds and (old db).weeks.row(monday) is some(was) {
    requests.is_recorded(old db, db, :week_removed(monday)) and every grade: Grade {
      requests.freed(old db, db, grade) == was.book.stock.get(grade)
    }
  }

  if access.removal_refusal(db, monday) is some(reason) { fail calls.invalid(reason) }

  // A proof starts from any rows, so it doesn't know that the totals were right before.
  removed = access.week(db, monday).book
  if removed.total_ordered() > 0 { panic("a week with no orders has no bags ordered") }
  storehouse.move_bags(edit db, edit tx, removed.stock_bags(), :week_removed(monday))
  db.weeks.remove(monday)
}
