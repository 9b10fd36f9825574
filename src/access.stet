// Who may see and do what. Queries and mutations get their rows from these functions. One that
// takes `Staff` is only for managers and admins.
import calls
import time { Date }
import ./state { State, Week }

// Everyone who is signed in may see every week.
pub fn week(db: State, monday: Date) -> Week {
  db.weeks.get(monday) else fail calls.not_found("There's no order book for that week.")
}

pub fn unclosed_week(db: State, monday: Date) -> Week {
  found = week(db, monday)
  if found.stage is :closed {
    fail calls.invalid("That week is closed, so it can't be changed.")
  }

  found
}
