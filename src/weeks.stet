// The production weeks, as everyone who is signed in sees them.
import time { Date }
import server/backend { Now, User }
import ../share/book { Book }
import ../share/calendar
import ./state { State }

pub type Stage = state.Stage

pub data Week { key monday: Date, stage: Stage, book: Book, is_taking_orders: Bool }

fn Week.new(monday: Date, saved: state.Week, now: Moment) -> Week {
  is_taking_orders = saved.stage is :open and not calendar.has_ended(monday, now)
  Week { monday, stage: saved.stage, book: saved.book, is_taking_orders }
}

// Gives every week, earliest first.
export query list(_: User, db: State, now: Now) -> List<Week> {
  db.weeks.all().map(row => Week(row.key(), row.value(), now))
}
