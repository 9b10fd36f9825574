// The production weeks, as everyone who is signed in sees them.
import time { Date }
import server/backend { Now, User }
import ../share/book { Book }
import ../share/calendar
import ./state { State }
import ./access

pub type Stage = state.Stage

pub data Week {
  key monday: Date,
  stage: Stage,
  book: Book,
  is_taking_orders: Bool,
  order_refusal: Text?,  // why this user can't order from it, if they can't
}

fn shown(user: User, monday: Date, saved: state.Week, now: Moment) -> Week {
  Week {
    monday,
    stage: saved.stage,
    book: saved.book,
    is_taking_orders: saved.stage is :open and not calendar.has_ended(monday, now),
    order_refusal: access.order_refusal(user, monday, saved.stage, now),
  }
}

// Gives every week, earliest first.
export query list(user: User, db: State, now: Now) -> List<Week> {
  db.weeks.all().map(row => shown(user, row.key(), row.value(), now))
}

export query one(user: User, db: State, now: Now, monday: Date) -> Week {
  shown(user, monday, access.week(db, monday), now)
}
