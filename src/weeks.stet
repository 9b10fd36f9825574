// The production weeks, as everyone who is signed in sees them.
import time { Date }
import server/backend { Now, User }
import ../share/book { Book }
import ../share/calendar
import ../share/grades { PerGrade }
import ./state { State }
import ./access

pub type Stage = state.Stage

pub data Week {
  key monday: Date,
  stage: Stage,
  book: Book,
  is_taking_orders: Bool,
  order_refusal: Text?,          // why this user can't order from it, if they can't
  has_given_up: PerGrade<Bool>,  // whether this user has given up each grade's discount
}

fn shown(db: State, user: User, monday: Date, saved: state.Week, now: Moment) -> Week {
  Week {
    monday,
    stage: saved.stage,
    book: saved.book,
    is_taking_orders: saved.stage is :open and not calendar.has_ended(monday, now),
    order_refusal: access.order_refusal(user, monday, saved, now),
    has_given_up: PerGrade {
      fine: db.has_given_up(user.id, monday, :fine),
      medium: db.has_given_up(user.id, monday, :medium),
      coarse: db.has_given_up(user.id, monday, :coarse),
    },
  }
}

// Gives every week, earliest first.
export query list(user: User, db: State, now: Now) -> List<Week> {
  db.weeks.all().map(row => shown(db, user, row.key(), row.value(), now))
}

export query one(user: User, db: State, now: Now, monday: Date) -> Week {
  shown(db, user, monday, access.week(db, monday), now)
}
