// The production weeks, as everyone who is signed in sees them.
import time { Date }
import server/backend { User }
import ../share/book { Book }
import ./state { State }

pub type Stage = state.Stage

pub data Week { key monday: Date, stage: Stage, book: Book }

// Gives every week, earliest first.
export query list(_: User, db: State) -> List<Week> {
  db.weeks.all()
    .map(row => Week { monday: row.key(), stage: row.value().stage, book: row.value().book })
}
