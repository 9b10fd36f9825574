// The cooperative's store of leftover bags, which only managers see.
import calls { Edit }
import time { Date }
import server/backend { Staff, Tx }
import ../share/book { Book, Stock }
import ../share/calendar
import ../share/grades { Grade, PerGrade, per_grade }
import ../share/words
import ./access
import ./account
import ./requests
import ./state { Movement, State, Week }
import ./weeks { Stage }

pub type Cause = state.Cause
pub type Reason = state.Reason

// What one movement did to one grade's free bags.
pub data Line { key id: Text, date: Date, manager: Text, grade: Grade, bags: Int, cause: Cause }

// The stock of a week that isn't closed.
pub data Holding { key monday: Date, stage: Stage, stock: Stock }

// The weeks are earliest first, and the lines newest first.
pub data Contents { free: PerGrade<Int>, held: List<Holding>, lines: List<Line> }

export query contents(_: Staff, db: State) -> Contents {
  unclosed = db.weeks.all().to_list().filter(((_, week)) => week.stage is not :closed)
  newest_first = db.movements.all().reversed().to_list()
  Contents {
    free: free_bags(db),
    held: unclosed.map(((monday, week)) => Holding {
      monday,
      stage: week.stage,
      stock: week.book.stock,
    }),
    lines: newest_first.flat_map(((id, movement)) => lines_of(db, id, movement)),
  }
}

pub fn free_bags(db: State) -> PerGrade<Int> {
  per_grade(grade => Int(db.storehouse.free.get(grade)))
}

fn lines_of(db: State, id: Str, movement: Movement) -> List<Line> {
  Grade.all.filter(grade => movement.bags.get(grade) != 0).map(grade => Line {
    id: "{id}-{grade.name}",
    date: calendar.today(movement.at),
    manager: account.name_of(db, movement.manager_id),
    grade,
    bags: movement.bags.get(grade),
    cause: movement.cause,
  })
}

pub type Correction = add | write_off

pub type CorrectionSize = Int
  where 1 <= it <= 10_000, "Enter a whole number of bags, from 1 to 10,000."

export mutation correct(
  _: Staff,
  edit db: State,
  edit tx: Tx,
  correction: Correction,
  bags: CorrectionSize,
  grade: Grade,
  reason: Reason,
) {
  claim succeeds == (correction is :add or bags <= (old db).storehouse.free.get(grade))
  claim if succeeds {
    requests.is_recorded(old db, db, :corrected(reason)) and every it: Grade {
      requests.freed(old db, db, it)
        == if it != grade { 0 } else if correction is :add { Int(bags) } else { -Int(bags) }
    }
  }

  claim identical(db.weeks, old db.weeks) and identical(db.orders, old db.orders)

  gained: Int = if correction is :add { bags } else { -bags }
  move_bags(
    edit db,
    edit tx,
    per_grade(it => if it == grade { gained } else { 0 }),
    :corrected(reason),
  )
}

// What the form for a week's stock goes by.
pub data Stocking { book: Book, free: PerGrade<Int> }

export query stocking(_: Staff, db: State, monday: Date) -> Stocking {
  Stocking { book: access.week_to_stock(db, monday).book, free: free_bags(db) }
}

// The orders that have been placed keep their prices.
export mutation set_stock(
  _: Staff,
  edit db: State,
  edit tx: Tx,
  monday: Date,
  change: Edit<Stock>,
) -> Stock {
  claim succeeds == requests.may_set_stock(old db, monday, change)
  claim if succeeds and (old db).weeks.row(monday) is some(found) {
    result == change.over(found.book.stock)
      and requests.is_week_set(old db, db, monday, Week {
        ..found,
        book: found.book.with_stock(result),
      })
      and requests.is_recorded(old db, db, :stock_set(monday))
      and every grade: Grade {
        requests.freed(old db, db, grade) == found.book.stock.get(grade) - result.get(grade)
      }
  }

  var week = access.week_to_stock(db, monday)
  was = copy week.book.stock
  stock = change.over(was)
  week.book = week.book.with_stock(stock)
  batches = week.book.batches()
  if batches > week.book.terms.max_batches { fail calls.invalid(words.over_limit(batches)) }

  returned = per_grade(grade => Int(was.get(grade)) - stock.get(grade))
  move_bags(edit db, edit tx, returned, :stock_set(monday))
  db.weeks.put(monday, week)
  stock
}

// Adds to the free bags, or takes from them, and records why.
pub fn move_bags(edit db: State, edit tx: Tx, bags: PerGrade<Int>, cause: Cause) {
  claim if succeeds { requests.is_recorded(old db, db, cause) }

  if bags.fine == 0 and bags.medium == 0 and bags.coarse == 0 { return }
  db.storehouse.free = PerGrade {
    fine: free_after(db, bags, :fine),
    medium: free_after(db, bags, :medium),
    coarse: free_after(db, bags, :coarse),
  }

  id = tx.new_id()
  db.movements.insert(id, Movement { at: tx.now, manager_id: tx.user_id, bags, cause })
  prove requests.is_recorded_at(old db, db, id, cause)
}

fn free_after(db: State, bags: PerGrade<Int>, grade: Grade) -> state.FreeBags {
  free = db.storehouse.free.get(grade)
  state.FreeBags.of(free + bags.get(grade)) else fail calls.invalid(words.free_left(free, grade))
}
