// How a manager takes a week from its orders to its last bag being collected.
import calls { Seen }
import time { Date }
import server/backend { Now, Staff, Tx, User }
import ../share/grades { Grade, PerGrade }
import ../share/words
import ./access
import ./orders { Order }
import ./requests
import ./state { State, Week }
import ./storehouse
import ./weeks { Stage }

// What a manager goes by when they stop a week's orders or close it.
pub data Plan { monday: Date, stage: Stage, batches: Int, roots_kg: Int }

fn Plan.new(monday: Date, week: Week) -> Plan {
  Plan { monday, stage: week.stage, batches: week.book.batches(), roots_kg: week.book.roots_kg() }
}

// The orders are newest first, and include the cancelled ones. `free` is the store's free bags.
pub data Sheet { plan: Plan, orders: List<Order>, may_remove: Bool, free: PerGrade<Int> }

export query sheet(staff: Staff, db: State, now: Now, monday: Date) -> Sheet {
  user = User.of_staff(staff)
  newest_first = access.orders_in(db, user, monday).reversed()
  Sheet {
    plan: Plan(monday, access.week(db, monday)),
    orders: newest_first.map(order => orders.shown(db, user, order, now)),
    may_remove: access.removal_refusal(db, monday) is none,
    free: storehouse.free_bags(db),
  }
}

// To close a week, `to_store` has to be its spare bags, as the manager was told them. They aren't
// part of the plan, since an order that adds no batch mustn't get in the way of stopping orders.
export mutation move_to(
  _: Staff,
  edit db: State,
  edit tx: Tx,
  seen: Seen<Plan>,
  stage: Stage,
  to_store: PerGrade<Int>? = none,
) {
  spec found = (old db).weeks.row(seen.value.monday)
  claim succeeds
    == (found is some(was)
      and seen.value == Plan(seen.value.monday, was)
      and requests.may_move(was.stage, stage)
      and (stage is not :closed or to_store == was.book.spare_bags()))
  claim if succeeds and found is some(was) {
    requests.is_week_set(old db, db, seen.value.monday, Week { ..was, stage })
  }

  // Just closing stores the spare bags, and never one that's been ordered.
  claim if stage is not :closed { requests.is_store_unchanged(old db, db) }
  claim if succeeds and stage is :closed and found is some(was) {
    requests.is_recorded(old db, db, :week_closed(seen.value.monday))
      and every grade: Grade { requests.freed(old db, db, grade) == was.book.spare(grade) }
  }

  monday = seen.value.monday
  week = access.unclosed_week(db, monday)
  spare = week.book.spare_bags()

  // This comes before the plan's check, since it says more.
  if week.stage is :in_production and stage is :closed and to_store != spare {
    fail calls.invalid(words.not_closed(spare))
  }

  seen.check_unchanged(Plan(monday, week))
  if week.stage is :open and stage is :closed {
    fail calls.invalid("Stop the week's orders and make its batches before you close it.")
  }

  if stage is :closed {
    storehouse.move_bags(edit db, edit tx, spare, :week_closed(monday))
  }

  db.weeks.put(monday, Week { ..week, stage })
}

export mutation set_collected(staff: Staff, edit db: State, id: Text, is_collected: Bool) {
  claim succeeds == requests.may_tick_off(old db, User.of_staff(staff), id, is_collected)
  claim if succeeds {
    requests.is_marked(old db, db, id, if is_collected { :collected } else { :placed })
      and identical(db.weeks, old db.weeks)
  }

  claim requests.is_store_unchanged(old db, db)

  user = User.of_staff(staff)
  order = access.order(db, user, id)
  if access.collection_refusal(db, user, order.saved) is some(reason) {
    fail calls.forbidden(reason)
  }

  // Another manager may have handed it over since this one's sheet was drawn.
  if is_collected and order.saved.status is :collected {
    fail calls.invalid("That order has already been collected.")
  }

  orders.set_status(edit db, order, if is_collected { :collected } else { :placed })
}
