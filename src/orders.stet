// A trader's orders.
import calls
import time { Date }
import server/backend { Tx, User }
import server/private_rows { Private }
import ../share/book { Book }
import ../share/quote { OrderSize, Quote }
import ../share/words
import ./access
import ./state { State }

pub type Status = state.Status

pub data Order { key id: Text, monday: Date, quote: Quote, status: Status }

pub fn Order.new(id: Str, saved: state.Order) -> Order {
  Order { id, monday: saved.monday, quote: saved.quote, status: saved.status }
}

// Gives the newest first.
export query mine(user: User, db: State) -> List<Order> {
  access.own_orders(db, user).reversed().map(((id, saved)) => Order(id, saved))
}

// `accepted` is the quote that the trader agreed to. It comes from the browser, so it's only
// compared with the server's own.
export mutation place(user: User, edit db: State, edit tx: Tx, monday: Date, accepted: Quote) {
  var week = access.week_to_order_from(db, user, monday, tx.now)
  quote = current_quote(week.book, accepted)
  week.book = week.book.with_order(quote)
  db.weeks.put(monday, week)
  db.orders.insert(tx.new_id(), Private(user.id, state.Order { monday, quote, status: :placed }))
}

fn current_quote(book: Book, accepted: Quote) -> Quote {
  // A trader is never given a price that they didn't accept.
  claim if succeeds { result == accepted }

  grade = accepted.grade
  bags = OrderSize.of(accepted.bags()) else fail calls.invalid("Order from 1 to 10,000 bags.")
  if bags > book.room_for(grade) {
    fail calls.invalid(words.room_left(book.room_for(grade), grade))
  }

  quote = book.quote(grade, bags)
  if quote != accepted {
    new_price = "{words.naira(quote.total())} for {words.bags_of(bags, grade)}"
    fail calls.invalid("The price has changed, so nothing was ordered. It's now {new_price}.")
  }

  quote
}
