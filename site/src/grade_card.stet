// One grade's price and offer in a week, and the form that orders it.
import widgets/dialog
import widgets/toasts
import ../../share/grades { Grade }
import ../../share/quote { OrderSize, Quote }
import ../../share/words
import ../../src/orders
import ../../src/weeks { Week }
import ./quote_lines { QuoteLines }
import ./sieve { Sieve }
import ./week_parts { BagPrice }

pub view GradeCard(week: Week, grade: Grade) {
  live on_offer = week_parts.bags_on_offer(week, grade)

  <article class="card grade-card grade-{grade.name}" class.offered={@on_offer > 0}>
    <header>
      <Sieve grade={grade}/>
      <h2>{grade.label}</h2>
      <BagPrice week={week} grade={grade}/>
    </header>
    if week.is_taking_orders { <p class="offer">{offer_text(week, grade)}</p> }
    if week.is_taking_orders and week.has_given_up.get(grade) {
      <p class="muted given-up">
        "You gave up this week's discount on {grade.name} when you cancelled full-price bags of it."
      </p>
    }
    if week.order_refusal is none and week.book.room_for(grade) > 0 {
      <OrderForm week={week} grade={grade}/>
    }
  </article>
}

fn offer_text(week: Week, grade: Grade) -> Text {
  book = week.book
  if book.on_offer(grade) > 0 {
    spare = "{words.bags(book.on_offer(grade))} spare"
    if week.has_given_up.get(grade) { return "{spare}, at the list price" }
    return "{spare}, at {book.terms.discount_percent}% off"
  }

  if book.room_for(grade) == 0 { return "Sold out for this week" }
  if book.most_demanded() == grade { return "Most in demand, so no discount" }
  "None spare right now"
}

view OrderForm(week: Week, grade: Grade) {
  var bags: OrderSize? = none
  live has_given_up = week.has_given_up.get(grade)
  live quote = @bags.map(count => week.book.quote(grade, count, has_given_up: @has_given_up))
  live room = week.book.room_for(grade)
  live is_too_many = @bags is some(count) and count > @room

  // The quote that's sent is the one in the question, even if the screen behind it has moved on.
  // Returns whether the order was placed.
  fn place(accepted: Quote) -> Bool {
    summary = words.order_summary(accepted)
    detail = "{words.week_name(week.monday)}. Once it's placed, its price never changes."
    if not await dialog.confirm(
      "Order {summary}?",
      detail: detail,
      accept: "Place order",
      decline: "Not now",
    ) {
      return false
    }

    await Server.orders.place(week.monday, accepted)
    @bags = none
    toasts.show("You've ordered {summary}.", kind: :success)
    true
  }

  // Without the reset, the browser would mark the emptied field as missing.
  <form on.submit={if @quote is some(quote) and await place(quote) { form.reset() }}>
    <div>
      <label>
        "Bags of {grade.name}"
        <input inputmode="numeric" autocomplete="off" required value={edit @bags}/>
      </label>
    </div>
    if @is_too_many {
      <p class="danger" role="alert">{words.room_left(@room, grade)}</p>
    } else if @quote is some(quote) {
      <QuoteLines quote={quote}/>
    }
    <button class.primary={week_parts.bags_on_offer(week, grade) > 0} disabled={@is_too_many}>
      "Order {grade.name}"
    </button>
  </form>
}
