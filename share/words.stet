// How amounts and dates are written, on the page and in the server's refusals.
import time { Date }
import zone
import ./calendar
import ./grades { Grade, PerGrade }
import ./quote { Quote }

pub fn naira(amount: Int) -> Text { "₦{amount.with_commas()}" }
pub fn kg(weight: Int) -> Text { "{weight.with_commas()} kg" }
pub fn batches(count: Int) -> Text { count.with_noun("batch", "batches") }
pub fn harvest(count: Int, weight: Int) -> Text { "{batches(count)} and {kg(weight)}" }
pub fn bags(count: Int) -> Text { count.with_noun("bag", "bags") }
pub fn bags_of(count: Int, grade: Grade) -> Text { "{bags(count)} of {grade.name}" }

pub fn bags_of_each(counts: PerGrade<Int>) -> Text {
  "{bags_of(counts.fine, :fine)}, {counts.medium.with_commas()} of medium and {counts.coarse.with_commas()} of coarse"
}

pub fn order_summary(order: Quote) -> Text {
  "{bags_of(order.bags(), order.grade)} for {naira(order.total())}"
}

pub fn room_left(count: Int, grade: Grade) -> Text {
  if count == 0 { return "{grade.label} is sold out for this week." }
  "This week has room for only {bags_of(count, grade)}."
}

pub fn reduction_range(ordered: Int) -> Text {
  if ordered == 1 { return "This order has only 1 bag. To keep none, cancel it." }
  allowed = if ordered == 2 { "1 bag" } else { "from 1 to {bags(ordered - 1)}" }
  "Enter {allowed}. To keep none, cancel the order."
}

pub fn giving_up_discount(grade: Grade) -> Text {
  "You'll give up that week's discount on {grade.name}, and pay the list price even for spare bags."
}

pub fn over_limit(count: Int) -> Text {
  "The orders so far would need {count} batches, which is over the limit."
}

pub fn not_closed(spare: PerGrade<Int>) -> Text {
  "The spare bags have changed, so the week wasn't closed. It now has {bags_of_each(spare)}."
}

pub fn free_left(count: Int, grade: Grade) -> Text {
  if count == 0 { return "The store has no free bags of {grade.name}." }
  "The store has only {bags_of(count, grade)} free."
}

pub fn week_name(monday: Date) -> Text { zone.format("Week of %-d %B", monday.start_of_day()) }

pub fn week_span(monday: Date) -> Text {
  sunday = calendar.days_after(monday, 6)
  zone.format("Mon %-d %b", monday.start_of_day()) + " to Sun {date(sunday)}"
}

pub fn date(day: Date) -> Text { zone.format("%-d %b %Y", day.start_of_day()) }

expect week_span(Date { year: 2027, month: 12, day: 27 }) == "Mon 27 Dec to Sun 2 Jan 2028"
expect naira(1_250_000) == "₦1,250,000"
expect bags_of(1, :fine) == "1 bag of fine" and bags(1_200) == "1,200 bags"
