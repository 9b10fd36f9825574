// How amounts are written, on the page and in the server's refusals.
import ./grades { Grade }

pub fn naira(amount: Int) -> Text { "₦{amount.with_commas()}" }
pub fn bags(count: Int) -> Text { count.with_noun("bag", "bags") }
pub fn bags_of(count: Int, grade: Grade) -> Text { "{bags(count)} of {grade.name}" }

pub fn room_left(count: Int, grade: Grade) -> Text {
  if count == 0 { return "{grade.label} is sold out for this week." }
  "This week has room for only {bags_of(count, grade)}."
}

expect naira(1_250_000) == "₦1,250,000"
expect bags_of(1, :fine) == "1 bag of fine" and bags(1_200) == "1,200 bags"
