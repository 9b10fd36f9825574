// What several screens say about a week.
import ../../share/book { Supply }
import ../../share/grades { Grade }
import ../../share/words
import ../../src/weeks { Week }

pub view WeekHeading(week: Week) {
  <hgroup>
    <h1>{words.week_name(week.monday)}</h1>
    <p class="row">{words.week_span(week.monday)} <StageBadge week={week}/></p>
  </hgroup>
}

pub view StageBadge(week: Week) {
  match week.stage {
    :open if week.is_taking_orders => <span class="badge success">"Taking orders"</span>
    :open => <span class="badge danger">"Ended"</span>
    :in_production => <span class="badge warning">{production_label(week.book.supply())}</span>
    :closed => <span class="badge">"Closed"</span>
  }
}

table production_label(supply: Supply) -> Str {
  :batches         => "In production"
  :stock or :empty => "Orders stopped"
}

// An offer isn't shown once nobody can take it, or to a trader who has given it up.
pub fn bags_on_offer(week: Week, grade: Grade) -> Int {
  if week.is_taking_orders and not week.has_given_up.get(grade) {
    week.book.on_offer(grade)
  } else {
    0
  }
}

// What the next bag of a grade costs.
pub view BagPrice(week: Week, grade: Grade) {
  live full_price = words.naira(week.book.terms.prices.get(grade))

  <span class="bag-price">
    if bags_on_offer(week, grade) > 0 {
      <strong>{words.naira(week.book.terms.discounted_price(grade))}</strong>
      <del>{@full_price}</del>
    } else {
      <strong>{@full_price}</strong>
      <span>"a bag"</span>
    }
  </span>
}
