// The first screen. It leads a trader to the offers, and a manager to the harvests.
import icons { Icon }
import ../../share/grades { Grade }
import ../../share/words
import ../../src/account
import ../../src/orders
import ../../src/weeks { Week }
import ./closed_weeks { ClosedWeeks }
import ./layout { Shell }
import ./sieve { Sieve }
import ./week_parts { BagPrice, StageBadge }

view WeeksScreen() at "/" in Shell {
  live all_weeks = await Server.weeks.list()
  live is_manager = await Server.account.is_manager()
  live mine = await Server.orders.mine()
  live bags_ready = @mine.filter(it => it.progress is :ready).sum(it => it.quote.bags())
  live unclosed = @all_weeks.filter(week => week.stage is not :closed)
  live closed = @all_weeks.filter(week => week.stage is :closed)

  <title>"Production weeks"</title>
  <header>
    <hgroup>
      <h1>"Production weeks"</h1>
      <p>"Every batch sifts into all three grades. What the orders leave over sells for less."</p>
    </hgroup>
    if @is_manager {
      <a class="button primary" href="/new-week"><Icon name={icons.plus}/>"Open a week"</a>
    }
  </header>
  if @bags_ready > 0 {
    <p class="alert success">
      <a href="/orders">"You have {words.bags(@bags_ready)} ready to collect."</a>
    </p>
  }
  if @unclosed.is_empty() { <p class="empty">"No week is taking orders yet."</p> }
  <ul class="weeks">
    for week in @unclosed { <WeekCard week={week} is_manager={@is_manager}/> }
  </ul>
  if @is_manager and not @closed.is_empty() { <ClosedWeeks list={@closed}/> }
}

view WeekCard(week: Week, is_manager: Bool) {
  live name = words.week_name(week.monday)

  <li class="card week">
    <header>
      <hgroup><h2>{@name}</h2><p>{words.week_span(week.monday)}</p></hgroup>
      <StageBadge week={week}/>
    </header>
    for grade in Grade.all { <GradeLine week={week} grade={grade}/> }
    <footer>
      <p class="muted">
        {words.batches(week.book.batches())}
        if is_manager { ", {words.kg(week.book.roots_kg())} of roots" }
      </p>
      if is_manager {
        <a class="button" href="/weeks/{week.monday}/sheet" aria-label="Manage: {@name}">
          "Manage"
        </a>
      } else if week.order_refusal is none {
        <a class="button primary" href="/weeks/{week.monday}" aria-label="Order bags: {@name}">
          "Order bags"
        </a>
      } else {
        <a class="button" href="/weeks/{week.monday}" aria-label="View: {@name}">"View"</a>
      }
    </footer>
  </li>
}

view GradeLine(week: Week, grade: Grade) {
  live on_offer = week_parts.bags_on_offer(week, grade)

  <div class="grade-line" class.offered={@on_offer > 0}>
    <Sieve grade={grade}/>
    <p>
      <strong>{grade.label}</strong>
      if @on_offer > 0 {
        <small>"{words.bags(@on_offer)} at {week.book.terms.discount_percent}% off"</small>
      } else if week.is_taking_orders and week.book.room_for(grade) == 0 {
        <small>"Sold out"</small>
      }
    </p>
    <BagPrice week={week} grade={grade}/>
  </div>
}
