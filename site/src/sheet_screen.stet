// A week as a manager sees it: what to harvest and make, and who it's for.
import icons { Icon }
import router
import time { Date }
import widgets/dialog
import widgets/menus
import ../../share/book { Book }
import ../../share/grades { PerGrade }
import ../../share/words
import ../../src/orders { Order }
import ../../src/people
import ../../src/planning
import ../../src/production
import ../../src/weeks { Week }
import ./batch_chart { BatchChart }
import ./layout { Shell }
import ./next_step { NextStep }
import ./orders_table { OrdersTable }
import ./week_parts { WeekHeading }

view SheetScreen(monday: Date) at "/weeks/{monday}/sheet" in Shell {
  live week = await Server.weeks.one(monday)
  live sheet = await Server.production.sheet(monday)
  live disabled_trader_ids = await Server.people.disabled_ids()

  // These are marked in the table as a disabled trader's, and counted beside "Stop orders".
  live marked_order_ids = outstanding_order_ids(Set.of(@disabled_trader_ids), @sheet.orders)

  <title>{words.week_name(monday)}</title>
  <header>
    <WeekHeading week={@week}/>
    <SheetTools week={@week} may_remove={@sheet.may_remove}/>
  </header>
  <dl class="stats">
    <Harvest week={@week}/>
    <Sales book={@week.book} list={@sheet.orders}/>
  </dl>
  if @week.stage is :open { <Saving week={@week} free={@sheet.free}/> }
  <NextStep
    plan={@sheet.plan}
    book={@week.book}
    ready_count={@sheet.orders.count(order => order.progress is :ready)}
    marked_count={@marked_order_ids.size}
  />
  <BatchChart book={@week.book} is_made={@week.stage is :closed}/>
  <section>
    <h2>"Orders"</h2>
    <OrdersTable
      list={@sheet.orders}
      scope={:everyones_in_week}
      marked_order_ids={@marked_order_ids}
      empty="Nobody has ordered from this week."
    />
  </section>
}

// Gives the ids of those traders' orders that aren't cancelled or collected.
fn outstanding_order_ids(trader_ids: Set<Text>, list: [Order]) -> Set<Text> {
  outstanding = list.filter(order => order.progress.stands and order.progress is not :collected)
  Set.of(outstanding.filter(order => trader_ids.has(order.trader_id)).map(order => order.id))
}

view SheetTools(week: Week, may_remove: Bool) {
  fn remove() {
    if await dialog.confirm("Remove this week?", accept: "Remove it", is_destructive: true) {
      await Server.planning.remove_week(week.monday)
      router.replace("/")
    }
  }

  <div class="row screen-only">
    if week.stage is :open {
      <a class="button" href="/weeks/{week.monday}/stock">"Set the stock"</a>
    }
    if week.stage is not :closed {
      <a class="button" href="/weeks/{week.monday}/terms">"Change the terms"</a>
    }
    <menus.Menu>
      view label() { "More" <Icon name={icons.chevron_down}/> }
      <menus.MenuLink href="/weeks/{week.monday}">"See what traders see"</menus.MenuLink>
      <menus.MenuItem on.click={Window.print()}>"Print this sheet"</menus.MenuItem>
      if may_remove {
        <menus.MenuItem on.click={await remove()}>"Remove this week"</menus.MenuItem>
      }
    </menus.Menu>
  </div>
}

view Harvest(week: Week) {
  live terms = week.book.terms

  <div>
    <dt>
      if week.stage is :closed { "Roots harvested" } else { "Roots to harvest" }
    </dt>
    <dd>{words.kg(week.book.roots_kg())}</dd>
    <dd>"{words.kg(@terms.roots_kg_per_batch)} a batch"</dd>
  </div>
  <div>
    <dt>
      if week.stage is :closed { "Batches made" } else { "Batches to make" }
    </dt>
    <dd>{week.book.batches().with_commas()}</dd>
    <dd>"of {@terms.max_batches.with_commas()} at most"</dd>
  </div>
}

view Saving(week: Week, free: PerGrade<Int>) {
  live batches = week.book.batches_saved_by(free)

  if @batches > 0 {
    saving = words.harvest(@batches, @batches * week.book.terms.roots_kg_per_batch)
    <p class="alert success screen-only">
      <a href="/weeks/{week.monday}/stock">"The store's free bags would save {saving} of roots."</a>
    </p>
  }
}

view Sales(book: Book, list: List<Order>) {
  <div>
    <dt>"Bags ordered"</dt>
    <dd>{book.total_ordered().with_commas()}</dd>
    <dd>"and {book.total_spare().with_commas()} spare"</dd>
  </div>
  <div>
    <dt>"Sales"</dt>
    <dd>{worth(list.filter(order => order.progress.stands))}</dd>
    <dd>"{worth(list.filter(order => order.progress is :collected))} collected"</dd>
  </div>
}

fn worth(list: [Order]) -> Text { words.naira(list.sum(order => order.quote.total())) }
