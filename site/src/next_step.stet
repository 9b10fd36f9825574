// Tells a manager what a week needs next, and has the buttons that move it on.
import calls
import widgets/dialog
import ../../share/book { Book, Supply }
import ../../share/words
import ../../src/production { Plan }
import ../../src/weeks

// `waiting` is how many orders are ready to collect, and `for_disabled` how many are disabled
// traders'.
pub view NextStep(plan: Plan, book: Book, waiting: Int, for_disabled: Int) {
  live decision = calls.deciding_on(plan)

  fn close() {
    to_store = book.spare_bags()
    made = if book.supply() is :stock { "no batch" } else { words.batches(plan.batches) }
    is_sure = await dialog.confirm(
      "Close this week?",
      detail: "This records {made} as made, and shows traders that their bags are ready. The store gets {words.bags_of_each(to_store)}. It can't be undone.",
      accept: "Close it",
      decline: "Not yet",
    )
    if not is_sure { return }

    await Server.production.move_to(@decision.seen, :closed, to_store) catch e {
      // Once the page has drawn a new plan, it stops the call itself, so the server can't say why.
      if e.code == "changed_elsewhere" {
        week = await Server.weeks.one(plan.monday)
        spare = week.book.spare_bags()
        if week.stage is :in_production and spare != to_store {
          fail calls.invalid(words.not_closed(spare))
        }
      }

      fail e
    }
  }

  <div class="card next-step screen-only">
    match plan.stage {
      :open => {
        <p>
          <strong>{ready_text(book.supply())}</strong>
          "Stop the orders first, so that these figures can't change."
        </p>
        if for_disabled > 0 { <p class="alert warning">{disabled_text(for_disabled)}</p> }
        <button
          class="primary"
          on.click={await Server.production.move_to(@decision.seen, :in_production)}
        >
          "Stop orders"
        </button>
      }
      :in_production => {
        <p><strong>"Orders have stopped. "</strong>{closing_advice(book.supply())}</p>
        <button on.click={await Server.production.move_to(@decision.seen, :open)}>
          "Reopen orders"
        </button>
        <button class="primary" on.click={await close()}>"Close the week"</button>
      }
      :closed => <p><strong>"This week is closed. "</strong>{collection_text(waiting)}</p>
    }
  </div>
}

// An empty week has no stock to hand over, so here it gets the usual words.
table ready_text(supply: Supply) -> Str {
  :batches or :empty => "Ready to harvest? "
  :stock             => "Ready to hand over the stock? "
}

table closing_advice(supply: Supply) -> Str {
  :batches or :empty => "Close the week once the batches are made."
  :stock             => "No batch is needed, so the week can be closed."
}

fn disabled_text(count: Int) -> Text {
  if count == 1 {
    return "1 order is a disabled trader's. It counts until you cancel it."
  }

  "{count.with_commas()} orders are disabled traders'. They count until you cancel them."
}

fn collection_text(waiting: Int) -> Text {
  if waiting == 0 { return "No order is waiting to be collected." }
  "{waiting.with_noun("order is", "orders are")} waiting to be collected."
}
