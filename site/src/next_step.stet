// Tells a manager what a week needs next, and has the buttons that move it on.
import calls
import ../../share/book { Book, Supply }
import ../../src/production { Plan }
import ./closing

// `ready_count` orders are ready to collect, and `marked_count` are marked as a disabled trader's.
pub view NextStep(plan: Plan, book: Book, ready_count: Int, marked_count: Int) {
  live decision = calls.deciding_on(plan)

  fn close() {
    to_store = await closing.ask(plan, book) else return
    await closing.close_week(@decision.seen, to_store)
  }

  <div class="card next-step screen-only">
    match plan.stage {
      :open => {
        <p>
          <strong>{stopping_question(book.supply())}</strong>
          "Stop the orders first, so that these figures can't change."
        </p>
        if marked_count > 0 { <p class="alert warning">{disabled_text(marked_count)}</p> }
        <button
          class="primary"
          on.click={await Server.production.move_to(@decision.seen, :in_production)}
        >
          "Stop orders"
        </button>
      }
      :in_production => {
        <p><strong>"Orders have stopped. "</strong>{closing_advice(book.supply())}</p>
        <button on.click={await Server.production.move_to(@decision.seen, :open)}>
          "Reopen orders"
        </button>
        <button class="primary" on.click={await close()}>"Close the week"</button>
      }
      :closed => <p><strong>"This week is closed. "</strong>{collection_text(ready_count)}</p>
    }
  </div>
}

// An empty week has no stock to hand over, so here it gets the usual words.
table stopping_question(supply: Supply) -> Str {
  :batches or :empty => "Ready to harvest? "
  :stock             => "Ready to hand over the stock? "
}

table closing_advice(supply: Supply) -> Str {
  :batches or :empty => "Close the week once the batches are made."
  :stock             => "No batch is needed, so the week can be closed."
}

fn disabled_text(count: Int) -> Text {
  if count == 1 {
    return "1 order is a disabled trader's. It counts until you cancel it."
  }

  "{count.with_commas()} orders are disabled traders'. They count until you cancel them."
}

fn collection_text(count: Int) -> Text {
  if count == 0 { return "No order is waiting to be collected." }
  "{count.with_noun("order is", "orders are")} waiting to be collected."
}
