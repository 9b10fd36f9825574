// The screen where a manager gives an open week bags from the store, or takes them back.
import editing { Draft }
import router
import time { Date }
import ../../share/book { Book }
import ../../share/grades { Grade, PerGrade }
import ../../share/words
import ../../src/storehouse
import ./layout { NumberField, Shell }

view StockScreen(monday: Date) at "/weeks/{monday}/stock" in Shell {
  live stocking = await Server.storehouse.stocking(monday)
  var draft = Draft.of(@stocking.book.stock)

  <title>"Set the stock"</title>
  <hgroup>
    <h1>"Set the stock"</h1>
    <p>"{words.week_name(monday)}. The orders that have been placed keep their prices."</p>
  </hgroup>
  <form
    class="card medium-width"
    edits={edit @draft}
    key={monday}
    on.submit={
      await Server.storehouse.set_stock(monday, form)
      router.push("/weeks/{monday}/sheet")
    }
  >
    <p>
      "More stock comes out of the store's free bags, and less goes back to them. "
      "It has {words.bags_of_each(@stocking.free)} free."
    </p>
    <div class="three-across">
      <NumberField label="Stock of fine" value={edit @draft.fine}/>
      <NumberField label="Stock of medium" value={edit @draft.medium}/>
      <NumberField label="Stock of coarse" value={edit @draft.coarse}/>
    </div>
    if @draft.value() is some(typed) {
      <Outcome
        before={@stocking.book}
        after={@stocking.book.with_stock(typed)}
        free={@stocking.free}
      />
    }
    <footer>
      <button class="primary">"Save"</button>
      <button type="button" on.click={router.push("/weeks/{monday}/sheet")}>"Cancel"</button>
    </footer>
  </form>
}

view Outcome(before: Book, after: Book, free: PerGrade<Int>) {
  live problems = problems_with(before, after, free)

  <p class="alert" class.warning={not @problems.is_empty()} role="status">
    "With this stock, the orders take {words.harvest(after.batches(), after.roots_kg())}"
    if after.batches() != before.batches() {
      ", in place of {words.harvest(before.batches(), before.roots_kg())}"
    }
    ".{@problems.map(problem => " {problem}").join("")}"
  </p>
}

fn problems_with(before: Book, after: Book, free: PerGrade<Int>) -> List<Text> {
  var problems = Grade.all
    .filter(grade => after.stock.get(grade) > before.stock.get(grade) + free.get(grade))
    .map(grade => words.free_left(free.get(grade), grade))
  if after.batches() > after.terms.max_batches {
    problems.push("The week's limit is {words.batches(after.terms.max_batches)}.")
  }

  problems
}
