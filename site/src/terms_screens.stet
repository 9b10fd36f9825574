// The screens where a manager opens a week, and corrects its terms.
import editing { Draft }
import router
import time { Date }
import ../../share/book { Book }
import ../../share/terms { Terms }
import ../../share/words
import ../../src/planning
import ./layout { Shell }
import ./terms_fields { TermsFields }

// An address can be typed, and the calendar ends partway through a week in 9999.
type Monday = Date where it.year < 9999 and it.monday() == it

// The week is in the address, since a reload or Back brings back the terms that were typed for it.
view NewWeekScreen(edit week: Monday? = none) at "/new-week" in Shell {
  live choices = await Server.planning.choices()
  var draft = Draft<Terms>.blank()
    .preset((edit new) => if @choices.latest_terms is some(latest) { new.set(latest) })

  // The week stays in the list even once it can't be opened, or else the field would move to
  // another by itself. The server then refuses it, and says why.
  live mondays = match @week {
    some(monday) if not @choices.mondays.has(monday) => (@choices.mondays + [monday]).sorted()
    else => @choices.mondays
  }

  task show_first_week {
    run while @week is none and not @choices.mondays.is_empty()

    @week = @choices.mondays.first()
  }

  action open_week(monday: Date, terms: Terms) {
    skip if running

    await Server.planning.open_week(monday, terms)
    router.push("/weeks/{monday}/sheet")
  }

  <title>"Open a week"</title>
  <h1>"Open a week"</h1>
  <form class="card medium-width" edits={edit @draft} key={1} on.submit={open_week(form)}>
    <div>
      <label>
        "Production week"
        // If the page stored this field too, a reload could put back an earlier pick.
        <select name="monday" data-never-store="" value={edit @week}>
          for monday in @mondays key monday {
            <option value="{monday}">{words.week_span(monday)}</option>
          }
        </select>
      </label>
    </div>
    <TermsFields draft={edit @draft}/>
    <footer>
      <button class="primary">"Open for orders"</button>
      <button type="button" on.click={router.push("/")}>"Cancel"</button>
    </footer>
  </form>
}

view TermsScreen(monday: Date) at "/weeks/{monday}/terms" in Shell {
  live book = await Server.planning.book_to_change(monday)
  var draft = Draft.of(@book.terms)

  <title>"Change the terms"</title>
  <hgroup>
    <h1>"Change the terms"</h1>
    <p>"{words.week_name(monday)}. The orders that have been placed keep their prices."</p>
  </hgroup>
  <form
    class="card medium-width"
    edits={edit @draft}
    key={monday}
    on.submit={
      await Server.planning.change_terms(monday, form)
      router.push("/weeks/{monday}/sheet")
    }
  >
    <TermsFields draft={edit @draft}/>
    if @draft.value() is some(typed) {
      <HarvestChange before={@book} after={@book.with_terms(typed)}/>
    }
    <footer>
      <button class="primary">"Save"</button>
      <button type="button" on.click={router.push("/weeks/{monday}/sheet")}>"Cancel"</button>
    </footer>
  </form>
}

view HarvestChange(before: Book, after: Book) {
  if harvest(after) != harvest(before) {
    <p class="alert warning" role="status">
      "The orders would take {harvest(after)}, in place of {harvest(before)}."
    </p>
  }
}

fn harvest(book: Book) -> Text { words.harvest(book.batches(), book.roots_kg()) }
