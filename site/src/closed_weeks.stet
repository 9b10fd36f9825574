// A manager's record of the weeks that have been made, and how much of each was left over.
import fields
import time { Date }
import extra/data_table { column }
import ../../share/words
import ../../src/weeks { Week }

data Row { monday: Date, batches: Int, roots_kg: Int, ordered: Int, spare: Int }

Row is fields.Fields

fn Row.new(week: Week) -> Row {
  Row {
    monday: week.monday,
    batches: week.book.batches(),
    roots_kg: week.book.roots_kg(),
    ordered: week.book.total_ordered(),
    spare: week.book.total_spare(),
  }
}

pub view ClosedWeeks(list: List<Week>) {
  live columns = [
    column("monday", "Week of"),
    column("batches", "Batches"),
    column("roots_kg", "Roots (kg)"),
    column("ordered", "Bags ordered"),
    column("spare", "Bags left over"),
  ]
  live table = data_table.table(
    list.map(week => Row(week)),
    row => "{row.monday}",
    @columns,
    default_sort: "-monday",
  )

  <section>
    <h2>"Closed weeks"</h2>
    <data_table.Table table={@table} label="Closed weeks">
      view cell(row, field) {
        match field {
          "monday" => <a class="row-link" href="/weeks/{row.monday}/sheet">
            {words.date(row.monday)}
          </a>
          "batches" => "{row.batches.with_commas()}"
          "roots_kg" => "{row.roots_kg.with_commas()}"
          "ordered" => "{row.ordered.with_commas()}"
          else => "{row.spare.with_commas()}"
        }
      }
    </data_table.Table>
    if @table.page_count > 1 { <data_table.Footer table={@table}/> }
  </section>
}
