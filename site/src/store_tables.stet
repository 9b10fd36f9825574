// The store's tables of what each week holds, and of every movement.
import fields
import time { Date }
import extra/data_table { column }
import ../../share/words
import ../../src/storehouse { Holding, Line }

data HoldingRow { monday: Date, fine: Int, medium: Int, coarse: Int, status: Text }

HoldingRow is fields.Fields

fn HoldingRow.new(holding: Holding) -> HoldingRow {
  Holding { monday, stage, stock } = holding
  status = if stage is :open { "Open" } else { "In production" }
  HoldingRow { monday, fine: stock.fine, medium: stock.medium, coarse: stock.coarse, status }
}

pub view HoldingsTable(list: List<Holding>) {
  live columns = [
    column("monday", "Week of"),
    column("fine", "Fine"),
    column("medium", "Medium"),
    column("coarse", "Coarse"),
    column("status", "Status", cell_class: "card-top"),
  ]
  live table = data_table.table(list.map(it => HoldingRow(it)), row => "{row.monday}", @columns)

  if list.is_empty() {
    <p class="empty">"No week is open or in production."</p>
    return
  }
  <data_table.Table table={@table} label="Held by weeks" class="holdings">
    view cell(row, field) {
      match field {
        "monday" => <a class="row-link" href="/weeks/{row.monday}/sheet">
          {words.date(row.monday)}
        </a>
        "fine" => "{row.fine.with_commas()}"
        "medium" => "{row.medium.with_commas()}"
        "coarse" => "{row.coarse.with_commas()}"
        else => "{row.status}"
      }
    }
  </data_table.Table>
  if @table.page_count > 1 { <data_table.Footer table={@table}/> }
}

data MovementRow { id: Text, date: Date, manager: Text, grade: Text, bags: Int, why: Text }

MovementRow is fields.Fields

fn MovementRow.new(line: Line) -> MovementRow {
  Line { id, date, manager, grade, bags, cause: _ } = line
  MovementRow { id, date, manager, grade: grade.label, bags, why: why(line) }
}

fn why(line: Line) -> Text {
  match line.cause {
    :week_closed(monday) => "Left over from the week of {words.date(monday)}"
    :stock_set(monday) if line.bags < 0 => "Given to the week of {words.date(monday)}"
    :stock_set(monday) => "Taken back from the week of {words.date(monday)}"
    :week_removed(monday) => "Back from the removed week of {words.date(monday)}"
    :corrected(reason) if line.bags < 0 => "Written off: {reason}"
    :corrected(reason) => "Added: {reason}"
  }
}

pub view MovementsTable(lines: List<Line>) {
  live columns = [
    column("date", "Date"),
    column("manager", "Manager"),
    column("grade", "Grade"),
    column("bags", "Free bags"),
    column("why", "Week or reason"),
  ]
  live table = data_table.table(lines.map(line => MovementRow(line)), row => row.id, @columns)

  if lines.is_empty() {
    <p class="empty">"No bags have come or gone yet."</p>
    return
  }
  <data_table.Table table={@table} label="Movements" class="movements">
    view cell(row, field) {
      match field {
        "date" => "{words.date(row.date)}"
        "bags" => "{if row.bags < 0 { "−" } else { "+" }}{row.bags.abs().with_commas()}"
        "why" => <span class="why">{row.why}</span>
        else => "{@table.cell_text(row, field)}"
      }
    }
  </data_table.Table>
  if @table.page_count > 1 { <data_table.Footer table={@table}/> }
}
