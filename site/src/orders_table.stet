// The table of orders that traders and managers both use.
import fields
import time { Date }
import extra/data_table { Column, Query, column }
import ../../share/quote { Quote }
import ../../share/words
import ../../src/orders { Order, Progress }
import ./order_actions { OrderActions }
import ./reduce_dialog { ReduceDialog }

// Whose orders a table has, which decides its first column.
pub type Scope = own_in_week | own | everyones_in_week

// What the table sorts, searches and filters an order by.
data Row {
  id: Text,
  trader: Text,
  email: Text,
  week: Date,
  grade: Text,
  bags: Int,
  total: Int,
  status: Text,
}

Row is fields.Fields

fn Row.new(order: Order) -> Row {
  Row {
    id: order.id,
    trader: order.trader,
    email: order.trader_email,
    week: order.monday,
    grade: order.quote.grade.label,
    bags: order.quote.bags(),
    total: order.quote.total(),
    status: order.progress.label,
  }
}

fn columns_for(scope: Scope) -> List<Column> {
  first: List<Column> = match scope {
    :own_in_week => []
    :own => [column("week", "Week of")]
    :everyones_in_week => [column("trader", "Trader", also_shows: ["email"])]
  }

  first + [
    column("grade", "Grade", filter: true),
    column("bags", "Bags"),
    column("price", "Price a bag", numeric: true, has_data: false),
    column("total", "Total"),
    column("status", "Status", filter: true, cell_class: "card-top"),
    data_table.actions_column(
      "Actions",
      width: if scope is :everyones_in_week { 140 } else { 180 },
    ),
  ]
}

// A few rows are easier to read than to search.
const few_rows = 8

// The orders in `marked_order_ids` are marked "Trader disabled".
pub view OrdersTable(
  list: List<Order>,
  scope: Scope,
  empty: Str,
  marked_order_ids: Set<Text> = Set(),
) {
  live by_id = Map.of(list, order => (order.id, order))

  // The dialog keeps the order as it was shown, so it doesn't change under the trader's finger.
  var reducing: Order? = none

  // A week's orders go on one long page, so that a printout seldom needs another.
  var query = Query { page_size: if scope is :own { 25 } else { 1_000 } }
  live table = data_table.table(
    list.map(order => Row(order)),
    row => row.id,
    columns_for(scope),
    @query,
    on.query: @query = value,
  )

  if list.is_empty() {
    <p class="empty">{empty}</p>
    return
  }
  <div class="stack">
    if list.size > few_rows { <data_table.Toolbar table={@table} class="screen-only"/> }
    if @table.positions.size < list.size {
      <p class="print-only">
        <strong>
          "Showing {@table.positions.size.with_commas()} of {list.size.with_commas()} orders."
        </strong>
        {choices_text(@table.shown_query, @table.all_columns)}
      </p>
    }
    <data_table.Table table={@table} label="Orders">
      view cell(row, field) {
        if @by_id.get(row.id) is some(order) {
          <Cell
            order={order}
            field={field}
            is_marked={marked_order_ids.has(order.id)}
            on.reduce={@reducing = order}
          />
        }
      }
    </data_table.Table>
    if @table.page_count > 1 { <data_table.Footer table={@table}/> }
  </div>
  if @reducing is some(order) {
    <ReduceDialog order={order} on.close={@reducing = none}/>
  }
}

// Names the search and the filters in use, for a printout, which has no toolbar.
fn choices_text(query: Query, columns: [Column]) -> Text {
  var text = if query.search.is_blank() { "" } else { " Search: “{query.search.trim()}”." }
  for it in columns {
    values = query.filter_values(it.field)
    if not values.is_empty() { text += " {it.label}: {values.join(" or ")}." }
  }

  text
}

view Cell(order: Order, field: Str, is_marked: Bool, on.reduce) {
  live quote = order.quote

  match field {
    // The mark is in the first column, since that one can't be hidden.
    "trader" => <span class="trader">
      {order.trader}
      <small>{order.trader_email}</small>
      if is_marked { <span class="badge danger">"Trader disabled"</span> }
    </span>
    "week" => <a href="/weeks/{order.monday}">{words.date(order.monday)}</a>
    "grade" => <span class="grade-name grade-{@quote.grade.name}">{@quote.grade.label}</span>
    "bags" => <span>
      {@quote.bags().with_commas()}
      if order.reduced_from is some(first) {
        <small class="reduced">"reduced from {first.with_commas()}"</small>
      }
    </span>
    "price" => <Prices quote={@quote}/>
    "total" => <span class.void={not order.progress.stands}>{words.naira(@quote.total())}</span>
    "status" => <span class="badge {tone(order.progress)}">{order.progress.label}</span>
    else => <OrderActions order={order} on.reduce={on.reduce()}/>
  }
}

view Prices(quote: Quote) {
  <span class="prices">
    for i, lot in [quote.discounted, quote.full_price] if lot.bags > 0 key i {
      <span class.discounted={i == 0}>
        if lot.bags < quote.bags() { "{lot.bags.with_commas()} at " }
        {words.naira(lot.price)}
      </span>
    }
  </span>
}

table tone(progress: Progress) -> Literal {
  :ordered                     => "hue-1"
  :being_made or :being_packed => "warning"
  :ready                       => "success"
  :cancelled_by_manager        => "danger"
  :collected or :cancelled     => ""
}
