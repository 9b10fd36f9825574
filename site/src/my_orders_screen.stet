// A trader's orders, from every week.
import ../../share/words
import ../../src/orders { Order }
import ./layout { Shell }
import ./orders_table { OrdersTable }

view MyOrdersScreen() at "/orders" in Shell {
  live mine = await Server.orders.mine()

  <title>"My orders"</title>
  <h1>"My orders"</h1>
  if not @mine.is_empty() {
    <dl class="stats">
      <Tally label="Ready to collect" list={@mine.filter(it => it.progress is :ready)}/>
      <Tally
        label="On order"
        list={@mine.filter(it => it.progress is :ordered | :being_made | :being_packed)}
      />
      <Tally label="Collected" list={@mine.filter(it => it.progress is :collected)}/>
    </dl>
  }
  <OrdersTable list={@mine} scope={:own} empty="You haven't ordered yet. Choose a week to begin."/>
}

view Tally(label: Str, list: List<Order>) {
  <div>
    <dt>{label}</dt>
    <dd>{words.bags(list.sum(order => order.quote.bags()))}</dd>
    <dd>{words.naira(list.sum(order => order.quote.total()))}</dd>
  </div>
}
