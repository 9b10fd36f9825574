// A week as a trader sees it, with a card for ordering each grade.
import time { Date }
import ../../share/grades { Grade }
import ../../share/words
import ../../src/orders
import ../../src/weeks
import ./batch_chart { BatchChart }
import ./grade_card { GradeCard }
import ./layout { Shell }
import ./orders_table { OrdersTable }
import ./week_parts { WeekHeading }

view OrderScreen(monday: Date) at "/weeks/{monday}" in Shell {
  live week = await Server.weeks.one(monday)
  live mine = await Server.orders.mine()
  live mine_this_week = @mine.filter(order => order.monday == monday)

  <title>{words.week_name(monday)}</title>
  <header><WeekHeading week={@week}/></header>
  if @week.order_refusal is some(reason) { <p class="alert">{reason}</p> }
  <div class="grade-cards">
    for grade in Grade.all { <GradeCard week={@week} grade={grade}/> }
  </div>
  <BatchChart book={@week.book} is_made={@week.stage is :closed}/>
  if @week.order_refusal is none or not @mine_this_week.is_empty() {
    <section>
      <h2>"Your orders"</h2>
      <OrdersTable
        list={@mine_this_week}
        scope={:own_in_week}
        empty="You have no orders in this week."
      />
    </section>
  }
}
