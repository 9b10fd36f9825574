// Asks a trader how many of an order's bags they now want, and shows what those would cost.
import editing { Draft }
import widgets/dialog
import widgets/toasts
import ../../share/quote { Quote }
import ../../share/words
import ../../src/orders { Order }
import ./layout { NumberField }
import ./quote_lines { QuoteLines }

pub view ReduceDialog(order: Order, on.close) {
  var bags = Draft<Int>.blank()
  live left = if @bags.value() is some(count) { order.quote.reduced_to(count) } else { none }
  live is_refused = not @bags.text().is_blank() and @left is none
  live title = "Reduce {words.bags_of(order.quote.bags(), order.quote.grade)}"

  fn reduce(left: Quote) {
    await Server.orders.reduce(order.id, left.bags())
    toasts.show("Your order is now {words.order_summary(left)}.", kind: :success)
    await on.close()
  }

  <dialog.Dialog aria-label={@title} on.close={on.close()}>
    <form data-never-store="" on.submit={if @left is some(left) { await reduce(left) }}>
      <hgroup>
        <h2>{@title}</h2>
        <p>"{words.week_name(order.monday)}. The bags that you keep stay at their prices."</p>
      </hgroup>
      <NumberField label="Bags to keep" autofocus value={edit @bags}/>
      if @is_refused {
        <p class="danger" role="alert">{words.reduction_range(order.quote.bags())}</p>
      } else if @left is some(left) {
        <QuoteLines quote={left}/>
      }
      if order.withdrawing_gives_up_discount {
        <p class="alert warning">{words.giving_up_discount(order.quote.grade)}</p>
      }
      <footer>
        <button type="button" on.click={on.close()}>"Leave it"</button>
        <button class="primary" disabled={@is_refused}>"Reduce order"</button>
      </footer>
    </form>
  </dialog.Dialog>
}
