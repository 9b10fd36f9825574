// The buttons at the end of an order's row.
import widgets/dialog
import widgets/toasts
import ../../share/words
import ../../src/orders { Order }
import ../../src/production

pub view OrderActions(order: Order, on.reduce) {
  live name = "{order.trader}'s {words.bags_of(order.quote.bags(), order.quote.grade)}"

  if order.may_reduce {
    <button class="screen-only small reduce" aria-label="Reduce {@name}" on.click={on.reduce()}>
      "Reduce"
    </button>
    " "
  }
  if order.may_cancel {
    <button class="screen-only small" aria-label="Cancel {@name}" on.click={await cancel(order)}>
      "Cancel"
    </button>
  }
  if order.may_tick_off and order.progress is :collected {
    <button
      class="screen-only small ghost"
      aria-label="Undo handing over {@name}"
      on.click={await Server.production.set_collected(order.id, false)}
    >
      "Undo"
    </button>
  } else if order.may_tick_off {
    <button
      class="screen-only small"
      aria-label="Hand over {@name}"
      on.click={await Server.production.set_collected(order.id, true)}
    >
      "Hand over"
    </button>
  }
}

fn cancel(order: Order) {
  warning = if order.withdrawing_gives_up_discount {
    " {words.giving_up_discount(order.quote.grade)}"
  } else if order.quote.discounted.bags > 0 {
    " Its discount may not be offered again."
  } else {
    ""
  }

  is_sure = await dialog.confirm(
    "Cancel {words.order_summary(order.quote)}?",
    detail: "{words.week_name(order.monday)}, ordered by {order.trader}.{warning}",
    accept: "Cancel order",
    decline: "Keep it",
    is_destructive: true,
  )
  if not is_sure { return }

  await Server.orders.cancel(order.id)
  toasts.show("The order has been cancelled.")
}
