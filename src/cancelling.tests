// A batch makes 3 bags of fine, 5 of medium and 2 of coarse.
import ../share/quote { OrderSize }
import ../share/terms { sample_terms }

// A book, and one trader's orders in it, oldest first.
type Trader { book: Book = Book { terms: sample_terms }, orders: List<Quote> = [] }

fn Trader.place(edit self, bags: OrderSize, grade: Grade) {
  order = @book.quote(grade, bags)
  @book = @book.with_order(order)
  @orders.push(order)
}

// Gives the order, which is somebody else's.
fn Trader.sees_ordered(edit self, bags: OrderSize, grade: Grade) -> Quote {
  @place(bags, grade)
  @orders.pop() else panic("it was just placed")
}

fn Trader.may_cancel(self, at: Int) -> Bool {
  not strands_discounts(@book, @orders[..at], @orders[at], @orders[at + 1..])
}

test "the order behind a discount can't be cancelled until someone else's takes its place" {
  var ada = Trader {}
  ada.place(9, :fine)
  ada.place(6, :coarse)
  expect not ada.may_cancel(0) and ada.may_cancel(1)
  _ = ada.sees_ordered(6, :fine)
  expect not ada.may_cancel(0)
  _ = ada.sees_ordered(1, :fine)
  expect ada.may_cancel(0)
}

test "adding full-price bags to a discounted order doesn't hide its discount" {
  var ada = Trader {}
  ada.place(9, :fine)
  ada.place(20, :coarse)
  expect not ada.may_cancel(0)
}

test "a newer order, which could be cancelled next, can't stand in for the first" {
  var ada = Trader {}
  ada.place(1, :fine)
  ada.place(1, :medium)
  ada.place(1, :fine)
  expect not ada.may_cancel(0) and ada.may_cancel(2)
}

test "a discounted order that a trader has built on is held too" {
  var ada = Trader {}
  _ = ada.sees_ordered(9, :fine)
  ada.place(6, :coarse)
  ada.place(6, :coarse)
  ada.place(30, :medium)
  expect not ada.may_cancel(0) and not ada.may_cancel(1)
}

test "someone else's cancellation doesn't trap a trader who only took offers" {
  var ada = Trader {}
  fine = ada.sees_ordered(9, :fine)
  ada.place(1, :medium)
  ada.place(6, :coarse)
  ada.book = ada.book.without_order(fine)
  expect ada.may_cancel(0) and ada.may_cancel(1)
}

test "the most demanded grade's odd bags hold the order that overtook it" {
  var ada = Trader {}
  _ = ada.sees_ordered(7, :fine)
  ada.place(7, :coarse)
  ada.place(2, :fine)
  expect ada.orders[1].discounted.bags == 2 and not ada.may_cancel(0)
}

test "in a tie, only the grade that got there first has its odd bags hold an order" {
  (first, second) = each((Grade.fine, Grade.medium), (Grade.medium, Grade.fine))
  var ada = Trader {}
  for grade in [first, second] { _ = ada.sees_ordered(1, grade) }
  ada.place(3, :coarse)
  ada.place(2, :fine)
  expect ada.may_cancel(0) == (first is :medium)
}

type Few = Int where 1 <= it <= 9
type Step = place(Few, Grade) | cancel(u8)

fn Trader.attempt(edit self, step: Step) {
  match step {
    :place(bags, grade) => @place(bags, grade)
    :cancel(choice) => {
      if @orders.is_empty() { return }
      at = choice % @orders.size
      if @may_cancel(at) { @book = @book.without_order(@orders.remove(at)) }
    }
  }
}

// Packs each grade's bags into the batches in the order that they were asked for, and says of each
// batch whether it was started for a full-price bag.
fn paid_batches(orders: [Quote]) -> List<Bool> {
  var batches = List<Bool>(), packed = [0, 0, 0]
  for order in orders {
    for bag in 0..order.bags() {
      batch = packed[Int(order.grade)] / sample_terms.per_batch.get(order.grade)
      packed[Int(order.grade)] += 1
      if batch == batches.size { batches.push(bag >= order.discounted.bags) }
    }
  }

  batches
}

test "one full-price bag pays for only one batch" {
  var ada = Trader {}
  ada.place(1, :fine)
  ada.place(8, :fine)
  ada.place(6, :coarse)
  expect paid_batches([ada.orders[0], ada.orders[2]]) == [true, false, false]
  expect ada.may_cancel(0) and not ada.may_cancel(1)
}

test "a trader alone never has a batch made for nothing but discounted bags" (steps: List<Step>) {
  var ada = Trader {}
  for step in steps {
    ada.attempt(step)
    expect paid_batches(ada.orders) == List.filled(ada.book.batches(), true)
  }
}

test "cancelling never gets a trader a discount that ordering alone wouldn't" (
  others: List<(Few, Grade)>,
  steps: List<Step>,
) {
  var ada = Trader {}
  for (bags, grade) in others { _ = ada.sees_ordered(bags, grade) }
  before_ada = copy ada.book
  for step in steps {
    ada.attempt(step)
    var honest = before_ada
    for order in ada.orders {
      expect order.discounted.bags <= honest.on_offer(order.grade)
      honest = honest.with_order(order)
    }
  }
}
