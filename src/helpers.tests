// The helpers that scenes share. A scene begins with `play`, from main.tests, and the sample terms
// and dates are in share/samples.tests.
//
// `Server.FILE.NAME(…)` makes the call that the page would. A client's `send` sends it and returns
// the result, or fails as it would on the page. `post_call` returns the whole reply.
import calls { Edit, Seen }
import test_tabs { BrowserTab, css }
import time { Date }
import server/scenarios {
  Checkpoint, TestClient, anonymous, as_user, becomes_true, checkpoint, kill, last_as_reply, start,
}
import ../share/book { Book, Stock }
import ../share/grades { Grade }
import ../share/quote { Lot, OrderSize, Quote }
import ../share/samples { sample_terms, this_monday }
import ../share/terms { Terms }
import ./account
import ./orders { Order }
import ./people
import ./planning
import ./production
import ./reset
import ./roles { Role }
import ./storehouse { Cause, CorrectionSize }
import ./weeks { Stage }

// Kills the server and starts it again, with any settings that change, as in "MAIL_FROM=…".
pub fn restart(settings: [Text] = []) {
  kill()
  start(settings)
}

// ## People

// The settings in `play` add an admin, who is `signed_in("admin")`.
pub fn signed_in(name: Str) -> TestClient {
  signing_in = Server.account.sign_in("{name}@example.com", "a-password")
  as_user(name).with_login(anonymous().post_call(signing_in))
}

// Gives someone who has accepted the admin's invitation, and their account's id.
pub fn invited(name: Str, role: Role = :trader) -> (TestClient, Text) {
  (admin, since) = (signed_in("admin"), checkpoint())
  admin.send(Server.people.invite(name, "{name}@example.com", role))
  anonymous().send(Server.reset.set_password(mailed_code(name, since), "a-password"))
  (signed_in(name), id_of(admin, name))
}

// Gives a new trader, for a scene that doesn't need their id.
pub fn joined(name: Str) -> TestClient { invited(name).0 }

pub fn id_of(staff: TestClient, name: Str) -> Text {
  everyone = staff.send(Server.people.list())
  copy (everyone.first_where(it => it.email == "{name}@example.com") else panic("not listed")).id
}

// Gives the code that ends the link in the newest mail to them.
pub fn mailed_code(name: Str, since: Checkpoint) -> Text {
  to_them: Text = "MAIL {name.lower_ascii()}@example.com"
  expect becomes_true(20s, () => not since.outgoing_calls(to_them).is_empty())
  line = copy last_as_reply(since.outgoing_calls(to_them)).body.lines()[0]
  Text(line.cut('#').1 else panic("the mail starts with its link"))
}

// ## Weeks

pub fn open_week(manager: TestClient, monday: Date, terms: Terms = sample_terms) {
  manager.send(Server.planning.open_week(monday, terms))
}

// Signs in the admin, has them open this week, and gives their client.
pub fn open_this_week() -> TestClient {
  manager = signed_in("admin")
  open_week(manager, this_monday)
  manager
}

pub fn book_for(client: TestClient, monday: Date = this_monday) -> Book {
  client.send(Server.weeks.one(monday)).book
}

pub fn set_terms(manager: TestClient, terms: Terms, monday: Date = this_monday) {
  change = Edit.of(book_for(manager, monday).terms, terms)
  _ = manager.send(Server.planning.change_terms(monday, change))
}

pub fn move_through(manager: TestClient, stages: [Stage], monday: Date = this_monday) {
  for stage in stages {
    plan = manager.send(Server.production.sheet(monday)).plan
    spare = book_for(manager, monday).spare_bags()
    manager.send(
      Server.production.move_to(Seen.of(plan), stage, if stage is :closed { spare } else { none })
    )
  }
}

// ## Orders

// Orders at the trader's present prices.
pub fn buy(trader: TestClient, bags: OrderSize, grade: Grade, monday: Date = this_monday) {
  week = trader.send(Server.weeks.one(monday))
  quote = week.book.quote(grade, bags, has_given_up: week.has_given_up.get(grade))
  trader.send(Server.orders.place(monday, quote))
}

// Does the same in this week, and gives the order's id.
pub fn bought(trader: TestClient, bags: OrderSize, grade: Grade) -> Text {
  buy(trader, bags, grade)
  copy orders_of(trader)[0].id
}

// Orders at prices that the test names, so it fails unless they're the trader's.
pub fn order_at(trader: TestClient, grade: Grade, discounted: Lot, full_price: Lot) {
  trader.send(Server.orders.place(this_monday, Quote { grade, discounted, full_price }))
}

pub fn cancel_newest(trader: TestClient) {
  trader.send(Server.orders.cancel(orders_of(trader)[0].id))
}

pub fn reduce_newest(trader: TestClient, bags: OrderSize) {
  trader.send(Server.orders.reduce(orders_of(trader)[0].id, bags))
}

// This and the next two give the newest first.
pub fn orders_of(trader: TestClient) -> List<Order> { trader.send(Server.orders.mine()) }

pub fn totals(trader: TestClient) -> List<Int> { orders_of(trader).map(it => it.quote.total()) }

// Gives each order's bags, its total and what it was reduced from.
pub fn summaries(trader: TestClient) -> List<(Int, Int, Int?)> {
  orders_of(trader).map(it => (it.quote.bags(), it.quote.total(), it.reduced_from))
}

// Gives this week's `offers`, less those that the trader has given up.
pub fn offered_to(trader: TestClient) -> List<Int> {
  week = trader.send(Server.weeks.one(this_monday))
  Grade.all.map(grade => if week.has_given_up.get(grade) { 0 } else { week.book.on_offer(grade) })
}

// ## The store

// Gives the fine, the medium and the coarse.
pub fn free_counts(manager: TestClient) -> List<Int> {
  free = manager.send(Server.storehouse.contents()).free
  [free.fine, free.medium, free.coarse]
}

// Gives the newest first.
pub fn movements(manager: TestClient) -> List<(Grade, Int, Cause)> {
  manager.send(Server.storehouse.contents()).lines.map(line => (line.grade, line.bags, line.cause))
}

pub fn add_bags(manager: TestClient, bags: CorrectionSize, grade: Grade) {
  manager.send(Server.storehouse.correct(:add, bags, grade, "counted in the shed"))
}

pub fn write_off(manager: TestClient, bags: CorrectionSize, grade: Grade) {
  manager.send(Server.storehouse.correct(:write_off, bags, grade, "damp"))
}

// Sets a week's stock.
pub fn give(manager: TestClient, stock: Stock, monday: Date = this_monday) {
  change = Edit.of(book_for(manager, monday).stock, stock)
  saved = manager.send(Server.storehouse.set_stock(monday, change))
  expect saved == stock
}

// Opens this week with that stock, and leaves nothing free. Gives the manager.
pub fn open_with_stock(stock: Stock) -> TestClient {
  manager = open_this_week()
  for grade in Grade.all {
    if stock.get(grade) > 0 { add_bags(manager, stock.get(grade), grade) }
  }

  give(manager, stock)
  manager
}

// Leaves this week in production, with 7 batches. Gives the manager and Ada.
pub fn make_first_week() -> (TestClient, TestClient) {
  (manager, ada) = (open_this_week(), joined("ada"))
  buy(ada, 19, :fine)
  buy(joined("bola"), 8, :medium)
  move_through(manager, [:in_production])
  (manager, ada)
}

// ## Screens

pub fn sign_in_by_form(tab: BrowserTab, name: Str, password: Str) {
  tab.type("Email", "{name}@example.com")
  tab.type("Password", password)
  tab.click("Sign in")
}

pub fn type_sample_terms(tab: BrowserTab) {
  tab.type("Bags of fine", "3")
  tab.type("Bags of medium", "5")
  tab.type("Bags of coarse", "2")
  tab.type("Roots for a batch (kg)", "2200")
  tab.type("Most batches in the week", "12")
  tab.type("Fine (₦)", "40,000")
  tab.type("Medium (₦)", "34000")
  tab.type("Coarse (₦)", "30000")
  tab.type("Discount on spare bags (%)", "15")
}

// Gives each row of the table on the screen, with bars between its cells.
pub fn rows(tab: BrowserTab, within: Str = "") -> List<Text> {
  List.filled_by(tab.count(css("{within} tbody tr")), i => {
    tab.texts(css("{within} tbody tr:nth-child({i + 1}) > *"))
      .filter(cell => cell != "")
      .join(" | ")
  })
}

// These give the large figures at the top of a screen, and the line under each.
pub fn figures(tab: BrowserTab) -> List<Text> { tab.texts(css(".stats dt + dd")) }
pub fn small_print(tab: BrowserTab) -> List<Text> { tab.texts(css(".stats dd + dd")) }
