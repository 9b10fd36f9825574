// Shows why a week needs its batches. Each grade's bar is its stock and then all that those batches
// make of it, so the most demanded grade's orders reach into the last batch, and the rest of each
// bar is spare.
import ../../share/book { Book }
import ../../share/grades { Grade }
import ../../share/words

// With more batches than this, the lines between them would hide the bars on a phone.
const most_marked_batches = 40

pub view BatchChart(book: Book, is_made: Bool) {
  live per_batch = book.terms.per_batch

  <section>
    <hgroup>
      <h2>{headline(book)}</h2>
      <p>
        "A batch sifts into {words.bags_of(@per_batch.fine, :fine)}, {@per_batch.medium} of medium and {@per_batch.coarse} of coarse."
      </p>
      if book.has_stock() {
        <p>"This week's stock is {words.bags_of_each(book.stock_bags())}, which is used first."</p>
      }
    </hgroup>
    if book.supply() is not :empty {
      for grade in Grade.all {
        <GradeBar book={book} grade={grade} is_made={is_made}/>
      }
    }
  </section>
}

fn headline(book: Book) -> Text {
  if book.total_ordered() == 0 { return "No orders, so no batches" }
  leader = book.most_demanded() else return "The stock covers the orders, so no batches"
  "The orders for {leader.name} take {words.batches(book.batches())}"
}

view GradeBar(book: Book, grade: Grade, is_made: Bool) {
  live full_price = book.full_price.get(grade)
  live discounted = book.discounted.get(grade)
  live stock = book.stock.get(grade)
  live made = book.made(grade)
  live total = @made + @stock

  <div class="grade-bar grade-{grade.name}">
    <p><strong>{grade.label}</strong><span class="muted">" {words.bags(@total)}"</span></p>
    if @total > 0 {
      <ul class="key">
        <li><i class="full-price"></i>"{@full_price.with_commas()} full price"</li>
        <li><i class="discounted"></i>"{@discounted.with_commas()} discounted"</li>
        <li><i class="spare"></i>"{book.spare(grade).with_commas()} spare"</li>
      </ul>
      <div class="bar spare" aria-hidden="true">
        <span class="full-price" style.width="{percent(@full_price, @total)}%"></span>
        <span class="discounted" style.width="{percent(@discounted, @total)}%"></span>
        if book.batches() <= most_marked_batches {
          <div
            class="batches"
            class.after-stock={@stock > 0}
            style.width="{percent(@made, @total)}%"
          >
            for _batch in 0..book.batches() { <i></i> }
          </div>
        }
      </div>
      if book.has_stock() {
        <Sources stock={@stock} made={@made} is_made={is_made}/>
      }
    }
  </div>
}

// The line under a bar, which says where its bags come from.
view Sources(stock: Int, made: Int, is_made: Bool) {
  <div class="sources">
    <div class="line from-batches" aria-hidden="true">
      <span class="from-stock" style.width="{percent(stock, stock + made)}%"></span>
    </div>
    <span><i class="from-stock"></i>"{stock.with_commas()} from stock"</span>
    <span>
      <i class="from-batches"></i>
      "{made.with_commas()} {if is_made { "made" } else { "to be made" }}"
    </span>
  </div>
}

// This is rounded to one decimal place.
fn percent(part: Int, whole: Int) -> F64 { (F64(part) * 1000.0 / F64(whole)).round() / 10.0 }
