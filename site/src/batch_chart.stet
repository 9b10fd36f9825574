// Shows why a week needs its batches. Each grade's bar is all that those batches make of it, so the
// most demanded grade's orders reach into the last batch, and the rest of each bar is spare.
import ../../share/book { Book }
import ../../share/grades { Grade }
import ../../share/words

// With more batches than this, the lines between them would hide the bars on a phone.
const most_marked_batches = 40

pub view BatchChart(book: Book) {
  live per_batch = book.terms.per_batch

  <section>
    <hgroup>
      <h2>{headline(book)}</h2>
      <p>
        "A batch sifts into {words.bags_of(@per_batch.fine, :fine)}, {@per_batch.medium} of medium and {@per_batch.coarse} of coarse."
      </p>
    </hgroup>
    if book.batches() > 0 {
      for grade in Grade.all { <GradeBar book={book} grade={grade}/> }
    }
  </section>
}

fn headline(book: Book) -> Text {
  leader = book.most_demanded() else return "No orders, so no batches"
  "The orders for {leader.name} take {words.batches(book.batches())}"
}

view GradeBar(book: Book, grade: Grade) {
  live full_price = book.full_price.get(grade)
  live discounted = book.discounted.get(grade)
  live made = book.made(grade)

  <div class="grade-bar grade-{grade.name}">
    <p><strong>{grade.label}</strong><span class="muted">" {words.bags(@made)}"</span></p>
    <ul class="key">
      <li><i class="full-price"></i>"{@full_price.with_commas()} full price"</li>
      <li><i class="discounted"></i>"{@discounted.with_commas()} discounted"</li>
      <li><i class="spare"></i>"{book.spare(grade).with_commas()} spare"</li>
    </ul>
    <div class="bar spare" aria-hidden="true">
      <span class="full-price" style.width="{percent(@full_price, @made)}%"></span>
      <span class="discounted" style.width="{percent(@discounted, @made)}%"></span>
      if book.batches() <= most_marked_batches {
        <div class="batches">
          for _batch in 0..book.batches() { <i></i> }
        </div>
      }
    </div>
  </div>
}

// This is rounded to one decimal place.
fn percent(part: Int, whole: Int) -> F64 { (F64(part) * 1000.0 / F64(whole)).round() / 10.0 }
