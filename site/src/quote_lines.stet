// A quote's bags at each price, and its total.
import ../../share/quote { Lot, Quote }
import ../../share/words

pub view QuoteLines(quote: Quote) {
  <dl class="quote" aria-live="polite">
    <LotLine lot={quote.discounted}/>
    <LotLine lot={quote.full_price}/>
    <div class="total"><dt>"Total"</dt><dd>{words.naira(quote.total())}</dd></div>
  </dl>
}

view LotLine(lot: Lot) {
  if lot.bags > 0 {
    <div>
      <dt>"{words.bags(lot.bags)} at {words.naira(lot.price)}"</dt>
      <dd>{words.naira(lot.total())}</dd>
    </div>
  }
}
