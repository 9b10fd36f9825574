// The fields for a week's terms.
import editing { Draft }
import ../../share/grades { Grade }
import ../../share/terms { Terms }
import ../../share/words

pub view TermsFields(edit draft: Draft<Terms>) {
  <fieldset>
    <legend>"What one batch sifts into"</legend>
    <div class="three-across">
      <Number label="Bags of fine" value={edit @draft.per_batch.fine}/>
      <Number label="Bags of medium" value={edit @draft.per_batch.medium}/>
      <Number label="Bags of coarse" value={edit @draft.per_batch.coarse}/>
    </div>
  </fieldset>
  <fieldset>
    <legend>"The harvest"</legend>
    <div class="three-across">
      <Number label="Roots for a batch (kg)" value={edit @draft.roots_kg_per_batch}/>
      <Number label="Most batches in the week" value={edit @draft.max_batches}/>
    </div>
  </fieldset>
  <fieldset>
    <legend>"The price of a bag"</legend>
    <div class="three-across">
      <Number label="Fine (₦)" value={edit @draft.prices.fine}/>
      <Number label="Medium (₦)" value={edit @draft.prices.medium}/>
      <Number label="Coarse (₦)" value={edit @draft.prices.coarse}/>
      <Number label="Discount on spare bags (%)" value={edit @draft.discount_percent}/>
    </div>
    if @draft.value() is some(typed) {
      prices = Grade.all.map(grade => "{grade.name} {words.naira(typed.discounted_price(grade))}")
      <p class="muted">"Spare bags will cost: {prices.join(", ")}."</p>
    }
  </fieldset>
}

pub view Number(label: Str, ...input) {
  <div><label>{label} <input inputmode="numeric" autocomplete="off" required .../></label></div>
}
