// The fields for a week's terms.
import editing { Draft }
import ../../share/grades { Grade }
import ../../share/terms { Terms }
import ../../share/words
import ./layout { NumberField }

pub view TermsFields(edit draft: Draft<Terms>) {
  <fieldset>
    <legend>"What one batch sifts into"</legend>
    <div class="three-across">
      <NumberField label="Bags of fine" value={edit @draft.per_batch.fine}/>
      <NumberField label="Bags of medium" value={edit @draft.per_batch.medium}/>
      <NumberField label="Bags of coarse" value={edit @draft.per_batch.coarse}/>
    </div>
  </fieldset>
  <fieldset>
    <legend>"The harvest"</legend>
    <div class="three-across">
      <NumberField label="Roots for a batch (kg)" value={edit @draft.roots_kg_per_batch}/>
      <NumberField label="Most batches in the week" value={edit @draft.max_batches}/>
    </div>
  </fieldset>
  <fieldset>
    <legend>"The price of a bag"</legend>
    <div class="three-across">
      <NumberField label="Fine (₦)" value={edit @draft.prices.fine}/>
      <NumberField label="Medium (₦)" value={edit @draft.prices.medium}/>
      <NumberField label="Coarse (₦)" value={edit @draft.prices.coarse}/>
      <NumberField label="Discount on spare bags (%)" value={edit @draft.discount_percent}/>
    </div>
    if @draft.value() is some(typed) {
      prices = Grade.all.map(grade => "{grade.name} {words.naira(typed.discounted_price(grade))}")
      <p class="muted">"Spare bags will cost: {prices.join(", ")}."</p>
    }
  </fieldset>
}
