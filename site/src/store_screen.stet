// The managers' view of the store. For anyone else the query is refused, and they get the error
// page.
import widgets/toasts
import ../../share/grades { Grade }
import ../../src/storehouse
import ./layout { Field, Shell }
import ./store_tables { HoldingsTable, MovementsTable }

view StoreScreen() at "/store" in Shell {
  live contents = await Server.storehouse.contents()

  <title>"Store"</title>
  <hgroup>
    <h1>"Store"</h1>
    <p>"A week's spare bags come here when it's closed. Give them to an open week to sell them."</p>
  </hgroup>
  <dl class="stats">
    for grade in Grade.all {
      <div>
        <dt>"Free {grade.name}"</dt>
        <dd>{@contents.free.get(grade).with_commas()}</dd>
        <dd>
          "and {@contents.held.sum(it => Int(it.stock.get(grade))).with_commas()} held by weeks"
        </dd>
      </div>
    }
  </dl>
  <section><h2>"Held by weeks"</h2><HoldingsTable list={@contents.held}/></section>
  <section class="screen-only"><h2>"Correct the free bags"</h2><CorrectionForm/></section>
  <section><h2>"Movements"</h2><MovementsTable lines={@contents.lines}/></section>
}

view CorrectionForm() {
  <form
    class="card medium-width"
    on.submit={
      await Server.storehouse.correct(form)
      form.reset()
      toasts.show("The free bags have been corrected.", kind: :success)
    }
  >
    <div class="three-across">
      <label>
        "Correction"
        <select name="correction">
          <option value="add">"Add"</option>
          <option value="write_off">"Write off"</option>
        </select>
      </label>
      <label>
        "Grade"
        <select name="grade">
          for grade in Grade.all { <option value={grade.name}>{grade.label}</option> }
        </select>
      </label>
      <Field label="Bags" name="bags" inputmode="numeric" autocomplete="off" required/>
    </div>
    <Field label="Reason" name="reason" autocomplete="off" required/>
    <footer><button class="primary">"Save the correction"</button></footer>
  </form>
}
