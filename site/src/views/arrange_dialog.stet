// Rebuilds the outline from the fields' crops and locations.
import widgets/dialog
import ../rules/arrange { Arrangement, Trait, arranged }
import ../rules/unit { Percent }
import ../selection
import ../store

pub view ArrangeDialog(on.close) {
  var first = Trait.crop

  fn arrange(outer_discount: Percent, inner_discount: Percent) {
    next = arranged(store.current, Arrangement { first: @first, outer_discount, inner_discount })
    if store.change(farm => farm = next) {
      selection.select(none)
      on.close()
    }
  }

  <dialog.AlertDialog aria-label="Arrange the fields" on.close={on.close()}>
    <h2>"Arrange the fields"</h2>
    <form on.submit={arrange(form)}>
      <label>
        "Order"
        <select value={edit @first}>
          for kind in Trait.all {
            <option value={kind.name}>"By {kind.word}, then by {kind.other.word}"</option>
          }
        </select>
      </label>
      <label>
        "Discount for a whole {@first.word}, %"
        <input name="outer_discount" inputmode="decimal" value="0"/>
      </label>
      <label>
        "Discount for one crop at one location, %"
        <input name="inner_discount" inputmode="decimal" value="0"/>
      </label>
      <p class="note">
        "This replaces every branch under the farm, and makes each {@first.word} a unit."
      </p>
      <footer>
        <button type="button" on.click={on.close()}>"Cancel"</button>
        <button class="primary">"Arrange fields"</button>
      </footer>
    </form>
  </dialog.AlertDialog>
}
