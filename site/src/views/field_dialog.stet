// The form for a new field.
import text_search
import widgets/combobox
import widgets/dialog
import ../rules/arrange { Trait }
import ../rules/details { Details }
import ../rules/editing
import ../selection
import ../store
import ./words { plain }

pub view AddFieldDialog(on.close) {
  var parent = selection.branch_id

  // Fields in one branch tend to share a crop and a price, so the form starts with a neighbor's.
  var neighbor = editing.find(store.current.outline, selection.branch_id)?.fields().last()

  fn add(details: Details) {
    id = store.current.next_id()
    if store.change(farm => editing.insert(edit farm, :field(details.to_field(id)), @parent)) {
      selection.select(id)
      on.close()
    }
  }

  // A click outside doesn't close it, since that would lose a half-filled form.
  <dialog.AlertDialog aria-label="Add a field" on.close={on.close()}>
    <h2>"Add a field to {store.title(@parent)}"</h2>
    // allow(unchecked-edit): The neighbor's details are only suggestions, and replace nothing.
    <form on.submit={add(form)}>
      <label>"Name" <input name="name" autofocus/></label>
      <div class="pair">
        <label>"Crop" <TraitInput kind={:crop} name="crop" start={@neighbor?.crop else ""}/></label>
        <label>
          "Location"
          <TraitInput kind={:location} name="location" start={@neighbor?.location else ""}/>
        </label>
        <Amount label="Acres" name="acres" start={@neighbor.map(it => plain(it.acres))}/>
        <Amount
          label="Guarantee, bu/ac"
          name="guarantee"
          start={@neighbor.map(it => plain(it.guarantee))}
        />
        <Amount label="Price, $/bu" name="price" start={@neighbor.map(it => plain(it.price))}/>
        <Amount
          label="Premium, $/ac"
          name="premium"
          start={@neighbor.map(it => plain(it.premium))}
        />
      </div>
      <label>"Land" <input name="land"/></label>
      <p class="note">
        "Land is optional. Give the same one to each crop that takes its turn on a piece of land. Give the premium for insuring this field alone, before any discount. Pounds or kilograms work in place of bushels, if the price and the yields use them too."
      </p>
      <footer>
        <button type="button" on.click={on.close()}>"Cancel"</button>
        <button class="primary">"Save field"</button>
      </footer>
    </form>
  </dialog.AlertDialog>
}

view Amount(label: Str, name: HtmlName, start: Text?) {
  <label>{label} <input name={name} inputmode="decimal" value={start else ""}/></label>
}

// Suggests the crops or the locations that the farm already has.
view TraitInput(kind: Trait, name: HtmlName, start: Str) {
  var text: Text = start
  live known = kind.groups(store.current.fields()).map(group => "{kind.of(group[0])}")

  <combobox.Combobox
    name={name}
    text={@text}
    options={@known.filter(option => text_search.contains(option, @text))}
    on.input={@text = value}
    on.pick={@text = value}
  >
    view row(option) { {option} }
  </combobox.Combobox>
}
