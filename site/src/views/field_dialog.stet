// The form for a new field, whether it's on new land or another crop on a field's.
import text_search
import widgets/combobox
import widgets/dialog
import ../navigation
import ../rules/arrange { Trait }
import ../rules/details { Details }
import ../rules/editing
import ../rules/farm { Farm }
import ../rules/field { Field }
import ../rules/refusals { Refusal }
import ../selection
import ../store
import ./words { plain }

// What the form starts with.
data Suggested {
  name: Text = "",
  crop: Text = "",
  location: Text = "",
  acres: Text = "",
  guarantee: Text = "",
  price: Text = "",
  premium: Text = "",
  land: Text = "",
}

pub view AddFieldDialog() {
  var parent = selection.branch_id

  // Fields in one branch tend to share a crop and a price, so the form starts with a neighbor's.
  var neighbor = editing.find(store.current.outline, selection.branch_id)?.fields().last()

  <FieldDialog
    label="Add a field"
    place={store.title(@parent)}
    start={@neighbor.map(field => like(field)) else Suggested {}}
    on.save={add(value, (farm, added) => editing.add_field(edit farm, added, @parent))}
  />
}

fn like(neighbor: Field) -> Suggested {
  Suggested {
    crop: neighbor.crop,
    location: neighbor.location,
    acres: plain(neighbor.acres),
    guarantee: plain(neighbor.guarantee),
    price: plain(neighbor.price),
    premium: plain(neighbor.premium),
  }
}

pub view AddCropDialog(field: Field) {
  <FieldDialog
    label="Add a crop"
    place={field.title()}
    start={Suggested {
      name: field.name,
      location: field.location,
      acres: plain(field.acres),
      land: field.land else field.name,
    }}
    on.save={add(value, (farm, added) => editing.add_crop(edit farm, field.id, added))}
  />
}

fn add(details: Details, put: fn(edit Farm, Field) fails Refusal) {
  added = details.to_field(store.current.next_id())
  if store.change(farm => put(edit farm, added)) {
    selection.select(added.id)
    navigation.close_dialog()
  }
}

view FieldDialog(label: Str, place: Str, start: Suggested, on.save: Details) {
  fn save(details: Details) { on.save(details) }

  // A click outside doesn't close it, since that would lose a half-filled form.
  <dialog.AlertDialog aria-label={label} on.close={navigation.close_dialog()}>
    <h2>"{label} to {place}"</h2>
    // allow(unchecked-edit): These are only suggestions, and replace nothing.
    <form on.submit={save(form)}>
      <label>
        "Name" <input name="name" value={start.name} autofocus={start.name.is_empty()}/>
      </label>
      <div class="pair">
        <label>
          "Crop"
          <TraitInput
            kind={:crop}
            name="crop"
            start={start.crop}
            autofocus={not start.name.is_empty()}
          />
        </label>
        <label>
          "Location"
          <TraitInput kind={:location} name="location" start={start.location}/>
        </label>
        <Amount label="Acres" name="acres" start={start.acres}/>
        <Amount label="Guarantee, bu/ac" name="guarantee" start={start.guarantee}/>
        <Amount label="Price, $/bu" name="price" start={start.price}/>
        <Amount label="Premium, $/ac" name="premium" start={start.premium}/>
      </div>
      <label>"Land" <input name="land" value={start.land}/></label>
      <p class="note">
        "Land is optional. Give the same one to each crop that takes its turn on a piece of land. Give the premium for insuring this field alone, before any discount. Pounds or kilograms work in place of bushels, if the price and the yields use them too."
      </p>
      <footer>
        <button type="button" on.click={navigation.close_dialog()}>"Cancel"</button>
        <button class="primary">"Save field"</button>
      </footer>
    </form>
  </dialog.AlertDialog>
}

view Amount(label: Str, name: HtmlName, start: Str) {
  <label>{label} <input name={name} inputmode="decimal" value={start}/></label>
}

// Suggests the crops or the locations that the farm already has.
view TraitInput(kind: Trait, name: HtmlName, start: Str, autofocus: Bool = false) {
  var text: Text = start
  live known = kind.groups(store.current.fields()).map(group => "{kind.of(group[0])}")

  <combobox.Combobox
    name={name}
    autofocus={autofocus}
    text={@text}
    options={@known.filter(option => text_search.contains(option, @text))}
    on.input={@text = value}
    on.pick={@text = value}
  >
    view row(option) { {option} }
  </combobox.Combobox>
}
