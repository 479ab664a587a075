// The controls for the selected row, under the outline.
import icons { Icon }
import widgets/toasts
import ../entries
import ../navigation
import ../rules/editing
import ../rules/field { Deductible, Field, Id, Name }
import ../rules/outline { Branch }
import ../rules/refusals { Refusal }
import ../rules/tradeoff { tradeoffs }
import ../rules/unit { Percent }
import ../selection
import ../store
import ./words { plain, unit_price }

pub view Inspector() {
  <div class="inspector">
    match selection.node {
      some(:branch(branch)) => <BranchControls key={branch.id} branch={branch}/>
      some(:field(field)) => <FieldControls key={field.id} field={field}/>
      none => <p class="note">
        "Select a branch to name it and set its discount, or a field to see its details."
      </p>
    }
  </div>
}

view BranchControls(branch: Branch) {
  live is_farm = branch.id == store.current.outline.id()

  fn rename(text: Str) {
    name =
      Name.of(text.trim()) else return entries.refuse(Refusal { reason: "A branch needs a name." })
    store.change(farm => editing.rename_branch(edit farm, branch.id, name))
  }

  fn set_discount(discount: Percent) {
    store.change(farm => editing.set_discount(edit farm, branch.id, discount))
  }

  fn set_deductible(deductible: Deductible) { store.change(farm => farm.deductible = deductible) }

  <div class="fields" class.of-farm={@is_farm}>
    <label>
      if @is_farm { "Farm name" } else { "Branch name" } <input
        id="branch-name"
        value="{branch.name}"
        on.focus={entries.select_all()}
        on.change={rename(value)}
      />
    </label>
    <label>
      "Discount, %"
      <input inputmode="decimal" value={branch.discount} on.change={set_discount(value)}/>
    </label>
    if @is_farm {
      <label>
        "Deductible, $"
        <input inputmode="numeric" value={store.deductible} on.change={set_deductible(value)}/>
      </label>
    }
  </div>
  <div class="row">
    <p class="note">{break_even_note(branch.id)}</p>
    if not @is_farm {
      <button
        class="small ghost end"
        data-tip="What’s in it moves up a level."
        on.click={remove(branch.id)}
      >
        <Icon name={icons.ungroup}/>"Ungroup"
      </button>
    }
  </div>
}

view FieldControls(field: Field) {
  <p class="note">
    <b>{field.name}</b>
    ": {field.crop} at {field.location}, guaranteed {plain(field.guarantee)} bu/ac at {unit_price(field.price)}."
  </p>
  <div class="row toolbar">
    <button class="small" on.click={navigation.open(:add_crop(field))}>
      <Icon name={icons.sprout}/>"Add a crop"
    </button>
    <button class="small" on.click={navigation.show(:fields)}>
      <Icon name={icons.pencil}/>"Edit fields"
    </button>
    <button class="small ghost end" on.click={remove(field.id)}>
      <Icon name={icons.trash_2}/>"Remove field"
    </button>
  </div>
}

fn remove(id: Id) {
  title = store.title(id)
  if store.change(farm => editing.remove(edit farm, id), removes: id) {
    selection.select(none)
    toasts.show("Removed {title}. Undo brings it back.")
  }
}

fn break_even_note(id: Id) -> Text {
  node = editing.find(store.insured, id) else return ""
  if node.fields().size == 1 {
    return "The discount needs two fields. It’s kept until there’s another."
  }

  tradeoff = tradeoffs(node, store.deductible, store.replayed_years).first()
    else return "Drag fields in, or add one."
  if store.replayed_years.is_empty() { return "" }
  if tradeoff.canceled == 0 { return "As one unit, it cancels no claims." }
  needed = tradeoff.break_even else return "No discount covers what it cancels."
  "It breaks even at {plain(needed)}% off."
}
