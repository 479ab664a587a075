// The outline, with a switch on each branch that makes it one unit.
import icons { Icon }
import extra/tree_view
import extra/tree_view/movable
import extra/viewers/trees
import ../entries
import ../navigation
import ../rules/editing
import ../rules/field { Id }
import ../rules/outline { Node }
import ../selection
import ../store
import ./inspector { Inspector }
import ./row_name { RowName }
import ./words { plain }

// How a row of the outline stands to the units. A branch is `split` if its fields are in several.
type Standing = unit | member | split

live standings = find_standings(store.current.outline, store.current.pooled, false)

pub view OutlinePanel() {
  live content = trees.from_items([item_of(store.current.outline)])
  live selected = selection.node.map(node => "{node.id()}")
  live tree = tree_view.tree(
    @content,
    selected: @selected,
    selects_branches: true,
    on.select: selection.select(id_of(value)),
  )

  <aside class="outline panel" aria-labelledby="outline-title">
    <header>
      <h2 id="outline-title">"Outline"</h2>
      <p class="muted">
        "Switch on a branch to insure its fields as one unit. Drag rows to regroup them."
      </p>
    </header>
    <div class="row toolbar">
      <button class="small" on.click={navigation.open(:add_field)}>
        <Icon name={icons.plus}/>"Add field"
      </button>
      <button class="small" on.click={add_branch()}><Icon name={icons.plus}/>"Add branch"</button>
      <button
        class="small"
        disabled={store.current.fields().is_empty()}
        on.click={navigation.open(:arrange)}
      >
        <Icon name={icons.list_tree}/>"Arrange"
      </button>
    </div>
    <movable.Movable tree={@tree} label="Fields and branches" on.move={move_row(value)}>
      view text(row) { <RowText row={row}/> }
      view buttons(row) {
        if row.is_open is not none { <UnitSwitch row={row}/> }
      }
    </movable.Movable>
    <Inspector key={entries.edition}/>
  </aside>
}

view RowText(row: tree_view.Row) {
  live standing = @standings.get(row.id) else :split

  <span class="node is-{@standing.name}" class.is-branch={row.is_open is not none}>
    if @standing is :unit { <Icon name={icons.fence}/> }
    <span class="name"><RowName id={id_of(row.id)} name={row.label}/></span>
    <small>{row.detail}</small>
  </span>
}

view UnitSwitch(row: tree_view.Row) {
  live id = id_of(row.id)
  live standing = @standings.get(row.id) else :split

  if @standing is not :member {
    <input
      type="checkbox"
      role="switch"
      aria-label="Insure {store.title(@id)} as one unit"
      checked={@standing is :unit}
      on.change={store.change(farm => farm.set_pooled(@id, checked))}
    />
  }
}

fn add_branch() {
  id = store.current.next_id()
  if store.change(farm => editing.add_branch(edit farm, id, "New branch", selection.branch_id)) {
    selection.select(id)
    Window.focus("branch-name")
  }
}

// A row that's dropped outside the farm goes at the farm's end.
fn move_row(move: movable.Move) {
  store.change(farm => {
    parent = move.parent.map(id => id_of(id)) else farm.outline.id()
    editing.move(edit farm, id_of(move.id), parent, move.before.map(id => id_of(id)))
  })
}

fn id_of(item_id: Str) -> Id { item_id.to_int() else panic("item_of writes a number") }

fn item_of(node: Node) -> tree_view.Item {
  tree_view.Item {
    id: "{node.id()}",
    label: if node is :field(field) { field.title() } else { node.name() },
    detail: match node {
      :field(field) => "{plain(field.acres)} ac"
      :branch(branch) => "{plain(branch.discount)}% off"
    },
    children: node.children().map(child => item_of(child)),
    is_branch: node is :branch(_),
    starts_open: true,
  }
}

fn find_standings(node: Node, pooled: Set<Id>, is_in_unit: Bool) -> Map<Text, Standing> {
  standing: Standing = if is_in_unit {
    :member
  } else if node is :field(_) or pooled.has(node.id()) {
    :unit
  } else {
    :split
  }

  var found = Map<Text, Standing>()
  found["{node.id()}"] = standing
  for child in node.children() {
    for id, inner in find_standings(child, pooled, standing is not :split) { found[id] = inner }
  }

  found
}
