// Past yields, with a row for each field and a column for each year.
import fields
import icons { Icon }
import extra/data_table
import extra/data_table/clipboard_text
import widgets/menus
import ../entries
import ../rules/field { Entry, Field, Id, Year }
import ../rules/harvests
import ../rules/land { Use, land_key, lands, use_of }
import ../store
import ../undo_keys
import ./row_name { RowName }
import ./words { plain }

data YieldRow { position: Int, id: Id, name: Text }
YieldRow is fields.Fields

pub view YieldGrid() {
  live all_fields = store.current.fields()
  live keys = @all_fields.map(field => land_key(field))
  live has_lands = @keys.any(key => key is not none)
  live rows = List.filled_by(@all_fields.size, position => YieldRow {
    position,
    id: @all_fields[position].id,
    name: @all_fields[position].title(),
  })

  // What each Land was used for in each year.
  live uses = find_uses(@all_fields, store.current.years)

  // Rows aren't sorted, since a paste goes down them in the outline's order.
  live columns = [
    data_table.column("name", "Field", sortable: false, width: if @has_lands { 190 } else { 124 }),
    data_table.column("guarantee", "Guarantee", width: 84, numeric: true, has_data: false),
  ]
    + store.current.years.map(
      year => data_table.column("{year}", "{year}", width: 50, numeric: true, has_data: false)
    )
  live table = data_table.table(@rows, row => "{row.id}", @columns, is_paged: false)

  <section class="panel stack" aria-labelledby="yields-title">
    <header>
      <h2 id="yields-title">"Past yields, bu/ac"</h2>
      <YearControls key={entries.edition}/>
    </header>
    <p class="note">
      "Type into a cell, or paste a block from a spreadsheet. A yield below the guarantee is shaded. Enter 0 for a total loss, since a blank counts as exactly the guarantee, and a dash where a field wasn’t grown. A year needs yields for at least half of the pieces of land that were farmed."
    </p>
    if @has_lands {
      <p class="note">
        "Fill in just the crop that each piece of land grew. Its other blanks turn gray, and aren’t missing. A question mark is land whose crop is unknown."
      </p>
    }
    <data_table.Table table={@table} label="Yields" cards={false} class="yield-grid pin-first">
      view cell(row, column) {
        field = @all_fields.get(row.position) else return
        if store.current.years.first_where(year => "{year}" == column) is some(year) {
          use = if @keys.get(row.position) is some(some(key)) {
            @uses.get((key, year))
          } else {
            none
          }
          <YieldCell
            key={entries.edition}
            field={field}
            position={row.position}
            year={year}
            use={use}
          />
        } else if column == "guarantee" {
          <b>{plain(field.guarantee)}</b>
        } else {
          <RowName id={row.id} name={row.name}/>
        }
      }
    </data_table.Table>
  </section>
}

fn find_uses(all_fields: [Field], years: [Year]) -> Map<(Text, Year), Use> {
  var uses = Map<(Text, Year), Use>()
  for key, crops in lands(all_fields) {
    for year in years { uses[(key, year)] = use_of(crops, year) }
  }

  uses
}

view YieldCell(field: Field, position: Int, year: Year, use: Use?) {
  live entry = field.entry(year)
  live is_other_crop = @entry is :blank and use is some(:has_yield)
  live is_unknown = @entry is :blank and use is some(:unknown_crop)

  // The entry that's under way here (see entries.stet). While there's none, the cell that has the
  // focus keeps its yield selected, so that the next key replaces it.
  var typed: Text? = none

  fn save(block: [List<Text>]) -> ignorable Bool {
    store.change(farm => harvests.enter_yields(edit farm, field.id, year, block))
  }

  fn enter_typing() {
    if @typed is some(text) {
      save([[text]])
      drop_typing()
    }
  }

  fn drop_typing() {
    @typed = none
    entries.end_typing()
  }

  // Selects this year's yield in that row, or this cell's again if there's no such row.
  fn enter_and_go_to(row: Int) {
    enter_typing()
    Window.focus("yield-{row}-{year}")
    entries.select_when_drawn()
  }

  fn enter_and_stay() { enter_and_go_to(position) }

  fn take_back_typing() {
    drop_typing()
    entries.select_when_drawn()
  }

  fn undo_or_redo(step: undo_keys.Step) {
    if step is :undo and @typed is not none { return take_back_typing() }

    // Going to the Redo button would enter the typing too.
    enter_typing()
    undo_keys.run(step)
    entries.select_when_drawn()
  }

  fn press(key: KeyEvent) {
    match key.key {
      "Enter" if key.shift => enter_and_stay()
      "Enter" => enter_and_go_to(position + 1)
      "Escape" => take_back_typing()
      else => {
        undo_or_redo(undo_keys.step_for(key) else return)
        key.prevent_default()
      }
    }
  }

  // A paste takes the place of any typing, unless it's refused.
  fn paste(event: TextEvent) {
    if event.text.is_empty() { return }
    if save(clipboard_text.read(event.text)) { drop_typing() }
    enter_and_stay()
  }

  // It has no inputmode, since some phones' keypads for numbers have no dash.
  <input
    id="yield-{position}-{year}"
    aria-label="{field.title()} in {year}"
    autocomplete="off"
    aria-description={if @is_other_crop { some("Its land grew another crop.") } else { none }}
    placeholder={if @is_unknown { some("?") } else { none }}
    class="entry"
    class.other-crop={@is_other_crop}
    class.short={@entry is :yielded(amount) and amount < field.guarantee}
    value={@typed else text_of(@entry)}
    on.focus={entries.select_all()}
    on.input={@typed = value}
    on.change={enter_typing()}
    on.blur={enter_typing()}
    on.paste.prevent={paste(event)}
    on.mousedown.prevent={enter_and_stay()}
    on.keydown={press(event)}
    on.keydown.down.prevent={enter_and_go_to(position + 1)}
    on.keydown.up.prevent={enter_and_go_to(position - 1)}
  />
}

fn text_of(entry: Entry) -> Text {
  match entry {
    :yielded(amount) => plain(amount)
    :dash => "-"
    :blank => ""
  }
}

view YearControls() {
  live suggested = store.current.years.last().map(last => last + 1)

  fn add(year: Year) {
    if store.change(farm => harvests.add_year(edit farm, year)) { Window.focus("yield-0-{year}") }
  }

  <div class="row">
    // allow(unchecked-edit): The year is only a suggestion, and replaces nothing.
    <form class="row" key={@suggested} on.submit={add(form)}>
      <input name="year" aria-label="Year to add" inputmode="numeric" value={@suggested}/>
      <button><Icon name={icons.plus}/>"Add year"</button>
    </form>
    <menus.Menu class="ghost" disabled={store.current.years.is_empty()}>
      view label() { "Remove a year" }
      for year in store.current.years {
        <menus.MenuItem on.click={store.change(farm => harvests.remove_year(edit farm, year))}>
          "Remove {year}"
        </menus.MenuItem>
      }
    </menus.Menu>
  </div>
}
