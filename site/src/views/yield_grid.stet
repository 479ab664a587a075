// Past yields, with a row for each field and a column for each year.
import fields
import icons { Icon }
import extra/data_table
import extra/data_table/clipboard_text
import widgets/menus
import ../rules/field { Entry, Field, Id, Year }
import ../rules/harvests
import ../store
import ../typing
import ./words { plain }

data YieldRow { position: Int, id: Id, name: Text }
YieldRow is fields.Fields

pub view YieldGrid() {
  live all_fields = store.current.fields()
  live rows = List.filled_by(@all_fields.size, position => YieldRow {
    position,
    id: @all_fields[position].id,
    name: @all_fields[position].title(),
  })

  // Rows aren't sorted, since a paste goes down them in the outline's order.
  live columns = [
    data_table.column("name", "Field", sortable: false, width: 124),
    data_table.column("guarantee", "Guarantee", width: 84, numeric: true, has_data: false),
  ]
    + store.current.years.map(
      year => data_table.column("{year}", "{year}", width: 50, numeric: true, has_data: false)
    )
  live table = data_table.table(@rows, row => "{row.id}", @columns, is_paged: false)

  <section class="panel stack" aria-labelledby="yields-title">
    <header>
      <h2 id="yields-title">"Past yields, bu/ac"</h2>
      <YearControls/>
    </header>
    <p class="note">
      "Type into a cell, or paste a block from a spreadsheet. A yield below the guarantee is shaded. Enter 0 for a total loss, since a blank counts as exactly the guarantee, and a dash where a field wasn’t grown. A year needs yields for at least half of the pieces of land that were farmed."
    </p>
    <data_table.Table table={@table} label="Yields" cards={false} class="yield-grid pin-first">
      view cell(row, column) {
        field = @all_fields.get(row.position) else return
        if store.current.years.first_where(year => "{year}" == column) is some(year) {
          <YieldCell field={field} position={row.position} year={year}/>
        } else if column == "guarantee" {
          <b>{plain(field.guarantee)}</b>
        } else {
          "{row.name}"
        }
      }
    </data_table.Table>
  </section>
}

view YieldCell(field: Field, position: Int, year: Year) {
  live entry = field.entry(year)

  // The input starts over after a block is pasted, or what was typed before would be saved over it.
  var blocks_pasted = 0

  fn enter(block: [List<Text>]) -> ignorable Bool {
    store.change(farm => harvests.enter_yields(edit farm, field.id, year, block))
  }

  // One value is left to the browser to paste, as in any other field.
  fn paste(event: TextEvent) {
    block = clipboard_text.read(event.text)
    if block.sum(row => row.size) <= 1 { return }
    event.prevent_default()
    if enter(block) {
      @blocks_pasted += 1
      Window.focus("yield-{position}-{year}")
    }
  }

  // It has no inputmode, since some phones' keypads for numbers have no dash.
  <input
    key={@blocks_pasted}
    id="yield-{position}-{year}"
    aria-label="{field.title()} in {year}"
    autocomplete="off"
    class="entry"
    class.short={@entry is :harvested(amount) and amount < field.guarantee}
    value={text_of(@entry)}
    on.focus={typing.select_all()}
    on.change={enter([[value]])}
    on.paste={paste(event)}
    on.keydown.enter={Window.focus("yield-{position + 1}-{year}")}
    on.keydown.down.prevent={Window.focus("yield-{position + 1}-{year}")}
    on.keydown.up.prevent={Window.focus("yield-{position - 1}-{year}")}
  />
}

fn text_of(entry: Entry) -> Text {
  match entry {
    :harvested(amount) => plain(amount)
    :dash => "-"
    :blank => ""
  }
}

view YearControls() {
  live suggested = store.current.years.last().map(last => last + 1)

  fn add(year: Year) {
    if store.change(farm => harvests.add_year(edit farm, year)) { Window.focus("yield-0-{year}") }
  }

  <div class="row">
    // allow(unchecked-edit): The year is only a suggestion, and replaces nothing.
    <form class="row" key={@suggested} on.submit={add(form)}>
      <input name="year" aria-label="Year to add" inputmode="numeric" value={@suggested}/>
      <button><Icon name={icons.plus}/>"Add year"</button>
    </form>
    <menus.Menu class="ghost" disabled={store.current.years.is_empty()}>
      view label() { "Remove a year" }
      for year in store.current.years {
        <menus.MenuItem on.click={store.change(farm => harvests.remove_year(edit farm, year))}>
          "Remove {year}"
        </menus.MenuItem>
      }
    </menus.Menu>
  </div>
}
