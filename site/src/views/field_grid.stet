// The fields' details, as a spreadsheet.
import fields
import router
import extra/data_table
import extra/data_table/grid
import ../rules/details { Details }
import ../rules/editing
import ../rules/field { Id }
import ../store
import ./words { plain, unit_price }

data FieldRow { id: Id, details: Details }
FieldRow is fields.Fields

pub view FieldGrid() {
  live rows = store.current.fields()
    .map(field => FieldRow { id: field.id, details: Details.from_field(field) })
  live columns = [
    data_table.column("details.name", "Field", width: 128),
    data_table.column("details.crop", "Crop", width: 82),
    data_table.column("details.location", "Location", width: 104),
    data_table.column("details.acres", "Acres", width: 76),
    data_table.column("details.guarantee", "Guarantee", width: 108),
    data_table.column("details.price", "Price, $/bu", width: 108),
    data_table.column("details.premium", "Premium, $/ac", width: 132),
    data_table.column("details.land", "Land", width: 136),
  ]
  live table = data_table.table(@rows, row => "{row.id}", @columns, is_paged: false)
  live cursor = grid.cursor(@table, can_edit: (_, _) => true, on.edit: save(value))

  // The key that opens a cell is its first letter too, and the page hears no `input` for that.
  task guard_edit {
    run while @cursor.editing is not none

    await router.ask_before_leaving("Leave without saving?")
  }

  <section class="panel stack" aria-labelledby="fields-title">
    <header><h2 id="fields-title">"Fields and guarantees"</h2></header>
    <p class="note">
      "Type into a cell, or paste a block from a spreadsheet. The guarantee is in bushels an acre, and the premium is for insuring the field alone. Changing a crop or a location doesn’t move the field in the outline. Fields with the same Land are one piece of land under different crops."
    </p>
    <grid.Grid
      table={@table}
      cursor={@cursor}
      label="Fields"
      class="field-grid pin-first"
      style.max-height="70vh"
    >
      view cell(row, column) {
        match column {
          "details.acres" => "{plain(row.details.acres)}"
          "details.guarantee" => "{plain(row.details.guarantee)}"
          "details.price" => "{unit_price(row.details.price)}"
          "details.premium" => "${row.details.premium}"
          else => "{@table.cell_text(row, column)}"
        }
      }
    </grid.Grid>
  </section>
}

fn save(edits: [grid.Edit<FieldRow>]) {
  store.change(
    farm => for change in edits {
      editing.set_details(edit farm, change.after.id, change.after.details)
    }
  )
}
