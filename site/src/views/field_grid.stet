// The fields' details, as a spreadsheet.
import browser
import fields
import extra/data_table
import extra/data_table/grid
import ../entries
import ../rules/details { Detail, Details }
import ../rules/editing
import ../rules/field { Id }
import ../rules/refusals { Refusal, Subject }
import ../store
import ./grid_entry { grid_entry }
import ./words { plain, unit_price }

data FieldRow { id: Id, details: Details }
FieldRow is fields.Fields

pub view FieldGrid() {
  live rows = store.current.fields()
    .map(field => FieldRow { id: field.id, details: Details.from_field(field) })
  live columns = [
    data_table.column("details.name", "Field", width: 128),
    data_table.column("details.crop", "Crop", width: 82),
    data_table.column("details.location", "Location", width: 104),
    data_table.column("details.acres", "Acres", width: 76),
    data_table.column("details.guarantee", "Guarantee", width: 108),
    data_table.column("details.price", "Price, $/bu", width: 108),
    data_table.column("details.premium", "Premium, $/ac", width: 132),
    data_table.column("details.land", "Land", width: 136),
  ]
  live table = data_table.table(@rows, row => "{row.id}", @columns, is_paged: false)
  live cursor = grid.cursor(@table, can_edit: (_, _) => true, on.edit: save(value))
  live entry = grid_entry(@cursor, (row, column) => subject_of(row, column))

  <section
    class="panel stack"
    aria-labelledby="fields-title"
    on.focusout={await @entry.follow_focus(browser.event_of(event.handle)?.as<FocusEvent>())}
    on.paste={@entry.repeat_refusal()}
    on.keyup={if event.key is "Delete" | "Backspace" { @entry.repeat_refusal() }}
  >
    <header><h2 id="fields-title">"Fields and guarantees"</h2></header>
    <p class="note">
      "Type into a cell, or paste a block from a spreadsheet. The guarantee is in bushels an acre, and the premium is for insuring the field alone. Changing a crop or a location doesn’t move the field in the outline. Fields with the same Land are one piece of land under different crops."
    </p>
    <grid.Grid
      table={@table}
      cursor={@cursor}
      label="Fields"
      class="field-grid pin-first"
      style.max-height="70vh"
    >
      view cell(row, column) {
        match column {
          "details.acres" => "{plain(row.details.acres)}"
          "details.guarantee" => "{plain(row.details.guarantee)}"
          "details.price" => "{unit_price(row.details.price)}"
          "details.premium" => "${row.details.premium}"
          else => "{@table.cell_text(row, column)}"
        }
      }
    </grid.Grid>
  </section>
}

fn save(edits: [grid.Edit<FieldRow>]) {
  store.change_or_fail(
    farm => for change in edits {
      entered = change.fields.map(column => detail_in(column))
      editing.set_details(edit farm, change.after.id, change.after.details, entered)
    }
  ) catch refusal {
    subject: Subject = match edits {
      [only] if only.fields is [column] => subject_of(only.before, column)
      else => :block
    }

    entries.refuse(Refusal { ..refusal, subject })
  }
}

fn detail_in(column: Str) -> Detail {
  Detail.from_name(column.cut_last('.').1 else column) else panic("every column shows a detail")
}

fn subject_of(row: FieldRow, column: Str) -> Subject {
  :detail(store.title(row.id), detail_in(column))
}
