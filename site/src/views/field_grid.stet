// The fields' details, as a spreadsheet.
import browser
import fields
import extra/data_table
import extra/data_table/grid
import ../entries
import ../rules/details { Detail, Details }
import ../rules/editing
import ../rules/field { Id }
import ../rules/refusals { Refusal, Subject }
import ../store
import ./words { plain, unit_price }

data FieldRow { id: Id, details: Details }
FieldRow is fields.Fields

pub view FieldGrid() {
  live rows = store.current.fields()
    .map(field => FieldRow { id: field.id, details: Details.from_field(field) })
  live columns = [
    data_table.column("details.name", "Field", width: 128),
    data_table.column("details.crop", "Crop", width: 82),
    data_table.column("details.location", "Location", width: 104),
    data_table.column("details.acres", "Acres", width: 76),
    data_table.column("details.guarantee", "Guarantee", width: 108),
    data_table.column("details.price", "Price, $/bu", width: 108),
    data_table.column("details.premium", "Premium, $/ac", width: 132),
    data_table.column("details.land", "Land", width: 136),
  ]
  live table = data_table.table(@rows, row => "{row.id}", @columns, is_paged: false)
  live cursor = grid.cursor(@table, can_edit: (_, _) => true, on.edit: save(value))

  live open_cell = @cursor.editing.map(open => subject_of(open.record, open.column.field))

  task note_open_cell {
    restart on @open_cell

    entries.set_open_cell(@open_cell)
    _closing = on_exit(() => entries.set_open_cell(none))
    await until false
  }

  task start_over {
    restart on entries.edition

    if @open_cell is not none { @cursor.cancel() }
  }

  // The grid drops a refused entry when another cell is pressed, before the focus moves. A finger's
  // press counts as it lifts, since until then it may be scrolling.
  task leave_at_press {
    run while @open_cell is not none

    document.on_pointerdown(
      press => if press.pointer_type != "touch" { leave_for(press.target) },
      capture: true,
    )
    document.on_pointerup(
      press => if press.pointer_type == "touch" { leave_for(press.target) },
      capture: true,
    )
    await until false
  }

  fn leave_for(target: EventTarget?) {
    if target?.as<Element>()?.closest(".field-grid td:not(:has(input))") is not none { leave() }
  }

  // The grid says why it refused something only in the line under it, which may be out of sight
  // and goes with it. So this and `repeat_refusal` give notices.
  fn leave() {
    if @cursor.editing is none or @cursor.keep() { return }
    open = @cursor.editing else return
    entries.refuse(Refusal { reason: open.problem else "", subject: @open_cell })
    @cursor.cancel()
  }

  fn follow_focus(event: FocusEvent?) {
    box = event?.target?.as<HTMLInputElement>() else return

    // It's still the active element if the person has only gone to another window.
    if @cursor.editing is none or box.is_same_node(document.active_element) { return }
    leave()

    // Closing the cell takes the focus back to the grid.
    next = event?.related_target?.as<HTMLElement>() else return
    await next_draw()
    next.focus()
  }

  // The grid has no event for a paste or Delete that it refuses, so this goes by the grid's own
  // words in that line. A test in field_grid.tests fails if they change.
  fn repeat_refusal() {
    if @cursor.editing is none and @cursor.news.starts_with("Nothing was") {
      entries.refuse(Refusal { reason: @cursor.news, subject: some(:unnamed) })
    }
  }

  <section
    class="panel stack"
    aria-labelledby="fields-title"
    on.focusout={await follow_focus(browser.event_of(event.handle)?.as<FocusEvent>())}
    on.paste={repeat_refusal()}
    on.keyup={if event.key is "Delete" | "Backspace" { repeat_refusal() }}
  >
    <header><h2 id="fields-title">"Fields and guarantees"</h2></header>
    <p class="note">
      "Type into a cell, or paste a block from a spreadsheet. The guarantee is in bushels an acre, and the premium is for insuring the field alone. Changing a crop or a location doesn’t move the field in the outline. Fields with the same Land are one piece of land under different crops."
    </p>
    <grid.Grid
      table={@table}
      cursor={@cursor}
      label="Fields"
      class="field-grid pin-first"
      style.max-height="70vh"
    >
      view cell(row, column) {
        match column {
          "details.acres" => "{plain(row.details.acres)}"
          "details.guarantee" => "{plain(row.details.guarantee)}"
          "details.price" => "{unit_price(row.details.price)}"
          "details.premium" => "${row.details.premium}"
          else => "{@table.cell_text(row, column)}"
        }
      }
    </grid.Grid>
  </section>
}

fn save(edits: [grid.Edit<FieldRow>]) {
  store.change_or_fail(
    farm => for change in edits {
      entered = change.fields.map(column => detail_in(column))
      editing.set_details(edit farm, change.after.id, change.after.details, entered)
    }
  ) catch refusal {
    subject: Subject = match edits {
      [only] if only.fields is [column] => subject_of(only.before, column)
      else => :block
    }

    entries.refuse(Refusal { ..refusal, subject })
  }
}

fn detail_in(column: Str) -> Detail {
  Detail.from_name(column.cut_last('.').1 else column) else panic("every column shows a detail")
}

fn subject_of(row: FieldRow, column: Str) -> Subject {
  :detail(store.title(row.id), detail_in(column))
}
