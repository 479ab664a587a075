// Makes the grid in Fields treat an entry as entries.stet says.
//
// Left alone, the grid would keep a cell open after the farm was replaced. And it says why it
// refused something only in the line under it, which may be out of sight and goes when the grid
// does.
import browser
import fields
import extra/data_table/grid
import ../entries
import ../rules/refusals { Refusal, Subject }

// `subject_of` names a cell, from its row and its column.
pub helper grid_entry<T: fields.Fields + Owned + Copy>(
  cursor: grid.cursor<T>,
  subject_of: fn(T, Text) -> Subject,
) {
  live open_cell = cursor.editing.map(open => subject_of(open.record, open.column.field))

  task watch_open_cell {
    run while @open_cell is not none
    restart on @open_cell

    entries.set_open_cell(@open_cell)
    _closing = on_exit(() => entries.set_open_cell(none))

    // The grid drops a refused entry when another cell is pressed, before the focus moves. A
    // finger's press counts as it lifts, since until then it may be scrolling.
    document.on_pointerdown(
      press => if press.pointer_type != "touch" and is_other_cell(press.target) { leave() },
      capture: true,
    )
    document.on_pointerup(
      press => if press.pointer_type == "touch" and is_other_cell(press.target) { leave() },
      capture: true,
    )
    await until false
  }

  // The grid can't have the edition as its key, since it would lose its place and its sorting.
  task drop_with_other_entries {
    restart on entries.edition

    if @open_cell is not none { cursor.cancel() }
  }

  // Closes any open cell, and either saves its entry or refuses it.
  fn leave() {
    if cursor.editing is none or cursor.keep() { return }
    open = cursor.editing else return
    entries.refuse(Refusal { reason: open.problem else "", subject: @open_cell })
    cursor.cancel()
  }

  pub fn follow_focus(event: FocusEvent?) {
    box = event?.target?.as<HTMLInputElement>() else return

    // It's still the active element if the person has only gone to another window.
    if cursor.editing is none or box.is_same_node(document.active_element) { return }
    leave()

    // Closing the cell takes the focus back to the grid.
    next = event?.related_target?.as<HTMLElement>() else return
    await next_draw()
    next.focus()
  }

  // The grid has no event for a paste or Delete that it refuses. So this goes by "Nothing was",
  // which is how the grid itself begins that line. A test in field_grid.tests fails if that
  // changes.
  pub fn repeat_refusal() {
    if cursor.editing is none and cursor.news.starts_with("Nothing was") {
      entries.refuse(Refusal { reason: cursor.news, subject: some(:unnamed) })
    }
  }
}

fn is_other_cell(target: EventTarget?) -> Bool {
  target?.as<Element>()?.closest(".field-grid td:not(:has(input))") is not none
}
