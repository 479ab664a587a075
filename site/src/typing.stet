// Text that's being typed, and isn't yet part of the farm.
import browser
import widgets/toasts
import ./navigation

// What's typed is saved by Enter, or when the focus moves on.
var is_under_way = false

// The cell that's open in Fields, as in "North’s price". The key that opens it is its first letter
// too, and the page hears no `input` for that.
var open_cell: Text? = none

pub live is_unfinished = @is_under_way or @open_cell is not none or navigation.dialog is not none

pub fn begin() { @is_under_way = true }
pub fn end() { @is_under_way = false }
pub fn set_open_cell(cell: Text?) { @open_cell = cell }

// Closes any form, and tells the person if that or some typing is lost. They may be in another tab,
// so the notice stays.
pub fn abandon(why: Str) {
  if not @is_unfinished { return }
  place = if @open_cell is some(cell) { " for {cell}" } else { "" }
  toasts.show(
    "What you were entering{place} wasn’t saved, since {why}.",
    kind: :warning,
    duration: 0s,
  )
  end()
  navigation.close_dialog()
}

// Selects the text of the field that has the focus, so that typing replaces it. The browser does
// that for Tab, but not when the page moves the focus.
pub fn select_all() {
  if document.active_element?.as<HTMLInputElement>() is some(input) { input.select() }
}

// The same, once the field shows its new text. It may have had the focus all along.
pub action select_when_drawn() {
  restart if running

  await next_draw()
  select_all()
}
