// Text that's being typed, and isn't yet part of the farm.
import browser

// What's typed is saved by Enter, or when the focus moves on.
pub var is_under_way = false

pub fn begin() { @is_under_way = true }
pub fn end() { @is_under_way = false }

// Selects the text of the field that has the focus, so that typing replaces it. The browser does
// that for Tab, but not when the page moves the focus.
pub fn select_all() {
  if document.active_element?.as<HTMLInputElement>() is some(input) { input.select() }
}

// The same, once the field shows its new text. It may have had the focus all along.
pub action select_when_drawn() {
  restart if running

  await next_draw()
  select_all()
}
