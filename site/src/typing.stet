// Text that's being typed, and isn't yet part of the farm.
import browser

// What's typed is saved by Enter, or when the focus moves on.
pub var is_under_way = false

pub fn begin() { @is_under_way = true }
pub fn end() { @is_under_way = false }

// Selects the text of the field that has the focus, so that typing replaces it. The browser does
// that for Tab, but not when the page moves the focus.
pub fn select_all() {
  if document.active_element?.as<HTMLInputElement>() is some(input) { input.select() }
}

// Gives a field the focus and selects its text, even if it had the focus already.
pub action start_over_in(id: Text) {
  restart if running

  Window.focus(id)
  await next_draw()
  select_all()
}
