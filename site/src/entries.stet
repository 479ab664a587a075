// An entry is something that a person has begun to type, and that isn't yet part of the farm.
//
// It begins in one of four places, and each holds its own text:
// - A plain text box, such as a discount. `Watched` hears its first key, and sets `is_typing`.
// - A cell in Yields, which is heard the same way. It keeps its text in its own `typed`, so that
//   Escape, Undo and a paste can end the entry, and then it calls `end_typing`.
// - A cell in Fields. The grid holds its text, and views/grid_entry.stet sets `open_cell`.
// - A form, which counts as an entry for as long as `navigation.dialog` is open.
// Until it ends, `is_unfinished` is true, and the browser asks before the page is left.
//
// It's saved by Enter, by leaving its box or cell, or by its form's button. Each of those gives the
// store a change to make.
//
// It's refused if its text can't be read, or if the farm would fail its check. `refuse` tells
// the person why, in the words of rules/refusals.stet, though Stet itself does so for a form's box
// or a box for a number. A box or a cell then goes back to what's saved. A form stays open to be
// corrected, and so does a cell in Fields that can't be read, until it's left.
//
// It's dropped if the person takes it back, as by Escape or Cancel. The store also calls `drop_all`
// whenever another farm may have taken the open one's place. Every farm uses the same ids, so an
// entry that was kept then would be saved in the wrong one.
//
// So a new text box needs `key={entries.edition}`, on itself or on a view around it, and a new form
// has to be opened through `navigation`. Give either one a case of `Entry` in app.tests.
import browser
import widgets/toasts
import ./navigation
import ./rules/refusals { Refusal, Subject }

var is_typing = false

// The cell that's open in Fields. `is_typing` misses it, since the key that opens it is its first
// letter too, and the page hears no `input` for that.
var open_cell: Subject? = none

// This goes up when every entry is dropped. A view that has it as its key then starts over.
pub var edition = 0

pub live is_unfinished = @is_typing or @open_cell is not none or navigation.dialog is not none

// This goes around the whole page, to hear every text box.
pub view Watched(children: view(), ...div) {
  <div
    ...
    on.input={if event.in_text_field { @is_typing = true }}
    on.change={end_typing()}
    on.focusin={end_typing()}
  >
    children()
  </div>
}

pub fn end_typing() { @is_typing = false }
pub fn set_open_cell(cell: Subject?) { @open_cell = cell }

pub fn refuse(refusal: Refusal) { toasts.show(refusal.notice().trim(), kind: :warning) }

// Drops every entry, and tells the person if there was one. They may be in another tab, so the
// notice stays.
pub fn drop_all(why: Str) {
  if @is_unfinished {
    place = if @open_cell is some(cell) { " for {cell.title()}" } else { "" }
    toasts.show(
      "What you were entering{place} wasn’t saved, since {why}.",
      kind: :warning,
      duration: 0s,
    )
  }

  end_typing()
  navigation.close_dialog()
  @edition += 1
}

// Selects the text of the box that has the focus, so that the next entry replaces it. The browser
// does that for Tab, but not when the page moves the focus.
pub fn select_all() {
  if document.active_element?.as<HTMLInputElement>() is some(input) { input.select() }
}

// The same, once the box shows its new text. It may have had the focus all along.
pub action select_when_drawn() {
  restart if running

  await next_draw()
  select_all()
}
