// The farm that's open, which is saved in the browser, and what follows from it.
import storage
import extra/undo
import widgets/toasts
import ./entries
import ./rules/example { example_farm }
import ./rules/farm { Farm, Refusal, is_sound, loses_no_field }
import ./rules/field { Id }
import ./rules/pooling { Pooling }

var history = undo.History<Farm>.new(max_steps: 100)

live saved = storage.slot(
  "farm",
  example_farm(),
  from_text: Farm.from_json,
  to_text: Farm.to_json,
  on.outside_change: follow_other_tab(),
)

fn follow_other_tab() {
  // Undoing past another tab's change would erase it.
  @history.clear()
  entries.drop_all("another tab changed the farm")
}

pub live can_undo = @history.can_undo()
pub live can_redo = @history.can_redo()

pub live current = @saved.value
pub live has_failed_to_save = @saved.has_failed
pub live is_save_unreadable = @saved.is_unreadable

pub fn saved_text() -> Text? { Storage.get(:local, "farm") }

// The example, Undo and Redo don't go through `change`, so the page tests watch for this.
tested claim @current.passes_check()

pub live insured = @current.insured()
pub live units = @insured.units(@current.pooled)
pub live years = @current.harvest_years()
pub live deductible = @current.deductible
pub live pooling = Pooling(@current)
pub live marked = @pooling.marked

// The same years with every field insured alone, which is what pooling is measured against.
pub live alone = @pooling.alone

live titles = @current.titles()

// A view can ask about a node just after it has been removed, and then gets a blank.
pub fn title(id: Id) -> Text { @titles.get(id) else "" }

// Every change to the farm goes through here. If it's refused, the person is told why, after any
// `preface`. It may not lose a field, unless that's the one that it `removes`.
pub fn change(
  make_change: fn(edit Farm) fails Refusal,
  removes: Id? = none,
  preface: Str = "",
) -> ignorable Bool {
  var next = copy @current
  make_change(edit next) catch refusal { return refuse(refusal, preface: preface) }
  take_change(next, removes) catch refusal { return refuse(refusal, preface: preface) }
  true
}

fn take_change(next: Farm, removes: Id?) {
  claim before replace_with(kept) { loses_no_field(kept, old @current, removes) }

  next.check_none_lost(@current, removes)
  replace_with(next)
}

// `gone` is the farm that may be lost. Another tab can change it while the person is being asked.
pub fn open_another(next: Farm, gone: Farm) -> Bool {
  claim before replace_with(_) { gone == old @current }

  if gone != @current {
    return refuse(Refusal { reason: "Another tab has changed the farm, so it wasn’t replaced." })
  }

  replace_with(next) catch refusal { return refuse(refusal) }
  entries.drop_all("another farm was opened")
  true
}

fn replace_with(next: Farm) {
  next.check()
  if next != @current { keep(next) }
}

fn refuse(refusal: Refusal, preface: Str = "") -> Bool {
  toasts.show("{preface} {refusal.reason}".trim(), kind: :warning)
  false
}

fn keep(farm: Farm) {
  proved require is_sound(farm)

  @history.record(@current)
  @saved.set(farm)
}

pub fn step_back() {
  var farm = copy @current
  if @history.undo(edit farm) { @saved.set(farm) }
}

pub fn step_forward() {
  var farm = copy @current
  if @history.redo(edit farm) { @saved.set(farm) }
}
