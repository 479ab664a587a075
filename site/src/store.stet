// The farm that's open, which is saved in the browser, and what follows from it.
import storage
import extra/undo
import ./entries
import ./rules/example { example_farm }
import ./rules/farm { Farm, is_sound, loses_no_field }
import ./rules/field { Id }
import ./rules/pooling { Pooling }
import ./rules/refusals { Refusal }

var history = undo.History<Farm>.new(max_steps: 100)

live saved = storage.slot(
  "farm",
  example_farm(),
  from_text: Farm.from_json,
  to_text: Farm.to_json,
  on.outside_change: follow_other_tab(),
)

fn follow_other_tab() {
  // Undoing past another tab's change would erase it.
  @history.clear()
  entries.drop_all("another tab changed the farm")
}

pub live can_undo = @history.can_undo()
pub live can_redo = @history.can_redo()

pub live current = @saved.value
pub live has_failed_to_save = @saved.has_failed
pub live is_save_unreadable = @saved.is_unreadable

pub fn saved_text() -> Text? { Storage.get(:local, "farm") }

// The first example, Undo and Redo aren't checked, so the page tests watch for this.
tested claim @current.passes_check()

pub live insured = @current.insured()
pub live units = @insured.units(@current.pooled)

// The farm's own `years` has the ones that are left out too.
pub live replayed_years = @current.replayed_years()

pub live deductible = @current.deductible
pub live pooling = Pooling(@current)
pub live marked = @pooling.marked

// The same years with every field insured alone, which is what pooling is measured against.
pub live alone = @pooling.alone

live titles = @current.titles()

// A view can ask about a node just after it has been removed, and then gets a blank.
pub fn title(id: Id) -> Text { @titles.get(id) else "" }

// Changes the open farm, or else tells the person why not. The change may not lose a field, unless
// that's the one that it `removes`. Opening a farm, Undo and Redo have their own ways in, below.
pub fn change(make_change: fn(edit Farm) fails Refusal, removes: Id? = none) -> ignorable Bool {
  change_or_fail(make_change, removes: removes) catch refusal {
    entries.refuse(refusal)
    return false
  }

  true
}

// The same, for a caller that has something to add to a refusal.
pub fn change_or_fail(make_change: fn(edit Farm) fails Refusal, removes: Id? = none) {
  var next = copy @current
  make_change(edit next)
  take_change(next, removes)
}

fn take_change(next: Farm, removes: Id?) {
  claim before replace_with(kept) { loses_no_field(kept, old @current, removes) }

  next.check_none_lost(@current, removes)
  replace_with(next)
}

// `gone` is the farm that may be lost. Another tab can change it while the person is being asked.
pub fn open_another(next: Farm, gone: Farm) {
  claim before replace_with(_) { gone == old @current }

  if gone != @current {
    fail Refusal { reason: "Another tab has changed the farm, so it wasn’t replaced." }
  }

  replace_with(next)
  entries.drop_all("another farm was opened")
}

fn replace_with(next: Farm) {
  next.check()
  if next != @current { keep(next) }
}

fn keep(farm: Farm) {
  proved require is_sound(farm)

  @history.record(@current)
  @saved.set(farm)
}

pub fn step_back() {
  var farm = copy @current
  if @history.undo(edit farm) { @saved.set(farm) }
}

pub fn step_forward() {
  var farm = copy @current
  if @history.redo(edit farm) { @saved.set(farm) }
}
