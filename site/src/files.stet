// Opening, saving and replacing the whole farm.
import browser
import locale
import widgets/dialog
import widgets/toasts
import ./entries
import ./navigation
import ./playhead
import ./rules/example { example_farm, rotating_example_farm }
import ./rules/farm { Farm }
import ./rules/field { Name, Year }
import ./rules/refusals { Refusal }
import ./rules/sheet { read_sheet, write_sheet }
import ./selection
import ./store

const years_in_new_farm = 10

// A farm at every limit takes about a tenth of this.
const max_file_size = 2_000_000

pub fn save_farm() {
  Files.download(File([store.current.to_json()], "{store.current.name()}.json"))
}

pub fn save_sheet() {
  Files.download(File([write_sheet(store.current)], "{store.current.name()}.csv"))
}

pub fn save_unreadable_text() {
  if store.saved_text() is some(text) { Files.download(File([text], "Unreadable farm.json")) }
}

pub action start_new_farm() {
  skip if running

  _ = await replace_farm(new_farm())
}

fn new_farm() -> Farm {
  this_year = locale.local_date(Clock.now())?.year else 2000
  years = List.filled_by(years_in_new_farm, at => this_year - years_in_new_farm + at)
  Farm.empty("New farm", years.filter_map(year => Year.of(year)))
}

pub action open_example() {
  skip if running

  _ = await replace_farm(example_farm())
}

pub action open_rotating_example() {
  skip if running

  _ = await replace_farm(rotating_example_farm())
}

pub action open(file: File) {
  queue if running

  name = Files.name(file)
  (farm, left_out) = await read_farm(file) catch refusal {
    toasts.show("{name} wasn’t opened. {refusal.reason}", kind: :error, duration: 15s)
    return
  }

  if not await replace_farm(farm) { return }
  columns = left_out else return
  if not columns.is_empty() {
    toasts.show(
      "Some of {name} was left out: {columns.join(", ")}. A column of yields needs just its year as a heading.",
      kind: :warning,
      duration: 0s,
    )
  }

  // A sheet has no branches or discounts, so those are asked for next.
  navigation.open(:arrange)
}

// For a sheet, but not for a saved farm, this also returns the columns that were left out.
fn read_farm(file: File) -> (Farm, List<Text>?) {
  if Files.size(file) > max_file_size { fail Refusal { reason: "It’s too large to be a farm." } }
  text = await Files.read_text(file)
    else fail Refusal { reason: "It isn’t UTF-8 text. From a spreadsheet, save it as “CSV UTF-8”." }

  if text.trim().starts_with("\{") { return (Farm.read_file(text), none) }

  sheet = read_sheet(Name.of(Files.name(file).cut_last('.').0) else "New farm", text)
  (sheet.farm, sheet.left_out)
}

// The browser keeps only one farm, and Undo doesn't outlast a reload, so this asks first unless
// there's nothing of the person's own to lose.
fn replace_farm(next: Farm) -> Bool {
  gone = copy store.current
  if not is_untouched(gone) and not await agrees_to_replace(gone) { return false }
  store.open_another(next, gone) catch refusal {
    entries.refuse(refusal)
    return false
  }

  selection.select(none)
  playhead.show_costliest()
  true
}

// Whether the page can make this very farm again.
pub fn is_untouched(farm: Farm) -> Bool {
  farm == example_farm() or farm == rotating_example_farm() or farm == new_farm()
}

pub fn agrees_to_replace(farm: Farm) -> Bool {
  claim if result { dialog.confirm returned true }

  detail = "This browser keeps one farm at a time. To keep this one, save it to a file first."
  await dialog.confirm("Replace {farm.name()}?", detail: detail, accept: "Replace")
}
