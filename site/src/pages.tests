// Helpers for the tests that open the page.
import test_tabs { BrowserTab, css, open_blank_tab, open_tab }
import ./rules/farm { Farm }
import ./rules/helpers { small_farm, yield_cells }

pub fn open_farm(farm: Farm) -> BrowserTab {
  tab = open_blank_tab()
  tab.visit("/")
  tab.store(:local, "farm", farm.to_json())
  tab.reload()
  tab
}

// Wheat and canola are its units. Its figures are beside `small_outline`.
pub fn open_small_farm() -> BrowserTab { open_farm(small_farm()) }

pub fn pick(tab: BrowserTab, item: Str) {
  tab.click("Farm")
  tab.click(item)
}

pub fn open_file(tab: BrowserTab, name: Str, bytes: [u8]) {
  tab.add_file(name, "text/plain", bytes)
  tab.type(css("input[type=file]"), name)
}

pub fn arrange_by_crop(tab: BrowserTab) {
  tab.type("Discount for a whole crop, %", "25")
  tab.click("Arrange fields")
}

// Opens a CSV file in a new tab, and arranges it by crop.
pub fn open_sheet(name: Str, sheet: Str) -> BrowserTab {
  tab = open_tab("/")
  open_file(tab, name, sheet)
  arrange_by_crop(tab)
  tab
}

// Arranged by crop, it has premiums of $24,000 and payouts of $32,600. Its margins, in dollars,
// are:
//
//                     2023   2024    2025    2026
//     Wheat  North   -8000   -800    4000  -12000
//            South    3200   1600   -4800       0
//     Canola East     4500   1500  -15000       0
const olsen_sheet: Str = embed "../../samples/Olsen.csv"

// Arranged by crop, it has premiums of $34,560 and no payouts.
pub const berg_sheet = """
  Field,Crop,Location,Acres,Guarantee,Price,Premium,2023,2024,2025,2026
  Creek,Oats,River,640,90,4,12,95,100,92,98
  Hill,Oats,River,320,90,4,12,80,100,92,98
  """

pub fn open_olsen(part: Str) -> BrowserTab {
  tab = open_sheet("Olsen.csv", olsen_sheet)
  tab.click(part)
  tab
}

// Replaces what's in a text box, and presses Enter.
pub fn enter(tab: BrowserTab, label: Str, text: Str) {
  tab.type(label, text)
  tab.press("enter")
}

// Presses the keys one by one, where `type` would clear the cell first.
pub fn key_in(tab: BrowserTab, text: Str, then: Str? = none) {
  for letter in text.chars { tab.press("{letter}") }
  if then is some(key) { tab.press(key) }
}

// Fills in the rest of the form for a new field, and saves it.
pub fn save_crop(tab: BrowserTab, crop: Str, guarantee: Str, price: Str, premium: Str) {
  tab.type("Crop", crop)
  tab.type("Guarantee, bu/ac", guarantee)
  tab.type("Price, $/bu", price)
  tab.type("Premium, $/ac", premium)
  tab.click("Save field")
}

pub fn notices(tab: BrowserTab) -> Text { tab.texts(css(".toasts")).join(" ") }

// The verdict's units, premiums, payouts and worst year's income, as the farm is marked.
pub fn totals(tab: BrowserTab) -> List<Text> { tab.texts(css(".stats dd:not(.muted)")) }

// The one of those whose title begins this way.
fn total(tab: BrowserTab, title: Str) -> Text {
  at = tab.texts(css(".stats dt")).find_where(shown => shown.starts_with(title))
  totals(tab)[at else panic("the verdict has no such figure")]
}

pub fn premiums(tab: BrowserTab) -> Text { total(tab, "Premiums") }
pub fn payouts(tab: BrowserTab) -> Text { total(tab, "Payouts") }
pub fn worst_income(tab: BrowserTab) -> Text { total(tab, "Worst year’s income") }

// The worst year's title and its income, and then the same with every field alone.
pub fn worst_year(tab: BrowserTab) -> List<Text> { tab.texts(css(".stats > :last-child > *")) }

pub fn verdict(tab: BrowserTab) -> Text { tab.texts(css(".verdict h2")).join("") }

pub fn units_in_outline(tab: BrowserTab) -> List<Text> { tab.texts(css(".node.is-unit .name")) }

// Each row of the table that has this class, with its cells joined by bars.
pub fn table_rows(tab: BrowserTab, class: Str) -> List<Text> {
  cells = tab.texts(css(".{class} tbody tr :is(td, th):not(:empty)"))
  cells.chunks(tab.count(css(".{class} thead th"))).map(row => row.join(" | "))
}

pub fn outline_row(name: Str) -> Text { css(".node .name", text: name) }

pub const field_headings: List<Text> = [
  "Field", "Crop", "Location", "Acres", "Guarantee", "Price, $/bu", "Premium, $/ac", "Land",
]

// The cell in Fields that's under a heading, in the first row that has this name.
pub fn field_cell(tab: BrowserTab, name: Str, heading: Str) -> Text {
  row = tab.texts(css(".field-grid td:first-child")).find(name) else panic("no field has that name")
  column = field_headings.find(heading) else panic("no column has that heading")
  css(".field-grid tr[aria-rowindex='{row + 2}'] td:nth-child({column + 1})")
}

// Pastes into Fields, from that cell on.
pub fn paste_details(tab: BrowserTab, name: Str, heading: Str, block: Str) {
  tab.click(field_cell(tab, name, heading))
  tab.paste(css("[role=grid]"), block)
}

pub fn saved_farm(tab: BrowserTab) -> Farm {
  Farm.from_json(tab.stored(:local, "farm") else "") else panic("no farm is saved")
}

pub fn saved_yields(tab: BrowserTab) -> List<List<Text>> { yield_cells(saved_farm(tab)) }

// Adds 2027 to the example, with the same yield for each of these fields, and stays in Yields.
pub fn open_example_with_2027(names: [Str], amount: Int) -> BrowserTab {
  tab = open_tab("/")
  tab.click("Yields")
  tab.click("Add year")
  for name in names { enter(tab, "{name} in 2027", "{amount}") }

  tab
}

// How much wider the widest of these is than the narrowest, in pixels.
pub fn spread_of_widths(tab: BrowserTab, selector: Str) -> F64 {
  widths = tab.bounding_boxes(css(selector)).map(box => box.width)
  (widths.max() else 0.0) - (widths.min() else 0.0)
}
