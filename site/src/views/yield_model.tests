// Yields beside a plain model of a spreadsheet, under any mix of clicks, keys and pastes.
import random
import test_tabs { BrowserTab, css, wait }
import ../pages { open_small_farm, saved_yields }

with test_tabs

const names: List<Text> = ["Hill", "Flat", "Creek", "Slough"]

type Cells = List<List<Text>>

// `typed` is what has been typed in the current cell, and isn't yet entered.
data Sheet {
  cells: Cells,
  row: Int = 0,
  column: Int = 0,
  typed: Text? = none,
  earlier: List<Cells> = [],
  undone: List<Cells> = [],
}

fn Sheet.label(self) -> Text { "{names[@row]} in {2020 + @column}" }

// Returns false if the texts are refused.
fn Sheet.put(edit self, texts: [Text]) -> Bool {
  if @column + texts.size > 3 { return false }
  amounts = texts.filter_map(text => text.to_int()).filter(amount => amount <= 100_000)
  if amounts.size < texts.size { return false }

  before = copy @cells
  for across, amount in amounts { @cells[@row][@column + across] = "{amount}" }
  if @cells != before {
    @earlier.push(before)
    @undone.clear()
  }

  true
}

fn Sheet.enter(edit self) {
  if @typed.take() is some(text) { _ = @put([text]) }
}

fn Sheet.undo(edit self) {
  if @earlier.pop() is some(cells) { @undone.push(replace(edit @cells, cells)) }
}

fn Sheet.redo(edit self) {
  if @undone.pop() is some(cells) { @earlier.push(replace(edit @cells, cells)) }
}

type Step =
  | digit
  | letter
  | enter
  | shift_enter
  | down
  | up
  | tab
  | shift_tab
  | focus_another
  | click_here
  | click_any
  | paste_cell
  | paste_block
  | escape
  | undo
  | redo

fn take_step(tab: BrowserTab, edit sheet: Sheet, step: Step, edit rng: random.Rng) {
  match step {
    :digit | :letter => {
      key = if step is :digit { "{rng.below(10)}" } else { "x" }
      tab.press(key)
      sheet.typed = "{sheet.typed else ""}{key}"
    }
    :enter | :down | :up => {
      tab.press(step.name)
      sheet.enter()
      sheet.row = (sheet.row + if step is :up { -1 } else { 1 }).clamp(0, 3)
    }
    :shift_enter => {
      tab.press("shift+enter")
      sheet.enter()
    }
    :tab | :shift_tab => {
      // They go on from one row to the next, and would leave the grid at either end.
      next = 3 * sheet.row + sheet.column + if step is :tab { 1 } else { -1 }
      if not (0 <= next < 12) { return }
      tab.press(if step is :tab { "tab" } else { "shift+tab" })
      sheet.enter()
      (sheet.row, sheet.column) = (next / 3, next % 3)
    }
    :focus_another => {
      // A screen reader moves the focus this way, with no key or click.
      sheet.enter()
      (sheet.row, sheet.column) = ((sheet.row + 1 + rng.below(3)) % 4, rng.below(3))
      tab.focus(sheet.label())
    }
    :click_here | :click_any => {
      sheet.enter()
      if step is :click_any { (sheet.row, sheet.column) = (rng.below(4), rng.below(3)) }

      // Notices may cover the cell, and they don't go while the pointer is over them.
      tab.hover(css("h1"))
      wait(10s)
      if rng.below(3) == 0 { tab.tap(sheet.label()) } else { tab.click(sheet.label()) }
    }
    :paste_cell | :paste_block => {
      // Some are refused, and some change nothing.
      first = ["hail", sheet.cells[sheet.row][sheet.column], "{rng.below(100)}"][rng.below(3)]
      texts: List<Text> = if step is :paste_cell { [first] } else { [first, "{rng.below(100)}"] }
      tab.paste(css(":focus"), texts.join("\t"))
      if sheet.put(texts) { sheet.typed = none } else { sheet.enter() }
    }
    :escape => {
      tab.press("escape")
      sheet.typed = none
    }
    :undo => {
      tab.press(["ctrl+z", "meta+z"][rng.below(2)])
      if sheet.typed.take() is none { sheet.undo() }
    }
    :redo => {
      // To press the Redo button, a person would leave the cell, and so enter its typing.
      tab.press(["ctrl+y", "ctrl+shift+z"][rng.below(2)])
      sheet.enter()
      sheet.redo()
    }
  }
}

test "whatever came before, a cell holds just what was last entered in it and not taken back" {
  set_time_limit(240s)
  tab = open_small_farm()
  tab.click("Yields")
  var sheet = Sheet { cells: saved_yields(tab) }, rng = random.new(each(1, 2, 3))
  tab.click(sheet.label())
  steps: List<Step> = Step.all + [Step.digit, :digit, :digit, :digit, :undo, :undo, :redo]
  for _ in 0..165 {
    take_step(tab, edit sheet, steps[rng.below(steps.size)], edit rng)
    expect tab.is_focused(sheet.label())
    expect tab.value(sheet.label()) == (sheet.typed else sheet.cells[sheet.row][sheet.column])
    expect saved_yields(tab) == sheet.cells
  }
}
