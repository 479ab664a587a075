// The keys for Undo and Redo.
import browser
import widgets/shortcuts
import ./store

pub type Step = undo | redo

pub const commands: List<shortcuts.Command<Step>> = [
  shortcuts.Command { id: :undo, label: "Undo", keys: "mod+z" },
  shortcuts.Command { id: :redo, label: "Redo", keys: "mod+shift+z" },
  shortcuts.Command { id: :redo, label: "Redo", keys: "mod+y" },
]

// A `shortcuts.Listener` leaves these keys to a text box, so one that wants them asks here.
pub fn step_for(key: KeyEvent) -> Step? {
  keys = try shortcuts.keys_of(key)
  commands.first_where(command => command.keys == keys)?.id
}

pub fn run(step: Step) {
  match step {
    :undo => store.step_back()
    :redo => store.step_forward()
  }
}

// The browser has one undo list for all of a page's text boxes. Left alone, it would go to another
// box and put back its old text, which would then be saved.
pub fn keep_to_own_box(event: TextEvent) {
  if event.input_type is not "historyUndo" | "historyRedo" { return }
  box = browser.event_of(event.handle)?.target?.as<Element>() else return
  if not box.matches(":focus") { event.prevent_default() }
}
