// The tab and the dialog that are open.
import ./rules/field { Field }

pub table Tab | label: Str {
  replay      | "Replay"
  compare     | "Compare"
  fields      | "Fields"
  yields      | "Yields"
}

pub type Dialog = add_field | add_crop(Field) | arrange

pub var tab = Tab.replay
pub var dialog: Dialog? = none

pub fn show(tab: Tab) { @tab = tab }
pub fn open(dialog: Dialog) { @dialog = dialog }
pub fn close_dialog() { @dialog = none }
