// The tab that's open beside the outline.

pub table Tab | label: Str {
  replay      | "Replay"
  compare     | "Compare"
  fields      | "Fields"
  yields      | "Yields"
}

pub var tab = Tab.replay

pub fn show(tab: Tab) { @tab = tab }
