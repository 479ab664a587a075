// The row of the outline that's selected.
import ./rules/editing
import ./rules/field { Id }
import ./store

var chosen: Id? = none

// This is none once the row has been removed, by any means.
pub live node = if @chosen is some(id) { editing.find(store.current.outline, id) } else { none }

// Where a new field or branch goes.
pub live branch_id = editing.nearest_branch(store.current, @chosen else store.current.outline.id())

pub fn select(id: Id?) { @chosen = id }
