// The name in a row of the outline or of a table, which has only one line.
import ../rules/field { Id }
import ../store

live on_lands =
  Map.of(store.current.fields().filter(field => field.land is not none), field => (field.id, field))

// A field with a Land gives up the end of its name before it gives up its crop.
pub view RowName(id: Id, name: Str) {
  if @on_lands.get(id) is some(field) {
    <span class="title">
      <span class="field">{field.name}</span>
      <span class="crop">" ({field.crop})"</span>
    </span>
  } else {
    {name}
  }
}
