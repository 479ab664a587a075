// What the page calls each branch and field, outside the outline.
part of farm

// Names such as "Sand Ridge" come up under several crops, so a branch's title has the branches
// above it too, as in "Wheat · Sand Ridge". A field's title is its own.
pub fn Farm.titles(self) -> Map<Id, Text> {
  var titles = Map<Id, Text>()
  titles[@outline.id()] = @name()
  for child in @outline.children() { add_titles(edit titles, child, "") }

  titles
}

fn add_titles(edit titles: Map<Id, Text>, node: Node, prefix: Str) {
  titles[node.id()] = if node is :field(field) { field.title() } else { "{prefix}{node.name()}" }
  for child in node.children() { add_titles(edit titles, child, "{prefix}{node.name()} · ") }
}
