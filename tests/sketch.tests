// Draws a tree on one line, so that a test can state all of it.
import dumps { Node }

// A record is Name(…), a list […], a map {…} and a mixed node <…>, with " | " between children.
// Unquoted text is in 'quotes', and "!" follows what's incomplete.
pub fn sketch(text: Str) -> Text {
  dump = dumps.parse(text)
  root = dump.root()
  if root.kind() is :mixed and root.children() is [only] { draw(only) } else { draw(root) }
}

fn draw(node: Node) -> Text {
  name = node.name() else ""
  inside = node.children().map(child => draw(child)).join(" | ")
  body = match node.kind() {
    :record => "{name}({inside})"
    :list => "{name}[{inside}]"
    :map => "{name}\{{inside}}"
    :mixed => "<{inside}>"
    :string => "\"{node.text()}\""
    :text => "'{node.text()}'"
    :raw => "raw'{node.text()}'"
    :number | :boolean | :null => node.text()
  }

  body + if node.is_incomplete() { "!" } else { "" }
}
