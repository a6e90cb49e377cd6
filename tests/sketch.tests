// Draws a tree on one line, so that a test can state all of it.
import dumps { Node }

// A record is Name(…), a list […], a map {…} and a mixed node <…>, with " | " between children.
// A mark of omission is ~, and a circular reference @.
// Unquoted text is in 'quotes', "!" follows what's incomplete, and "?" what's guessed.
pub fn sketch(text: Str, limit: Size? = none) -> Text {
  dump = dumps.parse(text, limit)
  root = dump.root()
  if root.kind() is :mixed and root.children() is [only] { draw(only) } else { draw(root) }
}

fn draw(node: Node) -> Text {
  name = node.name() else ""
  inside = node.children().map(child => draw(child)).join(" | ")
  body = match node.kind() {
    :record => "{name}({inside})"
    :list => "{name}[{inside}]"
    :map => "{name}\{{inside}}"
    :mixed => "<{inside}>"
    :string => "\"{node.text()}\""
    :text => "'{node.text()}'"
    :omitted => "~"
    :circular => "@"
    :raw => "raw'{node.text()}'"
    :number | :boolean | :null => node.text()
  }

  key = node.key().map(it => "{draw_key(it)}: ") else ""
  loss = if node.is_incomplete() { "!" } else { "" }
  key + body + loss + if node.guess() is none { "" } else { "?" }
}

fn draw_key(key: Node) -> Text {
  if key.kind() is :text and key.is_exact() { key.text() } else { draw(key) }
}
