// Puts a tree into words, so that a test can state all of it or compare it with another.
import dumps { Dump, Node }

// A record is Name(…), a list […], a map {…} and a mixed node <…>, with " | " between children.
// A mark of omission is ~, and a circular reference @.
// Unquoted text is in 'quotes', "!" follows what's incomplete, and "?" what's guessed.
pub fn sketch(text: Str, limit: Size? = none) -> Text {
  dump = dumps.parse(text, limit)
  root = dump.root()
  if root.kind() is :mixed and root.children() is [only] { draw(only) } else { draw(root) }
}

fn draw(node: Node) -> Text {
  name = node.name() else ""
  inside = node.children().map(child => draw(child)).join(" | ")
  body = match node.kind() {
    :record => "{name}({inside})"
    :list => "{name}[{inside}]"
    :map => "{name}\{{inside}}"
    :mixed => "<{inside}>"
    :string => "\"{node.text()}\""
    :text => "'{node.text()}'"
    :omitted => "~"
    :circular => "@"
    :raw => "raw'{node.text()}'"
    :number | :boolean | :null => node.text()
  }

  key = node.key().map(it => "{draw_key(it)}: ") else ""
  loss = if node.is_incomplete() { "!" } else { "" }
  key + body + loss + if node.guess() is none { "" } else { "?" }
}

fn draw_key(key: Node) -> Text {
  if key.kind() is :text and key.is_exact() { key.text() } else { draw(key) }
}

// All that a caller can learn of a node, apart from its exact text and its offsets.
fn describe_node(node: Node) -> Text {
  shape = "{node.kind()} {[node.name()]} {node.child_count()} {[node.loss()]} {[node.guess()]}"
  value = "{node.text()} {[node.to_int()]} {[node.to_float()]} {[node.to_bool()]}"
  found =
    node.children().map(child => node.get(child.key()?.text().trim_prefix(":") else "")?.text())
  "{shape} {value} {found} {[node.omitted_count()]} {[node.target()?.text()]}"
}

pub fn describe_dump(dump: Dump) -> List<Text> {
  dump.root().walk().map(node => describe_node(node))
    + [describe_node(dump.value()), dump.root().indented()]
}
