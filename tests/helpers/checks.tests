// Expectations that many tests share.
import dumps { Dump, Node }
import ./texts { uncolored }

// Like a plain expect, but a failure shows the generated text that caused it.
pub fn expect_of(text: Str, holds: Bool) { expect (text, holds) == (text, true) }

// The nodes that are directly inside this one, in the order of the text.
fn parts_of(node: Node) -> List<Node> {
  var parts = List<Node>()
  for child in node.children() {
    if child.key() is some(key) { parts.push(key) }
    parts.push(child)
  }

  parts
}

// Indenting drops separators and adds labels, but every letter and digit has to be there, in order.
fn expect_all_indented(dump: Dump) {
  indented = dump.root().indented(max_levels: 0)
  var at = 0
  for byte in uncolored(dump.source()).bytes {
    if not byte.is_letter() and not byte.is_digit() { continue }
    found = indented.bytes[at..].find(byte) else panic("indenting loses some of {dump.source()}")
    at += found + 1
  }
}

// Checks the tree by itself, as a caller who browses it would, and then the pieces against it.
pub fn expect_nothing_lost(text: Str, limit: Size? = none) {
  dump = dumps.parse(text, limit)
  expect dump.root().source() == text
  expect_all_indented(dump)
  var leaves = List<(Int, Int)>()
  for node in dump.root().walk() {
    if node.kind() is not :record | :list | :map | :mixed {
      if node.start() < node.end() { leaves.push((node.start(), node.end())) }
      continue
    }

    var at = node.start()
    for part in parts_of(node) {
      expect at <= part.start() <= part.end() <= node.end()
      expect part.parent()?.start() == node.start()
      at = part.end()
    }
  }

  var spelled = "", values = List<(Int, Int)>()
  for piece in dump.pieces() {
    part = text[piece.start..piece.end]
    spelled.add(part)
    expect piece.node.start() <= piece.start < piece.end <= piece.node.end()
    expect parts_of(piece.node).all(it => it.end() <= piece.start or piece.end <= it.start())
    match piece.role {
      :value => values.push((piece.start, piece.end))
      :name => expect piece.node.kind() is :record | :list | :map
      :bracket => expect part.size == 1 and "()[]\{}<>".contains(part)
      :separator => expect uncolored(part) is "," | ";" | ":" | "=" | "=>" | "->"
      :whitespace => expect uncolored(part).is_blank()
    }
  }

  expect spelled == text and values == leaves
}
