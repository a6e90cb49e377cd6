// Rule 2: a collection that was cut short is always marked incomplete.
import dumps { Node }
import random
import ./coverage { expect_nothing_lost }
import ./noise { noise }
import ./samples { samples }

// The position of each collection's opening bracket, and the end of its closing one.
fn bracket_spans(text: Str) -> List<(Int, Int)> {
  dump = dumps.parse(text)
  openings =
    dump.pieces().filter(piece => piece.role is :bracket and "([\{<".has(text[piece.start]))
  openings.map(piece => {
    // In <User(id=7)>, the inner bracket is closed one place before the node ends.
    is_inner = text[piece.start] != '<' and piece.node.source().ends_with(">")
    (piece.start, piece.node.end() - if is_inner { 1 } else { 0 })
  })
}

// Whatever the cut text is read as, every node that holds one of the unclosed brackets has to say
// so.
fn expect_marked(text: Str, spans: [(Int, Int)], cut: Int, ending: Str) {
  shortened = text[..cut] + ending
  dump = dumps.parse(shortened)
  for (opening, end) in spans {
    if not opening < cut < end { continue }
    for node in dump.root().walk() {
      if node.start() <= opening < node.end() { expect node.is_incomplete() }
    }

    expect not dump.value().is_whole()
  }

  expect_nothing_lost(shortened)
}

test "a printout that's cut anywhere is marked" {
  set_time_limit(120s)
  (printout, _) = samples[each(0..samples.size)]
  ending = each("", "...", "... (truncated)", " [truncated 120 chars]")
  spans = bracket_spans(printout)
  for cut in 0..printout.size {
    if printout.is_boundary(cut) { expect_marked(printout, spans, cut, ending) }
  }
}

fn is_bracketed_collection(node: Node) -> Bool {
  node.kind() is :record | :list | :map and node.parent() is not none
}

test "a collection that's called complete has its closing bracket, and holds no mark" (seed: u64) {
  var rng = random.new(seed)
  for _ in 0..500 {
    text = noise(edit rng)
    dump = dumps.parse(text)
    for node in dump.root().walk() {
      if not is_bracketed_collection(node) or node.is_incomplete() { continue }
      expect ")]}>".has(text[node.end() - 1])
      expect node.children().all(child => child.kind() is not :omitted)
    }
  }
}

expect not dumps.parse("T(a=[Circular *1 (x])").value().is_whole()

// The mark is cut off itself, and still stands for missing items.
expect dumps.parse("[1, ([5 more)]").value().is_incomplete()
