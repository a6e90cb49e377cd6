// Rule 2: a collection that was cut short is always marked incomplete.
import dumps { Node }
import random
import ./helpers/brackets { Pair, pairs_in }
import ./helpers/checks { expect_nothing_lost }
import ./helpers/noise { noise }
import ./helpers/samples { samples }
import ./helpers/styles { Style, random_printout }

const openings = ascii_set("([\{<\"'")

// Whatever the cut text is read as, every node that holds one of the unclosed brackets or quotes
// has to say so.
fn expect_marked(text: Str, pairs: [Pair], cut: Int, ending: Str) {
  shortened = text[..cut] + ending
  dump = dumps.parse(shortened)
  nodes = dump.root().walk()
  for pair in pairs {
    if not pair.start < cut < pair.end { continue }
    for node in nodes {
      if node.start() <= pair.start < node.end() { expect node.is_incomplete() }
    }

    expect not dump.value().is_whole()
  }

  expect_nothing_lost(shortened)
}

fn expect_every_cut_marked(printout: Str) {
  ending = each("", "\n", "...", "... (truncated)", " [truncated 120 chars]")
  pairs = pairs_in(printout)
  for cut in 0..printout.size {
    if printout.is_boundary(cut) { expect_marked(printout, pairs, cut, ending) }
  }
}

test "a printout that's cut anywhere is marked" {
  set_time_limit(120s)
  (printout, _) = samples[each(0..samples.size)]
  expect_every_cut_marked(printout)
}

test "a random value that's cut anywhere is marked, in every style" {
  set_time_limit(120s)
  var rng = random.new(each(1, 2, 3))
  expect_every_cut_marked(random_printout(edit rng, each(Style.all)))
}

test "a printout is marked wherever a limit stops it" {
  set_time_limit(120s)
  (printout, _) = samples[each(0..samples.size)]
  pairs = pairs_in(printout)
  for limit in 0..printout.size {
    dump = dumps.parse(printout, limit)
    for pair in pairs {
      if not pair.start < limit < pair.end { continue }
      for node in dump.root().walk() {
        if node.start() <= pair.start < node.end() { expect node.is_incomplete() }
      }

      expect not dump.value().is_whole()
    }
  }
}

fn is_bracketed_collection(node: Node) -> Bool {
  node.kind() is :record | :list | :map and node.parent() is not none
}

// Whether an unquoted value has an ellipsis before any bracket or quote.
fn has_bare_dots(node: Node) -> Bool {
  if node.kind() is not :text | :raw | :mixed { return false }
  source = node.source()
  bare = source[..source.bytes.find_in(openings) else source.size]
  bare.contains("...") or bare.contains("…") or bare.contains("⋯")
}

test "a collection that's called complete has its closing bracket, and holds no mark" (seed: u64) {
  var rng = random.new(seed)
  for _ in 0..500 {
    text = noise(edit rng)
    dump = dumps.parse(text)
    for node in dump.root().walk() {
      if not is_bracketed_collection(node) or node.is_incomplete() { continue }
      expect ")]}>".has(text[node.end() - 1])
      expect node.children().all(child => child.kind() is not :omitted and not has_bare_dots(child))
    }
  }
}

expect not dumps.parse("T(a=[Circular *1 (x])").value().is_whole()

// The mark is cut off itself, and still stands for missing items.
expect dumps.parse("[1, ([5 more)]").value().is_incomplete()
expect dumps.parse("[1, a...Foo(]").value().loss() == :abridged
expect dumps.parse("[1, a... 'b' +\n'c' +]").value().loss() == :abridged

test "a line that's cut right after an angle bracket is marked" {
  expect dumps.parse("lost <{each("", "\n", "\r\n")}").value().loss() == :cut_off
}

expect dumps.parse("object(Foo)#1 (2").value().loss() == :cut_off

test "a number isn't trusted because a note about the cut follows it" {
  dump = dumps.parse("Order(id=12 [truncated 120 chars]")
  id = try dump.value().get("id")
  expect id.to_int() is none and id.loss() == :cut_off
}

fn expect_numbers_right(printout: Str, ending: Str) {
  whole = dumps.parse(printout)
  numbers = whole.root().walk().filter(node => node.kind() is :number)
  for number in numbers {
    for cut in number.start() + 1..number.end() {
      dump = dumps.parse(printout[..cut] + ending)
      for node in dump.root().walk() {
        if node.start() == number.start() { expect node.to_float() is none }
      }
    }
  }
}

test "a number that's cut in two is never given, whatever is said after the cut" {
  ending = each("...", " ...", "\n...", " … 9 more", " <truncated>", "\n[truncated 120 chars]\n")
  for (printout, _) in samples { expect_numbers_right(printout, ending) }
  for printout in ["[12 34 56]", "a=12 b=34", "\{\n  a: 12\n  b: 34\n}", "\{:a 12 :b 34}"] {
    expect_numbers_right(printout, ending)
  }

  var rng = random.new(1)
  for style in Style.all {
    for _ in 0..5 {
      expect_numbers_right(random_printout(edit rng, style), ending)
    }
  }
}
