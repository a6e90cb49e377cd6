import dumps
import random
import ./helpers/checks { expect_nothing_lost, expect_of }
import ./helpers/choices { pick }
import ./helpers/noise { noise }
import ./helpers/sketch { sketch }

fn any_mark() -> Str {
  each(
    "...",
    "…",
    "..",
    "... 97 more items",
    "...and 5 more",
    "... +3",
    "<truncated>",
    "<...>",
    "<... 5 more>",
    "(...5 more)",
    "[TRUNCATED]",
    "...(truncated)...",
    "12 items omitted",
    "'...(remaining elements truncated)...'",
  )
}

test "a mark makes its collection incomplete, wherever it stands" {
  mark = any_mark()
  expect sketch("[1, {mark}]") == "[1 | ~!]!"
  expect sketch("[{mark}, 9]") == "[~! | 9]!"
  expect sketch("T(a=x, {mark}, b=2)") == "T(a: 'x' | ~! | b: 2)!"
  expect sketch("[a: 1, {mark}]") == `{a: 1 | ~!}!`
  expect sketch("T(a={mark})") == "T(a: ~!)!"
}

test "a mark needs no separator" {
  mark = each("...", "... 5 more", "<truncated>")
  expect sketch("[1 2 {mark}]") == "[1 | 2 | ~!]!"
  expect sketch("[1, 2 {mark}]") == "[1 | 2 | ~!]!"
  expect sketch("\{A:1 B:2 {mark}}") == `{A: 1 | B: 2 | ~!}!`
}

expect sketch("Order(id=7, items=[...])") == "Order(id: 7 | items: [~!]!)"
expect sketch(`[{...}, items(...)]`) == `[{~!}! | items(~!)!]`
expect sketch("[1, 2... (truncated)") == "[1 | '2... (truncated)'!]!"
expect sketch("[A(a=1), A[45 chars]B(b=2)]") == "[A(a: 1) | <raw'A[45 chars]'! | B(b: 2)>!]!"
expect sketch("List(1 ... 5 more)") == "List[1 | ~!]!" and sketch("List(... 5 more)") == "List[~!]!"
expect sketch("(1 2 ... more)") == "[1 | 2 | ~!]!"
expect sketch("[1 2 ... 9]") == "[1 | 2 | ~! | 9]!"
expect sketch(`{1, 2, 3...}`) == "[1 | 2 | '3...'!]!"
expect sketch("[1, 2...8, 9]") == "[1 | '2...8'! | 9]!"
expect sketch("[1, 2[45 chars]8, 9]") == "[1 | '2[45 chars]8'! | 9]!"
expect sketch("['abc'... 5 more characters]") == `["abc"!]!`
expect sketch("[[Object], (5 more)]") == "[~!? | ~!?]!"

test "ordinary values aren't marks" {
  value =
    each("truncated", "more", "5 items", "1..5", "a.txt (5 bytes)", "circular saw", "$VARIABLE")
  expect sketch("T(a={value})") == "T(a: '{value}')"
}

expect sketch(`["...", "[Circular]"]`) == `["..." | "[Circular]"]`

test "a mark says how much was left out" {
  dump = dumps.parse("[1, ... 97 more items, ...]")
  expect dump.value().children().map(child => child.omitted_count()) == [none, 97, none]
  expect dump.value().loss() == :abridged
}

test "circular references are recognized" {
  mark = each(
    "[Circular]",
    "[Circular *1]",
    "<Recursion on list with id=140258350159232>",
    "(this Map)",
    "*RECURSION*",
    "$VAR1",
    `$VAR1->{'a'}[0]`,
    "#1#",
    "<cycle>",
  )

  expect sketch("[1, {mark}]") == "[1 | @]"
}

test "an object whose name starts like a mark is still read" {
  expect sketch("<CircularBuffer size=3>") == "CircularBuffer(size: 3)"
  expect sketch("<CircularBuffer [1, 2, ...]>") == "CircularBuffer([1 | 2 | ~!]!)"
  expect sketch("<cycler.Cycler object at 0x7f>") == "cycler.Cycler('object at 0x7f')"
}

expect sketch("[<Item 3>, <Item 4>]") == "[Item(3) | Item(4)]"
expect sketch("[Circular Reference in A1, ok]") == "['Circular Reference in A1' | 'ok']"

test "a mark in a list after a word is noticed" {
  expect sketch("T(a=items [1, 2, <truncated>])") == "T(a: 'items [1, 2, <truncated>]'!)!"
}

// Some of these are read as collections, and some as part of an unquoted value.
const wrappers: List<Text> = [
  "[§]",
  "[1, §]",
  "(§, 9)",
  "\{1, §, 9}",
  "T(a=§)",
  "see [1, §] here",
  "x (1, §)",
  "Vec<1, §>",
  "<1, §>",
  "<T §>",
  "List`1[a, §]",
]

test "nothing that holds a mark is whole, however it's wrapped" {
  mark = each(any_mark(), "5 more", "(3 items)")
  var rng = random.new(1)
  for _ in 0..200 {
    var text = "[1, §]"
    for _ in 0..1 + rng.below(4) { text = text.replace("§", pick(edit rng, wrappers)) }
    start = try text.bytes.find_bytes("§")
    dump = dumps.parse(text.replace("§", mark))
    holders = dump.root().walk().filter(node => node.start() <= start < node.end())
    expect_of(dump.source(), not holders.any(node => node.is_whole()))
  }
}

expect sketch("[1, 2, ⋯]") == "[1 | 2 | ~!]!"
expect sketch("[1, <5 hidden>]") == "[1 | ~!?]!"
expect dumps.parse("[1, <5 hidden>]").value().at(1)?.omitted_count() == 5
expect sketch("[1, . . .]") == "[1 | '. . .']"

// Each § is where a printer may put a mark.
const places: List<Text> = [
  "§",
  "[1, §]",
  "[1,§,2]",
  "[1 2 §]",
  "[1, 2 §]",
  "[1, §",
  "[1, 2, (§)]",
  "[[1, 2]§]",
  "List(§)",
  "T(a=§, b=2)",
  "T(a=x, §)",
  "T(a='abc'§, b=2)",
  "T(a=see [1, §] here)",
  "T(a=see § here)",
  "<T a='abc'§ b=2>",
  "<T §>",
  "\{A:1 B:2 §}",
  "\{:a 1, §}",
  "\{\n  a: 1\n  §\n}",
  "a=12 §",
  "got 'abc'§ here",
  "O(id=12 §",
  "E\n\t§\nO(1)",
]

// The tree and its counts, with one spelling put for another in the text of its values.
fn respelled_sketch(text: Str, spelling: Str, usual: Str) -> Text {
  dump = dumps.parse(text)
  "{sketch(text).replace(spelling, usual)} {dump.root().walk().map(node => node.omitted_count())}"
}

test "another spelling of a mark reads as the usual one does, wherever it stands" (seed: u64) {
  var rng = random.new(seed)
  for (form, spelling, usual) in [("§", "⋯", "…"), ("<5 §>", "hidden", "more")] {
    garbage = List.filled_by(50, _ => "{noise(edit rng)}§{noise(edit rng)}")
    for place in places + garbage {
      mark = pick(edit rng, ["§", "§ 5 more", "§ (truncated)", "<§>", "... §", "x§"])
      text = place.replace("§", mark.replace("§", form))
      expect respelled_sketch(text.replace("§", spelling), spelling, usual)
        == respelled_sketch(text.replace("§", usual), spelling, usual)
    }
  }
}

test "hidden is an ordinary word anywhere else" {
  value =
    each("hidden", "5 hidden", "(5 hidden)", "<hidden>", "<5 hidden layers>", "<Net 5 hidden>")
  expect dumps.parse("T(a={value})").value().is_exact()
}

test "a count may have commas between its thousands" {
  (mark, count) = each(("<1,000 more>", 1000), ("... 1,234,567 more items", 1_234_567))
  dump = dumps.parse("[1, {mark}]")
  list = dump.value()
  expect list.kind() is :list and list.loss() == :abridged and list.at(0)?.to_int() == 1
  expect list.children().map(child => child.omitted_count()) == [none, count]
}

test "a comma before a mark that starts with its count is a separator" {
  dump = dumps.parse("[1,200 more]")
  expect sketch(dump.source()) == "[1 | ~!?]!" and dump.value().at(1)?.omitted_count() == 200
}

// Each § is a count.
const counted_marks: List<Text> = [
  "... § more items",
  "…§ more",
  "⋯ and § others",
  ".. § more",
  "... +§",
  "...(§ more)",
  "... [truncated § chars]",
  "... <§ rows>",
  "<§ more>",
  "<§ hidden>",
  "<§ items>",
  "<... § more>",
  "<truncated § bytes>",
  "<more(§)>",
]

test "a mark reads the same with commas in its count as without them" {
  mark = counted_marks[each(0..counted_marks.size)]
  for count in [1000, 25_500, 999_999, 1_234_567, 9_000_000_000_001] {
    (grouped, bare) = (count.with_commas(), "{count}")
    for place in places {
      text = place.replace("§", mark)
      usual = dumps.parse(text.replace("§", bare))
      at = try usual.source().bytes.find_bytes(bare)
      holder = (try usual.pieces().first_where(piece => piece.end > at)).node
      drawn = respelled_sketch(text.replace("§", grouped), grouped, bare)
      expected = respelled_sketch(usual.source(), grouped, bare)
      expect_nothing_lost(text.replace("§", grouped))

      match holder.kind() {
        :omitted | :string => expect drawn == expected

        // Clojure's map takes a mark's words for keys and values, so there's no mark to compare.
        :number => expect drawn.contains("{bare}'?") and place.starts_with("\{:")

        // The mark is only part of an unquoted value, so rule 4 may add a label for the comma.
        else => expect drawn.replace("?", "") == expected.replace("?", "")
      }
    }
  }
}

test "a comma still separates where it isn't between the thousands of a mark's count" {
  (text, count) = each(
    ("[1,2,...,100,200]", 5),
    ("[1,... 2,300]", 3),
    ("[1,... +2,30]", 3),
    ("[1,... +2,3000]", 3),
    ("[1,... +2000,300]", 3),
    ("[1,... +2,  300]", 3),
    ("[1,... 2 more,300]", 3),
    ("[... 1,200] more", 2),
    ("<1,000 rows>", 2),
    ("<1,200,300>", 3),
  )

  dump = dumps.parse(text)
  expect dump.value().child_count() == count
}

// Rule 4 holds even where the comma is in a mark that ends the value.
expect sketch("T(a=Loading... 1,000 more)") == "T(a: 'Loading... 1,000 more'!?)!"
expect sketch(`{a... 1,000 more=3}`) == `{'a... 1,000 more'!?: 3}!`

test "a mark with commas in its count keeps its text if it's cut" {
  text = each("[1, <+1,000 more", "T(b=<+1,024 bytes truncated", "#<+1,000 more>")
  dump = dumps.parse(text)
  expect dump.root().indented().contains(if text.contains("024") { "1,024" } else { "1,000" })
  expect (dump.value().loss() == :cut_off) == not text.ends_with(">")
  expect_nothing_lost(text)
}

test "such a mark keeps its text at any limit" {
  text = "[1, <+1,000 more>]"
  for limit in 0..=text.size { expect_nothing_lost(text, limit) }
  expect sketch(text) == "[1 | ~!?]!" and dumps.parse(text).value().loss() == :abridged
}

// A count may touch any of these, and so be in one word with them.
const mark_parts: List<Text> = [
  "", " ", "<", "#<", "<struct ", "(", "[", "+", "-", "*", ".", "..", "...", "…", "more", " more",
  "truncated ", " bytes", ")", ">",
]

test "whatever a count stands among, no cut and no limit loses any of the text" (seed: u64) {
  set_time_limit(120s)
  var rng = random.new(seed)
  for _ in 0..30 {
    parts = List.filled_by(5, _ => pick(edit rng, mark_parts))
    count = pick(edit rng, ["1,000", "23,456,789"])
    mark = pick(edit rng, ["<", "...", ""]) + parts[..2].join("") + count + parts[2..].join("")
    text = pick(edit rng, places).replace("§", mark)
    for end in 0..=text.size {
      expect_nothing_lost(text.first_bytes(end))
      expect_nothing_lost(text, limit: end)
    }
  }
}

expect sketch("[1, <+1,000 more") == "[1 | [~!?]!]!"
expect sketch("<struct ..1,000 more>") == "struct(~!?)!"
