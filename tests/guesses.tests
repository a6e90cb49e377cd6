// Rule 4: an unquoted value that was given a comma is labeled as a guess.
import dumps { Node }
import random
import ./helpers/checks { expect_of }
import ./helpers/choices { pick }
import ./helpers/noise { noise }
import ./helpers/sketch { sketch }

test "a comma is never kept in a value silently" (seed: u64) {
  var rng = random.new(seed)
  for _ in 0..500 {
    text = noise(edit rng)
    dump = dumps.parse(text)
    for node in dump.root().walk() {
      // A comma between quotes or brackets is no guess.
      is_bare = not node.source().bytes.any(byte => "\"'([\{<".has(byte))
      if node.kind() is :text and is_bare and node.source().has(',') {
        expect_of(text, node.guess() is not none)
      }
    }
  }
}

expect dumps.parse("map[a,\n c:1]").value().at(0)?.guess() == :separator_in_value

expect dumps.parse("T(msg='said 'no', twice', n=1)").value().get("msg")?.guess() == :value_end

expect dumps.parse("T(a=$VAR1->[0], y, b=1)").value().get("a")?.guess() == :separator_in_value

const enclosers = ascii_set("\"'`()[]\{}<")

// Whether a comma comes before all of a node's brackets and quotes, or after them. One in a mark's
// count is left to the test above.
fn has_outer_comma(node: Node) -> Bool {
  source = node.source().replace("1,000", "1000").into_bytes()
  first = source.find_in(enclosers) else return source.has(',')
  last = source.find_last_where(byte => enclosers.has(byte) or byte == '>') else first
  source[..first].has(',') or (node.is_whole() and source[last..].has(','))
}

test "no entry of any kind keeps a comma silently, and no key has one" (seed: u64) {
  var rng = random.new(seed)
  for _ in 0..300 {
    place = pick(edit rng, ["§", "T(a=§, b=1)", "[§, 1]", "\{A:§ B:1}", "<T §>", "a=§"])
    value = pick(edit rng, ["", "$VAR1->", "... ", "Foo"]) + noise(edit rng)
    dump = dumps.parse(place.replace("§", value))
    for node in dump.root().walk() {
      if node.kind() is not :record | :list | :map { continue }
      for child in node.children() {
        is_silent = has_outer_comma(child) and child.guess() is none
        has_comma_in_key = child.key() is some(key) and has_outer_comma(key)
        expect_of(dump.source(), not (is_silent or has_comma_in_key))
      }
    }
  }
}

test "a record that a bracket in its text ended early is labeled" {
  dump = dumps.parse(each("Order(note=thanks:), items=[1], id=3)", "<Post body=<p>hi</p>, id=3>"))
  expect dump.value().guess() == :closing_bracket
}

const later_values: List<Text> = ["1", "x y", "[1]", "P(1)", "\{k=1}", "<U 1>", "'s'", "[P(1), 2]"]

test "a record with a closing bracket in its text has all its fields, or a label" (seed: u64) {
  var rng = random.new(seed)
  for _ in 0..200 {
    (opening, closing) = pick(edit rng, [("R(", ")"), ("R[", "]"), ("R\{", "}"), ("<R ", ">")])
    fields = List.filled_by(rng.below(4), at => ", f{at}={pick(edit rng, later_values)}")
    record = "{opening}note=a{closing}{pick(edit rng, ["", "b", " b"])}{fields.join("")}{closing}"

    // The brackets around it are of another kind, or they'd take the record's last one.
    around = if closing == "]" { "T(a=§, b=1)" } else { "[§, 1]" }
    dump = dumps.parse(pick(edit rng, ["§", "got § here", "a=§ b=1", around]).replace("§", record))
    node = try dump.root().walk().first_where(node => node.name() == "R")
    is_silent = node.source() != record and node.guess() != :closing_bracket
    expect_of(dump.source(), not is_silent)
  }
}

expect dumps.parse("Order(id=7) b] <U 1> a > b").root().walk().all(node => node.guess() is none)

test "a string whose bounds were guessed is labeled" {
  text =
    each(`T(dir='C:\', name='a,b')`, `T(dir='C:\', to='/tmp')`, `[r"a"i, "b]", 1]`, `[x"y, z"]`)
  expect dumps.parse(text).value().at(0)?.guess() == :value_end
}

const unquoted_bits: List<Text> = [
  "a", "Bo", " ", "/", ", ", "]", "(", "é", "_", ":", ".", "-", "7",
]

fn random_bits(edit rng: random.Rng) -> Text {
  List.filled_by(rng.below(4), _ => pick(edit rng, unquoted_bits)).join("")
}

test "a record with a string that wasn't escaped is read rightly, or isn't exact" (seed: u64) {
  var rng = random.new(seed)
  for _ in 0..300 {
    var contents = List.filled_by(3, _ => random_bits(edit rng))
    trouble = if rng.below(2) == 0 { "\\" } else { "'" + random_bits(edit rng) }
    contents[rng.below(3)].add(trouble)
    dump = dumps.parse("T(a='{contents[0]}', b='{contents[1]}', c='{contents[2]}')")
    values = dump.value().children().map(child => copy child.source())
    is_silent = dump.value().is_exact() and values != contents.map(it => "'{it}'")
    expect_of(dump.source(), not is_silent)
  }
}

expect dumps.parse(`T(a='\', b=', ./', c=', _')`).value().at(0)?.guess() == :value_end
expect dumps.parse("T(msg='no', he said, twice', n=1)").value().at(0)?.guess() == :value_end

// Nothing about these strings is in doubt.
expect dumps.parse(`T(a='x', b=O'Brien, c=6", d="it's", e=#"y", f='\'', g="1"+"2")`)
  .value()
  .is_exact()

test "an apostrophe after a capital that may have opened no string is labeled" {
  dump = dumps.parse("Order(brand=L'Oreal, who=James', n=3)")
  expect dump.value().child_count() == 2 and dump.value().get("brand")?.guess() == :value_end
  expect sketch("[U', L']") == `[", L"?]`
}

test "gdb's wide characters and strings, and a name with an apostrophe, are exact" {
  text = each(`{c = 44 L',', z = 0 L'\000'}`, `[L"a,b", 1]`, "Order(brand=L'Oreal, name='x', n=3)")
  expect dumps.parse(text).value().is_exact()
}

test "a record with apostrophes in its words has all its fields, or isn't exact" (seed: u64) {
  var rng = random.new(seed)
  words = ["L'Oreal", "U'", "N'Djamena", "E'er", "L'été", "James'", "O'Brien", "x", "7", "a L'"]
  for _ in 0..300 {
    fields = List.filled_by(2 + rng.below(3), _ => pick(edit rng, words))
    inside =
      List.filled_by(fields.size, at => "f{at}={fields[at]}").join(pick(edit rng, [", ", ","]))
    dump = dumps.parse("T({inside})")
    values = dump.value().children().map(child => copy child.source())
    is_silent = dump.value().is_exact() and values != fields.map(it => copy it)
    expect_of(dump.source(), not is_silent)
  }
}

const characters: List<Text> = [
  "a",
  ",",
  "]",
  " ",
  "é",
  "😀",
  `\n`,
  `\'`,
  `\\`,
  `\a`,
  `\0`,
  `\000`,
  `\177777`,
  `\x7f`,
  `\xffffffff`,
  `\u00e9`,
  `\u{e9}`,
  `\U0001f600`,
]

test "single quotes after a capital are a guess just if they hold more than one character" {
  (prefix, character) = (each("L", "U", "N", "E"), characters[each(0..characters.size)])
  places = ["§", "[§, 1]", "\{c = 44 §, n = 3}", "\{§: 1}", "<T §>", "T(a=P(1) §)", "T(a=1, §"]
  for place in places {
    for (inside, guesses) in [("", 0), (character, 0), (character + ",", 1), ("z" + character, 1)] {
      dump = dumps.parse(place.replace("§", "{prefix}'{inside}'"))
      expect dump.root().walk().count(node => node.guess() == :value_end) == guesses
    }
  }
}

expect sketch(`{Smith, John=1}`) == `{'Smith' | John: 1}?`
expect sketch("datetime(2027, 1, tz=utc)") == "datetime(2027 | 1 | tz: 'utc')"
expect sketch(`{ a: 1, [Circular] }`) == `{a: 1 | @}` and sketch(`{a=1, ...}`) == `{a: 1 | ~!}!`

test "a map is a guess just if one of its entries should have had a key" {
  (entry, lacks_key) = each(
    ("Smith", true),
    ("'x'", true),
    ("7", true),
    ("[1]", true),
    ("P(1)", true),
    ("[...]", true),
    ("b='y'", false),
    ("...", false),
    ("<5 more>", false),
    ("[Circular]", false),
    ("(this Map)", false),
  )

  for (opening, closing) in [("\{", "}"), ("map[", "]"), ("<map[", "]>"), ("", "")] {
    start = "{opening}a='x', z='y', {entry}"
    for text in ["{start}{closing}", "{start}, c=1{closing}", "{start}, c=1"] {
      dump = dumps.parse(text)
      expect dump.value().kind() is :map and (dump.value().guess() == :separator) == lacks_key
    }

    // The cut may have taken the rest of the last entry.
    if closing.is_empty() { continue }
    for kept in 0..closing.size {
      expect dumps.parse(start + closing[..kept]).value().guess() is none
    }
  }
}

test "no map has an entry without a key silently" (seed: u64) {
  var rng = random.new(seed)
  for _ in 0..300 {
    place = pick(edit rng, [
      "§",
      "\{§, b=1}",
      "\{a: 'x', §}",
      "<Map(a -> 'x', §)",
      "[a: 1, b: 2, §]",
      "a='x', b='y', §",
    ])
    dump = dumps.parse(place.replace("§", noise(edit rng)))
    for node in dump.root().walk() {
      if node.kind() is not :map or node.guess() is not none { continue }
      for at, child in node.children() {
        is_at_cut = node.loss() == :cut_off and at + 1 == node.child_count()
        is_silent =
          child.key() is none and child.kind() is not :omitted | :circular and not is_at_cut
        expect_of(dump.source(), not is_silent)
      }
    }
  }
}

test "JSON with escaped quotes is a guess" {
  split = dumps.parse(`{\"a\":\"x,y\"}`)
  expect split.value().children().map(child => child.guess()) == [:value_end, :value_end]

  dump = dumps.parse(`{\"a\":1,\"b\":2}`)
  map = dump.value()
  expect map.kind() is :map and map.child_count() == 2 and map.is_whole() and not map.is_exact()
  expect dumps.parse(`{"m":"say \"x,y\""}`).value().is_exact()
}

test "an escaped quote outside any string labels the node that it's in" (seed: u64) {
  var rng = random.new(seed)
  for _ in 0..300 {
    // With no other quotes in the garbage, there are no strings.
    around = List.filled_by(2, _ => noise(edit rng).replace("\"", "").replace("'", ""))
    place = pick(edit rng, ["§", "\{§: 1}", "T(a=§, b=1)", "T(a=1, §", "[§(1)]", "<§ a=1>"])
    text = place.replace("§", around.join(`\"`))
    at = try text.find('"')
    dump = dumps.parse(text)
    node = (try dump.pieces().first_where(piece => piece.end > at)).node
    is_value_silent = node.kind() is :raw
      and node.parent() is some(value)
      and value.kind() is :mixed
      and value.parent() is not none
      and value.guess() is none
    expect_of(dump.source(), not (node.guess() is none or is_value_silent))
  }
}

test "a comma that's kept in a value outranks a doubtful quote" {
  expect dumps.parse(`T(a=x\"y, n=1)`).value().get("a")?.guess() == :value_end
  expect dumps.parse(`T(a=x\"y, z, n=1)`).value().get("a")?.guess() == :separator_in_value
}

test "a stray bracket outranks a missing key" {
  expect dumps.parse(`{x, a=1}`).value().guess() == :separator
  expect dumps.parse(`{x, a=1} b}`).value().guess() == :closing_bracket
}
