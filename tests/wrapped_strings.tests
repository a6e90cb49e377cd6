// A long string that a printer split into quoted parts, one on each line, is one string.
import dumps
import random
import ./helpers/checks { expect_nothing_lost, expect_of }
import ./helpers/choices { pick }
import ./helpers/noise { noise }
import ./helpers/sketch { sketch }
import ./helpers/texts { escaped }

expect sketch("\{'a': 'declined, as the card '\n      'has expired',\n 'b': 1}")
  == `{"a": "declined, as the card has expired" | "b": 1}`

expect sketch("['a '\n 'b',\n 'c']") == `["a b" | "c"]`
expect sketch("['a '\n 'b']") == `["a " | "b"]?`
expect sketch("\{\n  a: \"x\"\n  \"b\": \"y\"\n}") == `{a: "x" | "b": "y"}`
expect sketch("[\n  'one\\n' +\n    'two, ]\\n' +\n    'three'\n]") == "[\"one\ntwo, ]\nthree\"]"
expect sketch("\{ a: 'one\\n' +\n    'tw") == "\{a: \"one\ntw\"!}!"

// Each § is a string. In these places, a line break is enough to join its parts.
const settled_places: List<Text> = [
  `{'a': §, 'b': §}`,
  `{'a': §}`,
  "\{\n  a: §\n  \"b\": §\n  'c' = 1\n}",
  `{'a' => §; 'b' => §}`,
  `Order(id=7, note=§, extra)`,
  `[note: §]`,
  `<User name=§ id=7>`,
  `<User(name=§)>`,
  `{Name:§ Age:3}`,
  `level=error msg=§ n=1`,
  `[§, 1, §]`,
  `(§,)`,
  `Error(7, §)`,
  `{ s: §... 5 more characters }`,
  `[1, § ... 5 more]`,
  `{a: 1, b: §`,
]

// In these, it takes a + as well.
const other_places: List<Text> = [
  `§`,
  `ERROR got § again`,
  `[ § ]`,
  `[1 § 2]`,
  `Error(§)`,
  `<User §>`,
  `E(cause=lost Order(1) at §)`,
  `{:a §, :b §}`,
  `Map(2) { § => 1, § => § }`,
]

// The string is made of noise, so its parts have brackets, commas and quotes in them.
fn expect_read_as_one(place: Str, joints: [Str], edit rng: random.Rng) {
  parts = List.filled_by(2 + rng.below(3), _ => escaped(noise(edit rng)))
  var wrapped = "'{parts[0]}'"
  for part in parts[1..] {
    (opening, closing) = pick(edit rng, [("'", "'"), ("\"", "\""), ("b'", "'")])
    wrapped.add("{pick(edit rng, joints)}{opening}{part}{closing}")
  }

  text = place.replace("§", wrapped)
  expect sketch(text) == sketch(place.replace("§", "'{parts.join("")}'"))
  expect_nothing_lost(text)
}

test "a string reads the same whether or not it was wrapped" (seed: u64) {
  var rng = random.new(seed)
  pluses: List<Str> = [" +\n    ", "+\n", " + \r\n\t", "\u{1b}[39m +\n  \u{1b}[32m"]
  line_breaks: List<Str> = ["\n", "\n      ", "\r\n "]
  for place in settled_places + other_places { expect_read_as_one(place, pluses, edit rng) }
  for place in settled_places {
    expect_read_as_one(place, line_breaks, edit rng)
    expect_read_as_one(place, line_breaks + pluses, edit rng)
  }
}

test "a string that's cut after its first + is cut off" {
  text = "\{ a: 'one, ' +\n    'two] ' +\n    'three"
  dump = dumps.parse(text[..each(14..=text.size)])
  string = try dump.value().get("a")
  expect string.kind() is :string and "one, two] three".starts_with(string.text())

  // Nothing shows that a part whose quote was closed isn't the last.
  expect string.is_incomplete() != dump.source().trim_end().ends_with("] '")
  expect dump.value().loss() == :cut_off
}

expect sketch("'a' +\n 'b' +\n") == `"ab"!` and sketch("\{a: 'x'\n 'y") == `{a: "xy"!}!`

// The cut may have taken the colon that made "c" a key.
expect sketch("\{a: 1\n b: 'x'\n 'c'") == `{a: 1 | b: "xc"?}!`

test "a key isn't joined to the string before it" {
  (joint, binder) = (each("\n", " +\n"), each(": ", " = ", " => ", " -> "))
  dump = dumps.parse("\{a{binder}'x'{joint} 'y'{joint} 'b'{binder}1}")
  expect dump.value().child_count() == 2 and dump.value().get("b")?.to_int() == 1
}

expect sketch("\{:a \"x\"\n \"b\" \"y\"\n \"c\" 1, :d 2}")
  == `{:a: "x" | "b": "y" | "c": 1 | :d: 2}`

test "a list of only strings on their own lines is a guess, wherever it stands" {
  (list, expected) = each(
    ("('a'\n 'b')", `["a" | "b"]?`),
    ("[\n 'a'\n 'b'\n 'c'\n]", `["a" | "b" | "c"]?`),
    ("['a' +\n 'b'\n 'c']", `["ab" | "c"]?`),
    ("List('a'\n 'b')", `List["a" | "b"]?`),
  )

  expect sketch(list) == expected and sketch("[1, {list}]") == "[1 | {expected}]"
  expect dumps.parse(list).value().guess() == :separator
}

// These aren't wrapped.
expect sketch("['a' 'b'\n 'c']") == `["a" | "b" | "c"]`
expect sketch("['a'\n 'b'\n 1]") == `["a" | "b" | 1]`
expect sketch("['a'\n 'b'; 1]") == "[''a'\n 'b'' | 1]?"

expect sketch("'a'\n'b'") == `<"a" | "b">`
  and sketch("- 'a'\n+ 'b'") == `<raw'-' | "a" | raw'+' | "b">`

expect sketch("T(a='x' + 'y')") == "T(a: ''x' + 'y'')" and sketch("'a' +") == `<"a" | raw'+'>`
expect sketch("[1, 'a'\n '...(remaining elements truncated)...']") == `[1 | "a"!]!`

expect sketch("\{a: 1\n b: 'x'\n '...(remaining elements truncated)...'}")
  == `{a: 1 | b: "x" | ~!}!`

expect sketch("Error('a '\n 'b')") == `Error("a " | "b")?`
expect sketch("Error('a',\n 'b')") == `Error("a" | "b")`

test "a collection of one wrapped string has it whole, or is a guess" (seed: u64) {
  var rng = random.new(seed)
  for name in ["", "Error", "app.Failure", "List", "Map"] {
    for brackets in ["(§)", "[§]", "\{§}", "(\n  §\n)", "(§"] {
      parts = List.filled_by(2 + rng.below(3), _ => "'{escaped(noise(edit rng))}'")
      printout = name + brackets.replace("§", parts.join(pick(edit rng, ["\n", "\r\n  "])))
      place = pick(edit rng, ["§", "<§>", "got §", "T(a=1, b=§)"])
      dump = dumps.parse(if brackets == "(§" { printout } else { place.replace("§", printout) })
      string = try dump.root().walk().first_where(node => node.kind() is :string)
      holder = try string.parent()
      is_silent = holder.child_count() > 1 and holder.guess() != :separator
      expect_of(dump.source(), not is_silent)
    }
  }
}
