// Rule 3: brackets and commas inside a quoted string never affect the structure.
import dumps
import json
import random
import ./helpers/choices { pick }
import ./helpers/noise { noise }
import ./helpers/sketch { sketch }
import ./helpers/texts { escaped, uncolored }

// Each § is the inside of a string.
const templates: List<Text> = [
  `Order(id=7, note="§", tags=['§', b'§'], owner=<User '§'>)`,
  `{"§":"§","k":["§"]}`,
  `{Name:"§" Tags:["§" "§"] N:1}`,
  `{'§' => 1, :a => :"§"}`,
  `{:a "§", :b ["§"]}`,
  `E(msg=got "§" again, then "§", n=1)`,
  `E(a="§"..., b=[1 "§" ... 5 more])`,
  `ERROR "§" in Foo { a: "§" } and [1, "§`,
  "Array\n(\n  [\"§\"] => \"§\"\n)",
  `User(7,"§", x y)`,
  `[Function: "§"]`,
  `[<1 "§">, Box<"§">, (note "§")]`,
  `{:re #"§", :id #uuid"§", :path #P"§"}`,
  `T(a=r#"§"#, b=raw"§"..., c=~SQL"§", d=&"§"; e=a::"§")`,
]

fn structure(text: Str) -> List<Text> {
  dump = dumps.parse(text)
  dump.root().walk().map(node => {
    "{node.kind()} {node.child_count()} {node.key() is none} {node.is_incomplete()} {node.guess() is none}"
  })
}

test "what's in a string doesn't change the tree around it" {
  template = templates[each(0..templates.size)]
  expected = structure(template.replace("§", "x"))
  var rng = random.new(1)
  for _ in 0..300 {
    expect structure(template.replace("§", escaped(noise(edit rng)))) == expected
  }
}

test "a string is read back as it was" (text: Text) {
  expect dumps.parse("[\"{escaped(text)}\", 1]").value().at(0)?.text() == uncolored(text)
}

expect sketch(`{w = L"Smith, Jo}", n = 3}`) == `{w: "Smith, Jo}" | n: 3}`
expect sketch(`[~s"a,b]", 1]`) == `["a,b]" | 1]`

const prefixes: List<Text> = [
  "b", "u", "r", "f", "br", "rb", "@", "$", "u8", "L", "U", "N", "E", "~c", "~s", "~S", "~r", "~w",
]

test "a prefix doesn't change how a string is read" {
  (prefix, quote) = (prefixes[each(0..prefixes.size)], each("\"", "'"))
  var rng = random.new(1)
  for place in ["§", "[§, 1]", "\{w = §, n = 3}", "<T §>", "\{§: §}", "[§..., 1]"] {
    for _ in 0..20 {
      string = quote + escaped(noise(edit rng)) + quote
      drawn = sketch(place.replace("§", prefix + string))

      // These may be apostrophes, and guesses.tests says when they're labeled.
      is_ambiguous = quote == "'" and prefix is "L" | "U" | "N" | "E"
      expect (if is_ambiguous { drawn.replace("?", "") } else { drawn })
        == sketch(place.replace("§", string))
    }
  }
}

test "a bracket in a string with a prefix closes nothing, even if the string is cut" {
  string = "{prefixes[each(0..prefixes.size)]}{each("\"a]", "\"]", "']")}"
  expect dumps.parse("[1, {string}").value().loss() == :cut_off
}

test "an apostrophe in a name opens no string" {
  name = each("L'Oreal", "L'été", "N'Djamena", "O'Brien", "I'm", "~bo's")
  expect sketch("T(a={name}, b={name}, c='x', d='')")
    == "T(a: '{name}' | b: '{name}' | c: \"x\" | d: \"\")"
  expect sketch("[{name}, 1]") == "['{name}' | 1]"
}

test "a string in double quotes is whole after any ASCII character but a digit or a backslash" {
  var rng = random.new(1)
  for byte in u8('!')..='~' {
    if byte.is_digit() or "\\\"'`".has(byte) { continue }
    template = "T(a=word{Char(byte)}\"§\", n=3)"
    expected = structure(template.replace("§", "x"))
    for _ in 0..10 {
      expect structure(template.replace("§", escaped(noise(edit rng)))) == expected
    }
  }
}

test "a double quote that isn't one of a pair opens no string" {
  (value, label) = each((`6"`, ""), (`5'10"`, ""), (`½"`, ""), (`ארה"ב`, ""), (`\"a\"`, "?"))
  expect sketch("[{value}, {value}, \" x\"]") == "['{value}'{label} | '{value}'{label} | \" x\"]"
  expect sketch(`T(a=x"y, b="z", c="")`) == `T(a: 'x"y' | b: "z" | c: "")`
  expect sketch(`T(a="said "no", twice", n=1)`) == `T(a: "said "no"? | 'twice"' | n: 1)`
}

// With no other quotes in the garbage, these surely are strings, wherever they land.
test "what's in a string doesn't change the tree of any garbage around it" (seed: u64) {
  var rng = random.new(seed)
  for _ in 0..200 {
    around = List.filled_by(3, _ => noise(edit rng).replace("\"", "").replace("'", ""))
    template = around.join(pick(edit rng, [` "§" `, `="§",`, `('§')`, `,L"§"]`, `#"§"}`]))
    expect structure(template.replace("§", escaped(noise(edit rng))))
      == structure(template.replace("§", "x"))
  }
}

test "JSON's escapes are decoded" {
  dump = dumps.parse(`{"u":"https:\/\/x.io\/a","p":"a\\/b","c":"\b\f"}`)
  map = dump.value()
  expect map.kind() is :map and map.is_exact()
  expect map.get("u")?.text() == "https://x.io/a" and map.get("p")?.text() == `a\/b`
  expect map.get("c")?.text() == "\u{8}\u{c}"
}

// Every escape in JSON's grammar, and the letters that could be taken for one.
const json_bits: List<Text> = [
  `\"`,
  `\\`,
  `\/`,
  `\b`,
  `\f`,
  `\n`,
  `\r`,
  `\t`,
  `\u00e9`,
  `\ud83d\ude00`,
  "/",
  "b",
  "f",
  "u",
  "é",
]

test "a JSON string has the text that a JSON parser gives it" (seed: u64) {
  var rng = random.new(seed)
  for _ in 0..100 {
    inside = List.filled_by(rng.below(6), _ => pick(edit rng, json_bits)).join("")
    expected = json.decode<Text>("\"{inside}\"")
    for (opening, closing) in [("\"", "\""), ("'", "'"), ("b'", "'"), ("\"", "")] {
      string = opening + inside + closing
      expect dumps.parse("[1, {string}").value().at(1)?.text() == expected
    }

    expect dumps.parse("\{\"{inside}\": 7}").value().get(expected)?.to_int() == 7
  }
}
