// Angle brackets that hold only a name and its fields, as in <User(id=7)>, make one collection.
import dumps
import random
import ./helpers/checks { expect_nothing_lost }
import ./helpers/choices { pick }
import ./helpers/noise { noise }
import ./helpers/sketch { sketch }

expect sketch("<User(name='ed', id=7)>") == `User(name: "ed" | id: 7)`
expect sketch("<User(name='ed', id=7)") == `User(name: "ed" | id: 7)!`
expect dumps.parse("<User(name='ed', id=7)").value().loss() == :cut_off

test "the fields of an assertion's object are found" {
  dump = dumps.parse("expected: <Order[id=7, total=5]> but was: <null>")
  order = dump.value()
  expect order.kind() is :record and order.name() == "Order" and order.is_exact()
  expect order.get("id")?.to_int() == 7 and order.get("total")?.to_int() == 5
}

// Some of these are spelled like a mark, such as <3 items> or <Circular>.
const names: List<Text> = [
  "User",
  "com.x.Order@1b6d",
  "List",
  "map",
  "Box<K, V>",
  "[]int",
  "&main.O",
  "struct",
  "Item",
  "Message",
  "CircularBuffer",
  "map[string]interface \{}",
]

const fields: List<Text> = [
  "",
  "3",
  "...",
  "null",
  "a b",
  "1, 2",
  "id=7, to=Smith, John",
  "a:1 b:2",
]

test "angle brackets don't change the collection in them" (seed: u64) {
  var rng = random.new(seed)
  for _ in 0..200 {
    (opening, closing) = pick(edit rng, [("(", ")"), ("[", "]"), ("\{", "}")])
    inside = if rng.below(2) == 0 { noise(edit rng) } else { pick(edit rng, fields) }
    name = pick(edit rng, names)
    bare = name + opening + inside + closing
    around = pick(edit rng, ["§", "[§, 1]", "T(a=§, b=2)", "got § here"])

    // Noise may close the collection early, close one around it or leave it open.
    dump = dumps.parse(around.replace("§", bare))
    node = dump.root().walk().last_where(node => node.source() == bare) else continue
    if node.name() != name.trim_prefix("&") or node.loss() == :cut_off { continue }

    wrapped = around.replace("§", "<{bare}>")
    expect sketch(wrapped) == sketch(around.replace("§", bare))
    expect_nothing_lost(wrapped)
  }
}

test "it's cut off if either closing bracket is missing" {
  ending = each("", "\n")
  expect sketch("<User(id=7){ending}") == "User(id: 7)!"
  expect sketch("<User(id=7>{ending}") == "User(id: 7!)!"
  expect sketch("<User(id=7{ending}") == "User(id: 7!)!"
  expect sketch("[<User(id=7){ending}]") == "[User(id: 7)!]"
  expect sketch("[<User(id=7>{ending}]") == "[User(id: 7!)!]"
}

test "indenting shows the brackets that were printed" {
  (printed, closing) = each((")>", ")>\n"), (")", ")\n"), (">", ">\n"), ("", ""))
  dump = dumps.parse("<User(a=[1]{printed}")
  label = if printed == ")>" { "" } else { "  // cut off" }
  expect dump.value().indented() == "<User({label}\n  a=[1]\n{closing}"
}

test "both pairs of brackets belong to the collection" {
  text = "<P(1)>"
  dump = dumps.parse(text)
  expect dump.pieces().map(piece => "{piece.role}:{text[piece.start..piece.end]}").join("|")
    == "bracket:<|name:P|bracket:(|value:1|bracket:)|bracket:>"
}

expect sketch("#<User(id=7)>") == "User(id: 7)"
expect sketch("E(note=got <Order[1]> here)") == "E(note: <raw'got' | Order[1] | raw'here'>)"

// These hold something else, or are marks.
expect sketch("<QuerySet [1, 2]>") == "QuerySet([1 | 2])"
expect sketch("<Point \{x=1}>") == "Point(\{x: 1})"
expect sketch("<User(id=7), 5>") == "User(<\{id: 7} | raw', 5'>?)"
expect sketch("[1, <truncated(5 bytes)>, <more(5)>]") == "[1 | ~! | ~!?]!"

expect sketch("<CircularQueue[int](size=3)>") == "CircularQueue[int](size: 3)"

expect sketch("\u{1b}[31m<User id=7>\u{1b}[0m") == "User(id: 7)"
expect dumps.parse("\u{1b}[31m<User 0x1").value().loss() == :cut_off

test "color codes around a sign don't change whether it opens a collection" {
  (before, after) =
    each(("\u{1b}[31m", ""), ("\u{1b}[1m\u{1b}[31m", "\u{1b}[0m"), ("", "\u{1b}[0m"))
  for text in ["<U a=1>", "<U 0x1", "[1, <U a=1>]", "T(a=<U b=1)", "x <", "1 < 2", "(a <= b, 2)"] {
    colored = dumps.parse(text.replace("<", "{before}<{after}"))
    plain = dumps.parse(text)
    expect colored.root().is_whole() == plain.root().is_whole()
    expect collection_count(colored) == collection_count(plain)
  }
}

fn collection_count(dump: dumps.Dump) -> Int {
  dump.root().walk().count(node => node.kind() is :record | :list | :map)
}

expect dumps.parse("User<id: 7, name: x").value().loss() == :cut_off
expect dumps.parse("<1.5, 2").value().loss() == :cut_off
expect sketch("[User<id=7, n=a>, User<id=8>]") == "[User(id: 7 | n: 'a') | User(id: 8)]"
expect sketch("[<-1, 2>, <3, 4>]") == "[[-1 | 2] | [3 | 4]]"

// It has to read as it does in round brackets, and be marked if it's cut after its first sign.
fn expect_read_and_cut(printout: Str, round: Str, first_sign: Int) {
  for place in ["§", "[§, §]", "T(a=§, b=1)", "got §"] {
    expect sketch(place.replace("§", printout)) == sketch(place.replace("§", round))
  }

  for cut in first_sign + 1..printout.size {
    for ending in ["", "\n"] {
      expect dumps.parse("got {printout[..cut]}{ending}").value().loss() == :cut_off
    }
  }
}

test "a record with its name before the angle bracket is read, and marked if it's cut" {
  (name, binder) = (each("User", "app.User"), each("=", ": "))
  inside = "id{binder}{each("7", "'a'", "[1, 2]", "New York")}, n{binder}2"
  printout = "{name}<{inside}>"
  expect_read_and_cut(printout, "{name}({inside})", try printout.bytes.find(binder[0]))
}

test "a vector is read, and marked if it's cut" {
  numbers = "{each("1", "-1", "0.5", "-1.5E-05")}, {each("2", "-2.5")}, 3"
  expect_read_and_cut("<{numbers}>", "({numbers})", 1 + try numbers.bytes.find(','))
}

test "a comparison is still no collection" {
  text =
    each("if Age<max, stop", "a<b: no", "x<-1", "took <5 ms, or so", "I <3", "<-1>", "Map<K, V")
  expect sketch(text) == "raw'{text}'"
}

expect sketch("[<5, 5-10, >10]") == "['<5' | '5-10' | '>10']"
