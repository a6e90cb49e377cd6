// Nothing that lies wholly within a stack frame is picked as the printed object.
import dumps
import random
import ./helpers/checks { expect_nothing_lost }
import ./helpers/choices { pick }

test "the object is picked, and not a frame of the trace under it" {
  dump = dumps.parse(
    "12:00 ERROR saving Order(id=7)\n\tat com.example.service.OrderService.save(OrderService.java:42)\n\t... 12 more"
  )
  order = dump.value()
  expect order.kind() is :record and order.name() == "Order" and order.get("id")?.to_int() == 7
  expect dump.root().children().any(child => child.source().ends_with("(OrderService.java:42)"))
}

test "the root stands in if there are only frames" {
  text = "ERROR boom\n\tat a.b.Shop.save(Shop.java:42)"
  expect dumps.parse(text).value().source() == text
}

test "an object that only starts in a frame is picked" {
  dump = dumps.parse("Error: boom\n    at main (/app/shop.js:3:4) \{\n  code: 'X'\n}")
  code = try dump.value().get("code")
  expect dump.value().kind() is :map and code.kind() is :string and code.text() == "X"
}

// What follows "at " in the traces of Java, Node and .NET, and some things that no trace has.
const places: List<Text> = [
  "java.base/java.util.ArrayList.forEach(ArrayList.java:1511)",
  "a.b.Shop.<init>(Shop.java:42) ~[shop-1.0.jar:1.0]",
  "Object.<anonymous> (/app/shop.js:3:4)",
  "new Promise (<anonymous>)",
  "[eval]-wrapper:6:24",
  "Shop.Orders.Save[T](List`1 orders, Int32 id) in C:\\Shop.cs:line 7",
  `main (shop.js:3:4) { code: 'a long code' }`,
  `"a string that is longer than the object"`,
  "42",
]

const margins: List<Text> = ["\t", " ", "    ", "\t\t", "\u{1b}[90m    ", "  \u{1b}[2m"]

fn random_frames(edit rng: random.Rng) -> List<Text> {
  List.filled_by(rng.below(4), _ => { "{pick(edit rng, margins)}at {pick(edit rng, places)}" })
}

test "frames around a line don't change what's picked from it" (seed: u64) {
  var rng = random.new(seed)
  for object in ["O(id=7)", `{a: 1}`, "[1]", "'x'", ""] {
    for line_break in ["\n", "\r\n"] {
      lines = random_frames(edit rng) + ["ERROR saving {object}"] + random_frames(edit rng)
      ending = if rng.below(2) == 0 { "" } else { line_break }
      text = lines.join(line_break) + ending
      expect dumps.parse(text).value().source() == if object.is_empty() { text } else { object }
      expect_nothing_lost(text)
    }
  }
}

test "a frame that's cut off isn't picked either" {
  place = places[each(0..places.size)]
  ending = each("", "\n")
  for cut in 0..place.size {
    text = "ERROR saving O(id=7)\n\tat {place[..cut]}{ending}"
    expect dumps.parse(text).value().source() == "O(id=7)"
  }
}

test "a frame isn't taken for an assignment" {
  expect dumps.parse("  at = [1]").value().parent() is none
}

test "other lines aren't frames" {
  start = each("at ", "\u{1b}[0mat ", "  attempt ", "  At ", "  look at ", "  at\n  ")
  expect dumps.parse("ERROR\n{start}O(id=7)").value().source() == "O(id=7)"
}
