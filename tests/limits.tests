// A limit on how much of one text is read.
import dumps { Dump }
import random
import ./helpers/checks { expect_nothing_lost }
import ./helpers/noise { noise }
import ./helpers/samples { samples }
import ./helpers/sketch { describe_dump, sketch }
import ./helpers/texts { text_and_limit }

test "a text that fits isn't over the limit" {
  dump = dumps.parse("INFO Order(id=7, to='Ann')", limit: each(26, 1000))
  expect not dump.is_over_limit() and dump.value().name() == "Order" and dump.value().is_exact()
}

test "the object that the limit falls in is cut off" {
  text = "Order(id=7, items=[10, 20, 30], to='Ann')"
  expect sketch(text, limit: 25) == "<Order(id: 7 | items: [10 | 20!]!)! | raw', 30], to='Ann')'>!"
  dump = dumps.parse(text, limit: 25)
  expect dump.is_over_limit() and dump.value().name() == "Order"
  expect dump.value().loss() == :cut_off and dump.value().get("to") is none
}

test "an object that ends before the limit is exact, and the root has all the text" {
  text = "INFO Order(id=7) then Order(id=8)"
  dump = dumps.parse(text, limit: each(16, 21))
  expect dump.is_over_limit() and dump.root().text() == text and not dump.root().is_whole()
  expect dump.value().source() == "Order(id=7)" and dump.value().is_exact()
}

test "the limit doesn't split a character" {
  expect sketch("T(to='Zoë')", limit: 9) == `<T(to: "Zo"!)! | raw'ë')'>!`
}

test "a limit of 0 reads nothing" {
  expect sketch("Order(id=7)", limit: 0) == "raw'Order(id=7)'"
  expect dumps.parse("Order(id=7)", limit: 0).is_over_limit()
  expect not dumps.parse("", limit: 0).is_over_limit()
}

expect not dumps.parse("Order(id=7").is_over_limit()
expect dumps.parse("$1 = \{a = 1, b = 2}", limit: 14).value().get("a")?.to_int() == 1

fn pieces_of(dump: Dump) -> List<Text> {
  dump.pieces().map(piece => "{piece.start} {piece.end} {piece.role} {piece.node.start()}")
}

test "a text that fits reads exactly as it does with no limit" (seed: u64) {
  var rng = random.new(seed)
  for _ in 0..100 {
    text = noise(edit rng)
    (whole, limited) = (dumps.parse(text), dumps.parse(text, limit: text.size + rng.below(2)))
    expect describe_dump(limited) == describe_dump(whole) and pieces_of(limited) == pieces_of(whole)
    expect not limited.is_over_limit()
  }
}

fn expect_rest_is_raw(text: Str, limit: Size) {
  stop = text.first_bytes(limit).size
  dump = dumps.parse(text, limit)
  expect dump.is_over_limit() and dump.root().loss() == :cut_off
  nodes = dump.root().walk()
  rest = nodes[nodes.size - 1]
  expect rest.kind() is :raw and rest.key() is none and rest.source() == text[stop..]
  expect nodes[1..nodes.size - 1].all(node => node.end() <= stop)
  expect_nothing_lost(text, limit)
}

test "wherever a printout's limit is, the rest is one raw node and nothing is lost" {
  (printout, _) = samples[each(0..samples.size)]
  for limit in 0..printout.size { expect_rest_is_raw(printout, limit) }
}

test "the rest of garbage is one raw node too" (seed: u64) {
  var rng = random.new(seed)
  for _ in 0..200 {
    text = noise(edit rng).replace("\u{1b}", "") + "x"
    expect_rest_is_raw(text, rng.below(text.size))
  }
}

fn sketch_to(marked: Str) -> Text {
  (text, limit) = text_and_limit(marked)
  sketch(text, limit)
}

test "a string's commas and brackets don't count, even if only the rest shows that it's one" {
  expect sketch_to(`T(a=#"x, id=7, [y§")`) == `<T(a: raw'#"x, id=7, [y'!)! | raw'")'>!`
  expect sketch_to(`T(a=N'Smith, Jo§hn')`) == `<T(a: "Smith, Jo"!?)! | raw'hn')'>!`
  expect sketch_to(`T(a='O'§Brien')`) == `<T(a: "O'"!)! | raw'Brien')'>!`
}

test "a limit inside a string's prefix, or inside a symbol, leaves what a cut there would" {
  expect sketch_to(`[b§'x']`) == `<['b'!]! | raw''x']'>!`
  expect sketch_to(`[1, ..§.]`) == `<[1 | ~!]! | raw'.]'>!`
}

test "bare pairs that run to the limit are cut off, and so is their last value" {
  expect sketch_to("a=1 id=12§34") == "\{a: 1 | id: 12! | raw'34'}!"
  expect sketch_to("a=1 to=New §York") == "\{a: 1 | to: 'New'! | raw'York'}!"
  expect sketch_to("a=1 id=§7") == "\{a: 1 | id: ''! | raw'7'}!"
  expect sketch_to("a=T(b=1)§ c=2") == "\{a: T(b: 1) | raw' c=2'}!"
}

test "a number that the limit may have split isn't given" {
  text = each("1234", "id=1234", "[1234]", "T(id=1234)")
  dump = dumps.parse(text, limit: text.cut_text("34").0.size)
  expect dump.root().walk().all(node => node.to_int() is none)
}

test "a string that closes at the limit is cut off if a mark or another part may follow" {
  expect sketch_to("T(a='x'§, b=1)") == `<T(a: "x")! | raw', b=1)'>!`
  expect sketch_to("T \{ a: 'x'§ }") == `<T(a: "x")! | raw' }'>!`
  expect sketch_to("T(a='x'§... 5 more)") == `<T(a: "x"!)! | raw'... 5 more)'>!`
  expect sketch_to("T(a='x'\n§ 'y')") == `<T(a: "x"!)! | raw' 'y')'>!`
  expect sketch_to("T(a='x' §+\n'y')") == "<T(a: \"x\"!)! | raw'+\n'y')'>!"
}

test "a key's collection that closes at the limit is cut off if it may only be a type" {
  expect sketch_to("T(a=[]§int\{1})") == "<T(a: []!)! | raw'int\{1})'>!"
  expect sketch_to("T(a=Set(1) §\{ 7 })") == "<T(a: Set[1]!)! | raw'\{ 7 })'>!"
  expect sketch_to("T(a=[]§, b=1)") == "<T(a: [])! | raw', b=1)'>!"
}

test "unquoted text may go on after a comma or a semicolon at the limit" {
  expect sketch_to("T(to=Smith, §John)") == "<T(to: 'Smith'?)! | raw'John)'>!"
  expect sketch_to("T(path=a;§b)") == "<T(path: 'a'?)! | raw'b)'>!"
  expect sketch_to("T(id=7, §to=Ann)") == "<T(id: 7)! | raw'to=Ann)'>!"
  expect sketch_to("T(to='Ann', §id=7)") == `<T(to: "Ann")! | raw'id=7)'>!`
}
