// Rule 8, and the other rules that hold of every search, on generated logs.
import dumps { Match }
import json
import random
import ./found { having, named }
import ./noise { noise }
import ./styles { Style, random_printout }

// Each has order 1234 for Annabel, and no other.
const orders: List<Text> = [
  "Order(id=1234, to='Annabel')",
  "<Order to=Annabel id=1234>",
  "Order \{ id: 1234, to: \"Annabel\" }",
  "[Item(n=1), Order\{to=Annabel, id=1234}]",
  `{"n":1,"id":1234,"to":"Annabel"}`,
]

// Bare pairs only show a cut if they're in a string.
const pairs: List<Text> = [
  "id=1234 to=Annabel",
  "12:00:01 INFO saved to='Annabel' id=1234",
  "ts=1 regions=eu,us id=1234 path=a;b to=Annabel",
]

fn in_strings(text: Str, depth: Int) -> Text {
  var wrapped = copy text
  for _ in 0..depth { wrapped = "\{\"n\":1,\"msg\":{json.encode(wrapped)}}" }
  wrapped
}

test "a value that was cut anywhere is never sure to be the shorter one" {
  set_time_limit(120s)
  depth = each(0..=3)
  ending = each("", "⏎", "...⏎", " [truncated 120 chars]⏎")
  for order in if depth == 0 { orders } else { orders + pairs } {
    whole = "INFO " + in_strings(order, depth)
    expect having(whole, "id", "1234").map(it => it.is_sure) == [true]
    for cut in 0..whole.size {
      for (key, start) in [("id", ""), ("id", "1"), ("id", "123"), ("to", "Ann")] {
        expect not having(whole[..cut] + ending, key, start).any(it => it.is_sure)
      }
    }
  }
}

test "a value that was cut in the middle is always possible" {
  depth = each(0..=3)
  for order in if depth == 0 { orders } else { orders + pairs } {
    for (key, value) in [("id", "1234"), ("to", "Annabel")] {
      whole = "INFO " + in_strings(order, depth)
      before = whole.cut_text(value).0
      for size in 0..=value.size {
        expect having("{before}{value[..size]}⏎", key, value).map(it => it.is_sure) == [false]
      }
    }
  }
}

const traces: List<Text> = [
  "⏎⇥at a.B.c(B.java:4)",
  "\r⏎⇥at a.B.c(B.java:4)\r⏎⇥at a.B.d(B.java:9)\r⏎⇥... 5 more\r⏎",
  "⏎no key 'x' or \"y\" was there⏎    at f (a.js:1:2)⏎",
  "⏎no disk, giving up⏎⇥at a.B.c(B.java:4)⏎",
]

// Where a colon joins keys to values, these have a line that reads as one more field.
const headed_traces: List<Text> = [
  "⏎java.io.IOException: no disk, giving up⏎⇥at a.B.c(B.java:4)⏎",
  `⏎Traceback (most recent call last):⏎  File "a.py", line 3, in f⏎    g()⏎KeyError⏎`,
]

test "a value that was cut above a stack trace is possible just if what's left starts mine" {
  order = orders[each(0..orders.size)]
  endings = if order.has('=') { traces + headed_traces } else { copy traces }
  trace = endings[each(0..endings.size)]
  for (key, value) in [("id", "1234"), ("to", "Annabel")] {
    before = order.cut_text(value).0
    for size in 0..=value.size {
      for mark in ["", "...", " [truncated 120 chars]"] {
        log = "ERROR lost {before}{value[..size]}{mark}{trace}"
        expect having(log, key, value).map(it => it.is_sure) == [false]
        expect having(log, key, value[..2] + "x").is_empty() == (size > 2)
      }
    }
  }
}

fn describe(found: Match, lines_before: Int = 0) -> Text {
  "{found.line + lines_before} {found.is_sure} {found.node().indented()}"
}

fn everything(log: Str) -> List<Match> {
  named(log, "Foo") + having(log, "x", "1") + having(log, "x", "a", name: "Foo")
}

test "what comes before an event, and color, change nothing that's found in it" (seed: u64) {
  var rng = random.new(seed)
  for _ in 0..20 {
    before = noise(edit rng) + "\n"
    event = "INFO " + noise(edit rng) + in_strings(noise(edit rng), rng.below(3))
    lines = before.count("\n")
    expected = everything(event).map(it => describe(it, lines))
    colored = event.char_list().map(it => if rng.below(4) == 0 { "␛[1m{it}" } else { "{it}" })
    found = everything(before + colored.join("")).filter(it => it.line > lines)
    expect found.map(it => describe(it)) == expected
  }
}

test "a name finds just the records of a printout, once each and in order" (seed: u64) {
  var rng = random.new(seed)
  for style in Style.all {
    printout = random_printout(edit rng, style)
    dump = dumps.parse(printout)
    records = dump.root().walk().filter(node => node.kind() is :record)
    for heading in ["", "INFO lost ", "INFO n=1 item=", "ts=1 item="] {
      expect named(heading + printout, "Item").map(it => "{it.line} {it.node().source()}")
        == records.map(it => "{1 + printout[..it.start()].count("\n")} {it.source()}")
    }
  }
}

// Each order has its own id, so that a match can be told from any other.
test "every order in a log is found, however many others were cut" (seed: u64) {
  var rng = random.new(seed), log = "", expected = List<Text>()
  for id in 0..30 {
    is_cut = rng.below(4) == 0
    order = "Order(id={id}, items=[Item(n=1)],\n  to='Smith')"
    expected.push("{log.count("\n") + 1} {id} {is_cut}")
    log.add(
      "12:00:01 INFO saved {order[..order.size - if is_cut { 1 + rng.below(30) } else { 0 }]}\n"
    )
  }

  found = named(log, "Order")
  expect found.map(it => {
    "{it.line} {it.node().get("id")?.text() else ""} {it.node().is_incomplete()}"
  }) == expected
}
