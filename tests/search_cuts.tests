// Rule 8: wherever a log was cut, a match that rests on the cut is never sure.
import random
import ./helpers/found { having, named }
import ./helpers/orders { orders, pairs }
import ./helpers/texts { in_strings }

test "a value that was cut anywhere is never sure to be the shorter one" {
  set_time_limit(120s)
  depth = each(0..=3)
  ending = each("", "⏎", "...⏎", " [truncated 120 chars]⏎")
  for order in if depth == 0 { orders } else { orders + pairs } {
    whole = "INFO " + in_strings(order, depth)
    expect having(whole, "id", "1234").map(it => it.is_sure) == [true]
    for cut in 0..whole.size {
      for (key, start) in [("id", ""), ("id", "1"), ("id", "123"), ("to", "Ann")] {
        expect not having(whole[..cut] + ending, key, start).any(it => it.is_sure)
      }
    }
  }
}

test "a value that was cut in the middle is always possible" {
  depth = each(0..=3)
  for order in if depth == 0 { orders } else { orders + pairs } {
    for (key, value) in [("id", "1234"), ("to", "Annabel")] {
      whole = "INFO " + in_strings(order, depth)
      before = whole.cut_text(value).0
      for size in 0..=value.size {
        expect having("{before}{value[..size]}⏎", key, value).map(it => it.is_sure) == [false]
      }
    }
  }
}

const traces: List<Text> = [
  "⏎⇥at a.B.c(B.java:4)",
  "\r⏎⇥at a.B.c(B.java:4)\r⏎⇥at a.B.d(B.java:9)\r⏎⇥... 5 more\r⏎",
  "⏎no key 'x' or \"y\" was there⏎    at f (a.js:1:2)⏎",
  "⏎no disk, giving up⏎⇥at a.B.c(B.java:4)⏎",
]

// Where a colon joins keys to values, these have a line that reads as one more field.
const headed_traces: List<Text> = [
  "⏎java.io.IOException: no disk, giving up⏎⇥at a.B.c(B.java:4)⏎",
  `⏎Traceback (most recent call last):⏎  File "a.py", line 3, in f⏎    g()⏎KeyError⏎`,
]

test "a value that was cut above a stack trace is possible just if what's left starts mine" {
  order = orders[each(0..orders.size)]
  endings = if order.has('=') { traces + headed_traces } else { copy traces }
  trace = endings[each(0..endings.size)]
  for (key, value) in [("id", "1234"), ("to", "Annabel")] {
    before = order.cut_text(value).0
    for size in 0..=value.size {
      for mark in ["", "...", " [truncated 120 chars]"] {
        log = "ERROR lost {before}{value[..size]}{mark}{trace}"
        expect having(log, key, value).map(it => it.is_sure) == [false]
        expect having(log, key, value[..2] + "x").is_empty() == (size > 2)
      }
    }
  }
}

// Each order has its own id, so that a match can be told from any other.
test "every order in a log is found, however many others were cut" (seed: u64) {
  var rng = random.new(seed), log = "", expected = List<Text>()
  for id in 0..30 {
    is_cut = rng.below(4) == 0
    order = "Order(id={id}, items=[Item(n=1)],\n  to='Smith')"
    expected.push("{log.count("\n") + 1} {id} {is_cut}")
    log.add(
      "12:00:01 INFO saved {order[..order.size - if is_cut { 1 + rng.below(30) } else { 0 }]}\n"
    )
  }

  found = named(log, "Order")
  expect found.map(it => {
    "{it.line} {it.node().get("id")?.text() else ""} {it.node().is_incomplete()}"
  }) == expected
}
