// Rule 8, and the other rules that hold of every search, on generated logs.
import dumps { Match }
import json
import random
import ./helpers/checks { expect_of }
import ./helpers/choices { pick }
import ./helpers/found { having, named, shown }
import ./helpers/noise { noise }
import ./helpers/styles { Style, random_printout }
import ./helpers/texts { in_strings, text_of, uncolored }

// Each has order 1234 for Annabel, and no other.
const orders: List<Text> = [
  "Order(id=1234, to='Annabel')",
  "<Order to=Annabel id=1234>",
  "Order \{ id: 1234, to: \"Annabel\" }",
  "[Item(n=1), Order\{to=Annabel, id=1234}]",
  `{"n":1,"id":1234,"to":"Annabel"}`,
]

// Bare pairs only show a cut if they're in a string.
const pairs: List<Text> = [
  "id=1234 to=Annabel",
  "12:00:01 INFO saved to='Annabel' id=1234",
  "ts=1 regions=eu,us id=1234 path=a;b to=Annabel",
]

test "a value that was cut anywhere is never sure to be the shorter one" {
  set_time_limit(120s)
  depth = each(0..=3)
  ending = each("", "⏎", "...⏎", " [truncated 120 chars]⏎")
  for order in if depth == 0 { orders } else { orders + pairs } {
    whole = "INFO " + in_strings(order, depth)
    expect having(whole, "id", "1234").map(it => it.is_sure) == [true]
    for cut in 0..whole.size {
      for (key, start) in [("id", ""), ("id", "1"), ("id", "123"), ("to", "Ann")] {
        expect not having(whole[..cut] + ending, key, start).any(it => it.is_sure)
      }
    }
  }
}

test "a value that was cut in the middle is always possible" {
  depth = each(0..=3)
  for order in if depth == 0 { orders } else { orders + pairs } {
    for (key, value) in [("id", "1234"), ("to", "Annabel")] {
      whole = "INFO " + in_strings(order, depth)
      before = whole.cut_text(value).0
      for size in 0..=value.size {
        expect having("{before}{value[..size]}⏎", key, value).map(it => it.is_sure) == [false]
      }
    }
  }
}

test "at any limit, a value is found once it's reached, and is never sure to be a shorter one" {
  set_time_limit(120s)
  depth = each(0..=3)
  for order in orders + pairs {
    whole = in_strings(order, depth) + "\n\tat a.B.c(B.java:4)"
    for (key, value) in [("id", "1234"), ("to", "Annabel")] {
      start = whole.cut_text(value).0.size
      end = start + value.size
      key_start = whole.cut_text(key).0.size
      for limit in 0..=whole.size {
        found = having(whole, key, value, limit: limit).map(it => it.is_sure)
        if limit <= key_start { expect found.is_empty() }
        if start <= limit < end { expect found == [false] }

        // README.md lists a value that's cut inside an escape as a miss, as in \"Annabel\.
        is_in_escape = limit > end and whole[end..limit].bytes.all(byte => byte == '\\')
        if limit >= end and not is_in_escape { expect found.size == 1 }
        if limit > whole.size - 10 { expect found == [true] }
        for size in [0, 1, 3] {
          expect not having(whole, key, value[..size], limit: limit).any(it => it.is_sure)
        }
      }
    }
  }
}

// In each, the value of `to` begins with Ann, and isn't Ann.
const longer_values: List<Text> = [
  "Ann, Bo",
  "Ann Lee",
  "Ann;Bo",
  "'Ann'e'",
  "'Ann''s'",
  "'Ann'... 5 more characters",
  "'Ann' +⏎ 'e'",
  "'Ann'⏎ 'e'",
  "'Ann' Lee",
  `"Ann\u0065"`,
]

test "a value that only seems to end at the limit is never sure" {
  value = longer_values[each(0..longer_values.size)]
  for text in ["T(n=1, to={value}, m=2)", "n=1, to={value}, m=2"] {
    for limit in 0..text.size {
      expect not having(text, "to", "Ann", limit: limit).any(it => it.is_sure)
    }
  }
}

// In each, the value of `to` begins with the second text, and goes on.
const longer_records: List<(Text, Text)> = [
  ("T(to=1,000)", "1"),
  ("T(to=7, Main Street, m=2)", "7"),
  ("T(to=null;x, m=2)", "null"),
  ("T(to='Ann'; Bo, m=2)", "Ann"),
  ("T(to=P(1) again, m=2)", "P(1)"),
  ("T(to=[]int\{1})", "[]"),
  (`T(to=#"a, m=2, b")`, `#"a`),
  ("T(to=Ann m=2 n=3, k=4)", "Ann"),
  ("\{to: Ann, http://x/y}", "Ann"),
  ("\{n:1 to:dial tcp: timeout m:2}", "dial"),
  ("INFO to=[1] again m=2", "[1]"),
  ("to=b'Ann'⏎ b'e'", "Ann"),
]

// A printer may wrap a string anywhere, and may or may not join the parts with a +.
fn in_parts(text: Str, at: Size) -> List<Text> {
  (first, second) = (json.encode(text[..at]), json.encode(text[at..]))
  ["E(m={first} +⏎ {second})", "INFO {first} +⏎ {second}", "[{first}⏎ {second}, 5]"]
}

fn expect_never_sure(text: Str, value: Str) {
  for limit in 0..=text.size {
    is_sure = having(text, "to", value, limit: limit).any(it => it.is_sure)
    expect_of("{text} at {limit}", not is_sure)
  }
}

test "no limit makes the start of a value sure, however many strings are around it" {
  set_time_limit(120s)
  records = longer_records + longer_values.map(it => ("T(n=1, to={it}, m=2)", "Ann"))
  (record, value) = records[each(0..records.size)]
  for depth in 0..=3 { expect_never_sure(in_strings(text_of(record), depth), value) }
  expect_never_sure(
    json.encode(text_of(record).char_list().map(it => "{it}\u{1b}[0m").join("")),
    value,
  )
}

test "nor does one near where the string around it is wrapped" {
  (record, value) = each(("T(to=1,000)", "1"), ("T(to=Ann, Bo)", "Ann"), ("to=1234", "12"))
  for at in 0..=record.size {
    for text in in_parts(record, at) { expect_never_sure(text, value) }
  }
}

const traces: List<Text> = [
  "⏎⇥at a.B.c(B.java:4)",
  "\r⏎⇥at a.B.c(B.java:4)\r⏎⇥at a.B.d(B.java:9)\r⏎⇥... 5 more\r⏎",
  "⏎no key 'x' or \"y\" was there⏎    at f (a.js:1:2)⏎",
  "⏎no disk, giving up⏎⇥at a.B.c(B.java:4)⏎",
]

// Where a colon joins keys to values, these have a line that reads as one more field.
const headed_traces: List<Text> = [
  "⏎java.io.IOException: no disk, giving up⏎⇥at a.B.c(B.java:4)⏎",
  `⏎Traceback (most recent call last):⏎  File "a.py", line 3, in f⏎    g()⏎KeyError⏎`,
]

test "a value that was cut above a stack trace is possible just if what's left starts mine" {
  order = orders[each(0..orders.size)]
  endings = if order.has('=') { traces + headed_traces } else { copy traces }
  trace = endings[each(0..endings.size)]
  for (key, value) in [("id", "1234"), ("to", "Annabel")] {
    before = order.cut_text(value).0
    for size in 0..=value.size {
      for mark in ["", "...", " [truncated 120 chars]"] {
        log = "ERROR lost {before}{value[..size]}{mark}{trace}"
        expect having(log, key, value).map(it => it.is_sure) == [false]
        expect having(log, key, value[..2] + "x").is_empty() == (size > 2)
      }
    }
  }
}

fn describe_match(found: Match, lines_before: Int = 0) -> Text {
  "{found.line + lines_before} {found.is_sure} {found.node().indented()}"
}

fn everything(log: Str, limit: Size? = none) -> List<Match> {
  named(log, "Foo", limit)
    + having(log, "x", "1", limit: limit)
    + having(log, "x", "a", "Foo", limit)
}

test "what comes before an event, and color, change nothing that's found in it" (seed: u64) {
  var rng = random.new(seed)
  for _ in 0..20 {
    before = noise(edit rng) + "\n"
    event = "INFO " + noise(edit rng) + in_strings(noise(edit rng), rng.below(3))
    lines = before.count("\n")
    expected = everything(event).map(it => describe_match(it, lines))
    colored = event.char_list().map(it => if rng.below(4) == 0 { "␛[1m{it}" } else { "{it}" })
    found = everything(before + colored.join("")).filter(it => it.line > lines)
    expect found.map(it => describe_match(it)) == expected
  }
}

test "color changes nothing that's found within a limit" (seed: u64) {
  var rng = random.new(seed)
  for _ in 0..50 {
    event = uncolored("INFO " + noise(edit rng) + in_strings(noise(edit rng), rng.below(2)))
    colored = event.char_list().map(it => if rng.below(4) == 0 { "␛[1m{it}" } else { "{it}" })
    limit = rng.below(event.size)
    expect everything(colored.join(""), limit).map(it => describe_match(it))
      == everything(event, limit).map(it => describe_match(it))
  }
}

test "a limit that an event fits within changes nothing that's found in it" (seed: u64) {
  var rng = random.new(seed)
  for _ in 0..20 {
    event = "INFO " + noise(edit rng) + in_strings(noise(edit rng), rng.below(3))
    expect everything(event, limit: event.size).map(it => describe_match(it))
      == everything(event).map(it => describe_match(it))
  }
}

test "a value that's sure at some limit is there with none" (seed: u64) {
  set_time_limit(120s)
  var rng = random.new(seed)
  for _ in 0..10 {
    (printed, value) = pick(edit rng, [("1", "1"), ("a", "a"), ("'a'", "a"), ("[1]", "[1]")])
    start = pick(edit rng, ["T(x=", "\{x: ", "\{n:1 x:", "<T x=", "x=", "INFO n=1 x="])
    log = in_strings(start + printed + noise(edit rng).replace("\n", "\n "), rng.below(3))
    if having(log, "x", value).any(it => it.node().get("x")?.text() == value) { continue }
    for limit in 0..log.size {
      is_sure = having(log, "x", value, limit: limit).any(it => it.is_sure)
      expect_of("{log} at {limit}", not is_sure)
    }
  }
}

// Each has what's searched for, in a collection, in fields or in a string.
const baits: List<Text> = ["Bait(y=2)", " y=2", "⏎y=2", `"Bait(y=2)"`, ", y=2)", "\{y: 2}"]

test "nothing that starts beyond the limit is found" (seed: u64) {
  var rng = random.new(seed)
  for _ in 0..100 {
    start = pick(edit rng, ["", "INFO ", "n=1 ", "T(n=1"]) + noise(edit rng).replace("\n", "\n ")
    log = start + pick(edit rng, baits) + noise(edit rng).replace("\n", "\n ")
    limit = uncolored(start).size
    expect named(log, "Bait", limit).is_empty() and having(log, "y", "2", limit: limit).is_empty()

    // The search has to get through whatever the limit leaves.
    _ = everything(log, limit: rng.below(log.size))
  }
}

test "a name finds just the records of a printout, once each and in order" (seed: u64) {
  var rng = random.new(seed)
  for style in Style.all {
    printout = random_printout(edit rng, style)
    dump = dumps.parse(printout)
    records = dump.root().walk().filter(node => node.kind() is :record)
    for heading in ["", "INFO lost ", "INFO n=1 item=", "ts=1 item="] {
      expect named(heading + printout, "Item").map(it => "{it.line} {it.node().source()}")
        == records.map(it => "{1 + printout[..it.start()].count("\n")} {it.source()}")
    }
  }
}

// Each § is a name.
const keyless_records: List<Text> = [
  "§(7)",
  "§()",
  "§[1, 2]",
  "a.§(2027, 1, 9)",
  "<§ 0x1f>",
  "<m.§ object at 0x7f>",
  "<§(7)>",
  "#<§>",
  "[§(7), §(8)]",
  "(see <§ 7>)",
  "<§ of <§ 7>>",
  "§(no [§(7)])",
  `"§(quoted)"`,
  "§(id=7)",
  "§\{a}",
  "§(7, ...)",
  "12:00:01|INFO|§(id=7)",
  "7|§(7)",
  "x|<§ id=7>",
]

fn random_message(edit rng: random.Rng, name: Str) -> Text {
  List
    .filled_by(1 + rng.below(3), _ => {
      pick(edit rng, ["saved ", "lost 2 ", "and, "]) + pick(edit rng, keyless_records)
    })
    .join(" ")
    .replace("§", name)
}

// NOTES.md makes a string a guess if the value around it is one, so what's in it may not be sure.
fn records(log: Str, name: Str) -> List<Text> {
  shown(named(log, name))
    .map(it => if it.ends_with("(quoted)") { it.replace("?", "") } else { copy it })
}

test "a name finds the same records, whatever unquoted value they stand in" (seed: u64) {
  var rng = random.new(seed)
  for _ in 0..20 {
    name = pick(edit rng, ["Order", "order"])
    message = random_message(edit rng, name)
    expected = records("INFO {message}", name)
    expect expected.size >= 1
    for place in [
      "INFO req=a1 §",
      "req=a1 § ok=1",
      "INFO|n=1, m=2 §⏎⇥at a.{name}(b)",
      "a=$VAR1->b §",
    ] {
      expect records(place.replace("§", message), name) == expected
      expect records(in_strings(text_of(place.replace("§", message)), 1), name) == expected
    }

    // A | inside brackets ends no column.
    if message.has('|') { continue }
    for place in ["Err(§)", "Err(msg=bad §, n=1)", "\{A:x § B:1}", "<Err §>", "[1, a §]"] {
      expect records(place.replace("§", message), name) == expected
    }
  }
}

test "fields hide nothing that a name finds in garbage" (seed: u64) {
  set_time_limit(120s)
  var rng = random.new(seed)
  for _ in 0..200 {
    message = noise(edit rng) + random_message(edit rng, "Foo") + noise(edit rng)
    alone = "INFO saved {message}"
    if dumps.events(alone).first()?.fields() is not none { continue }
    count = named(alone, "Foo").size
    is_hidden = ["INFO req=a1", "req=a1", "n=1 m=2"].any(
      it => named("{it} saved {message}", "Foo").size < count
    )
    expect_of(message, not is_hidden)
  }
}

// Each order has its own id, so that a match can be told from any other.
test "every order in a log is found, however many others were cut" (seed: u64) {
  var rng = random.new(seed), log = "", expected = List<Text>()
  for id in 0..30 {
    is_cut = rng.below(4) == 0
    order = "Order(id={id}, items=[Item(n=1)],\n  to='Smith')"
    expected.push("{log.count("\n") + 1} {id} {is_cut}")
    log.add(
      "12:00:01 INFO saved {order[..order.size - if is_cut { 1 + rng.below(30) } else { 0 }]}\n"
    )
  }

  found = named(log, "Order")
  expect found.map(it => {
    "{it.line} {it.node().get("id")?.text() else ""} {it.node().is_incomplete()}"
  }) == expected
}
