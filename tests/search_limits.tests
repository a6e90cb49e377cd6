// Rules 8, 9 and 10: what a search finds at any limit, in generated logs.
import json
import random
import ./helpers/checks { expect_of }
import ./helpers/choices { pick }
import ./helpers/found { describe_match, everything, having, named }
import ./helpers/noise { noise }
import ./helpers/orders { orders, pairs }
import ./helpers/texts { in_strings, text_of, uncolored }

test "at any limit, a value is found once it's reached, and is never sure to be a shorter one" {
  set_time_limit(120s)
  depth = each(0..=3)
  for order in orders + pairs {
    whole = in_strings(order, depth) + "\n\tat a.B.c(B.java:4)"
    for (key, value) in [("id", "1234"), ("to", "Annabel")] {
      start = whole.cut_text(value).0.size
      end = start + value.size
      key_start = whole.cut_text(key).0.size
      for limit in 0..=whole.size {
        found = having(whole, key, value, limit: limit).map(it => it.is_sure)
        if limit <= key_start { expect found.is_empty() }
        if start <= limit < end { expect found == [false] }

        // README.md lists a value that's cut inside an escape as a miss, as in \"Annabel\.
        is_in_escape = limit > end and whole[end..limit].bytes.all(byte => byte == '\\')
        if limit >= end and not is_in_escape { expect found.size == 1 }
        if limit > whole.size - 10 { expect found == [true] }
        for size in [0, 1, 3] {
          expect not having(whole, key, value[..size], limit: limit).any(it => it.is_sure)
        }
      }
    }
  }
}

// In each, the value of `to` begins with Ann, and isn't Ann.
const longer_values: List<Text> = [
  "Ann, Bo",
  "Ann Lee",
  "Ann;Bo",
  "'Ann'e'",
  "'Ann''s'",
  "'Ann'... 5 more characters",
  "'Ann' +⏎ 'e'",
  "'Ann'⏎ 'e'",
  "'Ann' Lee",
  `"Ann\u0065"`,
]

test "a value that only seems to end at the limit is never sure" {
  value = longer_values[each(0..longer_values.size)]
  for text in ["T(n=1, to={value}, m=2)", "n=1, to={value}, m=2"] {
    for limit in 0..text.size {
      expect not having(text, "to", "Ann", limit: limit).any(it => it.is_sure)
    }
  }
}

// In each, the value of `to` begins with the second text, and goes on.
const longer_records: List<(Text, Text)> = [
  ("T(to=1,000)", "1"),
  ("T(to=7, Main Street, m=2)", "7"),
  ("T(to=null;x, m=2)", "null"),
  ("T(to='Ann'; Bo, m=2)", "Ann"),
  ("T(to=P(1) again, m=2)", "P(1)"),
  ("T(to=[]int\{1})", "[]"),
  (`T(to=#"a, m=2, b")`, `#"a`),
  ("T(to=Ann m=2 n=3, k=4)", "Ann"),
  ("\{to: Ann, http://x/y}", "Ann"),
  ("\{n:1 to:dial tcp: timeout m:2}", "dial"),
  ("INFO to=[1] again m=2", "[1]"),
  ("to=b'Ann'⏎ b'e'", "Ann"),
]

// A printer may wrap a string anywhere, and may or may not join the parts with a +.
fn in_parts(text: Str, at: Size) -> List<Text> {
  (first, second) = (json.encode(text[..at]), json.encode(text[at..]))
  ["E(m={first} +⏎ {second})", "INFO {first} +⏎ {second}", "[{first}⏎ {second}, 5]"]
}

fn expect_never_sure(text: Str, value: Str) {
  for limit in 0..=text.size {
    is_sure = having(text, "to", value, limit: limit).any(it => it.is_sure)
    expect_of("{text} at {limit}", not is_sure)
  }
}

test "no limit makes the start of a value sure, however many strings are around it" {
  set_time_limit(120s)
  records = longer_records + longer_values.map(it => ("T(n=1, to={it}, m=2)", "Ann"))
  (record, value) = records[each(0..records.size)]
  for depth in 0..=3 { expect_never_sure(in_strings(text_of(record), depth), value) }
  expect_never_sure(
    json.encode(text_of(record).char_list().map(it => "{it}\u{1b}[0m").join("")),
    value,
  )
}

test "nor does one near where the string around it is wrapped" {
  (record, value) = each(("T(to=1,000)", "1"), ("T(to=Ann, Bo)", "Ann"), ("to=1234", "12"))
  for at in 0..=record.size {
    for text in in_parts(record, at) { expect_never_sure(text, value) }
  }
}

test "a limit that an event fits within changes nothing that's found in it" (seed: u64) {
  var rng = random.new(seed)
  for _ in 0..20 {
    event = "INFO " + noise(edit rng) + in_strings(noise(edit rng), rng.below(3))
    expect everything(event, limit: event.size).map(it => describe_match(it))
      == everything(event).map(it => describe_match(it))
  }
}

test "a value that's sure at some limit is there with none" (seed: u64) {
  set_time_limit(120s)
  var rng = random.new(seed)
  for _ in 0..10 {
    (printed, value) = pick(edit rng, [("1", "1"), ("a", "a"), ("'a'", "a"), ("[1]", "[1]")])
    start = pick(edit rng, ["T(x=", "\{x: ", "\{n:1 x:", "<T x=", "x=", "INFO n=1 x="])
    log = in_strings(start + printed + noise(edit rng).replace("\n", "\n "), rng.below(3))
    if having(log, "x", value).any(it => it.node().get("x")?.text() == value) { continue }
    for limit in 0..log.size {
      is_sure = having(log, "x", value, limit: limit).any(it => it.is_sure)
      expect_of("{log} at {limit}", not is_sure)
    }
  }
}

// Each has what's searched for, in a collection, in fields or in a string.
const baits: List<Text> = ["Bait(y=2)", " y=2", "⏎y=2", `"Bait(y=2)"`, ", y=2)", "\{y: 2}"]

test "nothing that starts beyond the limit is found" (seed: u64) {
  var rng = random.new(seed)
  for _ in 0..100 {
    start = pick(edit rng, ["", "INFO ", "n=1 ", "T(n=1"]) + noise(edit rng).replace("\n", "\n ")
    log = start + pick(edit rng, baits) + noise(edit rng).replace("\n", "\n ")
    limit = uncolored(start).size
    expect named(log, "Bait", limit).is_empty() and having(log, "y", "2", limit: limit).is_empty()

    // The search has to get through whatever the limit leaves.
    _ = everything(log, limit: rng.below(log.size))
  }
}
