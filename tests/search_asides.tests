// Rule 11: a name finds a record even among the words of an unquoted value, where it's an aside.
import dumps
import random
import ./helpers/checks { expect_of }
import ./helpers/choices { pick }
import ./helpers/found { having, lines, named, shown }
import ./helpers/noise { noise }
import ./helpers/styles { Style, random_printout }
import ./helpers/texts { in_strings, text_of }

test "a field earlier on the line hides no record" {
  log = "INFO user=ann saved [Order(7), Order(8)]"
  expect shown(named(log, "Order")) == ["1 Order(7)", "1 Order(8)"]
  expect lines(having(log, "user", "ann")) == "1?"
}

test "nor do the other words of an unquoted value" {
  log = each(
    "INFO req=a1 saved <User 0x1f> ok=1",
    "INFO req=a1 saved <__main__.User object at 0x7f>",
    "INFO Err(no <User 7>)",
  )

  expect lines(named(log, "User")) == "1"
  error = "Err(msg=bad orders [Order(7)], n=1)"
  expect lines(named(error, "Order")) == "1" and lines(having(error, "n", "1")) == "1"
}

test "brackets among a value's words are still its text" {
  errors = named("T(msg=see [1, 2], n=1)", "T")
  expect errors[0].node().is_exact() and errors[0].node().get("msg")?.text() == "see [1, 2]"
}

expect shown(named("INFO req=a1 total of Order \{ id: 7 } = 30", "Order")) == ["1 Order \{ id: 7 }"]
expect shown(named("INFO req=a1|<Order(id=7)>", "Order")).size == 1
expect lines(having("12:00:01|req=7|INFO|Order(id=7)", "id", "7", name: "Order")) == "1"
expect lines(named("ts=1 saved <User 7>⏎ and <User 8>⏎⇥at User(x y)", "User")) == "1 2"

test "a name finds just the records of a printout, once each and in order" (seed: u64) {
  var rng = random.new(seed)
  for style in Style.all {
    printout = random_printout(edit rng, style)
    dump = dumps.parse(printout)
    records = dump.root().walk().filter(node => node.kind() is :record)
    for heading in ["", "INFO lost ", "INFO n=1 item=", "ts=1 item="] {
      expect named(heading + printout, "Item").map(it => "{it.line} {it.node().source()}")
        == records.map(it => "{1 + printout[..it.start()].count("\n")} {it.source()}")
    }
  }
}

// Each § is a name.
const keyless_records: List<Text> = [
  "§(7)",
  "§()",
  "§[1, 2]",
  "a.§(2027, 1, 9)",
  "<§ 0x1f>",
  "<m.§ object at 0x7f>",
  "<§(7)>",
  "#<§>",
  "[§(7), §(8)]",
  "(see <§ 7>)",
  "<§ of <§ 7>>",
  "§(no [§(7)])",
  `"§(quoted)"`,
  "§(id=7)",
  "§\{a}",
  "§(7, ...)",
  "12:00:01|INFO|§(id=7)",
  "7|§(7)",
  "x|<§ id=7>",
]

fn random_message(edit rng: random.Rng, name: Str) -> Text {
  List
    .filled_by(1 + rng.below(3), _ => {
      pick(edit rng, ["saved ", "lost 2 ", "and, "]) + pick(edit rng, keyless_records)
    })
    .join(" ")
    .replace("§", name)
}

// NOTES.md makes a string a guess if the value around it is one, so what's in it may not be sure.
fn records(log: Str, name: Str) -> List<Text> {
  shown(named(log, name))
    .map(it => if it.ends_with("(quoted)") { it.replace("?", "") } else { copy it })
}

test "a name finds the same records, whatever unquoted value they stand in" (seed: u64) {
  var rng = random.new(seed)
  for _ in 0..20 {
    name = pick(edit rng, ["Order", "order"])
    message = random_message(edit rng, name)
    expected = records("INFO {message}", name)
    expect expected.size >= 1
    for place in [
      "INFO req=a1 §",
      "req=a1 § ok=1",
      "INFO|n=1, m=2 §⏎⇥at a.{name}(b)",
      "a=$VAR1->b §",
    ] {
      expect records(place.replace("§", message), name) == expected
      expect records(in_strings(text_of(place.replace("§", message)), 1), name) == expected
    }

    // A | inside brackets ends no column.
    if message.has('|') { continue }
    for place in ["Err(§)", "Err(msg=bad §, n=1)", "\{A:x § B:1}", "<Err §>", "[1, a §]"] {
      expect records(place.replace("§", message), name) == expected
    }
  }
}

test "fields hide nothing that a name finds in garbage" (seed: u64) {
  set_time_limit(120s)
  var rng = random.new(seed)
  for _ in 0..200 {
    message = noise(edit rng) + random_message(edit rng, "Foo") + noise(edit rng)
    alone = "INFO saved {message}"
    if dumps.events(alone).first()?.fields() is not none { continue }
    count = named(alone, "Foo").size
    is_hidden = ["INFO req=a1", "req=a1", "n=1 m=2"].any(
      it => named("{it} saved {message}", "Foo").size < count
    )
    expect_of(message, not is_hidden)
  }
}
