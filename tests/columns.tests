// In the text before a printout or the fields, a | ends a column.
import dumps
import json
import random
import ./helpers/checks { expect_nothing_lost }
import ./helpers/choices { pick }
import ./helpers/found { having, lines, named, shown }
import ./helpers/samples { samples }
import ./helpers/sketch { sketch }
import ./helpers/styles { Style, random_printout }
import ./helpers/texts { text_of }

test "a record after a column has its own name" {
  dump = dumps.parse("12:00:01|INFO|Order(id=7)")
  expect dump.value().kind() is :record and dump.value().name() == "Order"
  expect dump.value().is_exact()

  nlog = "2027-01-09 12:00:01.1234|INFO|Shop|Order \{ Id = 7 }"
  expect lines(having(nlog, "Id", "7", name: "Order")) == "1"
}

expect lines(named("INFO|Shop.Order|User(id=7)", "User")) == "1"
expect named("INFO|Shop.Order|User(id=7)", "Order").is_empty()

test "fields may start right after a column" {
  (key, value) = each(("id", "7"), ("n", "1"))
  expect lines(having("12:00:01|INFO|id=7 n=1", key, value)) == "1"
}

expect sketch("T(flags=READ|WRITE)") == "T(flags: 'READ|WRITE')"
expect sketch("<Perm.R|W: 6>") == "Perm.R|W(6)"

const columns: List<Text> = [
  "12:00:01",
  "2027-01-09 12:00:01.1234",
  "INFO",
  "Shop.Item",
  "7",
  "",
  " ",
  "é",
  "[main]",
  "[a|b]",
  "GET /a?b=1",
  "'x|y'",
  "Shop::save",
]

fn random_columns(edit rng: random.Rng) -> Text {
  List.filled_by(1 + rng.below(4), _ => pick(edit rng, columns) + "|").join("")
}

// Each node that starts at this offset or after it, apart from the root.
fn nodes_from(text: Str, start: Size) -> List<Text> {
  dump = dumps.parse(text)
  nodes = dump.root().walk()[1..].filter(node => node.start() >= start and node.kind() is not :raw)
  nodes.map(it => "{it.kind()} {it.name() else ""} {it.is_exact()} {it.source()}")
}

test "a printout reads the same after any columns as it does alone" (seed: u64) {
  var rng = random.new(seed)
  for printout in samples.map(it => it.0) + Style.all.map(it => random_printout(edit rng, it)) {
    heading = pick(edit rng, ["", "a|b\n"]) + random_columns(edit rng)
    expect nodes_from(heading + printout, heading.size) == nodes_from(printout, 0)
    expect shown(named(heading.replace("\n", "") + printout, "Item"))
      == shown(named(printout, "Item"))
    expect_nothing_lost(heading + printout)
    expect_nothing_lost(heading + printout, limit: rng.below(heading.size + 5))
  }
}

test "fields read the same after any columns as they do alone" (seed: u64) {
  var rng = random.new(seed)
  for fields in ["id=7", "id=7 n=1", "a=x|y id=7", "a=1|b=2 id=7", "a=R|W(1) id=7", "é.x=| id=7"] {
    line = random_columns(edit rng) + fields
    expect (try dumps.events(line).first()).fields()?.source() == fields
    for log in [copy line, "INFO {json.encode(line)}"] {
      expect shown(having(log, "id", "7")) == ["1 {fields}"]
    }
  }
}

test "a | inside brackets or in a field's value is like a letter" {
  value =
    each("A|B", "A|B(1)", "A|(1)", "1|B(1)", "1|b=2", "x A|B \{ c: 1 }", "<A|B 1>", "A|b'c, d'")
  for place in ["T(a=§, n=1)", "[§]", "a=§", "a = §", "$1 = §", "INFO a=§", "INFO n=1 a=§ m=2"] {
    text = place.replace("§", value)
    expect sketch(text).replace("|", "z") == sketch(text.replace("|", "z")).replace("|", "z")
  }
}

test "Go's fields are read after a column, and in a string" {
  line = "12:00:01|INFO|\{ID:7 Addr::8080 N:2}"
  dump = dumps.parse(line)
  expect dump.value().kind() is :map and dump.value().is_exact()
  expect dump.value().children().filter_map(child => child.key()?.text()) == ["ID", "Addr", "N"]
  expect lines(having(line, "Addr", ":8080")) == "1"
  expect lines(having(`{"msg":"{ID:7 Addr::8080 N:2}"}`, "Addr", ":8080")) == "1"
}

test "so is Go's map" {
  dump = dumps.parse("INFO|map[addr::80 n:1]")
  map = dump.value()
  expect map.kind() is :map and map.is_exact()
  expect map.get("addr")?.text() == ":80" and map.get("n")?.to_int() == 1
}

test "columns may have color" {
  expect lines(having("12:00:01|␛[32mINFO␛[0m|␛[1mid␛[0m=7 n=1", "id", "7")) == "1"
  dump = dumps.parse(text_of("12:00:01|␛[32mINFO␛[0m|␛[1mOrder␛[0m(id=7)"))
  order = dump.value()
  expect order.kind() is :record and order.name() == "Order" and order.is_exact()
}

test "fields after a column become sure as the limit passes them" {
  line = "12:00:01|INFO|id=7 n=12"
  (limit, id, n) = each((20, "1?", ""), (22, "1", "1?"), (23, "1", "1"))
  expect lines(having(line, "id", "7", limit: limit)) == id
  expect lines(having(line, "n", "12", limit: limit)) == n
}
