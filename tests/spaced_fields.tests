// Go puts only a space between fields, and no quotes around their values.
import dumps { Node }
import random
import ./helpers/checks { expect_nothing_lost }
import ./helpers/choices { pick }
import ./helpers/found { having, lines }
import ./helpers/sketch { sketch }

test "a comma and a colon in a value don't make a field" {
  brokers = `{ID:7 Brokers:k1:9092,k2:9092 Topic:orders}`
  expect sketch(brokers) == `{ID: 7 | Brokers: 'k1:9092,k2:9092'? | Topic: 'orders'}`
  expect lines(having(brokers, "Topic", "orders")) == "1"
  expect sketch(`{ID:7 Err:save failed, cause: timeout Tries:2}`)
    == `{ID: 7 | Err: 'save failed, cause: timeout'? | Tries: 2}`
}

test "a value may start with a colon" {
  expect sketch("map[addr::8080 id:7]") == `map{addr: ':8080' | id: 7}`
  expect sketch(`{Addr::8080 ID:7}`) == `{Addr: ':8080' | ID: 7}`
  expect sketch(`{ID:7 Addr::8080 N:2}`) == `{ID: 7 | Addr: ':8080' | N: 2}`
}

expect sketch(`{name: id:7 n:2}`) == `{name: ''? | id: 7 | n: 2}`

test "these only look a little like Go's, and are exact" {
  (text, expected) = each(
    (`{a:1,b:x y,c:3}`, `{a: 1 | b: 'x y' | c: 3}`),
    (`{at:2027-01-09 12:00:01, id:7}`, `{at: '2027-01-09 12:00:01' | id: 7}`),
    ("[Color::Red, Color::Blue]", "['Color::Red' | 'Color::Blue']"),
    (`{host: db:5432}`, `{host: 'db:5432'}`),
    (`{id: SKU:1, to: SKU:2}`, `{id: 'SKU:1' | to: 'SKU:2'}`),
    (`{a:1, b:see http://x}`, `{a: 1 | b: 'see http://x'}`),
    (`{a:no disk: full, b:2}`, `{a: 'no disk: full' | b: 2}`),
    (`{at: 12:00:01, to: use db:1 db:2}`, `{at: '12:00:01' | to: 'use db:1 db:2'}`),
    (`{x::1, y::2}`, "['x::1' | 'y::2']"),
    (`{fe80::1}`, "['fe80::1']"),
    ("T(a=x[i::2])", "T(a: x['i::2'])"),
  )

  expect sketch(text) == expected
}

const everyday_values: List<Text> = [
  "7",
  "orders",
  "",
  ":8080",
  "::1",
  "fe80::1",
  "[::]:80",
  "db:5432",
  "k1:9092,k2:9092",
  "k1:1,k2:2,k3:3,k4:4",
  "Smith, John",
  "save failed, cause: timeout",
  "dial tcp: timeout",
  "save order: query: timeout",
  "no disk; hint: retry",
  "failed\ncause: timeout",
  "bad id=7, n=2",
  "http://x/?a=1",
  "2027-01-09 12:00:01",
  "[1 2]",
  "<nil>",
  "\{A::80 B:1}",
  "map[a::80 b:1]",
]

fn written_fields(collection: Node) -> List<Text> {
  collection.children().map(value => "{value.key()?.source() else "?"}:{value.source()}")
}

fn random_fields(edit rng: random.Rng, keys: [Text], least: Size) -> List<Text> {
  keys[..least + rng.below(keys.size - least + 1)].map(
    key => "{key}:{pick(edit rng, everyday_values)}"
  )
}

test "exported fields and a map's keys come back, whatever their values are" (seed: u64) {
  var rng = random.new(seed)
  for _ in 0..100 {
    fields = random_fields(edit rng, ["ID", "Addr", "Err", "Topic", "N"], least: 3)
    text =
      pick(edit rng, ["\{§}", "&\{§}", "map[§]", "got \{§} here"]).replace("§", fields.join(" "))
    expect written_fields(dumps.parse(text).value()) == fields
    expect_nothing_lost(text, limit: rng.below(text.size + 1))
  }
}

test "other fields come back, or aren't called exact" (seed: u64) {
  var rng = random.new(seed)
  for _ in 0..100 {
    fields = random_fields(edit rng, ["id", "db", "Err", "topic", "n"], least: 2)

    // README.md lists this, which is spelled like {host: db:5432}.
    if fields is ["id:", _] { continue }
    dump = dumps.parse("\{{fields.join(" ")}}")
    if dump.value().is_exact() { expect written_fields(dump.value()) == fields }
  }
}

expect sketch("map[at:2027-01-09 12:00:01 id:7]") == `map{at: '2027-01-09 12:00:01'? | id: 7}`
expect sketch(`{id:k1:1,k2:2 db::80}`) == `{id: 'k1:1' | k2: '2 db::80'?}`

// These are the limits that README.md gives.
expect sketch(`{msg:failed at db:5432, id:7}`) == `{msg: 'failed at db:5432'? | id: 7}`
expect sketch(`{Err:failed, cause: timeout}`) == `{Err: 'failed' | cause: 'timeout'}`
expect sketch(`{ID:7 Addr::http N:2}`) == `{ID: '7 Addr::http'? | N: 2}`

test "spaces separate in Go's map, unless it's printed with its type" {
  plain = dumps.parse("map[a:1, b:2]")
  expect sketch(plain.source()) == `map{a: '1,'? | b: 2}`
  expect plain.value().get("a")?.guess() == :separator_in_value

  typed = dumps.parse(`map[string]int{a:1, b:2}`)
  expect sketch(typed.source()) == `map[string]int{a: 1 | b: 2}` and typed.value().is_exact()
}
