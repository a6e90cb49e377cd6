// Go puts only a space between fields, and no quotes around their values.
import dumps
import ./found { having, lines }
import ./sketch { sketch }

test "a comma and a colon in a value don't make a field" {
  brokers = `{ID:7 Brokers:k1:9092,k2:9092 Topic:orders}`
  expect sketch(brokers) == `{ID: 7 | Brokers: 'k1:9092,k2:9092'? | Topic: 'orders'}`
  expect lines(having(brokers, "Topic", "orders")) == "1"
  expect sketch(`{ID:7 Err:save failed, cause: timeout Tries:2}`)
    == `{ID: 7 | Err: 'save failed, cause: timeout'? | Tries: 2}`
}

test "a value may start with a colon" {
  expect sketch("map[addr::8080 id:7]") == `map{addr: ':8080' | id: 7}`
  expect sketch(`{Addr::8080 ID:7}`) == `{Addr: ':8080' | ID: 7}`
  expect sketch(`{ID:7 Addr::8080 N:2}`) == `{ID: 7 | Addr: ':8080' | N: 2}`
}

expect sketch(`{name: id:7 n:2}`) == `{name: ''? | id: 7 | n: 2}`

test "these only look a little like Go's, and are exact" {
  (text, expected) = each(
    (`{a:1,b:x y,c:3}`, `{a: 1 | b: 'x y' | c: 3}`),
    (`{at:2027-01-09 12:00:01, id:7}`, `{at: '2027-01-09 12:00:01' | id: 7}`),
    ("[Color::Red, Color::Blue]", "['Color::Red' | 'Color::Blue']"),
    (`{host: db:5432}`, `{host: 'db:5432'}`),
    (`{id: SKU:1, to: SKU:2}`, `{id: 'SKU:1' | to: 'SKU:2'}`),
    (`{a:1, b:see http://x}`, `{a: 1 | b: 'see http://x'}`),
    (`{a:no disk: full, b:2}`, `{a: 'no disk: full' | b: 2}`),
    (`{x::1, y::2}`, "['x::1' | 'y::2']"),
    (`{fe80::1}`, "['fe80::1']"),
    ("T(a=x[i::2])", "T(a: x['i::2'])"),
  )

  expect sketch(text) == expected
}
