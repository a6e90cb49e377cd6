import dumps
import ./helpers/sketch { sketch }

expect sketch("Order(id=7, tags=[a, b])") == "Order(id: 7 | tags: ['a' | 'b'])"
expect sketch("array([1], dtype=int32)") == "array([1] | dtype: 'int32')"
expect sketch(`{'a': 1, (1, 2): {3}}`) == `{"a": 1 | [1 | 2]: [3]}`
expect sketch(`{"a":1,"b":[]}`) == `{"a": 1 | "b": []}`
expect sketch(`{:a=>1, b: 2, "c" => 3}`) == `{:a: 1 | b: 2 | "c": 3}`
expect sketch("Map(a -> 1, b -> List(2))") == "Map\{a: 1 | b: List[2]}"
expect sketch("[a: 1, b: 2]") == `{a: 1 | b: 2}` and sketch(`{}`) == `{}`
expect sketch(`{New York=1, Rome=}`) == `{New York: 1 | Rome: ''}`
expect sketch(`{db:host=a, db:port=1}`) == `{db:host: 'a' | db:port: 1}`
expect sketch("T(at=10:30, token=YQ==)") == "T(at: '10:30' | token: 'YQ==')"

test "what only looks like a key is left in its value" {
  (a, b) = each(
    ("http://a/?x=1", "http://b/?y=2"),
    ("10:30", "11:00"),
    ("db:5432", "web:80"),
    ("YQ==", "Yg=="),
    ("error: no disk", "ok"),
    ("a->b", "c->d"),
  )

  expect sketch("[{a}, {b}]") == "['{a}' | '{b}']"
}

// A comma belongs to an unquoted value if no key follows it.
expect sketch("U(name=Smith, John, age=3)") == "U(name: 'Smith, John'? | age: 3)"
expect sketch("U(total=1,000,000)") == "U(total: '1,000,000'?)"
expect sketch("U(name=Pat (Jr.), MD, age=3)") == "U(name: 'Pat (Jr.), MD'? | age: 3)"
expect sketch("U(note=a, see page x=1, b: c, id=3)") == "U(note: 'a, see page x=1, b: c'? | id: 3)"
expect sketch("U(a=x,, b=2,)") == "U(a: 'x,'? | b: 2)"
expect sketch(`U(a="x", y, b=[1], z)`) == `U(a: "x" | 'y' | b: [1] | 'z')`

expect sketch("Order(id=7, ite") == "Order(id: 7 | raw'ite'!)!"
expect sketch("U(name=Smith, Jo") == "U(name: 'Smith'? | raw'Jo'!)!"
expect sketch("Order(id=7, items=") == "Order(id: 7 | items: ''!)!"
expect sketch("Order(id=7,") == "Order(id: 7)!"

test "a value is found by its key" {
  dump = dumps.parse(`{:id=>1, "name"=>"Ann", @age=>3, [city]=>Rome, "id"=>2}`)
  map = dump.value()
  expect map.get("name")?.text() == "Ann" and map.get("age")?.to_int() == 3
  expect map.get("id")?.to_int() == 2 and map.get(":id")?.to_int() == 1
  expect map.get("city")?.text() == "Rome" and map.get("zip") is none
  expect map.at(1)?.key()?.source() == `"name"` and map.is_exact()
}

test "a guess deep inside shows in is_exact" {
  dump = dumps.parse("[U(name=Smith, John)]")
  expect dump.value().is_whole() and not dump.value().is_exact()
  expect dump.value().at(0)?.get("name")?.guess() == :separator_in_value
}

// Clojure has no binder, so its maps are only read as such if they pair up.
expect sketch(`{:a 1, :b`) == `{:a: 1 | raw':b'!}!`
expect sketch(`{:a b c, d}`) == "[':a b c' | 'd']"

test "repeated keys are all kept, and the first is found" {
  dump = dumps.parse("T(a=1, a=2)")
  expect dump.value().child_count() == 2 and dump.value().get("a")?.to_int() == 1
}
