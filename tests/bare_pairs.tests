// What separates pairs that have no brackets around them.
import dumps
import ./found { having, lines }
import ./sketch { sketch }

test "a comma in one value leaves the other pairs as they are" {
  line = "level=INFO msg=saved regions=eu,us id=7"
  expect sketch(line) == `{level: 'INFO' | msg: 'saved' | regions: 'eu,us'? | id: 7}`
  expect dumps.parse(line).root().get("regions")?.guess() == :separator_in_value
  expect lines(having(line, "id", "7")) == "1" and lines(having(line, "level", "INFO")) == "1"
  expect lines(having(`{"msg":"ts=1 regions=eu,us id=7"}`, "id", "7")) == "1"
}

test "a field isn't sure to end at its comma" {
  line = "2027/01/09 08:26:09 INFO saved ids=7,8 n=1"
  fields = try (try dumps.events(line).first()).fields()
  expect sketch(fields.source()) == `{ids: '7,8'? | n: 1}`
  expect lines(having(line, "n", "1")) == "1"
  expect lines(having(line, "ids", each("7", "7,8"))) == "1?"
}

expect sketch(`ts=1 ids=1,2,3 path=a;b msg="x, y" n=2`)
  == `{ts: 1 | ids: '1,2,3'? | path: 'a;b' | msg: "x, y" | n: 2}`

expect sketch("id=7 to=Smith, John n=1") == `{id: 7 | to: 'Smith, John'? | n: 1}`
expect sketch("a=1, first name=Ann") == `{a: '1, first'? | name: 'Ann'}`

// A key with no space, or an early semicolon, shows what the separator is.
expect sketch("a=1, first name=Ann, b=2") == `{a: 1 | first name: 'Ann' | b: 2}`
expect sketch(`a=1, "first name"=Ann`) == `{a: 1 | "first name": 'Ann'}`
expect sketch("a=1,b=x y,c=3") == `{a: 1 | b: 'x y' | c: 3}`

expect sketch("Server=db;Initial Catalog=shop;User ID=sa")
  == `{Server: 'db' | Initial Catalog: 'shop' | User ID: 'sa'}`
