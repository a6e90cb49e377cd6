// A printer that stops at a depth writes just the class's name, as in { owner: [User] }.
import dumps
import ./sketch { sketch }

test "objects that the printer left out are marked" {
  text = `{ a: { b: { owner: [User], n: 1 }, items: [ [Item], [Item] ] } }`
  expect sketch(text) == `{a: {b: {owner: ['User']!? | n: 1} | items: [['Item']!? | ['Item']!?]}}`

  dump = dumps.parse(text)
  owner = try (try (try dump.value().get("a")).get("b")).get("owner")
  expect owner.loss() == :abridged and owner.guess() == :omission
  expect not dump.value().is_whole() and not dump.value().is_exact()
}

test "real lists are still exact" {
  dump = dumps.parse(each("User(roles=[ADMIN])", `{ tags: [ 'A' ], k: [red] }`))
  expect dump.value().is_whole() and dump.value().is_exact()
}
