// A printer that stops at a depth writes just the class's name, as in { owner: [User] }.
import dumps
import random
import ./helpers/choices { pick }
import ./helpers/sketch { sketch }

test "objects that the printer left out are marked" {
  text = `{ a: { b: { owner: [User], n: 1 }, items: [ [Item], [Item] ] } }`
  expect sketch(text) == `{a: {b: {owner: ['User']!? | n: 1} | items: [['Item']!? | ['Item']!?]}}`

  dump = dumps.parse(text)
  owner = try (try (try dump.value().get("a")).get("b")).get("owner")
  expect owner.loss() == :abridged and owner.guess() == :omission
  expect not dump.value().is_whole() and not dump.value().is_exact()
}

test "real lists are still exact" {
  dump = dumps.parse(each("User(roles=[ADMIN])", `{ tags: [ 'A' ], k: [red] }`))
  expect dump.value().is_whole() and dump.value().is_exact()
}

// Some of these start like a mark, or like Node's [Function: f] and [Getter].
const classes: List<Text> = [
  "User", "Item", "URL", "X", "Vec3", "Übung", "FunctionDeclaration", "AsyncFunctionNode",
  "GetterOptions", "Setters", "ObjectId", "ArrayBuffer", "CircularQueue",
]

// Prints a random value as Node does, and notes the objects that are too deep to show.
fn inspect(edit rng: random.Rng, depth: Int, edit left_out: List<Text>) -> Text {
  class = pick(edit rng, classes)
  if rng.below(4) == 0 { return "{rng.below(100)}" }
  if depth == 0 {
    left_out.push(class)
    return "[{class}]"
  }

  (opening, key, closing) = match rng.below(4) {
    0 => ("[", "", "]")
    1 => ("\{", "k: ", "}")
    2 => ("{class} \{", "k: ", "}")
    else => ("Map(2) \{", "'k' => ", "}")
  }

  gap = pick(edit rng, [" ", "\n  ", "\r\n"])
  entries = List.filled_by(1 + rng.below(3), _ => key + inspect(edit rng, depth - 1, edit left_out))
  opening + gap + entries.join("," + gap) + gap + closing
}

test "just the objects that were too deep are marked" (seed: u64) {
  var rng = random.new(seed)
  for _ in 0..20 {
    var left_out = List<Text>()
    dump = dumps.parse(inspect(edit rng, 1 + rng.below(3), edit left_out))
    marked = dump.root().walk().filter(node => node.is_incomplete() or node.guess() is not none)
    expect marked.map(node => node.at(0)?.text() else "") == left_out
    expect marked.all(node => {
      node.kind() is :list and node.loss() == :abridged and node.guess() == :omission
    })
  }
}

test "a list that's spelled or placed in another way is exact" {
  text = each(
    `{ a: [user] }`,
    `{ a: [élan] }`,
    `{ a: [ User] }`,
    `{ a: [User ] }`,
    `{ a: [User,] }`,
    `{ a: [User, Item] }`,
    `{ a: ['User'] }`,
    `{ a: (User) }`,
    `{ a: Optional[User] }`,
    `{a: [User] }`,
    `{ a: [[User]] }`,
    `{ [User]: 1 }`,
    "Array\n(\n  [Name] => 1\n)",
    "<Foo a=[User]>",
    " a=[User]",
    " [User]",
  )

  expect dumps.parse(text).root().is_exact()
}

expect sketch("[ [Object], [Array], [Circular], [TRUNCATED] ]") == "[~!? | ~!? | @ | ~!]!"

expect sketch("[ [Function], [Getter], [Getter/Setter] ]")
  == "['[Function]' | '[Getter]' | '[Getter/Setter]']"

expect sketch("[ [User") == "[['User'!]!]!"

expect not dumps.parse(`{ a: { b: { query: [Object: null prototype] } } }`).value().is_whole()

test "an object with no prototype is marked just if its fields were left out" {
  class = "[{classes[each(0..classes.size)]}: null prototype]"
  for place in ["\{ a: § }", "[ § ]", "[ 1, §, 2 ]", "Map(1) \{ 'k' => § }", "U \{\n  a: §\n}"] {
    dump = dumps.parse(place.replace("§", class))
    marked = dump.root().walk().filter(node => node.is_incomplete())
    expect marked.map(node => copy node.source()) == [class] and marked[0].guess() == :omission

    for fields in [`{}`, `{ a: 1 }`] {
      expect dumps.parse(place.replace("§", "{class} {fields}")).root().is_whole()
    }
  }
}
