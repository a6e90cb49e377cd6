import dumps
import ./helpers/sketch { sketch }

expect sketch("12:00 ERROR couldn't save order=Order(id=7), giving up")
  == "<raw'12:00 ERROR couldn't save order=' | Order(id: 7) | raw', giving up'>"

expect sketch(`ERROR {"a": 1}`) == `<raw'ERROR' | {"a": 1}>`
expect sketch(`[1], [2]{"a":1}`) == `<[1] | [2] | {"a": 1}>`
expect sketch(`no key "a]" in [1, 2`) == `<raw'no key' | "a]" | raw'in' | [1 | 2!]!>!`
expect sketch("[1, 2]... (truncated)") == "<[1 | 2] | ~!>!"
expect sketch("Task(note=1) call Bo, id=3)") == "<Task(note: 1)? | raw'call Bo, id=3)'>"

// An object inside an unquoted value is still read, though an aside isn't.
expect sketch("E(cause=lost Order(id=7) again, n=1)")
  == "E(cause: <raw'lost' | Order(id: 7) | raw'again'> | n: 1)"

expect sketch("E(note=see [1, 2, ...] here)") == "E(note: <raw'see' | [1 | 2 | ~!]! | raw'here'>)"
expect sketch("E(note=2 item(s) for Bo <b@x.org>)") == "E(note: '2 item(s) for Bo <b@x.org>')"
expect sketch("E(a=1, Item(x=") == "E(a: 1 | Item(x: ''!)!)!"

// Pairs need no brackets.
expect sketch(`level=error msg="a, b" order=O(id=7)`)
  == `{level: 'error' | msg: "a, b" | order: O(id: 7)}`

expect sketch("$VAR1 = [1];\n") == `{$VAR1: [1]}`

test "the object is picked out of its line" {
  line = each(
    "[2027-01-08 10:00:00] [main] O(id=7) wasn't saved",
    `"a long quoted message" O(id=7)`,
    "$1 = O(id=7)",
    "[main]O(id=7)",
  )

  expect dumps.parse(line).value().source() == "O(id=7)"
}

test "the root stands in if there's no one object" {
  text = each("", "nothing here", "a=1 b=2")
  expect dumps.parse(text).value().source() == text
}

test "a shortened string that stands alone is incomplete" {
  dump = dumps.parse("'xxxxx'... 25 more characters")
  expect dump.value().text() == "xxxxx" and dump.value().loss() == :abridged
}

test "a string that a mark follows is incomplete, wherever it stands" {
  place =
    each("§", "got § here", "§\nnext line", "O(1) § [2]", "[§, 1]", "T(a=lost O(1) at §)", "a=§")
  string = each("'abc'", `b"abc"`, "'ab' +\n 'c'")
  for mark in ["...", "…", "... 5 more characters", " ... (truncated)", " [5 more chars]"] {
    dump = dumps.parse(place.replace("§", string + mark))
    strings = dump.root().walk().filter(node => node.kind() is :string)
    expect strings.map(node => "{node.text()} {node.is_incomplete()}") == ["abc true"]
  }
}

// README.md lists this gap.
expect sketch(`FATAL {a=1}`) == `<raw'FATAL' | {a: 1}>`
  and sketch(`CRITICAL {a=1}`) == "CRITICAL(a: 1)"
