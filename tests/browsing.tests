import dumps
import ./helpers/sketch { sketch }

expect sketch(`Point(1, -2.5, [True, None], "a, b]", New York)`)
  == `Point(1 | -2.5 | [True | None] | "a, b]" | 'New York')`

expect sketch("(1,)") == "[1]" and sketch("[]") == "[]" and sketch("[a, , b]") == "['a' | '' | 'b']"
expect sketch("") == "<>" and sketch("hello") == "raw'hello'" and sketch(" 42\n") == "42"
expect sketch("(a], b)") == "[raw'a]' | 'b']"

expect sketch("Point(1, [2, 3") == "Point(1 | [2 | 3!]!)!"
expect sketch("Point([2, 3)") == "Point([2 | 3!]!)"
expect sketch(`["a", "b]`) == `["a" | "b]"!]!`
expect sketch(`[1, "a"`) == `[1 | "a"]!`
expect sketch("[a, 'tis b]") == `['a' | "tis b]"!]!`
expect sketch("[[1, 2]") == "[[1 | 2]]!"

test "a tree can be browsed" {
  dump = dumps.parse(` Point(7, [1.5, 'a\n'], false)`)
  point = dump.value()
  expect point.name() == "Point" and point.child_count() == 3 and point.is_whole()
  expect point.start() == 1 and point.end() == 30
  expect point.at(0)?.to_int() == 7 and point.at(2)?.to_bool() == false and point.at(3) is none
  list = try point.at(1)
  expect list.at(0)?.to_float() == 1.5 and list.at(1)?.text() == "a\n"
  expect list.parent()?.name() == "Point" and dump.root().parent() is none
  expect list.walk().map(node => node.source()) == [`[1.5, 'a\n']`, "1.5", `'a\n'`]
}

test "a number that may have been cut isn't given as a number" {
  dump = dumps.parse("[1, 12")
  last = try dump.value().at(1)
  expect last.to_int() is none and last.to_float() is none and last.text() == "12"
}

test "a loss deep inside shows in is_whole" {
  dump = dumps.parse("(([1))")
  expect not dump.value().is_incomplete() and not dump.value().is_whole()
}
