import dumps

fn indented(text: Str) -> Text { dumps.parse(text).root().indented() }

test "entries get their own lines, and labels" {
  expect indented(
    "Order(id=7, to=Smith, J, at=P(1, 2), items=[a, ... 3 more], me=[Circular], tags=['x"
  ) == """
    Order(  // cut off
      id=7
      to=Smith, J  // guessed: one value
      at=P(1, 2)
      items=[  // incomplete
        a
        ... 3 more  // 3 omitted
      ]
      me=[Circular]  // circular
      tags=[  // cut off
        'x  // cut off

    """
}

expect indented("T(a = x P(1))") == "T(\n  a =  // mixed\n    x  // raw\n    P(1)\n)\n"
expect indented("got [1] ok") == "got  // raw\n[1]\nok  // raw\n"
expect indented("Array\n(\n  [a] =>\n  [[1]]\n)") == "Array (\n  [a] => [\n    [1]\n  ]\n)\n"
expect indented(`{[1, ...]: 2}`) == "\{\n  [1, ...]: 2  // key is inexact\n}\n"

test "a value can't forge a line or drive the terminal" {
  expect indented("'a\nb\u{1b}c'") == `'a\nb\u{1b}c'` + "\n"
}

test "a part of the tree is laid out without its key" {
  dump = dumps.parse("T(a=[[1]])")
  expect dump.value().get("a")?.indented("\t") == "[\n\t[1]\n]\n"
}

test "indenting stops at max_levels" {
  expect dumps.parse("[[[1]]]").value().indented(max_levels: 1) == "[\n  [\n  [1]\n  ]\n]\n"
}

test "every guess has its label" {
  (text, line) = each(
    ("U(name=Smith, Jo", "  name=Smith  // guessed: where it ends"),
    ("[New York]", "[New York]  // guessed: the separator"),
    ("[[Object]]", "  [Object]  // omitted, guessed: a mark, not a value"),
    ("T(a=1) b)", "T(a=1)  // guessed: the closing bracket"),
  )

  expect indented(text).lines().has(line)
}

expect dumps.parse(`T(a="x" U(1))`).value().indented()
  == "T(\n  a=  // mixed\n    \"x\"\n    U(1)\n)\n"
