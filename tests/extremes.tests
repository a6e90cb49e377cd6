// Rule 5: any text gives a tree, however deep or long it is.
import dumps

const depth = 20_000

test "depth is no limit" {
  (opening, closing) =
    each(("[", "]"), ("T(a=", ")"), ("<T ", ">"), ("<T(a=", ")>"), ("\{k: x ", "}"))
  is_cut = each(false, true)
  dump = dumps.parse(opening.repeat(depth) + "1" + if is_cut { "" } else { closing.repeat(depth) })
  expect dump.root().walk().count(node => node.kind() is :record | :list | :map) == depth
  expect dump.value().is_whole() == not is_cut
  expect dump.root().indented(max_levels: 0).lines().size >= depth
}

// Each of these would run out of time if some search started again at every repeat.
test "a long run of one thing is read in linear time" {
  set_time_limit(120s)
  run = each("[1]", "a:", "a=1 ", "... ", "#<1", "(*a)", "5 more ", "]", "a,", "[L")
  text = "T({run.repeat(30_000)})"
  expect dumps.parse(text).root().source().size == text.size
}

test "color codes are taken out in linear time, even if each is inside the last" {
  text = "[1{"\u{1b}[1".repeat(100_000)}{"m".repeat(100_000)}2]"
  expect dumps.parse(text).value().at(0)?.to_int() == 12
}

test "long strings and traces are read in linear time" {
  set_time_limit(120s)
  (opening, run) = each(
    ("[", "'a' +\n"),
    ("[", "'a'\n"),
    ("T(", "k='a'\n'b'\n"),
    ("E", "\n\tat a(b)"),
    ("\tat ", "a(b) "),
    ("[", `x"y\" `),
    ("[", `L'a\' `),
    ("[", "... 1,000 more, "),
    ("[... 1", ",000"),
    ("[", "...1,000 "),
  )

  text = opening + run.repeat(30_000)
  expect dumps.parse(text).value().end() == text.size
}

test "columns, Go's fields and asides are read and searched in linear time, with any limit" {
  set_time_limit(120s)
  (opening, run, count) = each(
    ("", "a|", 0),
    ("\{a:1", " b::1", 0),
    ("\{a:1", ",b:1 c:2 ", 0),
    ("\{a:1", " c:", 0),
    ("", "map[a::1 ", 0),
    ("a=1 ", "'a=1' +\n", 0),
    ("[", "'a=1'\n", 0),
    ("a=1 ", "x <T 1> ", depth),
    ("a=1 ", "1|T(b=1) ", depth),
  )

  text = opening + run.repeat(depth)
  expect (try dumps.events(text).first()).search_by_name("T").size == count
  expect (try dumps.events(text, limit: text.size / 2).first()).search("b", "2").is_empty()
}

test "a search takes linear time, however deep or long the event is" {
  set_time_limit(120s)
  (opening, closing, sure) = each(
    ("T(a=", ")", 1),
    ("T(a=", "        ", 0),
    ("T(a=", "\n x", 0),
    ("T(a=x\n", "", 0),
    ("T(a='x' ", "", 0),
    ("b=1,2 ", "", 0),
    ("b=1;c d=2 ", "", 0),
    ("\{", "}:1", 0),
    ("\{[", "]=>1}", 0),
    (" T(a=1)\n", "", depth),
    (`"a=1" `, "", depth),
  )

  text = opening.repeat(depth) + "1" + closing.repeat(depth)
  event = try dumps.events(text).first()
  expect event.search("a", "1").count(found => found.is_sure) == sure
}
