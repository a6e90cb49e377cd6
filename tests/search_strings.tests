// Each string's text is searched too, as if it were one event.
import dumps
import json
import ./helpers/found { having, lines, named, shown }
import ./helpers/texts { text_of }

test "a record is found in a string that's inside another" {
  log = text_of(`INFO up⏎{"log":"{\"msg\":\"failed Order(id=7, note='a, b')\"}"}`)
  orders = named(log, "Order")
  note = try orders[0].node().get("note")
  expect lines(orders) == "2" and orders[0].node().is_exact()
  expect note.kind() is :string and note.text() == "a, b"

  dump = (try dumps.events(log).get(1)).parse()
  expect dump.value().kind() is :map and dump.value().children().map(it => it.kind()) == [:string]
}

expect lines(having(`{"log":"12:00:01 INFO saved id=7"}`, "id", "7")) == "1"

test "strings are searched down to three deep" {
  var text = "Order(id=7)"
  for depth in 0..=4 {
    expect lines(named(text, "Order")) == if depth <= 3 { "1" } else { "" }
    text = "INFO msg={json.encode(text)}"
  }
}

test "a match has the line on which the outermost string starts" {
  log = `INFO T(1),⏎ {"T(2)":⏎ "a\nINFO T(3)⏎ '\\nT(4)'"}⏎ T(5)`
  expect shown(named(log, "T")) == ["1 T(1)", "2 T(2)", "3 T(3)", "3 T(4)", "5 T(5)"]
}

test "a string is searched as the text that it stands for" {
  string = each(`"T\u0028id\u003d7\u0029"`, `'T(i' +⏎ 'd=7)'`, `"\u001b[1mT\u001b[0m(id=7)"`)
  expect shown(having("INFO a={string}", "id", "7")) == ["1 T(id=7)"]
}

test "a string in a frame is skipped, and so is a frame in a string" {
  expect named(`ERROR⏎⇥at "T(1)"`, "T").is_empty()
  expect shown(named(`{"trace":"lost T(1)\n\tat a.T(T.java:4)"}`, "T")) == ["1 T(1)"]
}

test "a match is only possible if any string around it is a guess" {
  expect lines(named(`INFO 'O'Brien lost T(1)'`, "T")) == "1?"
  expect lines(named(`INFO 'O'Brien said "T(1)"'`, "T")) == "1?"
  expect lines(named(`INFO "said 'O'Brien lost T(1)'"`, "T")) == "1?"
}

test "the pairs at the end of a cut string are incomplete, and so is their last value" {
  log = `{"msg":"`
    + each("", "INFO saved ")
    + "user=ann id=12"
    + each("", "⏎", " \r⏎", `\u001b[0m⏎`)
  users = having(log, "user", "ann")
  expect lines(users) == "1" and users[0].node().is_incomplete()
  for wanted in ["12", "1234"] {
    ids = having(log, "id", wanted)
    expect lines(ids) == "1?" and (try ids[0].node().get("id")).to_int() is none
  }
}

test "a whole record in a cut string is sure and exact" {
  orders = having(`{"msg":"saved Order(id=7) and th`, "id", "7", name: "Order")
  expect lines(orders) == "1" and orders[0].node().is_exact()
}

test "any incomplete string cuts its pairs off" {
  log = each(
    "T(m='id=12'... 2 more characters)",
    "T(m='id=1' +⏎ '2' +⏎",
    "T(m='id=1' +⏎ '2",
    `{"log":"{\"msg\":\"id=12`,
    `{"log":"{\"msg\":\"id=12"}`,
    `{"log":"msg='id=12'`,
    `{"msg":"id = 12`,
    `{"msg":"id='12'`,
    `{"msg":"n=1\nid=12`,
  )

  expect lines(having(log, "id", "12")) == "1?"
}

test "fields that end before the cut are whole" {
  log = each(
    `{"msg":"id=12\n\tat a.B.c(B.ja⏎`,
    `{"msg":"INFO id=12\nmore⏎ more`,
    `{"m":"id=12", "n":"a`,
  )
  ids = having(log, "id", "12")
  expect lines(ids) == "1" and ids[0].node().is_exact()
}

test "the lines under a cut string don't hide the cut" {
  log = `{"msg":"INFO id=12⏎java.io.IOException: no disk⏎⇥at a.B.c(B.java:4)⏎`
  expect lines(having(log, "id", each("12", "1234"))) == "1?"
}

test "a string inside an unquoted value is searched too" {
  expect lines(named(`INFO Error(msg=bad "T(1)" and "T(2)")`, "T")) == "1 1"
  expect lines(named(`ts=1 body "T(1)"⏎ and "T(2)"`, "T")) == "1 2"
  expect lines(named(`ts=1 n=2 body "T(1)"`, "T")) == "1?"

  // This map's value is all that follows the colon.
  expect lines(having(`{"m":"id=12", "n`, "id", "12")) == "1?"
}

test "such a string is only possible if it may have been shortened or wrapped" {
  value = each("'id=12'... 2 more characters", "'id=12' +⏎ '34'", "'order_'⏎ 'id=12'")
  expect having("INFO Error(msg=bad {value}, n=1)", "id", "12").map(it => it.is_sure) == [false]
}

test "a name finds a record that's split between the parts of such a string" {
  expect shown(named(each("INFO ", "") + "req=a1 saved 'Ord' +⏎ 'er(' +⏎ '7)'", "Order"))
    == ["1? Order(7)"]
}
