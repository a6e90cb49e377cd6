// A value that was cut, or that ran on, may still be the one that's wanted.
import ./helpers/found { having, lines }

test "a cut value may be the start of mine, and a cut record may have had my key" {
  log = [
    "INFO Order(id=1234)",
    "INFO Order(id=12",
    "INFO Order(id=13",
    "INFO Order(id=1234",
    "INFO Order(to='Ann', ...)",
    "INFO Order(id=12...)",
  ].join("⏎")

  expect lines(having(log, "id", "1234", name: "Order")) == "1 2? 4? 5? 6?"
  expect lines(having(log, "id", "1234")) == "1 2? 4? 6?"
}

test "an unquoted value may have run on past mine" {
  order = "INFO Order(to=Smith, John, n=1)"
  expect lines(having(order, "to", "Smith, John")) == "1?"
  expect lines(having(order, "to", "Smith")) == "1?"
  expect lines(having(order, "n", "1")) == "1"
  expect lines(having("INFO user id=7 logged in", "id", "7")) == "1?"
  expect having("INFO user id=70 logged in", "id", "7").is_empty()
}

expect lines(having("INFO user=Ann \{n=1}⏎INFO user=Ann saved T(1)", "user", "Ann")) == "1? 2?"
expect having("INFO to='Smith, John'", "to", "Smith").is_empty()
expect having("INFO n=[1, 2]", "n", "[1").is_empty()

test "a mark and the whitespace at a cut are no part of the value" {
  (printed, wanted, other) = each(
    ("12", "1234", "1334"),
    ("New Yo", "New York", "New Jersey"),
    ("'Smi", "Smith", "Smyth"),
    (`"it's 'a`, "it's 'ab'", "it's 'b'"),
    ("[1, 2", "[1, 23]", "[1, 3]"),
  )

  for mark in [
    "",
    "...",
    "…",
    " ...",
    "... (truncated)",
    " [truncated 120 chars]",
    "... 1,000 more",
  ] {
    for ending in ["", "⏎", " \r⏎", "⏎⇥at a.B.c(B.java:4)", " \r⏎Error: no disk⏎  at f (a.js:1)⏎"] {
      log = "INFO T(a={printed}{mark}{ending}"
      expect lines(having(log, "a", wanted)) == "1?"
      expect having(log, "a", other).is_empty()
    }
  }
}

test "a shortened value may be the start of mine" {
  value =
    each("'Smi'...", "'Smi'... 2 more characters", "Smi...", "Smi[2 chars]", "...", "[Object]")
  expect lines(having("INFO T(to={value}, n=1)", "to", "Smith")) == "1?"
}

test "a whole value is never the start of mine" {
  value = each("Smi", "'Smi'", "'Smi...'", "''", "")
  expect having("INFO T(to={value}, n=1", "to", "Smith", name: "T").is_empty()
}

test "only an incomplete collection of my name may have had my key" {
  log = "INFO Order(n=1⏎INFO Order(n=1)⏎INFO Item(n=1⏎INFO Order(n=[1, ...])⏎INFO Order(id=8, n⏎INFO Order(i"
  expect lines(having(log, "id", "7", name: "Order")) == "1? 6?"
  expect having(log, "id", "7").is_empty()
}

test "a number that was cut among its thousands isn't sure" {
  expect lines(having("INFO T(total=1,00{each("", "⏎", "...")}", "total", "1")) == "1?"
  expect lines(having(each("T(total=1,n", "T(total=1, 2", "\{total=1,2=a"), "total", "1")) == "1"
}

test "a quoted value may have taken in what follows it" {
  log = `INFO user="ann" logged in⏎INFO user="ann": denied⏎INFO user="anna" logged in`
  expect lines(having(log, "user", "ann")) == "1? 2?"
  expect lines(having(`{"id":"7","n`, "id", "7")) == "1?"
}

test "a value may have taken in a sentence's punctuation" {
  log = "ERROR saving id=7: timeout⏎WARN id=7; retry⏎INFO saved id=7."
  expect lines(having(log, "id", "7")) == "1? 2? 3?"
  expect having("INFO id=7.5⏎INFO id=7:30⏎ERROR saving id=70: timeout", "id", "7").is_empty()
}

test "a value that prose follows is possible, however it's spelled" {
  (printed, text) = each(
    ("7", "7"),
    ("é.x", "é.x"),
    (`"ann"`, "ann"),
    (`""`, ""),
    (`b'a, b]'`, "a, b]"),
    (`"say \"\u00e9\""`, `say "é"`),
    ("␛[1m'ann'␛[0m", "ann"),
  )

  for place in ["INFO saved a=§", "INFO k=0 a=§ n=1⏎", "INFO T(a=§, n=1)", "INFO T(n=1, a=§"] {
    for prose in [" logged in", " lost T(1)", ": no", ":⇥no", ":", "; 2 left", ". Bye", "."] {
      log = place.replace("§", printed + prose)
      expect lines(having(log, "a", text)) == "1?"
      expect having(log, "a", text + "z").is_empty() and having(log, "a", "z" + text).is_empty()
    }

    for more in [".5", ":30", ";b", "-b", ".T(1)", "/ b"] {
      expect having(place.replace("§", printed + more), "a", text).is_empty()
    }
  }

  expect lines(having("INFO a={printed},b n=1", "a", text)) == "1?"
}

// A part with a colon after it would be a key, and not part of the string.
test "so is a wrapped string that prose follows" {
  value = "'an' +⏎ 'n'" + each(" logged in", " lost T(1)", "; 2 left", ".")
  expect lines(having(each("INFO a={value}", "INFO T(a={value}, n=1)"), "a", "ann")) == "1?"
}

test "what's inside a value's quotes or brackets is no prose" {
  value = each(`"ann. Bo"`, `"ann, Bo" left`, `"ann" +⏎ "a" left`, "ann.(1)", `["ann", 1]`)
  expect having("INFO a={value}", "a", "ann").is_empty()
}

test "a cut value may have taken in the stack trace under it" {
  log = "ERROR lost Order(id={each("12", "12...")}⏎⇥at a.B.c(B.java:4)"
  for wanted in ["12", "1234"] {
    expect lines(having(log, "id", wanted)) == "1?"
    expect lines(having(log, "id", wanted, name: "Order")) == "1?"
  }

  expect having(log, "id", "13").is_empty() and having(log, "id", "13", name: "Order").is_empty()
}

test "so may a cut string" {
  log = "ERROR lost Order(to='An⏎⇥at a.B.c(B.java:4)"
  expect lines(having(log, "to", "Ann")) == "1?" and having(log, "to", "Bo").is_empty()
}

test "a string that was closed above the trace counts without its quotes" {
  value = each("'Ann'", `b"A\u006en"`, "'An'...", "'An'... 1 more character", "'An' +⏎ 'n")
  log = "ERROR lost Order(to={value}⏎⇥at a.B.c(B.java:4)"
  expect lines(having(log, "to", "Ann")) == "1?" and having(log, "to", "Amy").is_empty()
}

test "only an incomplete value is judged by its first line, which a real line break ends" {
  text = each("T(a=12⏎ 5)", "T(a='12⏎5', n=1", "T(a=12⏎ 5, n=1", `T(a='12\n5`, "T(a='12' x⏎ 5")
  expect having("INFO {text}", "a", "1234").is_empty()
}

test "a comma in the trace doesn't hide the cut value" {
  log = "ERROR lost Order(id=12⏎java.io.IOException: no disk, giving up⏎⇥at a.B.c(B.java:4)"
  expect lines(having(log, "id", each("12", "1234"))) == "1?" and having(log, "id", "13").is_empty()
}

expect having(each("T(a=12⏎ 5, 6)", "T(a=12⏎ 5, 6, n=1"), "a", "1234").is_empty()
