// What separates pairs that have no brackets around them.
import dumps { Node }
import random
import ./helpers/choices { pick }
import ./helpers/found { having, lines }
import ./helpers/sketch { sketch }

test "a comma in one value leaves the other pairs as they are" {
  line = "level=INFO msg=saved regions=eu,us id=7"
  expect sketch(line) == `{level: 'INFO' | msg: 'saved' | regions: 'eu,us'? | id: 7}`
  expect dumps.parse(line).root().get("regions")?.guess() == :separator_in_value
  expect lines(having(line, "id", "7")) == "1" and lines(having(line, "level", "INFO")) == "1"
  expect lines(having(`{"msg":"ts=1 regions=eu,us id=7"}`, "id", "7")) == "1"
}

test "a field isn't sure to end at its comma" {
  line = "2027/01/09 08:26:09 INFO saved ids=7,8 n=1"
  fields = try (try dumps.events(line).first()).fields()
  expect sketch(fields.source()) == `{ids: '7,8'? | n: 1}`
  expect lines(having(line, "n", "1")) == "1"
  expect lines(having(line, "ids", each("7", "7,8"))) == "1?"
}

expect sketch(`ts=1 ids=1,2,3 path=a;b msg="x, y" n=2`)
  == `{ts: 1 | ids: '1,2,3'? | path: 'a;b' | msg: "x, y" | n: 2}`

expect sketch("id=7 to=Smith, John n=1") == `{id: 7 | to: 'Smith, John'? | n: 1}`
expect sketch("a=1, first name=Ann") == `{a: '1, first'? | name: 'Ann'}`

// A key with no space, or an early semicolon, shows what the separator is.
expect sketch("a=1, first name=Ann, b=2") == `{a: 1 | first name: 'Ann' | b: 2}`
expect sketch(`a=1, "first name"=Ann`) == `{a: 1 | "first name": 'Ann'}`
expect sketch("a=1,b=x y,c=3") == `{a: 1 | b: 'x y' | c: 3}`

expect sketch("Server=db;Initial Catalog=shop;User ID=sa")
  == `{Server: 'db' | Initial Catalog: 'shop' | User ID: 'sa'}`

// Each pair as it was written, with a ? after it if its value is a guess.
fn pairs_of(map: Node) -> List<Text> {
  map.children().map(value => {
    "{value.key()?.source() else ""}={value.source()}{if value.guess() is none { "" } else { "?" }}"
  })
}

const items: List<Text> = ["eu", "7", "é/x", `"x, y=1; z"`, "[1, 2]", "T(a=1, b=2;c)"]

test "pairs with spaces between them come back, whatever lists their values are" (seed: u64) {
  var rng = random.new(seed)
  for _ in 0..100 {
    var written = List<Text>(), expected = List<Text>()
    for at in 0..2 + rng.below(4) {
      // A semicolon in the first value would make this a connection string.
      joint = pick(edit rng, if at == 0 { [",", ", "] } else { [",", ", ", ";", "; "] })
      values = List.filled_by(1 + rng.below(3), _ => pick(edit rng, items))
      written.push("k{at}={values.join(joint)}")
      expected.push(written[at] + if values.size > 1 and joint != ";" { "?" } else { "" })
    }

    line = written.join(pick(edit rng, [" ", "  ", "\t"]))
    expect pairs_of(dumps.parse(line).root()) == expected and dumps.parse(line).root().is_whole()

    log = pick(edit rng, ["§", "INFO saved, twice §⏎⇥at a.B.c(B.java:4)"]).replace("§", line)
    for pair in expected {
      (key, value) = pair.trim_suffix("?").cut('=')
      if (try value).starts_with(`"`) { continue }
      expect lines(having(log, key, try value)) == if pair.ends_with("?") { "1?" } else { "1" }
    }
  }
}

test "keys with spaces are kept if anything else shows the separator" (seed: u64) {
  var rng = random.new(seed)
  for _ in 0..100 {
    var pairs = List.filled_by(1 + rng.below(3), at => "key {at}={pick(edit rng, items)}")
    pairs.insert(0, "a={pick(edit rng, items)}")
    expect pairs_of(dumps.parse(pairs.join(pick(edit rng, [";", "; "]))).root()) == pairs

    joint = pick(edit rng, [",", ", ", ";", "; "])
    (opening, closing) = pick(edit rng, [("\{", "}"), ("[", "]"), ("<", ">")])
    expect pairs_of(dumps.parse(opening + pairs.join(joint) + closing).value()) == pairs

    key = pick(edit rng, ["b", `"b c"`, "[b c]", "b(c d)"])
    pairs.insert(1 + rng.below(pairs.size), "{key}=1")
    expect pairs_of(dumps.parse(pairs.join(joint)).root()) == pairs
  }
}

// Rule 2.
test "a mark between commas or semicolons shortens the pairs, whichever separates them" {
  mark = each("...", "..", "5 more", "<5 more>", "12 items omitted", "[Object]")
  for line in ["a=1 b=2, §, c d=3", "a=1 b=2;§;c d=3", "a=1 b=2, c d=3, §,", "a=1, §, b=2"] {
    expect dumps.parse(line.replace("§", mark)).root().loss() == :abridged
  }
}

expect dumps.parse("a=1 b=2 path=.;..;bin").root().is_exact()

test "a value that may have taken in a pair is a guess" {
  line = "user=ann id=7, took=3"
  expect sketch(line) == `{user: 'ann id=7'? | took: 3}` and not dumps.parse(line).root().is_exact()
  expect lines(having(line, "took", "3")) == "1"
  expect lines(having(line, "user", each("ann", "ann id=7"))) == "1?"
}

test "among commas or semicolons, a value is a guess just if a later word starts a field" {
  start = each("ann", "7", `"a b"`, "[1]", "lost T(1)", "$VAR1->x")
  (word, is_field) = each(
    ("id=7", true),
    ("id=", true),
    ("http.status-code_2='x' more", true),
    ("größe=T(1)", true),
    ("id", false),
    ("id = 7", false),
    ("id=>7", false),
    ("/a?id=7", false),
    ("a:id=7", false),
    (`"x id=7"`, false),
    (`"id"=7`, false),
    ("(x id=7)", false),
  )

  for gap in [" ", "\t", "\n"] {
    value = start + gap + word
    for line in ["a=§, b=1", "b=1,a=§", "b=1; a=§; c=2", "b=1;c d=2;a=§"] {
      dump = dumps.parse(line.replace("§", value))
      expect pairs_of(dump.root()).has("a={value}{if is_field { "?" } else { "" }}")
    }

    for (opening, closing) in [("\{", "}"), ("T(", ")"), ("<", ">")] {
      expect pairs_of(dumps.parse("{opening}a={value}, b=1{closing}").value()).has("a={value}")
    }
  }
}
