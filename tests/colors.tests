// A complete color code takes no room, so color never changes the tree.
import dumps
import ./sketch { sketch }

// ␛ stands for the escape character.
fn colored(text: Str) -> Text { text.replace("␛", "\u{1b}") }

test "a colored record has its name, keys and values" {
  text = colored(
    "␛[1;35mOrder␛[0m␛[1m(␛[0m␛[33mid␛[0m=␛[1;36m7␛[0m, ␛[33mname␛[0m=␛[32m'Ann'␛[0m␛[1m)␛[0m"
  )

  expect sketch(text) == `Order(id: 7 | name: "Ann")`
  dump = dumps.parse(text)
  expect dump.value().is_exact() and dump.value().get("id")?.to_int() == 7
  expect dump.pieces().map(piece => text[piece.start..piece.end]).join("") == text
}

test "a colored record in angle brackets is read, and marked if it's cut" {
  cut = colored("␛[1m<␛[0m␛[95mUser␛[0m id=7")
  expect sketch(cut + colored("␛[1m>␛[0m")) == "User(id: 7)"
  expect sketch(cut) == "User(id: 7!)!"
  dump = dumps.parse(cut)
  expect dump.value().loss() == :cut_off and (try dump.value().get("id")).to_int() is none
}

test "a code inside a string or a number is only in its exact text" {
  dump =
    dumps.parse(colored("[␛[32m'call me ␛[0m␛[32m(␛[0m␛[32mmaybe␛[0m␛[32m)␛[0m␛[32m'␛[0m, 1␛[0m2]"))
  expect sketch(dump.source()) == `["call me (maybe)" | 12]` and dump.value().is_exact()
  number = try dump.value().at(1)
  expect number.to_int() == 12 and number.source() == colored("1␛[0m2")
}

test "a code that's spelled with a backslash is the string's own data" {
  expect dumps.parse(`['a\x1b[0mb']`).value().at(0)?.text() == colored("a␛[0mb")
}
