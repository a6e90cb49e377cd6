// A complete color code takes no room, so color never changes the tree.
import dumps
import random
import ./helpers/checks { expect_nothing_lost }
import ./helpers/choices { pick }
import ./helpers/noise { noise }
import ./helpers/samples { samples }
import ./helpers/sketch { describe_dump, sketch }
import ./helpers/styles { Style, random_printout }
import ./helpers/texts { text_of }

test "a colored record has its name, keys and values" {
  text = text_of(
    "␛[1;35mOrder␛[0m␛[1m(␛[0m␛[33mid␛[0m=␛[1;36m7␛[0m, ␛[33mname␛[0m=␛[32m'Ann'␛[0m␛[1m)␛[0m"
  )

  expect sketch(text) == `Order(id: 7 | name: "Ann")`
  dump = dumps.parse(text)
  expect dump.value().is_exact() and dump.value().get("id")?.to_int() == 7
  expect dump.pieces().map(piece => text[piece.start..piece.end]).join("") == text
}

test "a colored record in angle brackets is read, and marked if it's cut" {
  cut = text_of("␛[1m<␛[0m␛[95mUser␛[0m id=7")
  expect sketch(cut + text_of("␛[1m>␛[0m")) == "User(id: 7)"
  expect sketch(cut) == "User(id: 7!)!"
  dump = dumps.parse(cut)
  expect dump.value().loss() == :cut_off and (try dump.value().get("id")).to_int() is none
}

test "a code inside a string or a number is only in its exact text" {
  dump =
    dumps.parse(text_of("[␛[32m'call me ␛[0m␛[32m(␛[0m␛[32mmaybe␛[0m␛[32m)␛[0m␛[32m'␛[0m, 1␛[0m2]"))
  expect sketch(dump.source()) == `["call me (maybe)" | 12]` and dump.value().is_exact()
  number = try dump.value().at(1)
  expect number.to_int() == 12 and number.source() == text_of("1␛[0m2")
}

test "a code that's spelled with a backslash is the string's own data" {
  expect dumps.parse(`['a\x1b[0mb']`).value().at(0)?.text() == text_of("a␛[0mb")
}

const codes: List<Text> = ["␛[0m", "␛[m", "␛[1;35m", "␛[38;5;196m", "␛[0m␛[32m"]

// A text with codes put into it, and where each of its own bytes now is.
data Painted { text: Text = "", places: List<Int> = [] }

fn paint(text: Str, edit rng: random.Rng) -> Painted {
  rarity = pick(edit rng, [1, 3, 10])
  var painted = Painted {}
  for character in text.chars {
    if rng.below(rarity) == 0 { painted.text.add(text_of(pick(edit rng, codes))) }
    for at in 0..character.utf8_size() { painted.places.push(painted.text.size + at) }
    painted.text.push_char(character)
  }

  if rng.below(2) == 0 { painted.text.add(text_of("␛[0m")) }
  painted
}

fn expect_color_ignored(text: Str, edit rng: random.Rng) {
  painted = paint(text, edit rng)
  (plain, dump) = (dumps.parse(text), dumps.parse(painted.text))
  expect describe_dump(dump) == describe_dump(plain)
  expect_nothing_lost(painted.text)

  // Each node but the root runs from its first character to its last, in the text that was given.
  nodes = dump.root().walk()
  for at, node in plain.root().walk() {
    if at == 0 { continue }
    if node.source().is_empty() {
      expect nodes[at].source().is_empty()
    } else {
      (start, end) = (painted.places[node.start()], painted.places[node.end() - 1] + 1)
      expect (nodes[at].start(), nodes[at].end()) == (start, end)
      expect nodes[at].source() == painted.text[start..end]
    }
  }
}

test "color doesn't change how a printout is read, whole or cut" (seed: u64) {
  var rng = random.new(seed)
  for _ in 0..5 {
    printout = if rng.below(2) == 0 {
      pick(edit rng, samples).0
    } else {
      random_printout(edit rng, pick(edit rng, Style.all))
    }

    expect_color_ignored(printout, edit rng)
    expect_color_ignored(printout.first_bytes(rng.below(printout.size)), edit rng)
  }
}

test "color doesn't change how garbage is read" (seed: u64) {
  var rng = random.new(seed)
  for _ in 0..100 {
    expect_color_ignored(noise(edit rng).replace(text_of("␛[0m"), ""), edit rng)
  }
}

test "a code takes no room in a limit, and is never split by one" (seed: u64) {
  var rng = random.new(seed)
  for _ in 0..100 {
    text = noise(edit rng).replace(text_of("␛[0m"), "")
    painted = paint(text, edit rng)
    limit = rng.below(text.size + 2)
    dump = dumps.parse(painted.text, limit)
    expect describe_dump(dump) == describe_dump(dumps.parse(text, limit))
    expect dump.is_over_limit() == (text.size > limit)
    expect_nothing_lost(painted.text, limit)
    if dump.is_over_limit() {
      rest = painted.text[painted.places[text.first_bytes(limit).size]..]
      expect dump.root().children().last()?.source() == rest
    }
  }
}

test "a code takes no room even inside another, or inside one that isn't complete" (seed: u64) {
  var rng = random.new(seed)
  bits = ["␛", "␛[", "[", "]", "1", ";", "m", "K", "␛[1m", "'", ", "]
  for _ in 0..100 {
    text = text_of(List.filled_by(rng.below(12), _ => pick(edit rng, bits)).join(""))
    painted = paint(text, edit rng).text
    expect describe_dump(dumps.parse(painted)) == describe_dump(dumps.parse(text))
    expect_nothing_lost(painted)
    limit = rng.below(6)
    expect describe_dump(dumps.parse(painted, limit)) == describe_dump(dumps.parse(text, limit))
    expect_nothing_lost(painted, limit)
  }
}

test "a code between two pieces is whitespace" {
  text = text_of("␛[1mP␛[0mt␛[1m(␛[33m7␛[39m,␛[0m ␛[0m8␛[1m9)␛[0m")
  dump = dumps.parse(text)
  expect dump.pieces().map(piece => "{piece.role}:{text[piece.start..piece.end]}")
    == [
      "whitespace:␛[1m",
      "name:P␛[0mt",
      "whitespace:␛[1m",
      "bracket:(",
      "whitespace:␛[33m",
      "value:7",
      "whitespace:␛[39m",
      "separator:,",
      "whitespace:␛[0m ␛[0m",
      "value:8␛[1m9",
      "bracket:)",
      "whitespace:␛[0m",
    ].map(it => text_of(it))
}

test "other escape sequences, and a code that isn't complete, are ordinary text" {
  text = text_of("[1, 2{each("␛", "␛[", "␛[3", "␛[K", "␛[38:5:1m", "␛(B")}")
  expect dumps.parse(text).root().text() == text
}
