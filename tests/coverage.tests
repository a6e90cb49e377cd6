// Rule 1: every character belongs to a node or a separator.
import dumps
import random
import ./helpers/checks { expect_nothing_lost }
import ./helpers/noise { noise }

test "pieces say what each character is" {
  text = "P(a b, [1])"
  dump = dumps.parse(text)
  expect dump.pieces().map(piece => "{piece.role}:{text[piece.start..piece.end]}").join("|")
    == "name:P|bracket:(|value:a b|separator:,|whitespace: |bracket:[|value:1|bracket:]|bracket:)"
}

test "nothing is lost from any text" (text: Text) { expect_nothing_lost(text) }

test "nothing is lost from garbage" (seed: u64) {
  var rng = random.new(seed)
  for _ in 0..500 { expect_nothing_lost(noise(edit rng)) }
}
