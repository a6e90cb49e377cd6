// Rule 4: an unquoted value that was given a comma is labeled as a guess.
import dumps
import random
import ./noise { noise }

test "a comma is never kept in a value silently" (seed: u64) {
  var rng = random.new(seed)
  for _ in 0..500 {
    text = noise(edit rng)
    dump = dumps.parse(text)
    for node in dump.root().walk() {
      // A comma between quotes or brackets is no guess.
      is_bare = not node.source().bytes.any(byte => "\"'([\{<".has(byte))
      if node.kind() is :text and is_bare and node.source().has(',') {
        // This shows the text if it fails.
        silent = if node.guess() is none { copy text } else { "" }
        expect silent == ""
      }
    }
  }
}

expect dumps.parse("map[a,\n c:1]").value().at(0)?.guess() == :separator_in_value

expect dumps.parse("T(msg='said 'no', twice', n=1)").value().get("msg")?.guess() == :value_end
