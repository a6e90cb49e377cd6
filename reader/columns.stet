// Finds the | that end the columns of a log line, as in 12:00:01|INFO|Order(id=7).
import ./atoms { Source }
import ./words

// Returns their byte offsets. A | ends a column if it's outside any bracket, and no value has
// started on its line.
pub fn find_ends(source: Source) -> List<Size> {
  if not source.text.has('|') { return [] }
  var ends = List<Size>(), token: Size = 0, is_in_value = false
  while token < source.tokens.size {
    atom = source.atom_at(token)
    if atom.kind is :newline { is_in_value = false }
    if atom.kind is :word and not is_in_value {
      for at, byte in atom.text.bytes {
        if byte == '|' { ends.push(source.offset(token) + at) }
      }

      is_in_value = not source.reads_asides and ends_in_key(source, token, atom.text)
    }

    token = atom.end
  }

  ends
}

// Recognizes the key of a field, and of a line that's an assignment, as "$1 = 7" is.
fn ends_in_key(source: Source, token: Size, word: Str) -> Bool {
  after = source.tokens[token + 1..].first_items(2).map(it => it.kind)
  if word.cut_last('|') is (_, some(key)) {
    return after is [:equals, ..] and not key.is_empty() and words.is_field_key(key)
  }

  match source.tokens[..token].last_items(2).map(it => it.kind) {
    [] | [:space] | [.., :newline] => after is [:equals, ..] | [:space, :equals]
    [_, :space] => after is [:equals, ..] and words.is_field_key(word)
    else => false
  }
}
