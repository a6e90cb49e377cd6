// Finds the characters that end a word only because of where they stand.
import ./atoms { Atom, Source }
import ./go
import ./setting { Setting }
import ./words

const hex_digits = ascii_set("0123456789abcdefABCDEF")

// Their byte offsets.
pub fn find(source: Source) -> Set<Size> { Set.of(column_ends(source) + hidden_binders(source)) }

// A | ends a column if it's outside any bracket, and no value has started on its line.
fn column_ends(source: Source) -> List<Size> {
  if not source.text.has('|') { return [] }
  var ends = List<Size>(), token: Size = 0, is_in_value = false
  while token < source.tokens.size {
    atom = source.atom_at(token)
    if atom.kind is :newline { is_in_value = false }
    if atom.kind is :word and not is_in_value {
      for at, byte in atom.text.bytes {
        if byte == '|' { ends.push(source.offset(token) + at) }
      }

      is_in_value = not source.reads_asides and ends_in_key(source, token, atom.text)
    }

    token = atom.end
  }

  ends
}

// Recognizes the key of a field, and of a line that's an assignment, as "$1 = 7" is.
fn ends_in_key(source: Source, token: Size, word: Str) -> Bool {
  after = source.tokens[token + 1..].first_items(2).map(it => it.kind)
  if word.cut_last('|') is (_, some(key)) {
    return after is [:equals, ..] and not key.is_empty() and words.is_field_key(key)
  }

  match source.tokens[..token].last_items(2).map(it => it.kind) {
    [] | [:space] | [.., :newline] => after is [:equals, ..] | [:space, :equals]
    [_, :space] => after is [:equals, ..] and words.is_field_key(word)
    else => false
  }
}

// In Go's {Addr::8080}, the first colon joins a key to its value, though two are usually in a word.
fn hidden_binders(source: Source) -> List<Size> {
  var binders = List<Size>()
  if not may_hide_binder(source.text) { return binders }
  for token in 0..source.tokens.size {
    setting = go_setting(source, token) else continue
    var atoms = List<Atom>(), found = List<Size>()
    for atom in source.inside(source.atom_at(token)) {
      is_word_start = atoms.last()?.is_blank() else true
      if is_word_start and key_size(source, atom) is some(size) {
        found.push(source.offset(atom.first) + size)
        atoms.extend(broken(atom, size))
      } else {
        atoms.push(atom)
      }
    }

    if found.is_empty() { continue }

    // Even if commas separate, a value that has such a key in it has to be labeled.
    if go.is_go_style(atoms, setting) or not go.keys_after_spaces(atoms, setting).is_empty() {
      binders.append(found)
    }
  }

  binders
}

// A quick look, which spares most texts a reading of their groups.
fn may_hide_binder(text: [u8]) -> Bool {
  var rest = text
  while rest.cut_bytes("::") is (_, some(after)) {
    if starts_port(after) { return true }
    rest = after
  }

  false
}

// No name follows these two colons, as one does in Color::Red.
fn starts_port(after_colons: [u8]) -> Bool { after_colons is ['0'..='9' | ':', ..] }

// This is none unless the token opens braces or Go's map[…].
fn go_setting(source: Source, token: Size) -> Setting? {
  :open(bracket) = source.tokens[token].kind else return none
  is_map = bracket is :square
    and token > 0
    and source.atom_at(token - 1).text.strip_suffix("map") is some(before)
    and before.bytes is [] | [.., '&' | '|']

  if not is_map and bracket is not :curly { return none }
  Setting { bracket, name: if is_map { "map" } else { "" }, is_cut: false, habit: none }
}

// The size of the key that starts a word such as Addr::8080. The fe80 of an IPv6 address is none.
fn key_size(source: Source, atom: Atom) -> Size? {
  if atom.kind is not :word { return none }
  size = try atom.text.bytes.find_bytes("::")
  key = atom.text[..size]
  is_address =
    size == 4 and key.bytes.skip(0, hex_digits) == size and key.bytes.any(byte => byte.is_digit())

  after_colons = source.text.bytes[source.offset(atom.first) + size + 2..]
  if size > 0 and not is_address and starts_port(after_colons) { size } else { none }
}

// The word as a key, a colon and a value. They have no tokens of their own yet.
fn broken(word: Atom, key_size: Size) -> List<Atom> {
  [
    Atom { ..word, text: word.text[..key_size] },
    Atom { ..word, kind: :colon, text: word.text[key_size..key_size + 1] },
    Atom { ..word, text: word.text[key_size + 1..] },
  ]
}
