// Decides where Go's fields start and end. Go puts only a space between them, and no quotes around
// their values, as in {Name:Smith, John Age:3}. An empty string is printed as in {Name: Age:3}.
import ./atoms { Atom, Range, Source }
import ./characters { hex_digits }
import ./entries { Entry }
import ./keys { is_spaced }
import ./separators { Division }
import ./setting { Separator, Setting }

// The atoms of a field with no value are its key, a colon and a space.
const empty_field_size = 3

// Any value can be a key in both, but only the plain one is sure to have spaces between its fields.
pub type MapStyle =
  | plain  // map[a:1 b:2]
  | typed  // map[string]int{"a":1, "b":2}

pub fn map_style(name: Str) -> MapStyle? {
  if name == "map" { :plain } else if name.starts_with("map[") { :typed } else { none }
}

// What the spaces in a group are, if it looks like Go's.
pub data Spacing {
  separates: Bool = false,
  // The keys, such as N in {A:x N:2}, that are later words of a value unless spaces separate.
  keys_after_spaces: List<Size> = [],
  // The first value may be empty in {name: id:7}, which is spelled like {host: db:5432}.
  may_lack_first_value: Bool = false,
}

// The colon after a word or a string that may be a key.
type Colon =
  | tight     // Name:Ann
  | spaced    // Name: Ann
  | last      // Nothing follows it in its group.
  | in_value  // It's that of a time or a URL.

// The atoms after the first that may be keys, by what comes before them.
data LaterKeys { after_separators: List<Size> = [], after_spaces: List<Size> = [] }

pub fn spacing(atoms: [Atom], setting: Setting) -> Spacing {
  is_map = setting.go_map is not none
  if setting.go_map == :plain {
    var later = later_keys(atoms, at => colon_after(atoms, at, is_map))

    // A key only comes later if there's room for a field before it.
    later.after_spaces.retain(at => at >= empty_field_size)
    return Spacing { separates: true, keys_after_spaces: take later.after_spaces }
  }

  if setting.bracket != :curly { return Spacing {} }
  spacing_in_braces(atoms, at => colon_after(atoms, at, is_map))
}

// Spaces separate if more keys follow them than follow commas, semicolons and line breaks.
fn spacing_in_braces(atoms: [Atom], colon_of: fn(Size) -> Colon?) -> Spacing {
  first_colon = colon_of(0) else return Spacing {}
  var may_lack_first_value = false
  if first_colon is :spaced | :last {
    // Go only leaves a space there if the value is empty, so the second key has to be next.
    second = empty_field_size
    second_colon = colon_of(second) else return Spacing {}
    may_lack_first_value = not is_exported(atoms[second])
    if may_lack_first_value and second_colon is :in_value { return Spacing {} }
  }

  LaterKeys { after_separators, after_spaces } = later_keys(atoms, colon_of)
  separates = (after_separators.is_empty() and not may_lack_first_value)
    or count_alike(atoms, after_spaces) > count_alike(atoms, after_separators)
  Spacing { separates, keys_after_spaces: after_spaces, may_lack_first_value }
}

fn later_keys(atoms: [Atom], colon_of: fn(Size) -> Colon?) -> LaterKeys {
  // A value starts after the space in "host: db:5432", so db is no key there.
  var found = LaterKeys {}, value_start: Size? = none
  for at in 0..atoms.size {
    colon = colon_of(at) else continue
    if at == 0 or follows_separator(atoms, at) {
      if at > 0 { found.after_separators.push(at) }
      if colon is :spaced { value_start = at + empty_field_size }
    } else if atoms[at - 1].kind is :space and colon is :tight | :last and value_start != at {
      found.after_spaces.push(at)
    }
  }

  found
}

fn colon_after(atoms: [Atom], key: Size, is_map: Bool) -> Colon? {
  if not may_be_key(atoms, key) { return none }
  colon = key + 1
  next = atoms.get(colon + 1) else return :last
  if next.is_blank() { return :spaced }
  if keys.binds_tightly(atoms, key, colon, is_go_map: is_map) { :tight } else { :in_value }
}

fn may_be_key(atoms: [Atom], at: Size) -> Bool {
  atoms.get(at)?.kind is some(:word | :string) and atoms.get(at + 1)?.kind == :colon
}

fn follows_separator(atoms: [Atom], at: Size) -> Bool {
  before = if atoms[at - 1].is_blank() { atoms[..at].last_items(2) } else { atoms[at - 1..at] }
  before.any(atom => atom.kind is :comma | :semicolon | :newline)
}

// A field's name is capitalized if it's exported, and that tells "Age:3" from "db:5432".
fn is_exported(key: Atom) -> Bool { key.text[0] is 'A'..='Z' }

// If the first key is exported, only the others that are count.
fn count_alike(atoms: [Atom], found: [Size]) -> Size {
  found.count(at => is_exported(atoms[at]) or not is_exported(atoms[0]))
}

// Cuts a group whose spaces separate into its fields.
pub fn divide(atoms: [Atom], setting: Setting) -> Division {
  // In "Err:dial tcp: read: timeout", the later colons are prose, since no field is next. Each
  // search goes on from the last, so that a long run of such words takes linear time.
  var next_word: Size = 0
  parts = separators.cut_before_keys(atoms, setting, :colon, colon => {
    if not is_spaced(atoms, colon) { return true }
    key = colon - 1
    next_word = after_empty_fields(atoms, max(next_word, key + empty_field_size))
    next_word >= atoms.size or may_be_key(atoms, next_word)
  })

  Division { separator: :space, parts }
}

// Passes over the words from here on that end in a colon, as the keys of empty fields do.
fn after_empty_fields(atoms: [Atom], start: Size) -> Size {
  var at = start
  while may_be_key(atoms, at) and is_spaced(atoms, at + 1) { at += empty_field_size }
  at
}

// Labels the values that would end elsewhere if the choice for or against spaces were wrong. In a
// plain map, that's no choice.
pub fn Spacing.label(self, edit fields: List<Entry>, setting: Setting, separator: Separator) {
  spaced = @keys_after_spaces
  if spaced.is_empty() or setting.go_map == :plain { return }
  if separator is :space and @may_lack_first_value and fields[0].value.is_empty() {
    fields[0].suspect(:go_empty_value)
  }

  for edit field in fields {
    next = spaced.get(spaced.partition_point(key => key < field.value.start)) else break
    if next < field.value.end { field.suspect(:go_key_in_value) }
  }
}

// A map's key may be a number or have several words, so any colon binds but the two in 12:00:01.
// The key starts at the atom start.
pub fn binds_in_map(atoms: [Atom], start: Size, colon: Size) -> Bool {
  is_before_minutes = atoms[colon - 1..] is [hours, _, minutes, second_colon, ..]
    and hours.text[0].is_digit()
    and minutes.text[0].is_digit()
    and second_colon.kind is :colon
  is_before_seconds = atoms[start..=colon + 1] is [hours, first_colon, minutes, _, seconds]
    and first_colon.kind is :colon
    and [hours, minutes].all(it => it.text.bytes is ['0'..='9', '0'..='9'])
    and seconds.text[0].is_digit()
  not is_before_minutes and not is_before_seconds
}

// In {Smith, John [1 2] 7}, a space alone follows the list, so the comma isn't a separator.
pub fn is_keyless_struct(atoms: [Atom], setting: Setting) -> Bool {
  if setting.is_named() or setting.bracket != :curly or setting.habit == :comma { return false }
  for at in 0..atoms.size {
    is_spaced_off = atoms[at..] is [group, space, next, ..]
      and group.bracket() is some(:square | :curly)
      and space.kind is :space
      and next.kind is :word | :open(:square | :curly)
    if is_spaced_off { return true }
  }

  false
}

// In {Addr::8080}, the first colon joins a key to a port, though two are usually in a word. This
// returns the byte offsets of such colons, so that they can be given tokens of their own.
pub fn colons_before_ports(source: Source) -> List<Size> {
  var colons = List<Size>()
  if not may_have_port(source.text) { return colons }
  for token in 0..source.tokens.size {
    is_map = opens_plain_map(source, token)
    if not is_map and source.tokens[token].kind is not :open(:curly) { continue }
    atoms = source.inside(source.atom_at(token))
    var found = List<Size>()
    for at in 0..atoms.size {
      if colon_before_port(source, atoms, at) is some(offset) { found.push(offset) }
    }

    if not found.is_empty() and (is_map or has_spaced_fields(source, atoms)) {
      colons.append(found)
    }
  }

  colons
}

// A quick look, which spares most texts a reading of their groups.
fn may_have_port(text: [u8]) -> Bool {
  var rest = text
  while rest.cut_bytes("::") is (_, some(after)) {
    if starts_port(after) { return true }
    rest = after
  }

  false
}

// No name follows these two colons, as one does in Color::Red.
fn starts_port(after_colons: [u8]) -> Bool { after_colons is ['0'..='9' | ':', ..] }

// map_style can't be asked yet, since no group has a name until its tokens are settled. The word
// before the bracket may still have a pointer's & or a log's columns in it.
fn opens_plain_map(source: Source, token: Size) -> Bool {
  source.tokens[token].kind is :open(:square)
    and token > 0
    and source.atom_at(token - 1).text.strip_suffix("map") is some(before)
    and before.bytes is [] | [.., '&' | '|']
}

// The offset of the first colon, if this atom starts a word such as Addr::8080. The fe80 of an IPv6
// address is no key.
fn colon_before_port(source: Source, atoms: [Atom], at: Size) -> Size? {
  word = atoms[at]
  if word.kind is not :word or (at > 0 and not atoms[at - 1].is_blank()) { return none }
  key = word.text.bytes[..try word.text.bytes.find_bytes("::")]
  is_address = key.size == 4 and key.skip(0, hex_digits) == 4 and key.any(byte => byte.is_digit())
  colon = source.offset(word.first) + key.size
  is_port = starts_port(source.text.bytes[colon + "::".size..])
  if is_port and not key.is_empty() and not is_address { colon } else { none }
}

// Whether braces may have spaces between their fields, if each word such as Addr::8080 starts one.
fn has_spaced_fields(source: Source, atoms: [Atom]) -> Bool {
  found = spacing_in_braces(atoms, at => {
    if at >= atoms.size or colon_before_port(source, atoms, at) is none {
      return colon_after(atoms, at, is_map: false)
    }

    // Outside a map, a number is no key.
    if atoms[at].text[0].is_digit() { :in_value } else { :tight }
  })

  // Even if commas separate, a value that has such a key in it has to be labeled.
  found.separates or not found.keys_after_spaces.is_empty()
}
