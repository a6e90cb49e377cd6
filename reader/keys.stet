// Finds the keys in a group. A binder is what stands between a key and its value, such as "=".
import ./atoms { Atom, Range, trimmed }
import ./go
import ./setting { Setting }
import ./tokens { TokenKind }
import ./words

pub type Binder = equals | colon | fat_arrow | arrow | space

fn binder_of(kind: TokenKind) -> Binder? {
  match kind {
    :equals => :equals
    :colon => :colon
    :fat_arrow => :fat_arrow
    :arrow => :arrow
    else => none
  }
}

// Ruby mixes the two in one hash, as in {a: 1, "b" => 2}.
fn Binder.goes_with(self, other: Binder) -> Bool {
  self == other or (self is :colon | :fat_arrow and other is :colon | :fat_arrow)
}

// If the range starts with a key, returns the position of its binder.
pub fn find_binder(atoms: [Atom], range: Range, setting: Setting, wanted: Binder?) -> Size? {
  is_go_map = setting.go_map is not none
  var has_space = false, is_query = false, has_inner_group = false
  for at in range.start..range.end {
    atom = atoms[at]
    if atom.kind is :comma | :semicolon | :newline { return none }
    if binder_of(atom.kind) is some(binder) and at > range.start {
      // A record's field names have no spaces, though a map's keys may.
      is_name = not (has_space and setting.is_named() and not is_go_map)
      binds = match binder {
        :fat_arrow => true
        :space => false
        :arrow => atoms[at - 1].is_blank() and is_spaced(atoms, at)
        :equals => is_name and not is_query and not is_padding(atoms, at, setting)
        :colon => is_name
          and not has_inner_group
          and (is_spaced(atoms, at)
            or binds_tightly(atoms, range.start, at, is_go_map, is_list: setting.is_plain_list()))
      }

      if binds and (wanted is none or wanted is some(it) and it.goes_with(binder)) { return at }
      if binder is :equals | :fat_arrow { return none }
    }

    if at > range.start and atoms[at - 1].is_blank() { has_space = true }

    // No key goes on past a group and a space, as Go's {[1] dial tcp: timeout} would.
    follows_group = at >= range.start + 2 and atoms[at - 1].is_blank() and atoms[at - 2].is_group()
    if atom.kind is :word and follows_group { has_inner_group = true }
    if atom.kind is :word and atom.text.has('?') { is_query = true }
  }

  none
}

// Like find_binder, for a key that's one run of atoms. A space may come before its binder.
pub fn find_short_key(atoms: [Atom], run: Range, setting: Setting, wanted: Binder?) -> Size? {
  find_binder(atoms, Range { start: run.start, end: min(run.end + 2, atoms.size) }, setting, wanted)
}

// Whether a word after the first begins with a field's key and "=".
pub fn has_later_field(value: [Atom]) -> Bool {
  for at in 2..value.size {
    if value[at].kind is not :equals or not value[at - 2].is_blank() { continue }
    if value[at - 1].kind is :word and words.is_field_key(value[at - 1].text) { return true }
  }

  false
}

// Whether whitespace or the end of the group follows this atom.
pub fn is_spaced(atoms: [Atom], at: Size) -> Bool { atoms.get(at + 1)?.is_blank() else true }

// Recognizes base64, as in [YQ==, Yg==].
fn is_padding(atoms: [Atom], at: Size, setting: Setting) -> Bool {
  setting.is_plain_list() and atoms.get(at + 1)?.kind == :equals
}

// A colon with no space after it binds in {Name:Ann}, but not in 10:30, http://x or C:\x. The key
// starts at the atom start.
pub fn binds_tightly(
  atoms: [Atom],
  start: Size,
  colon: Size,
  is_go_map: Bool,
  is_list: Bool = false,
) -> Bool {
  key = atoms[colon - 1]
  next = atoms[colon + 1]
  if key.is_string() or key.is_group() { return true }
  if next.text.starts_with("//") or next.text.starts_with("\\") { return false }
  if is_go_map { return go.binds_in_map(atoms, start, colon) }
  if key.kind is not :word or colon - start > 1 { return false }
  next.is_string() or next.is_group() or not (key.text[0].is_digit() or is_list)
}

// Chooses the binder that a group uses, given the parts that its entries might be.
pub fn infer_binder(
  atoms: [Atom],
  parts: [Range],
  setting: Setting,
  spacing: go.Spacing,
) -> Binder? {
  first = try parts.find_where(part => find_binder(atoms, part, setting, none) is not none)
  at = try find_binder(atoms, parts[first], setting, none)
  binder = try binder_of(atoms[at].kind)
  votes = count_keys(atoms, parts, setting, binder)
  if setting.is_plain_list() and (first > 0 or votes * 2 <= parts.size) { return none }

  // In {db:host=a, db:port=1}, the colons are part of the keys, unlike those of {Q:a=1,b=2 N:2}.
  if binder is :colon
      and count_keys(atoms, parts, setting, :equals) >= max(votes, 2)
      and spacing.keys_after_spaces.is_empty() {
    return :equals
  }

  binder
}

fn count_keys(atoms: [Atom], parts: [Range], setting: Setting, binder: Binder) -> Size {
  parts.count(part => find_binder(atoms, part, setting, binder) is not none)
}
