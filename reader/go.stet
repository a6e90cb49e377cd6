// Recognizes the printouts that have only a space between their fields, as Go's do.
import ./atoms { Atom, Range }
import ./keys { find_binder, is_spaced }
import ./setting { Setting }

// Go prints {Name:Smith, John Age:3}, and an empty string as in {Name: Age:3}.
pub fn is_go_style(atoms: [Atom], setting: Setting) -> Bool {
  if setting.name == "map" { return true }
  if not starts_like_go(atoms, setting) { return false }
  separated = keys_after_separators(atoms)
  (separated.is_empty() and not may_lack_first_value(atoms))
    or count_alike(atoms, keys_after_spaces(atoms, setting)) > count_alike(atoms, separated)
}

fn starts_like_go(atoms: [Atom], setting: Setting) -> Bool {
  if setting.name == "map" { return true }
  if setting.bracket is not :curly or not is_field_at(atoms, 0) { return false }
  not is_spaced(atoms, 1)
    or (is_field_at(atoms, 3) and (is_exported(atoms[3]) or binds(atoms, 3, setting)))
}

// The colon after this word doesn't if it's that of a time or a URL.
fn binds(atoms: [Atom], key: Size, setting: Setting) -> Bool {
  find_binder(atoms, Range { start: key, end: key + 2 }, setting, :colon) is not none
}

// The first value may be empty in {name: id:7}, which is spelled like {host: db:5432}.
pub fn may_lack_first_value(atoms: [Atom]) -> Bool {
  is_spaced(atoms, 1) and is_field_at(atoms, 3) and not is_exported(atoms[3])
}

pub fn is_field_at(atoms: [Atom], at: Size) -> Bool {
  atoms.get(at)?.kind is some(:word | :string) and atoms.get(at + 1)?.kind == :colon
}

// Passes over the words from here on that end in a colon, as the keys of empty fields do.
pub fn after_empty_fields(atoms: [Atom], start: Size) -> Size {
  var at = start
  while is_field_at(atoms, at) and is_spaced(atoms, at + 1) { at += 3 }
  at
}

// A field's name is capitalized if it's exported, and that tells "Age:3" from "db:5432".
fn is_exported(key: Atom) -> Bool { key.text[0] is 'A'..='Z' }

// If the first key is exported, only the others that are count.
fn count_alike(atoms: [Atom], found: [Size]) -> Size {
  found.count(at => is_exported(atoms[at]) or not is_exported(atoms[0]))
}

fn keys_after_separators(atoms: [Atom]) -> List<Size> {
  var found = List<Size>()
  for at in 1..atoms.size {
    if is_field_at(atoms, at) and follows_separator(atoms, at) { found.push(at) }
  }

  found
}

fn follows_separator(atoms: [Atom], at: Size) -> Bool {
  before = if atoms[at - 1].is_blank() { atoms[..at].last_items(2) } else { atoms[at - 1..at] }
  before.any(atom => atom.kind is :comma | :semicolon | :newline)
}

// The keys, such as N in {A:x N:2}, that would be later words of a value if spaces didn't separate.
pub fn keys_after_spaces(atoms: [Atom], setting: Setting) -> List<Size> {
  var found = List<Size>()
  if not starts_like_go(atoms, setting) { return found }
  for at in 3..atoms.size {
    if atoms[at - 1].kind is not :space or not is_field_at(atoms, at) { continue }
    starts_value = is_field_at(atoms, at - 3) and (at == 3 or follows_separator(atoms, at - 3))
    is_prose = is_spaced(atoms, at + 1) and at + 2 < atoms.size
    if starts_value or is_prose or follows_separator(atoms, at) { continue }
    if binds(atoms, at, setting) { found.push(at) }
  }

  found
}
