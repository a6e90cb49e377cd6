// Splits what's between a pair of brackets into entries, and decides which separators are really
// part of an unquoted value.
import ./atoms { Atom, Range, cut_at, trimmed }
import ./keys { Binder, Setting }
import ./labels { Guess }
import ./scalars

pub data Entry {
  key: Range? = none,
  value: Range,
  guess: Guess? = none,
  // The text was cut before it could show whether this is a key or more of the last value.
  is_fragment: Bool = false,
}

pub data Layout { entries: List<Entry>, binder: Binder? }

pub fn split(atoms: [Atom], setting: Setting) -> Layout {
  parts = cut_at(atoms, atom => atom.kind is :comma)
  voters = if setting.is_cut and parts.size > 1 { parts[..parts.size - 1] } else { parts[..] }
  binder = keys.infer_binder(atoms, voters, setting)
    else return Layout { entries: parts.map(value => Entry { value }), binder: none }

  Layout { entries: keyed_entries(atoms, parts, setting, binder), binder }
}

fn keyed_entries(atoms: [Atom], parts: [Range], setting: Setting, binder: Binder) -> List<Entry> {
  var entries = List<Entry>()
  for part in parts {
    if keys.find_binder(atoms, part, setting, binder) is some(at) {
      key = trimmed(atoms, part.start, at)
      entries.push(Entry { key, value: trimmed(atoms, at + 1, part.end) })
    } else {
      add_keyless(edit entries, atoms, part, setting.is_cut and part.end == atoms.size)
    }
  }

  entries
}

// A part with no key usually continues the value before it, as in "name=Smith, John".
fn add_keyless(edit entries: List<Entry>, atoms: [Atom], part: Range, is_at_cut: Bool) {
  if entries.last()?.key is none { return entries.push(Entry { value: part }) }
  edit last = entries[entries.size - 1]
  before = last.value.of(atoms)
  is_literal = before is [only] and scalars.constant_kind(only.text) is not none
  stands_alone = is_delimited(before) or (is_literal and is_delimited(part.of(atoms)))
  if is_at_cut {
    if not stands_alone and not is_literal { last.guess = :value_end }
    entries.push(Entry { value: part, is_fragment: true })
  } else if stands_alone {
    entries.push(Entry { value: part })
  } else {
    last.value = trimmed(atoms, last.value.start, part.end)
    last.guess = :separator_in_value
  }
}

// Whether quotes or brackets show where a value ends. The aside in "Pat (Jr.)" doesn't.
fn is_delimited(value: [Atom]) -> Bool {
  last = value.last() else return false
  if last.is_string() { return value.size == 1 }
  last.is_group() and (value.size <= 2 or last.bracket() == :curly)
}
