// Splits what's between a pair of brackets into entries, and decides which separators are really
// part of an unquoted value.
import ./atoms { Atom, Range, Source, cut_at, is_delimited, runs, trimmed }
import ./characters { digits }
import ./doubts { Doubt }
import ./go
import ./keys { Binder }
import ./marks
import ./separators { Division, is_constant }
import ./setting { Separator, Setting }
import ./tokens { quotes }

pub data Entry {
  key: Range? = none,
  value: Range,
  doubt: Doubt? = none,
  // The text was cut before it could show whether this is a key or more of the last value.
  is_fragment: Bool = false,
}

pub fn Entry.suspect(edit self, doubt: Doubt) { @doubt = doubts.stronger(@doubt, doubt) }

pub data Layout {
  entries: List<Entry>,
  binder: Binder?,
  separator: Separator,
  // The separator is in doubt.
  is_guess: Bool = false,
  // A value took in what may be a mark of omission, as in "a=1 b=2, 5 more, c d=3".
  hides_mark: Bool = false,
}

pub fn split(source: Source, atoms: [Atom], setting: Setting) -> Layout {
  var layout = if setting.bracket == :angle and setting.is_named() {
    split_described(source, atoms, setting)
  } else {
    split_evenly(source, atoms, setting)
  }

  split_off_mark(source, edit layout.entries, atoms)
  layout
}

// In angle brackets, one free-form description may come before the fields, as in
// <UIView: 0x7f; alpha = 1> or <User: Smith, John>.
fn split_described(source: Source, atoms: [Atom], setting: Setting) -> Layout {
  start = if atoms.first()?.kind is some(:colon | :semicolon | :comma) { 1 } else { 0 }
  first_key = runs(atoms).first_where(run => {
    run.start >= start and keys.find_short_key(atoms, run, setting, none) is not none
  })

  fields = first_key?.start else atoms.size
  var layout = split_evenly(source, atoms[fields..], setting)
  for edit entry in layout.entries {
    entry.key = entry.key.map(key => key.shifted(fields))
    entry.value = entry.value.shifted(fields)
  }

  var value = trimmed(atoms, start, fields)
  if value.of(atoms).last()?.kind is some(:comma | :semicolon) {
    value = trimmed(atoms, value.start, value.end - 1)
  }

  if not value.is_empty() { layout.entries.insert(0, Entry { value }) }

  layout
}

fn split_evenly(source: Source, atoms: [Atom], setting: Setting) -> Layout {
  spacing = go.spacing(atoms, setting)
  binder = keys.infer_binder(atoms, likely_entries(source, atoms, setting), setting, spacing)
  if binder is none and keyword_pairs(source, atoms, setting) is some(pairs) {
    return Layout { entries: pairs, binder: :space, separator: :space }
  }

  division = match binder {
    some(:colon) if spacing.separates => go.divide(atoms, setting)
    some(it) => separators.divide_keyed(source, atoms, setting, it)
    none => separators.divide_keyless(source, atoms, setting)
  }

  var entries = match binder {
    some(it) => keyed_entries(source, atoms, division, setting, it)
    none => keyless_entries(atoms, division, setting)
  }

  if binder == :colon { spacing.label(edit entries, setting, division.separator) }
  Layout {
    entries,
    binder,
    separator: division.separator,
    is_guess: division.is_guess,
    hides_mark: division.hides_mark,
  }
}

// A mark needn't have a separator before it, as in [1, 2 ... 5 more].
fn split_off_mark(source: Source, edit entries: List<Entry>, atoms: [Atom]) {
  value = entries.last()?.value else return
  start = value.start + (marks.trailing_omission(source, value.of(atoms)) else return)
  before = trimmed(atoms, value.start, start)
  if before.end == start { return }
  ends_in_group = is_delimited(before.of(atoms)) and atoms[before.end - 1].is_group()
  if not ends_in_group and not is_constant(before.of(atoms)) { return }
  entries[entries.size - 1].value = before
  entries.push(Entry { value: Range { start, end: value.end } })
}

// In Clojure's {:id 7, :tags []}, keys and values take turns, and a comma can only follow a value.
fn keyword_pairs(source: Source, atoms: [Atom], setting: Setting) -> List<Entry>? {
  starts_with_keyword = atoms.first_items(3).map(atom => atom.kind) is [:colon, :word, :space]
  if setting.bracket != :curly or not starts_with_keyword { return none }
  var entries = List<Entry>()
  for part in separators.divide(atoms, :comma).parts {
    words = runs(part.of(atoms)).map(word => word.shifted(part.start))
    for pair in words.chunks(2) {
      if pair is [key, value] {
        entries.push(Entry { key, value })
        continue
      }

      is_fragment = setting.is_cut and trimmed(atoms, part.end, atoms.size).is_empty()
      if not is_fragment and marks.omission(source, pair[0].of(atoms)) is none { return none }
      entries.push(Entry { value: pair[0], is_fragment })
    }
  }

  entries
}

// A rough split, which is enough to look for keys. A mark or a part that was cut is no evidence.
fn likely_entries(source: Source, atoms: [Atom], setting: Setting) -> List<Range> {
  has_comma = atoms.any(atom => atom.kind is :comma)
  var parts = cut_at(atoms, atom => {
    if has_comma { atom.kind is :comma } else { atom.kind is :semicolon | :newline }
  })

  parts.retain(part => marks.omission(source, part.of(atoms)) is none)
  if setting.is_cut and setting.is_plain_list() and parts.size > 1 { _ = parts.pop() }
  parts
}

fn keyed_entries(
  source: Source,
  atoms: [Atom],
  division: Division,
  setting: Setting,
  binder: Binder,
) -> List<Entry> {
  var entries = List<Entry>()
  for part in division.parts {
    if marks.omission(source, part.of(atoms)) is not none {
      entries.push(Entry { value: part })
      continue
    }

    at = keys.find_binder(atoms, part, setting, binder) else {
      is_at_cut = setting.is_cut
        and part.end + 1 >= atoms.size
        and trimmed(atoms, part.end, atoms.size).is_empty()
      add_keyless(edit entries, atoms, part, division.separator, is_at_cut)
      continue
    }

    value = trimmed(atoms, at + 1, part.end)
    has_separator = division.separator is :space and value.of(atoms).any(atom => atom.is_blank())
    doubt: Doubt? = if has_separator { :kept_separator } else { none }
    entries.push(Entry { key: trimmed(atoms, part.start, at), value, doubt })
  }

  label_early_ends(edit entries, atoms)
  entries
}

// Java doesn't escape quotes, so the string in msg='no', he said, twice' seems to end early. What
// shows it is an entry with no key that ends in a quote.
fn label_early_ends(edit entries: List<Entry>, atoms: [Atom]) {
  var last_keyed: Size? = none
  for at in 0..entries.size {
    if entries[at].key is not none {
      last_keyed = at
      continue
    }

    end = entries[at].value.of(atoms).last() else continue
    if end.kind is :word and quotes.has(end.text[end.text.size - 1]) and last_keyed is some(keyed) {
      entries[keyed].suspect(:later_quote)
    }
  }
}

// A part with no key usually continues the value before it, as in "name=Smith, John".
fn add_keyless(
  edit entries: List<Entry>,
  atoms: [Atom],
  part: Range,
  separator: Separator,
  is_at_cut: Bool,
) {
  if entries.last()?.key is none { return entries.push(Entry { value: part }) }
  edit last = entries[entries.size - 1]
  before = last.value.of(atoms)
  stands_alone = is_delimited(before) or (is_constant(before) and is_delimited(part.of(atoms)))

  // PHP starts a new line after "=>", or between a name and its bracket.
  is_wrapped = separator is :newline
    and (before.is_empty() or (atoms[part.start].is_group() and not stands_alone))

  if is_wrapped and before.is_empty() {
    last.value = part
  } else if is_at_cut and not is_wrapped {
    if not stands_alone and not is_constant(before) { last.suspect(:fragment_follows) }
    entries.push(Entry { value: part, is_fragment: true })
  } else if stands_alone {
    entries.push(Entry { value: part })
  } else {
    last.extend(atoms, part)
  }
}

fn Entry.extend(edit self, atoms: [Atom], part: Range) {
  @value = trimmed(atoms, @value.start, part.end)
  @suspect(:kept_separator)
}

// With no keys to go by, a comma is only kept in a value if it's spaced differently from the
// separators, as in [1,000, 2,000] or Scala's User(7,Smith, John).
fn keyless_entries(atoms: [Atom], division: Division, setting: Setting) -> List<Entry> {
  parts = division.parts
  if division.separator is not :comma { return parts.map(value => Entry { value }) }

  var spaced = 0, tight = 0
  for at in 1..parts.size {
    if is_spaced_part(atoms, parts[at]) {
      spaced += 1
    } else if not is_digit_group(atoms, parts[at - 1], parts[at]) {
      tight += 1
    }
  }

  is_tight_style = tight > spaced or (tight == spaced and setting.bracket == :round)
  var entries = List<Entry>()
  for at, part in parts {
    continues = at > 0
      and spaced > 0
      and is_spaced_part(atoms, part) == is_tight_style
      and (are_prose(atoms, parts[at - 1], part) or is_digit_group(atoms, parts[at - 1], part))

    if continues {
      entries[entries.size - 1].extend(atoms, part)
    } else {
      entries.push(Entry { value: part })
    }
  }

  entries
}

// Whether a space follows the comma before this part.
fn is_spaced_part(atoms: [Atom], part: Range) -> Bool {
  part.is_empty() or atoms[part.start - 1].is_blank()
}

fn are_prose(atoms: [Atom], before: Range, after: Range) -> Bool {
  [before, after].all(part => {
    value = part.of(atoms)
    not value.is_empty() and not is_delimited(value) and not is_constant(value)
  })
}

// Recognizes the comma in 1,000.
fn is_digit_group(atoms: [Atom], before: Range, after: Range) -> Bool {
  if before.is_empty() or after.is_empty() or after.start != before.end + 1 { return false }
  left = atoms[before.end - 1].text
  left[left.size - 1].is_digit() and atoms[after.start].text.bytes.skip(0, digits) == 3
}
