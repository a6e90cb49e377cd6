// Infers what separates a group's entries, and cuts the group there.
import ./atoms { Atom, Range, Source, cut_at, is_delimited, runs, trimmed }
import ./go
import ./keys { Binder, find_binder, find_short_key }
import ./marks
import ./scalars
import ./setting { Separator, Setting }

pub data Division {
  separator: Separator,
  parts: List<Range>,
  is_guess: Bool = false,
  // A separator that was passed over would have given a mark of omission an entry of its own.
  hides_mark: Bool = false,
}

pub fn divide(atoms: [Atom], separator: Separator) -> Division {
  parts = cut_at(atoms, atom => match separator {
    :comma => atom.kind is :comma
    :semicolon => atom.kind is :semicolon
    :newline => atom.kind is :newline
    :space => atom.is_blank()
  })

  Division { separator, parts }
}

// Where there are keys, the separator is the first kind that a key follows.
pub fn divide_keyed(source: Source, atoms: [Atom], setting: Setting, binder: Binder) -> Division {
  // Inside a group that used commas, another separator may be part of a value, such as a cookie.
  // Those have no space before their "=".
  is_airy = atoms.find_where(atom => atom.kind is :equals) is some(at)
    and at > 0
    and atoms[at - 1].is_blank()
  is_guess = setting.habit == :comma and not setting.has_free_text() and not is_airy
  var hides_mark = false
  for separator in [Separator.comma, :semicolon, :newline] {
    parts = divide(atoms, separator).parts
    if not parts[1..].any(part => find_binder(atoms, part, setting, binder) is not none) {
      continue
    }

    if is_within_values(atoms, separator, parts, setting, binder) {
      hides_mark =
        hides_mark or parts.any(part => marks.omission(source, part.of(atoms)) is not none)
      continue
    }

    return Division { separator, parts, is_guess: is_guess and separator is not :comma, hides_mark }
  }

  parts = cut_before_keys(atoms, setting, binder, _ => true)
  is_regular = parts.all(part => has_one_word(atoms, part, setting, binder))
  if parts.size > 1 and (is_regular or setting.has_free_text()) {
    return Division { separator: :space, parts, is_guess, hides_mark }
  }

  last = trimmed(atoms, 0, atoms.size).of(atoms).last()
  divide(atoms, if last?.kind == :semicolon { :semicolon } else { :comma })
}

// Among bare pairs, a key with a space in it is likelier to start with the end of a value, as
// "us id" does in "regions=eu,us id=7". So such keys alone don't make a separator.
fn is_within_values(
  atoms: [Atom],
  separator: Separator,
  parts: [Range],
  setting: Setting,
  binder: Binder,
) -> Bool {
  if not setting.is_bare() or binder is not :equals or separator is :newline { return false }

  // A connection string has such keys, as in "Server=db;User ID=sa".
  if separator is :semicolon and parts[0].of(atoms).count(atom => atom.kind is :equals) < 2 {
    return false
  }

  parts[1..].all(part => {
    at = find_binder(atoms, part, setting, binder) else return true
    trimmed(atoms, part.start, at).of(atoms).any(atom => atom.is_blank())
  })
}

// Cuts at each space that a one-word key follows, if starts_entry accepts the atom of its binder.
pub fn cut_before_keys(
  atoms: [Atom],
  setting: Setting,
  binder: Binder,
  starts_entry: fn(Size) -> Bool,
) -> List<Range> {
  var parts = List<Range>(), has_key = false
  for run in runs(atoms) {
    found = find_short_key(atoms, run, setting, binder)
    is_key = found is some(at) and starts_entry(at)

    // In "{Tags:[a b] Ag", the last word is the start of a key.
    is_fragment = setting.is_cut
      and run.end == atoms.size
      and has_key
      and atoms[run.start].kind is :word
      and atoms[parts[parts.size - 1].end - 1].is_group()

    if parts.is_empty() or (is_key and has_key) or is_fragment {
      parts.push(run)
    } else {
      parts[parts.size - 1].end = run.end
    }

    has_key = has_key or found is not none
  }

  parts
}

// This tells "a=1 b=2" from "sql=select a where b=2".
fn has_one_word(atoms: [Atom], part: Range, setting: Setting, binder: Binder) -> Bool {
  at = find_binder(atoms, part, setting, binder) else return false
  value = trimmed(atoms, at + 1, part.end).of(atoms)
  if setting.is_cut and part.end + 1 >= atoms.size { return true }
  if value.is_empty() { return binder is :equals }
  is_delimited(value) or not value.any(atom => atom.is_blank() or atom.kind is :comma)
}

pub fn divide_keyless(source: Source, atoms: [Atom], setting: Setting) -> Division {
  // One atom leaves no choice of separator.
  if atoms.size <= 1 { return divide(atoms, :comma) }
  has_comma = atoms.any(atom => atom.kind is :comma)
  if has_comma and not go.is_keyless_struct(atoms, setting) { return divide(atoms, :comma) }
  words = divide_words(source, atoms)
  if words.parts.size > 1 and are_alike(source, atoms, words.parts) { return words }

  // A name, or commas further out, suggest one unquoted sentence, as in Error(no disk; giving up).
  for separator in [Separator.semicolon, :newline] {
    division = divide(atoms, separator)
    if division.parts.size < 2 { continue }
    if division.parts.all(part => is_self_contained(part.of(atoms))) { return division }
    if not setting.is_named() and setting.habit != :comma {
      return Division { ..division, is_guess: true }
    }
  }

  // [New York] is two strings in Go and one in Java, so the groups around it have to decide.
  may_be_words = words.parts.size > 1 and not setting.is_named() and not setting.has_free_text()
  if may_be_words
      and (setting.habit == :space
        or (setting.habit is none and not is_one_value(atoms, words.parts))) {
    return Division { ..words, is_guess: true }
  }

  divide(atoms, :comma)
}

// Cuts at whitespace, but not inside a final mark such as "... 5 more".
fn divide_words(source: Source, atoms: [Atom]) -> Division {
  end = trimmed(atoms, 0, atoms.size).end
  start = marks.trailing_omission(source, atoms[..end]) else return divide(atoms, :space)
  var parts = runs(atoms[..start + 1])
  parts[parts.size - 1].end = end
  Division { separator: :space, parts }
}

// Whether the parts are all constants, all strings or all one kind of group, as in [1 2 3].
fn are_alike(source: Source, atoms: [Atom], parts: [Range]) -> Bool {
  values = parts.map(part => part.of(atoms)).filter(value => marks.omission(source, value) is none)
  [first, ..] = values else return false
  values.all(value => {
    is_alike = value[0].kind == first[0].kind or (value[0].is_string() and first[0].is_string())
    value.size == 1 and is_self_contained(value) and is_alike
  })
}

fn is_self_contained(value: [Atom]) -> Bool { is_constant(value) or is_delimited(value) }

pub fn is_constant(value: [Atom]) -> Bool {
  value is [only] and scalars.constant_kind(only.text) is not none
}

// Recognizes "Point { x: 1 }", and Node's "<ref *1> Point { x: 1 }".
fn is_one_value(atoms: [Atom], words: [Range]) -> Bool {
  ends_in_group = atoms[words[words.size - 1].start].is_group()
  ends_in_group and (words.size == 2 or atoms[words[0].start].bracket() == :angle)
}
