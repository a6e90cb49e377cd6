// Recognizes the marks that printers leave for omitted items and circular references.
import unicode
import ./atoms { Atom, Source, cut_at, trimmed }
import ./characters { digits }
import ./names
import ./tokens { is_alphanumeric, quotes }

// No printer's mark is nearly this long, and stopping here keeps the search for one linear.
pub const longest_mark = 80

const punctuation = ascii_set(" .+-*()[]<>")
const django_mark = "'...(remaining elements truncated)...'"

const circular_phrases: List<Text> = [
  "[Circular]", "[Circular *", "[Circular ~", "[Circular Ref", "<circular>", "<circular ",
  "<Circular>", "<Circular ", "<cycle>", "<cycle ", "<recursive>", "<recursive ",
  "(this Collection)", "(this Map)", "(circular ref",
]

// The part that a word can play in a mark such as "... 97 more items".
type Word = omitted | more | unit | filler

table word_role(lower: Str) -> Word? {
  "truncated" or "omitted" or "elided" or "snip" or "snipped" => :omitted
  "more" or "remaining" or "others" => :more
  "items" or "item" or "elements" or "element" or "entries" => :unit
  "chars" or "characters" or "character" or "bytes" or "byte" => :filler
  "and" or "lines" or "fields" or "keys" or "properties" => :filler
  "rows" or "values" or "output" or "message" or "other" => :filler
  else                              => none
}

// A mark without an ellipsis or a word such as "truncated" might be an ordinary value.
pub data Omission { is_guess: Bool }

// What a mark is made of.
data Wording { roles: List<Word> = [], numbers: Size = 0 }

// Whether these atoms are a mark for something left out, and nothing else.
pub fn omission(source: Source, atoms: [Atom]) -> Omission? {
  text = source.text_of(atoms)
  if text is ".." or text == django_mark { return Omission { is_guess: false } }

  // Node prints these for an object that's too deep.
  if text is "[Object]" | "[Array]" { return Omission { is_guess: true } }
  if text.size > longest_mark or is_surely_value(atoms) { return none }
  wording = try wording_of(source, atoms)
  if wording.numbers > 1 or has_collection(atoms) or starts_with_item(atoms) { return none }
  if source.has_comma(atoms) { return none }

  // allow(may-not-terminate): It only comes back here with a group inside this one, which is no
  // longer than longest_mark.
  if atoms is [only] and wraps_record(source, only) { return none }
  roles = wording.roles
  has_number = wording.numbers == 1
  if atoms.any(atom => has_dots(atom)) {
    // In [1 2 ... 9], the 9 is an item.
    is_item = has_number and roles.is_empty() and not text.has('+')
    return if is_item { none } else { Omission { is_guess: false } }
  }

  is_bracketed = atoms is [only] and only.is_group()
  if roles.has(:omitted) and (is_bracketed or has_number) { return Omission { is_guess: false } }

  // Python's unittest shortens a text as in [1, 2[45 chars]9].
  if is_bracketed and has_number and text.ends_with(" chars]") {
    return Omission { is_guess: false }
  }

  // The 3 counts what's missing in <3 items>, but it's an id in <Item 3>.
  counts_units = is_bracketed and roles.has(:unit) and not text[text.size - 2].is_digit()
  is_count = has_number and (roles.has(:more) or counts_units)
  if is_count { Omission { is_guess: true } } else { none }
}

// A quick look, which spares most values the reading of their words. No mark ends in a string, or
// is just letters and digits.
fn is_surely_value(atoms: [Atom]) -> Bool {
  last = atoms.last() else return true
  last.is_string() or (atoms.size == 1 and last.text.bytes.all(is_alphanumeric))
}

// This is none if the text has a word or a symbol that no mark has.
fn wording_of(source: Source, atoms: [Atom]) -> Wording? {
  text = source.text.bytes[..source.offset((try atoms.last()).end)]
  var wording = Wording {}, at = source.offset(atoms[0].first)
  while at < text.size {
    if punctuation.has(text[at]) {
      at += 1
    } else if text[at..].starts_with("…") or text[at..].starts_with("⋯") {
      at += "…".size
    } else if text[at].is_digit() {
      wording.numbers += 1
      at = count_end(text, at)
    } else if is_hidden_count(source.text, at) {
      wording.roles.push(:more)
      at += "hidden".size
    } else {
      size = text[at..].find_where(byte => not is_alphanumeric(byte)) else text.size - at
      wording.roles.push(try word_role(text[at..at + size].lower_ascii().utf8_lossy()))
      at += size
    }
  }

  wording
}

// Whether the word that starts here is that of <5 hidden>. Elsewhere, "5 hidden" may well be a
// value.
fn is_hidden_count(text: [u8], word: Size) -> Bool {
  end = word + "hidden".size
  if text.get(end) != '>' or not text[word..end].equals_no_case_ascii("hidden") { return false }
  count = text[..word].strip_suffix(" ") else return false
  count.find_last_where(byte => not byte.is_digit() and byte != ',') is some(bracket)
    and count[bracket] == '<'
    and bracket + 1 < count.size
}

// […] and items(3) are collections, though they're spelled with a mark's words.
fn has_collection(atoms: [Atom]) -> Bool {
  for at, atom in atoms {
    if not atom.is_group() { continue }
    is_named = at > 0 and atoms[at - 1].kind is :word
    has_words = atom.text.bytes.any(byte => byte.is_letter())
    is_collection = match atom.bracket() {
      some(:angle) => not has_words and not has_dots(atom)
      some(:round) => not has_words
      else => not has_words or has_dots(atom)
    }

    if is_named or is_collection { return true }
  }

  false
}

// <Item(3)> is a record too, but <truncated(3 items)> is a mark.
fn wraps_record(source: Source, atom: Atom) -> Bool {
  name = names.wrapped_head(source, atom)?.name else return false
  word_role(name.lower_ascii()) is not some(:omitted | :more)
}

// The 2 is a count in "2 more items", but an item in "2... (truncated)".
fn starts_with_item(atoms: [Atom]) -> Bool {
  [first, ..] = atoms else return false
  has_noun = atoms is [_, space, noun, ..] and space.is_blank() and noun.kind is :word
  first.text[0].is_digit() and not has_noun
}

fn has_dots(atom: Atom) -> Bool {
  atom.text.contains("...") or atom.text.contains("…") or atom.text.contains("⋯")
}

// Where the longest mark at the end of these atoms starts, as in "'abc'... 5 more characters".
pub fn trailing_omission(source: Source, atoms: [Atom]) -> Size? {
  var found: Size? = none
  for at in reverse 0..atoms.size {
    if source.text_of(atoms[at..]).size > longest_mark or atoms[at].is_string() { break }
    if not atoms[at].is_blank() and omission(source, atoms[at..]) is not none { found = at }
  }

  found
}

// The text without the mark at its end, if it has one, even inside a group that's left open.
pub fn without_last_mark(text: Str) -> Str {
  // An open quote would hide the mark, and one byte more shows where the longest starts.
  near = text.last_bytes(longest_mark + 1)
  start = near.bytes.find_last_where(byte => quotes.has(byte)).map(quote => quote + 1) else 0
  source = Source.with_dividers(near[start..], Set())
  var level = source.atoms(0, source.tokens.size)
  loop {
    if trailing_omission(source, level) is some(at) {
      return text[..text.size - source.text_of(level[at..]).size]
    }

    last = level.last() else return text
    if not last.is_cut { return text }
    level = source.inside(last)
  }
}

// Where the longest mark at the start of these atoms ends. Only spaces may come before it.
pub fn leading_omission(source: Source, atoms: [Atom]) -> Size? {
  start = if atoms.first()?.kind == :space { 1 } else { 0 }
  var found: Size? = none
  for end in start + 1..=atoms.size {
    mark = atoms[start..end]
    if source.text_of(mark).size > longest_mark { break }
    if not atoms[end - 1].is_blank() and omission(source, mark) is not none { found = end }
  }

  found
}

// Whether a value is one string. A mark may follow it, as in "'abc'... 5 more characters".
pub fn is_string(source: Source, atoms: [Atom]) -> Bool {
  if atoms.first()?.is_string() != true { return false }
  rest = trimmed(atoms, 1, atoms.size).of(atoms)
  rest.is_empty() or omission(source, rest) is not none
}

// Finds a mark anywhere in a value, even in a group that's only text, as in "see [1, 2, 5 more]".
pub fn omission_within(source: Source, atoms: [Atom]) -> Omission? {
  if omission_among(source, atoms) is some(mark) { return mark }
  for token in (try atoms.first()).first..atoms[atoms.size - 1].end {
    if source.groups[token] is none { continue }
    inside = source.inside(source.atom_at(token))
    for part in cut_at(inside, atom => atom.kind is :comma) {
      if omission_among(source, part.of(inside)) is some(mark) { return mark }
    }
  }

  none
}

// Finds a mark on one level, as in pytest's "Foo(a=12...z=3)".
fn omission_among(source: Source, atoms: [Atom]) -> Omission? {
  for at, atom in atoms {
    if atom.kind is not :ellipsis | :open(_) | :string { continue }
    if omission(source, atoms[at..at + 1]) is some(mark) and not mark.is_guess { return mark }
  }

  omission(source, atoms[try trailing_omission(source, atoms)..])
}

// Recognizes [User] and [User: null prototype], which is all that Node prints of an object that's
// too deep.
pub fn is_class_name(source: Source, first: Size, end: Size) -> Bool {
  source.tokens[first..end] is [opening, word, ..]
    and opening.kind is :open(:square)
    and word.kind is :word
    and source.text[word.end..source.offset(end)] is "]" | ": null prototype]"
    and source.text.bytes.decode_char(word.start) is some((initial, _))
    and unicode.is_upper(initial)
}

// The number in a mark, such as the 97 in "... 97 more items".
pub fn omitted_count(mark: Str) -> Int? {
  start = try mark.bytes.find_in(digits)
  mark[start..count_end(mark, start)].replace(",", "").to_int()
}

// Where the number that starts here ends. It may have commas between its thousands.
pub fn count_end(text: [u8], start: Size) -> Size {
  var end = text.skip(start, digits)
  if end - start > 3 { return end }
  while text.get(end) == ',' and text.skip(end + 1, digits) == end + 4 { end += 4 }
  end
}

pub fn is_circular(source: Source, atoms: [Atom]) -> Bool {
  text = source.text_of(atoms)
  if atoms is [only] and only.is_group() {
    // Only Python's mark has a field, as in <Recursion on list with id=7>.
    is_phrase = circular_phrases.any(it => text.starts_with(it)) and source.is_phrase(only)
    return not only.is_cut and (is_phrase or text.starts_with("<Recursion on "))
  }

  // Perl names the object, as in $VAR1->{'owner'}, and Lisp numbers it, as in #1#.
  if text.starts_with("$VAR") {
    end = text.bytes.skip(4, digits)
    return end > 4 and (end == text.size or text[end..].starts_with("->"))
  }

  is_label = text.size > 2 and text[0] == '#' and text[text.bytes.skip(1, digits)..] == "#"

  // PHP puts the type first, as in "Array *RECURSION*".
  is_label
    or (text.ends_with("*RECURSION*") and atoms.all(atom => atom.kind is :word or atom.is_blank()))
}
