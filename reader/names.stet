// Decides whether a group is a collection, and how much of what precedes it is its name.
import ./atoms { Atom, Range, Source }
import ./marks
import ./scalars
import ./starts

// No type's name has more parts than this, and stopping here keeps the search for one linear.
const most_name_atoms = 32
const most_plain_tokens = 200

const sigils = ascii_set("&#%@")
const size_characters = ascii_set("0123456789()[]")

// Node describes a function in brackets, which isn't a list.
const descriptions: List<Text> = ["Function", "AsyncFunction", "Getter", "Setter", "Getter/Setter"]

pub data Head {
  // The atom where the collection starts.
  start: Size,
  name: Text?,
  // The first token of the group that holds the entries, which in <User(id=7)> is the inner one.
  group: Size,
  // The entries are the tokens body..body_end, after both the name and the opening bracket.
  body: Size,
  body_end: Size,
}

// This is none if the atom isn't a collection's group.
pub fn head_of(source: Source, atoms: [Atom], at: Size) -> Head? {
  group = atoms[at]
  if not group.is_group() or is_sure_mark(source, atoms, at) { return none }

  // (null) is a scalar by itself, but not in Some(null).
  attached = attached_name(source, atoms, at)
  if attached is none and is_scalar(source, atoms[at..at + 1]) { return none }
  range = attached else detached_name(source, atoms, at) else Range { start: at, end: at }

  written = source.text_of(range.of(atoms))
  name = written.trim_start_chars(sigils)
  has_anchor = range.start >= 2
    and is_anchor(source, atoms[range.start - 2])
    and atoms[range.start - 1].is_blank()
  start = if has_anchor { range.start - 2 } else { range.start }
  head = Head {
    start,
    name: if name.is_empty() { none } else { name },
    group: group.first,
    body: group.first + 1,
    body_end: group.inside_end(),
  }

  // C# prints a list's type instead of its items, as in List`1[System.String].
  if name.has('`') and is_plain(source, group) { return none }
  if group.bracket() != :angle { return head }

  // PhantomData<u8> and Node's <2 empty items> are just text.
  if not written.starts_with("#") and is_plain(source, group) {
    starts_with_number = group.text[1] is '0'..='9' | '-'
    if head.name is not none or (starts_with_number and not source.has_comma(atoms[at..at + 1])) {
      return none
    }
  }

  if head.name is not none { return head }
  wrapped = wrapped_head(source, group) else return with_inner_name(source, group, head)
  Head { ..wrapped, start }
}

// The head of the collection in angle brackets that hold only its name and fields.
pub fn wrapped_head(source: Source, wrapper: Atom) -> Head? {
  if wrapper.bracket() != :angle { return none }

  // This spares <User 0x1f> and its like a second reading.
  if not wrapper.is_cut and source.tokens[wrapper.end - 2].kind is :word | :string { return none }
  atoms = source.inside(wrapper)
  at = try atoms.find_last_where(atom => not atom.is_blank())
  group = atoms[at]
  if at == 0 or atoms[at - 1].is_blank() or group.bracket() == :angle { return none }
  head = try head_of(source, atoms, at)
  if head.start > 0 or head.name is none or is_anchor(source, atoms[0]) { return none }

  // In <User(id=7>, the group that's left open has taken in the wrapper's closing bracket.
  if group.is_cut
      and source.inside(group).last_where(atom => not atom.is_blank()) is some(last)
      and source.tokens[last.first].kind is :close(:angle) {
    return Head { ..head, body_end: last.first }
  }

  head
}

// Node numbers an object that a circular reference leads to, as in "<ref *1> { … }".
fn is_anchor(source: Source, atom: Atom) -> Bool {
  atom.text.starts_with("<ref *") and is_plain(source, atom)
}

// In List(... 5 more), the mark is inside the brackets, and isn't the whole group.
fn is_sure_mark(source: Source, atoms: [Atom], at: Size) -> Bool {
  is_call = at > 0 and atoms[at - 1].kind is :word and atoms[at].text.starts_with("(...")
  if is_call { return false }
  not atoms[at].is_cut and marks.omission(source, atoms[at..at + 1])?.is_guess == false
}

fn is_scalar(source: Source, group: [Atom]) -> Bool {
  not group[0].is_cut
    and (is_description(source, group[0])
      or scalars.constant_kind(group[0].text) is not none
      or marks.is_circular(source, group)
      or marks.omission(source, group) is not none)
}

fn is_description(source: Source, group: Atom) -> Bool {
  if group.bracket() != :square { return false }
  first = source.tokens[group.first + 1]
  word = source.text[first.start..first.end]
  is_known = descriptions.any(it => it == word) or group.text.starts_with("[class ")
  is_known and source.is_phrase(group)
}

// Whether a group is short, closed and holds only words, like a type's arguments or an aside.
pub fn is_plain(source: Source, group: Atom) -> Bool {
  if group.is_cut or group.end - group.first > most_plain_tokens { return false }
  source.tokens[group.first..group.end].all(token => match token.kind {
    :word | :comma | :space | :open(_) | :close(_) => true
    else => false
  }) and source.groups[group.first..group.end].all(inner => inner?.is_closed != false)
}

// The name that ends right at this atom, such as Order, Box<T> or map[string]int.
fn attached_name(source: Source, atoms: [Atom], end: Size) -> Range? {
  var start = end
  while start > 0 and end - start < most_name_atoms and is_name_part(source, atoms, start - 1) {
    start -= 1
  }

  // Go's []int and (*T) start with a group, but the [main] in "[main]Order" is something else.
  while start < end
      and atoms[start].is_group()
      and not is_size(atoms[start])
      and not is_pointer(atoms[start]) {
    start += 1
  }

  name = atoms[start..end]
  has_word = name.any(atom => atom.kind is :word or is_pointer(atom))
  if has_word and not name[0].text[0].is_digit() { Range { start, end } } else { none }
}

fn is_name_part(source: Source, atoms: [Atom], at: Size) -> Bool {
  atom = atoms[at]
  match atom.kind {
    :word => true
    :open(:square | :angle) => is_plain(source, atom) and not is_sure_mark(source, atoms, at)
    :open(:round) => is_pointer(atom) and is_plain(source, atom)
    :open(:curly) => at > 0 and is_go_interface(atoms, at - 1)
    :space => is_go_interface(atoms, at)
    else => false
  }
}

// Whether this is the space in Go's "interface {}".
fn is_go_interface(atoms: [Atom], at: Size) -> Bool {
  at > 0
    and atoms[at - 1].text == "interface"
    and atoms[at].text == " "
    and atoms.get(at + 1)?.text == "\{}"
}

fn is_pointer(atom: Atom) -> Bool { atom.text.starts_with("(*") }

// Recognizes [], [3] and (2).
fn is_size(atom: Atom) -> Bool {
  atom.is_group()
    and atom.end - atom.first <= 3
    and atom.text.trim_chars(size_characters).is_empty()
}

// The name before a space, as in "Point { x: 1 }", but not in "call me (maybe)" or "got {a=1}".
fn detached_name(source: Source, atoms: [Atom], at: Size) -> Range? {
  if at < 2 or not atoms[at - 1].is_blank() { return none }
  end = at - 1

  // If PHP's count is cut, the object(Order) before it would otherwise pass for a whole record.
  if atoms[at].is_cut and php_object_start(source, atoms, at) is some(start) {
    return Range { start, end }
  }

  last = atoms[end - 1]
  has_size = last.bracket() == :round and is_size(last)
  if not has_fields(source, atoms[at]) and not (has_size and has_items(source, atoms[at])) {
    return none
  }

  if last.text == "[Object: null prototype]" { return Range { start: end - 1, end } }
  if has_size {
    if php_object_start(source, atoms, end - 1) is some(start) { return Range { start, end } }
    return Range { start: (try attached_name(source, atoms, end - 1)).start, end }
  }

  // PHP prints "Order Object".
  if last.text == "Object"
      and end >= 3
      and atoms[end - 2].kind is :space
      and atoms[at].bracket() == :round {
    return Range { start: (try attached_name(source, atoms, end - 2)).start, end }
  }

  range = try attached_name(source, atoms, end)
  name = source.text_of(range.of(atoms))
  is_json = atoms[at].text.starts_with("\{\"") or atoms[at].text.starts_with("\{'")
  if is_json or is_log_level(name) { return none }
  if name.bytes.any(byte => byte is 'A'..='Z') { range } else { none }
}

// A level names nothing, so ERROR {a=1} is a map. CRITICAL is missed, though it starts an event as
// the others do. README.md lists that gap.
fn is_log_level(name: Str) -> Bool {
  name != "CRITICAL" and starts.levels.any(level => level == name)
}

// PHP's var_dump prints "object(Order)#1 (2)". count is the atom that should be the (2).
fn php_object_start(source: Source, atoms: [Atom], count: Size) -> Size? {
  is_object = count >= 4
    and atoms[count - 4].text == "object"
    and is_plain(source, atoms[count - 3])
    and atoms[count - 2].text.starts_with("#")
  if is_object { count - 4 } else { none }
}

// Whether a group starts the way that a record's fields do.
fn has_fields(source: Source, group: Atom) -> Bool {
  start = source.tokens[group.first + 1..min(group.first + 3, group.end)].map(token => token.kind)
  group.bracket() == :curly
    or (group.bracket() != :angle and start is [:newline, ..] | [:word, :equals])
}

// Whether a group may be the list in Node's "Uint8Array(2) [ 0, 7 ]", and not a log's [tag].
fn has_items(source: Source, group: Atom) -> Bool {
  group.bracket() == :square and (source.is_padded(group) or group.text == "[]" or group.is_cut)
}

// In angle brackets the name comes first, as in <User 0x1f> or #<struct Point x=1>.
fn with_inner_name(source: Source, group: Atom, head: Head) -> Head {
  start = source.tokens[group.first + 1..min(group.first + 4, group.end)]
  [first, ..] = start else return head
  word = source.text[first.start..first.end]
  if first.kind is not :word or word[0] is '0'..='9' | '-' or start.get(1)?.kind == :equals {
    return head
  }

  // The +1 in <+1,000 more is only part of a word.
  if source.starts_count(group.first + 1) { return head }

  if word is "struct" | "data"
      and start is [_, space, name]
      and space.kind is :space
      and name.kind is :word
      and not source.starts_count(group.first + 3)
      and source.text.get(name.end) != '=' {
    return Head { ..head, name: source.text[name.start..name.end], body: group.first + 4 }
  }

  Head { ..head, name: word, body: group.first + 2 }
}
