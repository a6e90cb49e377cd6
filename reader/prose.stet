// Picks out the values that stand among other words, as they do in a log line.
import ./atoms { Atom, Range, Source, trimmed }
import ./marks
import ./names { Head }

// A collection if it has a head, and otherwise a string or a stretch of other text.
pub data Segment { range: Range, head: Head? = none }

// Whether an unquoted value has structure in it. An aside, as in "call me (maybe)", is just more
// text, unless it's the asides that are being read.
pub fn has_structure(source: Source, atoms: [Atom]) -> Bool {
  has_words = atoms.any(atom => atom.kind is :word)
  for at, atom in atoms {
    head = names.head_of(source, atoms, at) else continue
    bracket = source.atom_at(head.group).bracket()
    is_type =
      bracket != :angle and head.name is some(name) and name.bytes.any(byte => byte is 'A'..='Z')
    is_aside = has_words and not is_type and bracket != :curly and names.is_plain(source, atom)
    if source.reads_asides or not is_aside { return true }
  }

  false
}

// This works backward, since a group is easier to find than the name that comes before it.
pub fn segments(source: Source, atoms: [Atom]) -> List<Segment> {
  var found = List<Segment>(), text_end = atoms.size, end = atoms.size
  while end > 0 {
    head = names.head_of(source, atoms[..text_end], end - 1)
    if head is none and not atoms[end - 1].is_string() {
      end -= 1
      continue
    }

    start = head?.start else end - 1

    // A mark after a string says that the string was shortened.
    if head is none {
      end += marks.leading_omission(source, atoms[end..text_end]) else 0
    }

    add_text(edit found, atoms, end, text_end)
    found.push(Segment { range: Range { start, end }, head })
    end = start
    text_end = start
  }

  add_text(edit found, atoms, 0, text_end)
  found.reverse()
  found
}

// A lone comma or semicolon between two values is a separator, and needs no node.
fn add_text(edit found: List<Segment>, atoms: [Atom], start: Size, end: Size) {
  range = trimmed(atoms, start, end)
  is_separator = range.of(atoms) is [only] and only.kind is :comma | :semicolon
  if not range.is_empty() and not is_separator { found.push(Segment { range }) }
}
