// Shows one level of nesting at a time, with each inner group folded into a single atom.
import ./brackets { Group, find_groups }
import ./columns
import ./counts
import ./go
import ./tokens { Bracket, Token, TokenKind, covers, tokenize }

pub data Source {
  // The part of a text that's read, and the rest of it, which is beyond a limit.
  text: Str,
  rest: Str,
  tokens: List<Token>,
  groups: List<Group?>,
  // The tokens of the commas that are inside a mark's count, as in "... 1,000 more".
  count_commas: Set<Size> = Set(),
  // What tokenize was given, for the claims to refer to.
  dividers: Set<Size>,
  // Whether to read all of the text as the words of a log line are, so that each aside is a
  // collection. There are then no bare pairs, and no field's value for a | to be part of.
  reads_asides: Bool,
}

// A token, a whole group, a count with commas or a wrapped string, which covers the tokens
// first..end. A group has the kind of its opening bracket, and a closing bracket only shows up here
// if it's a stray one.
pub data Atom { kind: TokenKind, text: Str, first: Size, end: Size, is_cut: Bool }

// A divider is a | or a : that ends a word only because of where it stands. Finding those takes the
// brackets, so a text that has any is cut into tokens twice.
pub fn Source.new(text: Str, limit: Size? = none, reads_asides: Bool = false) -> Source {
  require (limit else 0) <= text.size
  claim covers(result.tokens, limit else text.size)
  claim result.text == text[..limit else text.size] and result.rest == text[limit else text.size..]
  claim result.tokens == tokenize(text, result.dividers, limit)
  claim result.groups == find_groups(result.text, result.tokens)

  undivided = Source.with_dividers(text, Set(), limit, reads_asides)
  found = Set.of(columns.find_ends(undivided) + go.colons_before_ports(undivided))
  if found.is_empty() { undivided } else { Source.with_dividers(text, found, limit, reads_asides) }
}

// This cuts the text into tokens once, and looks for no other dividers.
pub fn Source.with_dividers(
  text: Str,
  take dividers: Set<Size>,
  limit: Size? = none,
  reads_asides: Bool = false,
) -> Source {
  require (limit else 0) <= text.size
  claim result.text == text[..limit else text.size] and result.rest == text[limit else text.size..]
  claim result.tokens == tokenize(text, result.dividers, limit)
  claim result.groups == find_groups(result.text, result.tokens)

  size = limit else text.size
  all = tokenize(text, dividers, limit)
  var source = Source {
    text: text[..size],
    rest: text[size..],
    groups: find_groups(text[..size], all),
    tokens: all,
    dividers,
    reads_asides,
  }

  counts.join_thousands(edit source)
  source
}

// The byte offset where a token starts. The index after the last token gives the end of the text.
pub fn Source.offset(self, index: Size) -> Size {
  if index == @tokens.size { @text.size } else { @tokens[index].start }
}

pub fn Source.text_of(self, atoms: [Atom]) -> Str {
  from self

  [first, ..] = atoms else return ""
  @text[@offset(first.first)..@offset(atoms[atoms.size - 1].end)]
}

pub fn Source.atom_at(self, first: Size) -> Atom {
  group = @groups[first]
  end = group?.end else first + 1
  kind = @tokens[first].kind
  is_comparison = group is none and kind is :open(:angle) | :close(:angle)
  Atom {
    kind: if is_comparison { :word } else { kind },
    text: @text[@offset(first)..@offset(end)],
    first,
    end,
    is_cut: kind is :cut_string or group?.is_closed == false,
  }
}

pub fn Source.atoms(self, start: Size, limit: Size) -> List<Atom> {
  var atoms = List<Atom>(), first = start
  while first < limit {
    atom = @atom_at(first)
    first = atom.end
    atoms.push(atom)
  }

  if @count_commas.is_empty() { atoms } else { @with_counts_joined(atoms) }
}

fn Source.with_counts_joined(self, atoms: [Atom]) -> List<Atom> {
  from self, atoms

  var joined = List<Atom>()
  for atom in atoms {
    is_in_count =
      @count_commas.has(atom.first) or (atom.first > 0 and @count_commas.has(atom.first - 1))
    if is_in_count and joined.pop() is some(last) {
      joined.push(Atom {
        ..last,
        text: @text[@offset(last.first)..@offset(atom.end)],
        end: atom.end,
      })
    } else {
      joined.push(atom)
    }
  }

  joined
}

// Whether a count's comma follows this token, so that its atom goes on past it.
pub fn Source.starts_count(self, token: Size) -> Bool { @count_commas.has(token + 1) }

// The atoms between a group's brackets.
pub fn Source.inside(self, group: Atom) -> List<Atom> {
  from self

  @atoms(group.first + 1, group.inside_end())
}

// Whether a space or a line break follows a group's opening bracket.
pub fn Source.is_padded(self, group: Atom) -> Bool {
  next = @tokens.get(group.first + 1) else return false
  next.kind is :newline or (next.kind is :space and @text[next.start..next.end].has(' '))
}

// Whether a group holds only words, spaces and colons, and so has no entries.
pub fn Source.is_phrase(self, group: Atom) -> Bool {
  @tokens[group.first + 1..group.inside_end()].all(token => token.kind is :word | :colon | :space)
}

// Whether these atoms have a comma at any depth, apart from those in a mark's count.
pub fn Source.has_comma(self, atoms: [Atom]) -> Bool {
  [first, ..] = atoms else return false
  for at in first.first..atoms[atoms.size - 1].end {
    if @tokens[at].kind is :comma and not @count_commas.has(at) { return true }
  }

  false
}

pub fn Atom.bracket(self) -> Bracket? {
  if @kind is :open(bracket) { bracket } else { none }
}

// The token of a group's closing bracket, or its end if it has none.
pub fn Atom.inside_end(self) -> Size {
  if @is_cut { @end } else { @end - 1 }
}

pub fn Atom.is_group(self) -> Bool { @kind is :open(_) }

pub fn Atom.is_blank(self) -> Bool { @kind is :space | :newline }

// A count with commas is the only word that has several tokens.
pub fn Atom.is_count(self) -> Bool { @kind is :word and @end > @first + 1 }

pub fn Atom.is_string(self) -> Bool { @kind is :string | :cut_string }

// The atoms start..end of some level.
pub data Range { start: Size, end: Size }

pub fn Range.is_empty(self) -> Bool { @start == @end }

pub fn Range.shifted(self, by: Size) -> Range { Range { start: @start + by, end: @end + by } }

pub fn Range.of(self, atoms: [Atom]) -> [Atom] { atoms[@start..@end] }

// The range start..end, without the whitespace at its edges.
pub fn trimmed(atoms: [Atom], start: Size, end: Size) -> Range {
  var range = Range { start, end }
  while range.start < range.end and atoms[range.end - 1].is_blank() { range.end -= 1 }
  while range.start < range.end and atoms[range.start].is_blank() { range.start += 1 }
  range
}

// Cuts a level at each separator, and trims the parts. A separator may follow the last part.
pub fn cut_at(atoms: [Atom], is_separator: fn(Atom) -> Bool) -> List<Range> {
  var parts = List<Range>(), start: Size = 0
  for at, atom in atoms {
    if not is_separator(atom) { continue }
    part = trimmed(atoms, start, at)

    // Whitespace can repeat without leaving an empty value, unlike a comma.
    if not (part.is_empty() and atom.is_blank()) { parts.push(part) }
    start = at + 1
  }

  last = trimmed(atoms, start, atoms.size)
  if not last.is_empty() { parts.push(last) }
  parts
}

// The stretches of a level that have no whitespace.
pub fn runs(atoms: [Atom]) -> List<Range> { cut_at(atoms, atom => atom.is_blank()) }

// Whether quotes or brackets show where a value ends. The aside in "Pat (Jr.)" doesn't.
pub fn is_delimited(value: [Atom]) -> Bool {
  last = value.last() else return false
  if last.is_string() { return value.size == 1 }
  last.is_group() and (value.size <= 2 or last.bracket() == :curly)
}
