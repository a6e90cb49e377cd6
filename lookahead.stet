// Looks a little past a limit, as far as the horizon, to tell whether a value or a string goes on.
// A search takes no match from there.

part of dumps

// Looking at all of the rest would take the memory that a limit is meant to save.
const look_ahead = 1024

// What spells whitespace, in a string or outside one.
const blank_characters = ascii_set(" \t\r\n\\trn")

// What may stand between two parts of a wrapped string.
const part_gaps = ascii_set(" \t\r\n+")

// A match, and where in the event its value is if a limit may have cut that unnoticed.
data Candidate { found: Match, value_to_confirm: Span? = none }

fn Dump.horizon(self) -> Size {
  @input.plain.first_bytes(
    @input.plain.bytes.skip(@input.read_size, blank_characters) + look_ahead
  ).size
}

// A match only stays sure if its value has the same bounds in a reading that goes to the horizon.
// What seems to have ended may go on, as in a=7, Main Street, or be split off by another separator.
fn Dump.confirm(self, candidates: [Candidate]) -> List<Match> {
  needs_look = candidates.any(candidate => candidate.value_to_confirm is not none)
  values = if needs_look { @values_up_to_horizon() } else { Set<Span>() }
  candidates.map(candidate => {
    is_cut = candidate.value_to_confirm is some(value) and not values.has(value)
    Match { ..candidate.found, is_sure: candidate.found.is_sure and not is_cut }
  })
}

// Where the values with keys are, in the tree and the fields.
fn Dump.values_up_to_horizon(self) -> Set<Span> {
  longer = parse(@input.plain[..@horizon()])
  var values = Set.of(longer.keyed_values(shift: 0))
  if longer.fields_span() is some(span) {
    values.extend(longer.read_alone(span).keyed_values(shift: span.start))
  }

  values
}

// A value is left out if the text after it ends before showing a key, since that may be more of it.
fn Dump.keyed_values(self, shift: Size) -> List<Span> {
  var values = List<Span>()
  for node in @root().walk() {
    for at, child in node.children() {
      may_go_on = node.at(at + 1) is some(next) and next.key() is none and next.kind() is :raw
      if child.key() is not none and not may_go_on { values.push(child.span(shift)) }
    }
  }

  values
}

// The stretch up to the horizon in which a string may go on past the limit, with its own text or
// with the parts that follow it. Whatever was read last may start such a part, as the b of b'x'
// does.
fn Dump.around_limit(self) -> Span? {
  if not @is_over_limit() { return none }
  var start = max(@tokens.size - 2, 0)
  while start > 0
      and (@tokens[start - 1].kind is :string
        or @plain(start - 1, start).trim_chars(part_gaps).is_empty()) {
    start -= 1
  }

  Span { start: @offset(start), end: @horizon() }
}

// The tree of a string, of which this text was read. One that may go on past the limit gets a limit
// at the same place, so that its search looks ahead in the same way.
fn Dump.parse_string(self, string: Quoted, text: Str, around_limit: Span?) -> Dump {
  span = around_limit else return parse(text)
  if @offset(string.end) <= span.start { return parse(text) }
  longer = @text_up_to(string, horizon: span.end)
  parse(longer, limit: colors.without_codes(longer).common_prefix(colors.without_codes(text)).size)
}

// A string's text, with what lies beyond the limit.
fn Dump.text_up_to(self, string: Quoted, horizon: Size) -> Text {
  plain = @input.plain[..]
  last = @tokens[..string.end].find_last_where(token => token.kind is :string | :cut_string)
    else panic("a string has a part")

  var text = @unquoted(string.first, last), start = @offset(last)
  while start < horizon {
    part = token_within(plain, start, horizon)
    if part.kind is not :string | :cut_string { break }
    text.add(scalars.unquote(plain[part.start..part.end], part.kind is :string))
    start = plain.bytes.skip(part.end, part_gaps)

    // One part is enough, or each string in a long list would take in all of the others.
    is_enough = part.start > @offset(last) and part.end < @input.read_size
    if is_enough or not plain[part.end..start].has('\n') { break }
  }

  text
}
