// Finds the strings whose text a search goes on to read.

part of dumps

// What may stand between the part of a wrapped string and a line break.
const part_joiners = ascii_set(" \t\r+")
const part_gaps = ascii_set(" \t\r\n+")

// A string, whose parts are among the tokens first..end.
data Quoted { first: Size, end: Size, is_incomplete: Bool, is_guess: Bool }

// The string that starts at one of this node's own tokens. An unquoted value may hold one too, as
// it does in n=1 body "Order(id=7)". There, it may be just one part of a wrapped string,
// unless joins_parts asks for all of them.
fn Node.string_at(self, token: Size, joins_parts: Bool) -> Quoted? {
  if @dump.tokens[token].kind is not :string | :cut_string { return none }
  string = Quoted {
    first: token,
    end: token + 1,
    is_incomplete: @is_incomplete(),
    is_guess: @guess() is not none,
  }

  if @kind() is :string {
    return if token == @slot().body { Quoted { ..string, end: @slot().body_end } } else { none }
  }

  before = @dump.plain(@slot().first, token).trim_end_chars(part_joiners)
  after = @dump.plain(token + 1, @slot().end).trim_start_chars(part_joiners)
  Quoted {
    ..string,
    end: if joins_parts { @dump.tree.wrapped_ends.get(token) else string.end } else { string.end },
    is_guess: string.is_guess or before.ends_with("\n") or after.starts_with("\n"),
  }
}

// A string that's never closed takes in the rest of its event, which may be no part of it.
fn Dump.text_before_cut(self, string: Quoted) -> Text {
  last = string.end - 1
  if @tokens[last].kind is not :cut_string { return @unquoted(string.first, string.end) }
  @unquoted(string.first, last)
    + scalars.unquote(first_line(@plain(last, string.end)), is_closed: false)
}

// The stretch around a limit in which a string may go on past it, with its own text or with the
// parts that follow it. Whatever was read last may start such a part, as the b of b'x' does.
fn Dump.around_limit(self) -> Span? {
  if not @is_over_limit() { return none }
  var start = max(@tokens.size - 2, 0)
  while start > 0
      and (@tokens[start - 1].kind is :string
        or @plain(start - 1, start).trim_chars(part_gaps).is_empty()) {
    start -= 1
  }

  Span { start: @offset(start), end: limits.horizon(@input.plain, @input.read_size) }
}

// The tree of a string that may go on past the limit, of which this text was read. It has a limit
// at the same place, so that it takes the same care there.
fn Dump.parse_with_rest(self, string: Quoted, text: Str, horizon: Size) -> Dump {
  longer = @text_with_rest(string, horizon)
  parse(longer, limit: colors.without_codes(longer).common_prefix(colors.without_codes(text)).size)
}

fn Dump.text_with_rest(self, string: Quoted, horizon: Size) -> Text {
  plain = @input.plain[..]
  last = @tokens[..string.end].find_last_where(token => token.kind is :string | :cut_string)
    else panic("a string has a part")

  var text = @unquoted(string.first, last), start = @offset(last)
  while start < horizon {
    part = token_within(plain, start, horizon)
    if part.kind is not :string | :cut_string { break }
    text.add(scalars.unquote(plain[part.start..part.end], part.kind is :string))
    start = plain.bytes.skip(part.end, part_gaps)

    // One part is enough, or each string in a long list would take in all of the others.
    is_enough = part.start > @offset(last) and part.end < @input.read_size
    if is_enough or not plain[part.end..start].has('\n') { break }
  }

  text
}
