// Finds the strings whose text a search goes on to read.

part of dumps

// What may stand between the part of a wrapped string and a line break.
const part_joiners = ascii_set(" \t\r+")

// A string, whose parts are among the tokens first..end.
data Quoted { first: Size, end: Size, is_incomplete: Bool, is_guess: Bool }

// The string that starts at one of this node's own tokens. An unquoted value may hold one too, as
// it does in n=1 body "Order(id=7)". There, it may be just one part of a wrapped string,
// unless joins_parts asks for all of them.
fn Node.string_at(self, token: Size, joins_parts: Bool) -> Quoted? {
  if @dump.tokens[token].kind is not :string | :cut_string { return none }
  string = Quoted {
    first: token,
    end: token + 1,
    is_incomplete: @is_incomplete(),
    is_guess: @guess() is not none,
  }

  if @kind() is :string {
    return if token == @slot().body { Quoted { ..string, end: @slot().body_end } } else { none }
  }

  before = @dump.plain(@slot().first, token).trim_end_chars(part_joiners)
  after = @dump.plain(token + 1, @slot().end).trim_start_chars(part_joiners)
  Quoted {
    ..string,
    end: if joins_parts { @dump.tree.wrapped_ends.get(token) else string.end } else { string.end },
    is_guess: string.is_guess or before.ends_with("\n") or after.starts_with("\n"),
  }
}

// A string that's never closed takes in the rest of its event, which may be no part of it.
fn Dump.text_before_cut(self, string: Quoted) -> Text {
  last = string.end - 1
  if @tokens[last].kind is not :cut_string { return @unquoted(string.first, string.end) }
  @unquoted(string.first, last)
    + scalars.unquote(first_line(@plain(last, string.end)), is_closed: false)
}
