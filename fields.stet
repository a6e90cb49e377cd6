// Finds the pairs that follow a log line's heading, as in "12:00:01 INFO saved user=ann id=7".

part of dumps

// The bytes start..end of a Dump's plain text.
data Span { start: Size, end: Size }

fn Span.has(self, offset: Size) -> Bool { @start <= offset < @end }

fn Dump.span(self) -> Span { Span { start: 0, end: @input.plain.size } }

// shift is where the node's Dump starts in the event.
fn Node.span(self, shift: Size) -> Span {
  Span { start: shift + @dump.offset(@slot().first), end: shift + @dump.offset(@slot().end) }
}

// The event's fields, read as their text is alone. The root is their map.
pub fn Event.fields(self) -> Dump? {
  dump = @parse()
  dump.read_alone(try dump.fields_span())
}

fn Dump.read_alone(self, span: Span) -> Dump {
  text = @source()[@input.given_start(span.start)..@input.given_end(span.end)]
  parse(text, limit: @input.read_size - span.start)
}

fn Dump.fields_span(self) -> Span? {
  first = try @find_outside(0, token => @starts_field(token))
  start = @offset(first)
  if @input.plain[..start].has('\n') { return none }
  last = @find_outside(first, token => @ends_fields(token))
    else return Span { start, end: @input.plain.size }

  Span { start, end: @offset(last) + without_line_break(first_line(@plain(last, last + 1))).size }
}

// A value may go on below a line break at the limit, as a wrapped string does.
fn Dump.ends_fields(self, token: Size) -> Bool {
  @tokens[token].kind is :newline and @tokens.get(token + 1)?.kind != :unread
}

fn first_line(text: Str) -> Str { text[..line_end(text, 0)] }

// The first token from start on that passes the test, and is outside any collection or string.
fn Dump.find_outside(self, start: Size, is_wanted: fn(Size) -> Bool) -> Size? {
  var token = start
  while token < @tokens.size {
    owner = @tree.slots[@tree.owners[token]]
    if owner.opening is not none or owner.kind is :string {
      token = owner.end
    } else if @tree.wrapped_ends.get(token) is some(end) {
      token = end
    } else if is_wanted(token) {
      return token
    } else {
      token += 1
    }
  }

  none
}

fn Dump.starts_field(self, token: Size) -> Bool {
  @tokens.get(token + 1)?.kind == :equals
    and (token == 0 or @tokens[token - 1].kind is :space | :bar)
    and @tokens[token].kind is :word
    and words.is_field_key(@plain(token, token + 1))
}
