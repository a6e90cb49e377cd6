// Splits a log into events. It goes by lines alone, so one that was cut can't take in the next.

part of dumps

// One record of a log, which it borrows. The text includes its last line break. Its tree, its
// fields and its searches read no further than the limit.
pub data Event { line: Size, offset: Size, text: Str, limit: Size? = none }

// Goes through a log's events in order. line and offset are those of the next one.
pub type Events {
  log: Str,
  starts_event: fn(Str) -> Bool,
  limit: Size?,
  line: Size = 1,
  offset: Size = 0,
}
  claim @offset <= @log.size
  claim @offset == @log.size or is_start_of_line(@log, @offset, @line)

spec fn is_start_of_line(log: [u8], offset: Int, line: Int) -> Bool {
  0 <= offset <= log.size
    and (offset == 0 or log[offset - 1] == '\n')
    and line == 1 + log[..offset].count(byte => byte == '\n')
}

// starts_event is given each line but the first, without its color codes or its line break. Each
// event has the whole limit to itself.
pub fn events(
  log: Str,
  take starts_event: fn(Str) -> Bool = starts.is_usual_start,
  limit: Size? = none,
) -> Events {
  claim result.log == log and result.offset == 0 and result.limit == limit

  Events { log, starts_event, limit }
}

pub Events is Iterator {
  fn next(edit self) -> Event? {
    // Each event is the next stretch of the log, and they only run out at its end.
    claim @log == old @log and (result is none) == (old @offset == @log.size)
    claim old @log.bytes[old @offset..] == (result?.text else "").bytes + @log.bytes[@offset..]
    claim @limit == old @limit
    claim if result is some(event) {
      not event.text.is_empty()
        and event.limit == @limit
        and event.offset == old @offset
        and is_start_of_line(@log, event.offset, event.line)
    }

    if @offset == @log.size { return none }
    var end = line_end(@log, @offset), lines: Size = 1
    while end < @log.size {
      invariant end == @log.size or is_start_of_line(@log, end, @line + lines)

      next_end = line_end(@log, end)
      if @starts_event(without_line_break(colors.without_codes(@log[end..next_end]))) { break }
      end = next_end
      lines += 1
    }

    event = Event { line: @line, offset: @offset, text: @log[@offset..end], limit: @limit }
    @line += lines
    @offset = end
    event
  }
}

// Where the line that starts here ends, after its line break.
fn line_end(log: [u8], start: Size) -> Size {
  if log[start..].find('\n') is some(at) { start + at + 1 } else { log.size }
}

fn without_line_break(line: Str) -> Str { line.strip_suffix("\r\n") else line.trim_suffix("\n") }

// The tree that the event's text gives alone.
pub fn Event.parse(self) -> Dump { parse(@text, @limit) }

// Whether its tree leaves some of it unread. This doesn't parse it.
pub fn Event.is_over_limit(self) -> Bool {
  claim result == is_over(@text, @limit)

  @limit is some(limit) and @text.size > limit and colors.without_codes(@text).size > limit
}
