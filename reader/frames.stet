// Finds the frames of a stack trace, which are spelled like records, as in "at Shop.save(Shop.kt)".
import ./tokens { whitespace_at }

const indentation = ascii_set(" \t")

// start and end are the byte offsets of a line and the whitespace after it, which a node that's cut
// off takes in.
data Frame { start: Size, end: Size }

// They're in the order of the text.
pub type Frames { lines: List<Frame> }

pub fn Frames.new(text: Str) -> Frames {
  var lines = List<Frame>(), start: Size = 0
  for line in text.split('\n') {
    if is_frame(line) {
      lines.push(Frame { start, end: text.size - text[start + line.size..].trim_start().size })
    }

    start += line.size + 1
  }

  Frames { lines }
}

// Whether the bytes start..end lie wholly within one frame.
pub fn Frames.contain(self, start: Size, end: Size) -> Bool {
  @lines.get(@lines.partition_point(frame => frame.end < end)) is some(frame)
    and frame.start <= start
}

fn is_frame(line: [u8]) -> Bool {
  margin = whitespace_at(line, 0) else return false
  line[margin.end..].starts_with("at ") and line[..margin.end].find_in(indentation) is not none
}
