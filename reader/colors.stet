// Takes a terminal's color codes out of a text, so that no later stage sees one.

part color_rules

const escape: u8 = 0x1b
const parameters = ascii_set("0123456789;")

// The plain text is the one that was given, without its color codes. Only its first read_size
// bytes are to be read.
pub type Input { pub readonly plain: Text, pub readonly read_size: Size, colored: Colored? }

// The text that was given, and the offset in it of each byte of the plain text. Those stop after
// the first byte that's beyond the limit, since they take eight times the room of their text.
type Colored { text: Text, places: List<Size> }
  claim every place in @places { place < @text.size }

// The limit is on the plain text, since a code takes no room.
pub fn Input.new(text: Str, limit: Size? = none) -> Input {
  claim result.given() == text and result.plain.bytes == uncolored(text)
  claim result.read_size == size_within(result.plain, limit)

  if not text.has(escape) {
    proof only_codes_are_taken_out(text)
    return Input { plain: text, read_size: size_within(text, limit), colored: none }
  }

  most = limit else text.size

  // A code is dropped when its end is reached, so one that has another inside it goes too.
  var bytes = List<u8>(), places = List<Size>()
  for at, byte in text.bytes {
    // The rules in color_rules.stet are proved of this.
    invariant bytes == uncolored(text.bytes[..at])

    if byte == 'm' and unfinished_code(bytes) is some(start) {
      bytes.truncate(start)
      places.truncate(start)
    } else {
      bytes.push(byte)
      if places.size <= most { places.push(at) }
    }
  }

  plain = bytes.into_text() else panic("a color code is all ASCII")
  Input { read_size: size_within(plain, limit), plain, colored: Colored { text, places } }
}

// The plain text alone, with no room spent on its offsets.
pub fn without_codes(text: Str) -> Text {
  var input = Input.new(text, limit: 0)
  take input.plain
}

fn size_within(text: Str, limit: Size?) -> Size { text.first_bytes(limit else text.size).size }

pub fn Input.is_over_limit(self) -> Bool { @read_size < @plain.size }

pub fn Input.read_part(self) -> Str { @plain[..@read_size] }

// If the text ends with a color code that lacks only its "m", returns where that starts.
fn unfinished_code(text: [u8]) -> Size? {
  claim result == code_start(text)

  bracket = try text.find_last_where(byte => not parameters.has(byte))
  if bracket > 0 and text[bracket] == '[' and text[bracket - 1] == escape {
    bracket - 1
  } else {
    none
  }
}

pub fn Input.given(self) -> Str {
  if @colored is some(colored) { colored.text } else { @plain }
}

// Where a stretch of the plain text that starts at this byte starts in the given text.
pub fn Input.given_start(self, start: Size) -> Size {
  if @colored is some(colored) { colored.places[start] } else { start }
}

// Where a stretch that ends at this offset ends in the given text, which is before any code there.
// The unread rest is never split, and runs to the text's very end.
pub fn Input.given_end(self, end: Size) -> Size {
  if end > @read_size { return @given().size }
  if end == 0 { 0 } else { @given_start(end - 1) + 1 }
}
