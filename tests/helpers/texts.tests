// Makes the texts that tests read.
import json

const color_parameters = ascii_set("0123456789;")

// Tests spell a line break as ⏎, a tab as ⇥ and the escape character as ␛.
pub fn text_of(spelling: Str) -> Text {
  spelling.replace("⏎", "\n").replace("⇥", "\t").replace("␛", "\u{1b}")
}

// The text without its §, and a limit that stops where that was.
pub fn text_and_limit(marked: Str) -> (Text, Size) {
  text = text_of(marked)
  (text.replace("§", ""), text.cut_text("§").0.size)
}

// The text as it's written inside a string.
pub fn escaped(text: Str) -> Text {
  text.replace("\\", "\\\\").replace("\"", "\\\"").replace("'", "\\'")
}

// The text as the message of a JSON log, that many times over.
pub fn in_strings(text: Str, depth: Int) -> Text {
  var wrapped = copy text
  for _ in 0..depth { wrapped = "\{\"n\":1,\"msg\":{json.encode(wrapped)}}" }
  wrapped
}

// Takes out one color code after another until none is left, without any help from the parser.
pub fn uncolored(text: Str) -> Text {
  var rest = copy text, start = 0
  while start < rest.size {
    end = rest.bytes.skip(min(start + 2, rest.size), color_parameters)
    if rest.bytes[start..].starts_with("\u{1b}[") and rest.get(end) == 'm' {
      rest = rest[..start] + rest[end + 1..]
      start = 0
    } else {
      start += 1
    }
  }

  rest
}
