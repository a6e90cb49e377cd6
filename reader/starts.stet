// Recognizes the lines that start an event in the common formats of log.
import ./words

// A 0 stands for any digit.
const stamps: List<Text> = ["0000-00-00", "0000/00/00", "00:00:00"]

const stamps_after_month: List<Text> = [
  " 0 00:00:00", " 00 00:00:00", "  0 00:00:00", "  00 00:00:00",
]

const months: List<Text> = [
  "Jan", "Feb", "Mar", "Apr", "May", "Jun", "Jul", "Aug", "Sep", "Oct", "Nov", "Dec",
]

pub const levels: List<Text> = [
  "TRACE", "DEBUG", "INFO", "WARN", "WARNING", "ERROR", "FATAL", "CRITICAL",
]

const openings: List<Text> = [`{"`, "time=", "ts=", "level="]

pub fn is_usual_start(line: Str) -> Bool {
  text = line.trim_prefix("[")
  starts_with_stamp(text)
    or levels.any(level => words.starts_with_word(text, level))
    or openings.any(opening => text.starts_with(opening))
}

fn starts_with_stamp(text: [u8]) -> Bool {
  if months.first_where(it => text.starts_with(it)) is some(month) {
    return stamps_after_month.any(shape => starts_with_shape(text[month.size..], shape))
  }

  stamps.any(shape => starts_with_shape(text, shape))
}

fn starts_with_shape(text: [u8], shape: [u8]) -> Bool {
  text.size >= shape.size and every at, wanted in shape {
    if wanted == '0' { text[at].is_digit() } else { text[at] == wanted }
  }
}
