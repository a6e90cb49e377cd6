// Recognizes the spellings that many languages have for numbers, constants and strings.
import ./characters { hex_digits }
import ./labels { Kind }
import ./tokens { quotes }

// A number may be grouped, as in 1_000.
const grouped_digits = ascii_set("0123456789_")

const octal_digits = ascii_set("01234567")
const number_suffixes: List<Text> = ["", "n", "L", "f", "UL", "u"]
const special_numbers: List<Text> = ["nan", "inf", "infinity"]

const nulls: List<Text> = [
  "null", "NULL", "nil", "<nil>", "<null>", "(null)", "None", "Nothing", "undefined", "undef",
  "nullptr",
]

pub fn constant_kind(text: Str) -> Kind? {
  if is_number(text) { return :number }
  if boolean(text) is not none { return :boolean }
  if is_null(text) { :null } else { none }
}

fn is_null(text: Str) -> Bool { nulls.any(it => it == text) }

pub fn boolean(text: Str) -> Bool? {
  match text {
    "true" | "True" | "TRUE" => true
    "false" | "False" | "FALSE" => false
    else => none
  }
}

fn is_number(text: Str) -> Bool {
  body = without_sign(text)
  if body.strip_prefix("0x") is some(hex) {
    return not hex.is_empty() and hex.bytes.skip(0, hex_digits) == hex.size
  }

  if decimal_end(body) is some(end) { return number_suffixes.any(it => it == body[end..]) }
  special_numbers.any(it => body.bytes.equals_no_case_ascii(it))
}

fn without_sign(text: Str) -> Str {
  if text.get(0) is some('-' | '+') { text[1..] } else { text }
}

// Where the decimal number at the start of the text ends, if there is one.
fn decimal_end(text: [u8]) -> Size? {
  if not (try text.first()).is_digit() { return none }
  var end = text.skip(0, grouped_digits)
  if text.get(end) == '.' { end = text.skip(end + 1, grouped_digits) }
  if text.get(end) is some('e' | 'E') {
    exponent = if text.get(end + 1) is some('-' | '+') { end + 2 } else { end + 1 }
    if text.get(exponent) is some(byte) and byte.is_digit() {
      end = text.skip(exponent, grouped_digits)
    }
  }

  end
}

// A decimal number without its suffix and underscores, as std reads it.
fn plain_decimal(text: Str) -> Text? {
  body = without_sign(text)
  text[..text.size - body.size + try decimal_end(body)].replace("_", "")
}

pub fn to_int(text: Str) -> Int? {
  if not is_number(text) { return none }
  hex = without_sign(text).strip_prefix("0x") else return (try plain_decimal(text)).to_int()

  // A negative number is summed below zero, where Int reaches one further.
  sign = if text.starts_with("-") { -1 } else { 1 }
  var value = 0
  for digit in hex.bytes {
    value = try (try value.checked_mul(16)).checked_add(sign * try digit.to_digit(16))
  }

  value
}

pub fn to_float(text: Str) -> F64? {
  if not is_number(text) { return none }
  if text.contains("0x") { return F64(try to_int(text)) }
  if plain_decimal(text) is some(decimal) { decimal.to_float() } else { text.bytes.to_inf_or_nan() }
}

// The text between a string token's quotes, with its escapes decoded. An escape that languages
// disagree on, such as \xe9 or \d, is left as it was written.
pub fn unquote(token: Str, is_closed: Bool) -> Text {
  require token.bytes.find_in(quotes) is some(at)
    and (not is_closed or (at < token.size - 1 and token[token.size - 1] == token[at]))

  quote = token.bytes.find_in(quotes) else panic("a string token has a quote")
  var rest = token[quote + 1..if is_closed { token.size - 1 } else { token.size }], decoded = ""
  while rest.cut('\\') is (before, some(after)) {
    decoded.add(before)
    (character, size) = escaped(after) else ('\\', 0)
    decoded.push_char(character)
    rest = after[size..]
  }

  decoded + rest
}

// Whether this is all one character or one escape, even one that unquote leaves as it was written.
pub fn is_one_character(text: [u8]) -> Bool {
  match text {
    ['\\', '0'..='7', ..] => text.skip(1, octal_digits) == text.size
    ['\\', 'x', ..] => text.skip(2, hex_digits) == text.size
    ['\\', 'u' | 'U', _, ..] => escaped(text[1..]) is some((_, size)) and size + 1 == text.size
    else => {
      start = if text is ['\\', _, ..] { 1 } else { 0 }
      text.decode_char(start) is some((_, size)) and start + size == text.size
    }
  }
}

// Reads what follows a backslash, and returns the character and how many bytes spelled it.
fn escaped(text: [u8]) -> (Char, Size)? {
  match text {
    ['n', ..] => ('\n', 1)
    ['r', ..] => ('\r', 1)
    ['t', ..] => ('\t', 1)
    ['b', ..] => ('\u{8}', 1)
    ['f', ..] => ('\u{c}', 1)
    ['\\' | '/' | '"' | '\'' | '`', ..] => (Char(text[0]), 1)
    ['x', '0'..='7', _, ..] => (try code_point(text[1..3]), 3)
    ['u', '{', ..] => {
      end = text.skip(2, hex_digits)
      if text.get(end) != '}' { return none }
      (try code_point(text[2..end]), end + 1)
    }
    ['u', _, _, _, _, ..] => surrogate_pair(text) else (try code_point(text[1..5]), 5)
    ['U', ..] => (try code_point(try text.slice(1, 9)), 9)
    else => none
  }
}

// JSON writes a character above U+FFFF as two escapes, such as \ud83d\ude00.
fn surrogate_pair(text: [u8]) -> (Char, Size)? {
  if text.size < 11 or text[5..7] != "\\u" { return none }
  high = try text[1..5].parse_digits(16)
  low = try text[7..11].parse_digits(16)
  if not (0xd800 <= high < 0xdc00 and 0xdc00 <= low < 0xe000) { return none }
  (try Char.of(u32(0x10000 + (high - 0xd800) * 0x400 + (low - 0xdc00))), 11)
}

fn code_point(hex: [u8]) -> Char? { Char.of(try u32.of(try hex.parse_digits(16))) }
