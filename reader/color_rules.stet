// What's claimed of the plain text: it's the same wherever a code is put in, and a text with no
// code is its own. Between them, those two rules leave only one answer for any text.

part of colors

pub spec fn is_code(text: [u8]) -> Bool {
  text is [0x1b, '[', .., 'm'] and every at in 2..text.size - 1 { is_parameter(text[at]) }
}

spec fn is_parameter(byte: u8) -> Bool { byte is '0'..='9' | ';' }

pub spec fn has_code(text: [u8]) -> Bool {
  any end in 0..=text.size {
    any start in 0..end { is_code(text[start..end]) }
  }
}

pub proof fn code_is_taken_out(before: [u8], code: [u8], after: [u8]) {
  require is_code(code)
  claim uncolored(before + code + after) == uncolored(before + after)

  if after.is_empty() {
    is_kept_until_finished(before, code, code.size - 1)
  } else {
    code_is_taken_out(before, code, after[..after.size - 1])
  }
}

pub proof fn only_codes_are_taken_out(text: [u8]) {
  claim has_code(text) or uncolored(text) == text

  if not text.is_empty() { only_codes_are_taken_out(text[..text.size - 1]) }
}

// What the loop in Input.new has made of this much of a text.
pub spec fn uncolored(text: [u8]) -> [u8] {
  claim result.size <= text.size

  last = text.last() else return []
  before = uncolored(text[..text.size - 1])
  if last == 'm' and code_start(before) is some(start) { before[..start] } else { before + [last] }
}

spec fn code_start(text: [u8]) -> Int? {
  claim if result is some(start) { 0 <= start < text.size and is_code(text[start..] + ['m']) }

  bracket = try text.find_last_where(byte => not is_parameter(byte))
  if bracket > 0 and text[bracket - 1] == 0x1b and text[bracket] == '[' {
    bracket - 1
  } else {
    none
  }
}

proof fn is_kept_until_finished(before: [u8], code: [u8], size: Int) {
  require is_code(code) and 0 <= size < code.size
  claim uncolored(before + code[..size]) == uncolored(before) + code[..size]

  if size > 0 { is_kept_until_finished(before, code, size - 1) }
}
