// Says where a word ends, for the rules that ask for no letter, digit or _ next to one.
import unicode

pub fn is_word_character(character: Char) -> Bool {
  character == '_' or unicode.is_letter(character) or unicode.is_digit(character)
}

pub fn is_field_key(word: Str) -> Bool {
  word.chars.all(it => is_word_character(it) or it is '.' | '-')
}

pub fn starts_with_word(text: Str, word: Str) -> Bool {
  var rest = text.strip_prefix(word) else return false
  not (rest.next_char() is some(next) and is_word_character(next))
}

// Whether the word stands anywhere in the text, with no letter, digit or _ next to it.
pub fn has_word(text: Str, word: Str) -> Bool {
  var rest = text, is_in_word = false
  loop {
    if not is_in_word and starts_with_word(rest, word) { return true }
    is_in_word = is_word_character(rest.next_char() else return false)
  }
}
