// Finds the strings whose bounds had to be guessed, as they do if a printer escapes no quotes.
import ./atoms { Source }
import ./scalars
import ./tokens { is_alphanumeric, quotes }

// Whether the tokens first..end have a string that could as well start or end at another quote.
pub fn has_doubtful_string(source: Source, first: Size, end: Size) -> Bool {
  var last_quote: u8? = none
  for at in first..end {
    token = source.tokens[at]
    spelled = source.text.bytes[token.start..token.end]
    if token.kind is :string | :cut_string {
      opening = spelled.find_in(quotes) else panic("a string token has a quote")
      if follows_letter(source, at) or has_inner_quote(source.text.bytes[token.start + opening..]) {
        return true
      }

      last_quote = spelled[opening]
    } else if token.kind is :word and last_quote is some(quote) and spelled.has(quote) {
      // The string may go on to this quote, as in 'the dogs' bowls'.
      return true
    }
  }

  false
}

// A prefix that isn't listed may be a word with a stray quote, as in [x"y, z"].
fn follows_letter(source: Source, at: Size) -> Bool {
  at > 0 and source.tokens[at - 1].kind is :word and source.text[source.offset(at) - 1].is_letter()
}

// Whether the first unescaped partner of the quote that starts this text seems to be inside a word,
// as in 'O'Brien'. It may really open the next string, as it does in dir='C:\', name='a'.
fn has_inner_quote(text: [u8]) -> Bool {
  var at = 1
  while at < text.size and text[at] != text[0] {
    at += if text[at] == '\\' { 2 } else { 1 }
  }

  text.get(at + 1) is some(next) and (is_alphanumeric(next) or next == '_' or next == text[0])
}

// Whether the tokens first..end have a quote that may not be what it was taken for, whatever quotes
// are around it.
pub fn has_ambiguous_quote(source: Source, first: Size, end: Size) -> Bool {
  source.tokens[first..end].any(token => {
    spelled = source.text.bytes[token.start..token.end]
    match token.kind {
      :string => may_be_apostrophe(spelled[..spelled.size - 1])
      :cut_string => may_be_apostrophe(spelled)

      // JSON that was itself quoted has strings that aren't read, as in {\"a\":\"x,y\"}.
      :word => spelled.has('"') and spelled.contains(`\"`)
      else => false
    }
  })
}

// gdb's L',' is surely one character, but [U', L'] may be two moves. This is given a string without
// its closing quote.
fn may_be_apostrophe(string: [u8]) -> Bool {
  string is ['L' | 'U' | 'N' | 'E', '\'', _, ..] and not scalars.is_one_character(string[2..])
}
