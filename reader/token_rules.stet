// What's claimed of the tokens. These rules are about the text's own bytes, and call none of the
// code that they judge.

part of tokens

spec fn is_quote(byte: u8) -> Bool { byte is '"' | '\'' | '`' }

// Whitespace, a bracket, a separator or an operator, after which a value can start.
spec fn is_boundary(byte: u8) -> Bool {
  byte is ' ' | '\t' | '\r' | '\n' | ',' | ';' | '=' | '(' | '[' | '{' | '<' | ')' | ']' | '}' | '>'
}

// A word only has colons in pairs, as in std::vec.
spec fn is_word_part(text: [u8], at: Int) -> Bool {
  0 <= at < text.size and not is_boundary(text[at]) and (text[at] != ':' or text.get(at + 1) == ':')
}

// The position of the first such quote that isn't escaped, or the text's size if there's none.
spec fn next_quote(text: [u8], quote: u8, at: Int) -> Int {
  decreases text.size + 1 - at
  claim min(at, text.size) <= result <= text.size and result >= 0
  claim result == text.size or text[result] == quote

  if at < 0 or at >= text.size { return text.size }
  if text[at] == quote { return at }
  next_quote(text, quote, at + if text[at] == '\\' { 2 } else { 1 })
}

// Whether a quote has a partner that ends a value.
spec fn is_paired(text: [u8], at: Int) -> Bool {
  if not 0 <= at < text.size { return false }
  after = next_quote(text, text[at], at + 1) + 1
  after == text.size
    or (after < text.size
      and text[after] is ' ' | '\t' | '\r' | '\n' | 0x1b | ',' | ';' | ':' | '=' | ')' | ']' | '}'
        | '>' | '.' | '#')
}

// Whether there's a quote here that neither a letter, a digit nor the same quote follows.
spec fn surely_closes(text: [u8], at: Int) -> Bool {
  0 <= at < text.size
    and (at + 1 == text.size
      or (text[at + 1] != text[at] and text[at + 1] is not 'a'..='z' | 'A'..='Z' | '0'..='9'))
}

// As in "User(7)'s cart".
spec fn is_apostrophe_s(text: [u8], at: Int) -> Bool {
  0 < at < text.size and text[at - 1] is ')' | ']' | '}' and text[at..] is ['\'', 's', ' ', ..]
}

// Whether there's a quote here that has to open a string, unless it's inside one.
spec fn must_open_string(text: [u8], at: Int) -> Bool {
  if not 0 <= at < text.size or not is_quote(text[at]) { return false }
  if at == 0 { return true }
  before = text[at - 1]
  if is_apostrophe_s(text, at) { return false }
  if before == ':' and (at == 1 or text[at - 2] != ':') { return true }
  if is_boundary(before) or before is '|' | '+' | '*' | '/' { return true }
  text[at] == '"' and before is not '0'..='9' | '\\' | 0x80..=0xff and is_paired(text, at)
}

// Whether a token that starts here has to be a string, with or without a prefix.
spec fn must_start_string(text: [u8], at: Int) -> Bool {
  if not 0 <= at < text.size { return false }
  if is_quote(text[at]) { return not is_apostrophe_s(text, at) }
  match text[at..] {
    ['b' | 'u' | 'r' | 'f' | '@' | '$', quote, ..] if is_quote(quote) => true
    ['b', 'r', quote, ..] | ['r', 'b', quote, ..] | ['u', '8', quote, ..] => is_quote(quote)
    ['~', 'a'..='z' | 'A'..='Z', quote, ..] => is_quote(quote)
    ['L' | 'U' | 'N' | 'E', quote, ..] =>
      quote == '"' or (is_quote(quote) and is_paired(text, at + 1))
    else => false
  }
}

// Whether a token runs from the quote at opening to the quote that closes it. It never stops before
// the first one that isn't escaped, and only goes further if that may be inside the string.
spec fn is_string_from(text: [u8], token: Token, opening: Int) -> Bool {
  if not 0 <= opening < token.end <= text.size or not is_quote(text[opening]) { return false }
  usual = next_quote(text, text[opening], opening + 1)
  if surely_closes(text, usual) { return token.kind is :string and token.end == usual + 1 }
  if token.kind is :cut_string {
    token.end == text.size
  } else {
    token.end > usual and text[token.end - 1] == text[opening]
  }
}

// A string token is one whole string, and no other token has the start of a string in it.
spec fn keeps_strings_whole(text: [u8], token: Token) -> Bool {
  if token.kind is not :string | :cut_string {
    return not must_start_string(text, token.start)
      and every at in token.start..token.end { not must_open_string(text, at) }
  }

  // A prefix has at most two bytes.
  for at in token.start..min(token.start + 3, text.size) {
    if is_quote(text[at]) { return is_string_from(text, token, at) }
    if is_boundary(text[at]) { return false }
  }

  false
}

spec fn bracket_kind(byte: u8) -> TokenKind? {
  match byte {
    '(' => :open(:round)
    '[' => :open(:square)
    '{' => :open(:curly)
    '<' => :open(:angle)
    ')' => :close(:round)
    ']' => :close(:square)
    '}' => :close(:curly)
    '>' => :close(:angle)
    else => none
  }
}

// Whether the bracket at this place is part of an emoticon, a Java array's name, as in
// [I@1a38c59b, or a half-open range, as in [1..5).
spec fn is_lone_bracket(text: [u8], token: Token, at: Int) -> Bool {
  if not 0 <= token.start <= at < token.end <= text.size { return false }
  spelled = text[token.start..token.end]
  token.kind is :word and match spelled {
    [':', '('] | [':', '-', '('] => true
    ['[', _, '@', ..] => at == token.start
    ['[', 'L', ..] => at == token.start and spelled.has('@')
    ['[', .., ')'] | ['(', .., ']'] => at == token.start and spelled.has('.')
    else => false
  }
}

// A bracket's token is that bracket, and outside strings, each "(", "[" and "{" has such a token.
spec fn shows_brackets(text: [u8], token: Token) -> Bool {
  if token.start >= text.size or token.end > text.size { return false }
  if token.kind is :string | :cut_string { return true }
  if token.kind is :open(_) | :close(_) {
    return token.end == token.start + 1 and bracket_kind(text[token.start]) == token.kind
  }

  every at in token.start..token.end {
    text[at] is not '(' | '[' | '{' or is_lone_bracket(text, token, at)
  }
}
