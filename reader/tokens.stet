// Cuts text into tokens. A quoted string is one token, so no later stage sees what's inside it.

part token_rules

pub type Bracket = round | square | curly | angle

pub type TokenKind =
  | word
  | string
  | cut_string  // The text ended before the closing quote.
  | open(Bracket)
  | close(Bracket)
  | comma
  | semicolon
  | colon
  | equals
  | fat_arrow
  | arrow
  | ellipsis
  | bar  // A | that ends one of a log's columns.
  | space
  | newline  // Any run of whitespace that has a line break in it.
  | unread   // All the text beyond a limit.

// start and end are byte offsets.
pub data Token { kind: TokenKind, start: Size, end: Size }

pub const quotes = ascii_set("\"'`")

const whitespace = ascii_set(" \t\r\n")
const operator_characters = ascii_set("=<>!")
const class_characters = ascii_set_where(c => is_alphanumeric(c) or c is '.' | '$' | '_')
const bound_characters = ascii_set("0123456789.-")
const value_ends = ascii_set(" \t\r\n\u{1b},;:=)]}>.#")
const emoticons: List<Text> = [":)", ":(", ";)", ":-)", ":-(", ";-)"]

// Java prints a hash in lowercase.
const java_hash_digits = ascii_set("0123456789abcdef")

// Whether the tokens cover the bytes 0..size in order, with no gap and no overlap.
pub spec fn covers(tokens: [Token], size: Int) -> Bool {
  (tokens.last()?.end else 0) == size and every i, token in tokens {
    token.start < token.end <= size and token.start == if i == 0 { 0 } else { tokens[i - 1].end }
  }
}

// dividers has the offsets of each | and : that's a token, though it would usually be in a word.
// With a limit, only that many bytes get tokens. Which of their quotes open or close a string may
// still depend on the rest, as it does in #"a,b" and 'O'Brien'.
pub fn tokenize(text: [u8], dividers: Set<Size> = Set(), limit: Size? = none) -> List<Token> {
  require (limit else 0) <= text.size
  spec is_all = (limit else text.size) == text.size

  claim covers(result, limit else text.size)
  claim every token in result {
    if is_all { keeps_strings_whole(text, token) }
  }

  claim every token in result {
    if is_all { shows_brackets(text, token) }
  }

  claim terminates

  size = limit else text.size
  var tokens = List<Token>(), start: Size = 0
  while start < size {
    token = token_within(text, start, size, dividers)
    tokens.push(token)
    start = token.end
  }

  tokens
}

// As much of the token that starts here as lies within the text's first size bytes.
pub fn token_within(text: [u8], start: Size, size: Size, dividers: Set<Size> = Set()) -> Token {
  require start < size <= text.size
  claim result.start == start and start < result.end <= size
  claim if size == text.size {
    keeps_strings_whole(text, result) and shows_brackets(text, result)
  }

  whole = token_at(text, start, dividers)
  if whole.end <= size { whole } else { cut_short(text[..size], whole, dividers) }
}

// What's left of a token that goes on past the end of this text.
fn cut_short(text: [u8], token: Token, dividers: Set<Size>) -> Token {
  require token.start < text.size

  if token.kind is :string | :cut_string and text[token.start..].find_in(quotes) is not none {
    return Token { ..token, kind: :cut_string, end: text.size }
  }

  token_at(text, token.start, dividers)
}

fn token_at(text: [u8], start: Size, dividers: Set<Size>) -> Token {
  require start < text.size
  claim result.start == start and start < result.end <= text.size
  claim keeps_strings_whole(text, result)
  claim shows_brackets(text, result)

  if opening_quote(text, start) is some(quote) {
    closing = closing_quote(text, quote)
      else return Token { kind: :cut_string, start, end: text.size }

    return Token { kind: :string, start, end: closing + 1 }
  }

  if is_divider(text, start, dividers) {
    return Token { kind: if text[start] == '|' { :bar } else { :colon }, start, end: start + 1 }
  }

  if prose_symbol_end(text, start) is some(end) { return Token { kind: :word, start, end } }
  if java_array_end(text, start) is some(end) { return Token { kind: :word, start, end } }
  if interval_end(text, start) is some(end) { return Token { kind: :word, start, end } }
  punctuation_at(text, start)
    else Token { kind: :word, start, end: word_end(text, start, dividers) }
}

fn is_divider(text: [u8], at: Size, dividers: Set<Size>) -> Bool {
  text[at] is '|' | ':' and dividers.has(at)
}

// If a string starts here, returns the position of its quote, which may follow a prefix such as b.
fn opening_quote(text: [u8], start: Size) -> Size? {
  claim if result is none {
    not must_start_string(text, start) and not must_open_string(text, start)
  }

  claim if result is some(quote) {
    start <= quote < min(start + 3, text.size)
      and is_quote(text[quote])
      and every at in start..quote { not is_quote(text[at]) and not is_boundary(text[at]) }
  }

  if quotes.has(text[start]) {
    return if is_possessive(text, start) { none } else { start }
  }

  for quote in start + 1..min(start + 3, text.size) {
    if quotes.has(text[quote]) and is_prefix(text, start, quote) { return quote }
  }

  none
}

// Whether the bytes start..quote say what kind of string the quote opens.
fn is_prefix(text: [u8], start: Size, quote: Size) -> Bool {
  match text[start..quote] {
    ['b' | 'u' | 'r' | 'f' | '@' | '$'] | ['b', 'r'] | ['r', 'b'] | ['u', '8'] => true

    // Elixir's sigils.
    ['~', letter] => letter.is_letter()

    // These are gdb's and SQL's, but they also start names such as L'Oreal and N'Djamena.
    ['L' | 'U' | 'N' | 'E'] => text[quote] == '"'
      or not (text.get(quote + 1) is some(next) and (next.is_letter() or next >= 0x80))
      or has_partner(text, quote)
    else => false
  }
}

// Whether the next unescaped quote of this kind stands at the end of a value.
fn has_partner(text: [u8], opening: Size) -> Bool {
  require opening < text.size
  claim result == is_paired(text, opening)

  var at = opening + 1
  while at < text.size {
    if text[at] == text[opening] { return at + 1 == text.size or value_ends.has(text[at + 1]) }
    at += if text[at] == '\\' { 2 } else { 1 }
  }

  false
}

// Recognizes the apostrophe in "User(7)'s cart".
fn is_possessive(text: [u8], at: Size) -> Bool {
  at > 0 and text[at - 1] is ')' | ']' | '}' and text[at..].starts_with("'s ")
}

// Java and others don't escape the quotes in a string, as in 'O'Brien'. No printer puts a letter or
// a second quote right after a string, so a quote that's followed by one doesn't close it.
fn closing_quote(text: [u8], opening: Size) -> Size? {
  require opening < text.size
  spec usual = next_quote(text, text[opening], opening + 1)

  claim if result is some(closing) {
    opening < closing < text.size and closing >= usual and text[closing] == text[opening]
  }

  claim if surely_closes(text, usual) { result == usual }

  quote = text[opening]
  var at = opening + 1
  while at < text.size {
    // The search only passes the first unescaped quote if that may be inside the string.
    invariant usual == next_quote(text, quote, at)
      or (usual < at and not surely_closes(text, usual))

    is_followed = text.get(at + 1) is some(next) and (next == quote or is_alphanumeric(next))
    if text[at] == quote and not is_followed { return at }
    at += if text[at] == '\\' { 2 } else { 1 }
  }

  none
}

// An emoticon or a comparison in an unquoted sentence is a word, and not a bracket or a separator.
fn prose_symbol_end(text: [u8], start: Size) -> Size? {
  if start == 0 or text[start - 1] != ' ' { return none }
  if text[start] is ':' | ';' {
    end = start + (try emoticons.first_where(it => text[start..].starts_with(it))).size
    return if text.get(end) is some(next) and is_alphanumeric(next) { none } else { end }
  }

  end = text.skip(start, operator_characters)
  operator = text[start..end]
  if end == start or operator == "=" or operator == "=>" or text.get(end) != ' ' { return none }
  end
}

// Java prints an array as [I@1a38c59b or [Ljava.lang.String;@1b6d3586, with no closing bracket.
fn java_array_end(text: [u8], start: Size) -> Size? {
  if text[start] != '[' { return none }
  code = start + 1
  hash = match text[code..] {
    ['B' | 'C' | 'D' | 'F' | 'I' | 'J' | 'S' | 'Z', '@', ..] => code + 2
    ['L', ..] => {
      name_end = text.skip(code, class_characters)
      if not text[name_end..].starts_with(";@") { return none }
      name_end + 2
    }
    else => return none
  }

  end = text.skip(hash, java_hash_digits)
  if end - hash >= 6 { end } else { none }
}

// Guava prints a half-open range as [1..5) or (1..5], whose brackets don't pair up.
fn interval_end(text: [u8], start: Size) -> Size? {
  closing: u8 = match text[start] {
    '[' => ')'
    '(' => ']'
    else => return none
  }

  end = text.skip(start + 1, bound_characters)
  bounds = text[start + 1..end]
  is_range = bounds.contains("..") and not bounds.contains("...") and not bounds.ends_with(".")
  if is_range and text.get(end) == closing { end + 1 } else { none }
}

fn punctuation_at(text: [u8], start: Size) -> Token? {
  (kind, size): (TokenKind, Size) = match text[start..] {
    ['(', ..] => (:open(:round), 1)
    ['[', ..] => (:open(:square), 1)
    ['{', ..] => (:open(:curly), 1)
    ['<', ..] => (:open(:angle), 1)
    [')', ..] => (:close(:round), 1)
    [']', ..] => (:close(:square), 1)
    ['}', ..] => (:close(:curly), 1)
    ['>', ..] => (:close(:angle), 1)
    [',', ..] => (:comma, 1)
    [';', ..] => (:semicolon, 1)
    [':', ':', ..] => return none
    [':', ..] => (:colon, 1)
    ['=', '>', ..] => (:fat_arrow, 2)
    ['=', ..] => (:equals, 1)
    ['-', '>', ..] => (:arrow, 2)
    ['.', '.', '.', ..] => (:ellipsis, text.skip(start, ".") - start)
    [0xe2, 0x80, 0xa6, ..] | [0xe2, 0x8b, 0xaf, ..] => (:ellipsis, 3)  // … and ⋯
    else => return whitespace_at(text, start)
  }

  Token { kind, start, end: start + size }
}

pub fn whitespace_at(text: [u8], start: Size) -> Token? {
  end = text.skip(start, whitespace)
  if end == start { return none }
  Token { kind: if text[start..end].has('\n') { :newline } else { :space }, start, end }
}

fn word_end(text: [u8], start: Size, dividers: Set<Size>) -> Size {
  require start < text.size
  proved require is_word_part(text, start)
  claim start < result <= text.size
  claim every at in start + 1..result {
    not is_boundary(text[at]) and not must_open_string(text, at)
  }

  var end = start
  loop {
    invariant is_word_part(text, end)

    end += if text[end..].starts_with("::") { 2 } else { 1 }
    if end == text.size { return end }
    if is_alphanumeric(text[end]) { continue }
    if quotes.has(text[end]) and ends_word(text, end) { return end }
    if is_divider(text, end, dividers) or punctuation_at(text, end) is not none { return end }
  }
}

// Whether a quote inside a word starts a string, as in Clojure's #"a,b". The quotes in O'Brien,
// 5'10", ½" and \" don't, and nor does one with no partner.
fn ends_word(text: [u8], quote: Size) -> Bool {
  match text[quote - 1] {
    '|' | '+' | '*' | '/' => true
    '0'..='9' | '\\' | 0x80..=0xff => false
    else => text[quote] == '"' and has_partner(text, quote)
  }
}

pub fn is_alphanumeric(byte: u8) -> Bool { byte.is_letter() or byte.is_digit() }
