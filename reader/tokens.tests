fn texts(text: Str) -> List<Text> {
  tokenize(text).map(token => copy text[token.start..token.end])
}

fn kinds(text: Str) -> List<TokenKind> { tokenize(text).map(token => token.kind) }

expect texts("Order(id=7, a::b=>[x])")
  == ["Order", "(", "id", "=", "7", ",", " ", "a::b", "=>", "[", "x", "]", ")"]

expect kinds("1.5....…->; \n:")
  == [:word, :ellipsis, :ellipsis, :arrow, :semicolon, :newline, :colon]

test "a string is one token, whatever it holds" {
  text = each(`"a, (b]"`, `'a\', b'`, `"a\\"`, "`it's, \"x\"`", `b'[,'`, `''`, "'a\n,b'")
  expect kinds("{text},") == [:string, :comma]
}

expect kinds(`'O'Brien, J',`) == [:string, :comma]
expect kinds(`x|"a,b"`) == [:word, :string]

test "a string that's cut off runs to the end" {
  expect kinds(each(`"a], b`, `'a\'`, `'a\`, `"`)) == [:cut_string]
}

test "an apostrophe or an inch mark opens no string" {
  expect not kinds(each("O'Brien, it's", `5'10", 6"`, "User(7)'s cart")).has(:cut_string)
}

test "emoticons and comparisons are words" {
  symbol = each(":)", ":-(", "<", ">=", "==")
  expect kinds("a {symbol} b") == [:word, :space, :word, :space, :word]
}

expect kinds("[I@1a38c59b,[Ljava.lang.String;@1b6d3586") == [:word, :comma, :word]
expect kinds("[I@home]") == [:open(:square), :word, :close(:square)]
expect kinds("[1..5),(1..5]") == [:word, :comma, :word]
expect kinds("\u{1b}[1]") == [:word, :open(:square), :word, :close(:square)]
expect kinds("“a,b”") == [:word, :comma, :word]

test "the tokens spell the text" (text: Text) { expect texts(text).join("") == text }

test "the start of a text has the whole text's strings, and the last may be cut" {
  text = `a=#"b,c" 'O'Brien' N'd,e' f`
  strings = tokenize(text).filter(token => token.kind is :string)
  for size in 0..text.size {
    start = tokenize(text, limit: size)
    expect start.map(token => text[token.start..token.end]).join("") == text[..size]
    for string in strings {
      if string.end <= size {
        expect start.has(string)
      } else if string.start + 1 < size {
        expect start.last() == Token { kind: :cut_string, start: string.start, end: size }
      }
    }
  }
}
