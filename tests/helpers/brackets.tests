// Finds the pairs of brackets and quotes in a whole printout, without any help from the parser.

// The position of an opening bracket or quote, and the position after its partner.
pub data Pair { start: Int, end: Int }

// Each of these has a bracket or a quote that isn't one of a pair.
const decoys: List<Text> = ["=>", "[I@1a38c59b", "[1..5)", "O'Brien", "List`1"]

// This panics unless everything pairs up, so a new sample with a new decoy can't go unnoticed.
pub fn pairs_in(printout: Str) -> List<Pair> {
  var text = copy printout
  for decoy in decoys { text = text.replace(decoy, "x".repeat(decoy.size)) }

  var pairs = List<Pair>(), open = List<Int>(), at = 0
  while at < text.size {
    if "\"'`".has(text[at]) {
      start = at
      at += 1
      while text[at] != text[start] {
        at += if text[at] == '\\' { 2 } else { 1 }
      }

      pairs.push(Pair { start, end: at + 1 })
    } else if "([\{<".has(text[at]) {
      open.push(at)
    } else if ")]}>".find(text[at]) is some(kind) {
      start = open.pop() else panic("nothing is open at {at}")
      if text[start] != "([\{<"[kind] { panic("another kind of bracket is open at {at}") }
      pairs.push(Pair { start, end: at + 1 })
    }

    at += 1
  }

  if open.last() is some(start) { panic("the bracket at {start} is never closed") }
  pairs
}

test "brackets and quotes are paired" {
  text = `T(a=>['\']', <O'Brien>])`
  expect pairs_in(text).map(pair => text[pair.start..pair.end])
    == [`'\']'`, "<O'Brien>", `['\']', <O'Brien>]`, `(a=>['\']', <O'Brien>])`]
}
