// Makes the kind of garbage that gets furthest into the parser.
import random
import ./choices { pick }

const fragments: List<Text> = [
  "(",
  ")",
  "[",
  "]",
  "\{",
  "}",
  "<",
  ">",
  ",",
  ", ",
  ";",
  " ",
  "\n",
  ":",
  ": ",
  "=",
  " = ",
  "=>",
  " -> ",
  "...",
  "…",
  "\"",
  "'",
  "\\",
  "a",
  "Foo",
  "Foo(",
  "x=",
  "1",
  "é",
  "#",
  "&",
  "|",
  "map[",
  ":a ",
  "\"s\"",
  "[Circular *1]",
  "<ref *1> ",
  "5 more",
  "<truncated>",
  "Array\n(",
  "$VAR1",
  "<nil>",
  "::",
  "#<Foo:0x1 ",
  "\u{1b}[0m",
  "[]",
  "interface \{}",
  " :)",
  "<Foo(",
  ")>",
  "[Foo]",
  "\n\"s\"",
  "\"s\" +\n",
  "\n\tat ",
  "⋯",
  "<5 hidden>",
  "... 1,000 more",
]

pub fn noise(edit rng: random.Rng) -> Text {
  var text = ""
  for _ in 0..rng.below(25) { text.add(pick(edit rng, fragments)) }
  text
}
