// Prints random values the way that several languages do.
import random
import ./choices { pick }

pub type Value = number(Int) | phrase(Text) | list(List<Value>) | record(List<Value>)

pub table Style | open: Str   | close: Str | binder: Str | between: Str | quote: Str {
  python        | "Item("     | ")"        | "="         | ", "         | "'"
  java          | "Item\{"    | "}"        | "="         | ", "         | ""
  records       | "Item["     | "]"        | "="         | ", "         | ""
  rust          | "Item \{ "  | " }"       | ": "        | ", "         | "\""
  csharp        | "Item \{ "  | " }"       | " = "       | ", "         | ""
  ruby          | "#<Item "   | ">"        | ": "        | ", "         | "\""
  angled        | "<Item "    | ">"        | "="         | " "          | "'"
  go            | "Item\{"    | "}"        | ":"         | ", "         | "\""
  ocaml         | "Item \{"   | "}"        | " = "       | "; "         | "\""
  multiline     | "Item \{\n" | "\n}"      | ": "        | ",\n  "      | "\""
}

const phrases: List<Text> = [
  "Ann", "New York", "it is 10:30", "http://x/?a=1", "a-b", "50%", "naïve",
]

pub fn random_record(edit rng: random.Rng, depth: Int) -> Value {
  :record(List.filled_by(1 + rng.below(3), _ => random_value(edit rng, depth)))
}

fn random_value(edit rng: random.Rng, depth: Int) -> Value {
  match rng.below(if depth == 0 { 2 } else { 4 }) {
    0 => :number(rng.below(2000) - 1000)
    1 => :phrase(pick(edit rng, phrases))
    2 => :list(List.filled_by(rng.below(4), _ => random_value(edit rng, depth - 1)))
    else => random_record(edit rng, depth - 1)
  }
}

pub fn printed(value: Value, style: Style) -> Text {
  match value {
    :number(number) => "{number}"
    :phrase(text) => "{style.quote}{text}{style.quote}"
    :list(items) => "[{items.map(item => printed(item, style)).join(", ")}]"
    :record(fields) => {
      entries = List.filled_by(fields.size, at => "f{at}{style.binder}{printed(fields[at], style)}")
      "{style.open}{entries.join(style.between)}{style.close}"
    }
  }
}

pub fn random_printout(edit rng: random.Rng, style: Style) -> Text {
  printed(random_record(edit rng, 2), style)
}
