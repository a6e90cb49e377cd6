// A random value reads back as the same tree, whichever style it was printed in.
import random
import ./helpers/sketch { sketch }
import ./helpers/styles { Style, Value, printed, random_record }

fn expected(value: Value, style: Style) -> Text {
  match value {
    :number(number) => "{number}"
    :phrase(text) => if style.quote.is_empty() { "'{text}'" } else { "\"{text}\"" }
    :list(items) => "[{items.map(item => expected(item, style)).join(" | ")}]"
    :record(fields) => {
      entries = List.filled_by(fields.size, at => {
        "f{at}: {expected(fields[at], style)}{if looks_left_out(fields[at], style) { "!?" } else { "" }}"
      })

      "Item({entries.join(" | ")})"
    }
  }
}

// C#'s Item { f0 = [Ann] } can't be told from an object that was left out.
fn looks_left_out(field: Value, style: Style) -> Bool {
  style is :csharp and printed(field, style) == "[Ann]"
}

test "a value reads back the same in every style" {
  style = each(Style.all)
  var rng = random.new(1)
  for _ in 0..300 {
    value = random_record(edit rng, 3)
    expect sketch(printed(value, style)) == expected(value, style)
  }
}
