// An event's fields are the pairs that follow its heading, and read as their text does alone.
import ./helpers/found { fields_of }
import ./helpers/sketch { sketch }
import ./helpers/texts { text_of }

test "the fields of a line are an exact map" {
  fields = try fields_of(
    "12:00:01 INFO [trace=a, span=b] saved user=ann order=Order(id=7) n=2⏎⇥at a.Order(Order.java:4)"
  )

  expect fields.root().kind() is :map and fields.root().is_exact()
  expect fields.root().children().filter_map(child => child.key()?.text()) == ["user", "order", "n"]
  expect sketch(fields.source()) == `{user: 'ann' | order: Order(id: 7) | n: 2}`
}

test "these events have no fields" {
  event = each(
    "12:00:01 INFO saved Order(id=7)",
    "INFO <Order id=7> 'a b=1' [a b=1]",
    "INFO saved⏎ id=7",
    "INFO T(a,⏎b) id=7",
    "INFO 'a⏎b' id=7",
    "INFO id = 7",
    "INFO =7 ...=7 a=>7 a...b=7",
    "INFO /a?id=7 a:id=7 [main]id=7 'id'=7",
    "INFO T(a id=7",
  )

  expect fields_of(event) is none
}

// The fields are between the two §.
test "the fields run from the first key to the next line break outside any collection or string" {
  marked = each(
    "§ts=1 id=7§",
    "INFO /a?b=1 §http.status-code_2=7 logged in§⏎ more",
    "INFO⇥§größe=7 §\r⏎ more",
    "INFO §id=§⏎",
    "INFO §a=T(b=1,⏎ c=2) d='e⏎f' g=1§⏎ h=2",
    "INFO §a='b' +⏎ 'c' d=1§⏎ e=2",
    "INFO §a=Array⏎(⏎ [0] => 1⏎)§⏎ b=2",
    "INFO §a=T(b=1⏎ c⏎§",
    "INFO §a='b⏎ c⏎§",
    "INFO ␛[36m§id␛[0m=␛[1m7§␛[0m⏎",
  )

  fields = try fields_of(marked.replace("§", ""))
  expect fields.source() == text_of(marked.split_text("§")[1]) and fields.root().kind() is :map
}

test "fields that were cut are incomplete" {
  fields = try fields_of("INFO a=1 b={each("T(c=1", "'c", "12...", "12 ... (truncated)")}⏎")
  expect fields.root().is_incomplete() and fields.root().get("b")?.is_incomplete() == true
}
