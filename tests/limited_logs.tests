// A limit on how much of each event is read, which its tree, its fields and its searches keep to.
import dumps { Dump, Event }
import json
import ./helpers/found { fields_of, having, lines, named, shown }
import ./helpers/texts { text_and_limit, text_of }

const order_log = "INFO Order(id=7)⏎INFO Order(id=8, note='a long, long note',⏎  next=Order(id=9))⏎INFO Order(id=9)⏎"

test "each event has the whole limit to itself" {
  log = text_of(order_log)
  events = dumps.events(log, limit: 30).list()
  expect events.map(it => "{it.line} {it.offset} {it.is_over_limit()}")
    == ["1 0 false", "2 17 true", "4 80 false"]
  expect events.map(it => it.parse().is_over_limit()) == [false, true, false]
  expect lines(having(log, "id", "8", limit: 30)) == "2"
  expect lines(having(log, "id", "9", limit: 30)) == "4"
  expect lines(having(log, "id", "9")) == "3 4"
}

test "an event's last line break counts" {
  expect dumps.events("INFO a\nINFO b", limit: 6).map(it => it.is_over_limit()) == [true, false]
}

test "an event's color codes don't count" {
  log = text_of("␛[1mINFO␛[0m a␛[0m⏎␛[1mINFO␛[0m ab⏎")
  expect dumps.events(log, limit: 7).map(it => it.is_over_limit()) == [false, true]
}

test "an event that's over the limit can be read again in full" {
  log = text_of(order_log)
  whole = Event { ..try dumps.events(log, limit: 30).get(1), limit: none }
  expect not whole.is_over_limit() and lines(whole.search("id", "9")) == "3"
}

fn place_of(event: Event) -> Text { "{event.line} {event.offset} {event.text}" }

fn has_nine(line: Str) -> Bool { line.contains("id=9") }

test "the limit doesn't change the events, and my own test sees all of each line" {
  log = text_of(order_log)
  limit = each(0, 3, 30, 1000)
  expect dumps.events(log, limit: limit).map(place_of) == dumps.events(log).map(place_of)
  expect dumps.events(log, has_nine, limit).map(place_of)
    == dumps.events(log, has_nine).map(place_of)
  expect dumps.events(log, has_nine, limit).map(it => it.is_over_limit())
    == [60, 20, 17].map(size => size > limit)
}

expect lines(having("INFO Order(id=7, to='Ann')", "to", "Ann", limit: 26)) == "1"
expect lines(having("INFO Order(id=7, to='Ann')", "to", "Ann", limit: 1000)) == "1"
expect named("Order(id=7)", "Order", limit: 0).is_empty()

test "a key beyond the limit is only possible, and only with a name" {
  text = "Order(id=7, items=[10, 20, 30], to='Ann')"
  expect lines(having(text, "id", "7", limit: 25)) == "1"
  expect having(text, "to", "Ann", limit: 25).is_empty()
  expect lines(having(text, "to", "Ann", name: "Order", limit: 25)) == "1?"
}

test "an object beyond the limit isn't found" {
  text = "INFO Order(id=7) then Order(id=8)"
  orders = named(text, "Order", limit: 21)
  expect shown(orders) == ["1 Order(id=7)"] and orders[0].node().is_exact()
  expect having(text, "id", "8", limit: 21).is_empty()
}

test "a string is searched as far as the limit" {
  text = `{"msg":"saved Order(id=7) and Order(id=8)"}`
  expect lines(having(text, "id", "7", limit: 29)) == "1"
  expect having(text, "id", "8", limit: 29).is_empty()
}

test "a number is only possible if the limit falls among its thousands" {
  expect lines(having("T(total=1,000)", "total", "1", limit: each(9..14))) != "1"
  expect lines(having("T(total=1,000)", "total", "1", limit: 10)) == "1?"
  expect lines(having("T(total=1,n=2)", "total", "1", limit: 10)) == "1"
}

test "a stack frame that the limit falls in is still skipped" {
  expect named("ERROR x⏎⇥at a.Order(Order.java:4)⏎", "Order", limit: each(0..35)).is_empty()
  expect having("⇥at f id=7 n=1", "id", "7", limit: each(0..15)).is_empty()
}

fn fields_to(marked: Str) -> Dump? {
  (text, limit) = text_and_limit(marked)
  fields_of(text, limit)
}

test "fields that run to the limit are cut off, and have the rest of the event" {
  rest = each("§34 n=1⏎ more", " §n=1", "§⏎", "⏎§(1)")
  fields = try fields_to("INFO a=1 id=12{rest}")
  expect fields.source() == text_of("a=1 id=12{rest}".replace("§", ""))
  expect fields.is_over_limit() and fields.root().loss() == :cut_off
  expect fields.root().get("a")?.to_int() == 1 and fields.root().get("id")?.loss() == :cut_off
  expect fields.root().get("n") is none
}

test "fields that end before the limit are whole" {
  fields = try fields_to("INFO a=1 id=12⏎⇥at§ a.B.c(B.java:4)")
  expect fields.source() == "a=1 id=12" and not fields.is_over_limit() and fields.root().is_exact()
}

expect fields_to("INFO saved §id=7") is none
expect fields_to("INFO saved id§=7") is none

test "a field that the limit splits is only possible, and a later one isn't found" {
  text = "{each("INFO ", "")}a=1 id=1234 n=2"
  limit = text.size - "34 n=2".size
  expect lines(having(text, "a", "1", limit: limit)) == "1"
  expect lines(having(text, "id", each("12", "1234"), limit: limit)) == "1?"
  expect having(text, "n", "2", limit: limit).is_empty()
}

test "a value that the limit cuts inside a string is only possible" {
  (text, key, value, limit) = each(
    (`{"msg":"T(total=1,000)"}`, "total", "1", 18),
    (`{"log":"{\"msg\":\"T(total=1,000)\"}"}`, "total", "1", 29),
    (`{"msg":"T(to=Smith, John)"}`, "to", "Smith", 19),
    (`{"msg":"T(to=Smith, John)"}`, "to", "Smith", 20),
    (`{"msg":"T(to='a'... 5 more characters)"}`, "to", "a", 16),
  )

  expect lines(having(text, key, value, limit: limit)) == "1?"
}

expect not having(`{"msg":"T(to='O'Brien')"}`, "to", "O", limit: 16).any(it => it.is_sure)
expect lines(having(`{"msg":"T(id=7, n=1)"}`, "id", "7", limit: each(15..=18))) == "1"

test "a value isn't sure for want of an end to the words or the whitespace after it" {
  rest = each(", {"x".repeat(5000)}", "{" ".repeat(5000)}x", ", {"\n".repeat(5000)}x")
  record = "T(to={each("7", "'7'; a")}{rest})"
  for text in [copy record, json.encode(record)] {
    for limit in 0..12 {
      expect not having(text, "to", "7", limit: limit).any(it => it.is_sure)
    }
  }
}

test "a record among a value's words is found once the limit has reached it" {
  log = "INFO req=␛[1ma1 saved <␛[0mUser 7> ok=1"
  for limit in 0..35 {
    found = shown(named(log, "User", limit))
    if limit <= "INFO req=a1 saved ".size { expect found.is_empty() }
    if limit >= "INFO req=a1 saved <User 7>".size { expect found == ["1 <User 7>"] }
  }
}

test "such a record is only possible until something shows where its name ends" {
  log = "INFO req=a1 saved <User 7> ok=1"
  expect shown(named(log, "User", limit: 23)) == ["1? <User"]
  expect shown(named(log, "User", limit: 25)) == ["1 <User 7"]
}

test "a comma within the look past a limit keeps a match from being sure" {
  start = "T(msg=failed id=7 n=2" + " x=1".repeat(200)
  expect lines(having(start + ")", "id", "7", limit: 21)) == "1"
  expect lines(having(start + ")", "id", "7")) == "1"
  expect lines(having(start + ", k=1)", "id", "7", limit: 21)) == "1?"
  expect having(start + ", k=1)", "id", "7").is_empty()
}
