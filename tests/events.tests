// Rule 7: the events are exactly the log, and nothing in one changes how another is read.
import dumps
import random
import ./helpers/choices { pick }
import ./helpers/noise { noise }
import ./helpers/texts { text_of }

fn first_lines(log: Str) -> List<Int> { dumps.events(text_of(log)).map(event => Int(event.line)) }

test "an event that's cut off doesn't take in the next" {
  log = text_of(
    "12:00:01 ERROR lost Order(id=7, to='Smi⏎12:00:02 INFO saved⏎Order(id=8,⏎      to='Ann')⏎WARN: slow"
  )

  events = dumps.events(log).list()
  expect events.map(event => "{event.line} {event.offset}") == ["1 0", "2 40", "5 88"]
  cut = events[0].parse()
  whole = events[1].parse()
  expect cut.value().loss() == :cut_off and cut.source() == events[0].text
  expect whole.value().is_exact() and whole.value().get("id")?.to_int() == 8
}

const mixed_log = `starting⏎[2027-01-08 12:00:01] a⏎␛[31mERROR␛[0m b⏎ERRORS: 2⏎  INFO c⏎Jan  8 12:00:01 d⏎{"n":1}⏎ts=1 n=2⏎`

test "a log may mix formats, and its events keep their color" {
  expect first_lines(mixed_log) == [1, 2, 3, 6, 7, 8]
  log = text_of(mixed_log)
  expect dumps.events(log).get(2)?.text == text_of("␛[31mERROR␛[0m b⏎ERRORS: 2⏎  INFO c⏎")
}

fn begins_with(line: Str, start: Str) -> Bool { line.starts_with(start) }

test "my own test of a line takes the place of the usual one" {
  log = text_of(mixed_log)
  expect dumps.events(log, begins_with(_, "ERROR")).map(event => event.line) == [1, 3, 4]
}

fn is_rule(line: Str) -> Bool { line == "--" }

test "my test sees no color and no line break" {
  log = text_of("a⏎--⏎b⏎-␛[0m-\r⏎-- ⏎--")
  expect dumps.events(log, is_rule).map(event => event.line) == [1, 2, 4, 6]
}

expect first_lines("").is_empty()
expect first_lines("⏎") == [1]
expect first_lines("⏎⏎INFO⏎⏎") == [1, 3]

const starts: List<Text> = [
  "2027-01-08",
  "2027-01-08T12:00:01Z",
  "2027/01/08 a",
  "12:00:01",
  "12:00:01.123 a",
  "Jan  8 12:00:01",
  "Feb 8 12:00:01",
  "Dec 18 12:00:01 a",
  "Sep  08 12:00:01",
  "TRACE",
  "DEBUG a",
  "INFO:root:a",
  "WARN]",
  "WARNING",
  "ERROR—a",
  "FATAL\r",
  "CRITICAL-",
  `{"`,
  "time=",
  "ts=1",
  "level=info",
  "IN␛[0mFO",
  "␛[2m12␛[0m:00:01",
]

const continuations: List<Text> = [
  "",
  " INFO",
  "[[INFO",
  "[ INFO",
  "info",
  "INFOS",
  "INFO2",
  "INFO_",
  "INFOé",
  "WARNIN",
  "ERROR␛[0mS",
  "2027-01/08",
  "2027-1-8",
  "2027-01-0",
  "12:00",
  "1:00:01",
  "Jan 8",
  "Jan8 12:00:01",
  "Jan   8 12:00:01",
  "Jam  8 12:00:01",
  "Jan 123 12:00:01",
  "\{ \"",
  "\{'",
  "times=1",
  "ts =1",
  "⇥at a.B.c(B.java:4)",
  "a\rINFO",
]

test "these lines start an event, even inside a collection or a string" {
  first = each("a", "T(a=[", "'a")
  margin = each("", "[", "␛[1m[")
  for line in starts { expect first_lines("{first}⏎{margin}{line}") == [1, 2] }
}

test "these lines don't" {
  for line in continuations { expect first_lines("a⏎{line}") == [1] }
}

test "a log is split back into the events that it was made of" (seed: u64) {
  var rng = random.new(seed)
  made = List.filled_by(rng.below(8), _ => {
    indented = noise(edit rng).replace("\n", "\n ")
    text_of("{pick(edit rng, starts)} {indented}⏎")
  })

  log = made.join("")
  expect dumps.events(log).map(event => copy event.text) == made
  for event in dumps.events(log) {
    expect log[event.offset..].starts_with(event.text)
    expect event.line == 1 + log[..event.offset].count("\n")
  }
}

test "any text is its events, put together" (log: Text) {
  expect dumps.events(log).map(event => event.text).join("") == log
}
