// Searches a whole log, which is spelled as text_of says.
import dumps { Dump, Match }
import ./texts { text_of }

// The fields of the log's first event.
pub fn fields_of(log: Str, limit: Size? = none) -> Dump? {
  text = text_of(log)
  (try dumps.events(text, limit: limit).first()).fields()
}

pub fn named(log: Str, name: Str, limit: Size? = none) -> List<Match> {
  text = text_of(log)
  dumps.events(text, limit: limit).list().flat_map(event => event.search_by_name(name))
}

pub fn having(
  log: Str,
  key: Str,
  value: Str,
  name: Str? = none,
  limit: Size? = none,
) -> List<Match> {
  text = text_of(log)
  dumps.events(text, limit: limit).list().flat_map(event => event.search(key, value, name))
}

// Each match's line, with a ? after it if the match is only possible.
pub fn lines(matches: [Match]) -> Text { matches.map(it => line_of(it)).join(" ") }

fn line_of(found: Match) -> Text { "{found.line}{if found.is_sure { "" } else { "?" }}" }

// Each match's line and text.
pub fn shown(matches: [Match]) -> List<Text> {
  matches.map(it => "{line_of(it)} {it.node().text().replace("\n", "⏎").replace("\t", "⇥")}")
}

pub fn describe_match(found: Match, lines_before: Int = 0) -> Text {
  "{found.line + lines_before} {found.is_sure} {found.node().indented()}"
}

// Searches in each way, for what noise is likely to have.
pub fn everything(log: Str, limit: Size? = none) -> List<Match> {
  named(log, "Foo", limit)
    + having(log, "x", "1", limit: limit)
    + having(log, "x", "a", "Foo", limit)
}
