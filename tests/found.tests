// Searches a whole log, which is spelled as the tickets do.
import dumps { Match }
import ./events { log_of }

pub fn named(log: Str, name: Str) -> List<Match> {
  text = log_of(log)
  dumps.events(text).list().flat_map(event => event.search_by_name(name))
}

// Each match's line and text, with a ? after the line if it's only possible.
pub fn shown(matches: [Match]) -> List<Text> {
  matches.map(it => {
    "{it.line}{if it.is_sure { "" } else { "?" }} {it.node().text().replace("\n", "⏎")}"
  })
}
