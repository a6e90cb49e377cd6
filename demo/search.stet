// Prints the lines of the matches in the log that's on standard input. Its arguments are NAME,
// KEY VALUE, or NAME KEY VALUE. --limit BYTES may come before them.
import dumps { Event, Match }
import io

type Problem = usage | not_utf8

fn main() {
  var words = Env.args().map(argument => "{argument}"), limit: Size? = none
  if words is ["--limit", bytes, ..] {
    limit = Size.of(bytes.to_int() else fail Problem.usage) else fail Problem.usage
    words.remove_range(0, 2)
  }

  if not 1 <= words.size <= 3 { fail Problem.usage }
  input = io.read_stdin()
  for event in dumps.events(input.utf8() else fail Problem.not_utf8, limit: limit) {
    for found in search(event, words) {
      Console.print("line {found.line}: {if found.is_sure { "sure" } else { "possible" }}")
    }
  }
}

fn search(event: Event, words: [Text]) -> List<Match> {
  match words {
    [key, value] => event.search(key, value)
    [name, key, value] => event.search(key, value, name)
    else => event.search_by_name(words[0])
  }
}
