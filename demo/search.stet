// Prints the lines of the matches in the log that's on standard input. Its arguments are NAME,
// KEY VALUE, or NAME KEY VALUE.
import dumps { Event, Match }
import io

type Problem = usage | not_utf8

fn main() {
  words = Env.args().map(argument => "{argument}")
  if not 1 <= words.size <= 3 { fail Problem.usage }
  input = io.read_stdin()
  for event in dumps.events(input.utf8() else fail Problem.not_utf8) {
    for found in search(event, words) {
      Console.print("line {found.line}: {if found.is_sure { "sure" } else { "possible" }}")
    }
  }
}

fn search(event: Event, words: [Text]) -> List<Match> {
  match words {
    [key, value] => event.search(key, value)
    [name, key, value] => event.search(key, value, name)
    else => event.search_by_name(words[0])
  }
}
