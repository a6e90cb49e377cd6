// Indents the printout or log line that's on standard input.
import dumps
import io

fn main() {
  dump = dumps.parse(io.read_stdin().utf8_lossy())
  for line in dump.root().indented().lines() { Console.print(line) }
}
