// Lays a tree out for a person to read, without its color codes.

part of dumps

// A collection of scalars stays on one line if it's no longer than this.
const short_collection = 40

type Step = begin(Id, Size) | finish(Id, Size)

// Writes one entry on each line, with a comment on each that's incomplete, guessed or raw. Levels
// beyond max_levels aren't indented further, or the output would grow as the square of the depth.
pub fn Node.indented(self, indent: Str = "  ", max_levels: Size = 64) -> Text {
  var output = "", steps: List<Step> = [:begin(@id, 0)]
  while steps.pop() is some(step) {
    match step {
      :begin(id, level) => {
        node = @other(id)
        margin = indent.repeat(min(level, max_levels))
        lead = if id == @id { "" } else { node.key_prefix() }
        if node.fits_on_one_line() {
          output.add(line(margin, lead + node.plain(), node.labels()))
          continue
        }

        // The root has no brackets, and its children show what it lost, so it seldom needs a line.
        heading = lead + node.opening()
        is_inset = not heading.is_empty() or id != @id
        if is_inset or node.guess() is not none {
          output.add(line(margin, heading.trim_end(), node.labels()))
        }

        steps.push(:finish(id, level))
        for _, child in reverse node.slot().children {
          steps.push(:begin(child, if is_inset { level + 1 } else { level }))
        }
      }
      :finish(id, level) => if @other(id).closing() is some(brackets) {
        output.add(line(indent.repeat(min(level, max_levels)), brackets, []))
      }
    }
  }

  output
}

fn Node.fits_on_one_line(self) -> Bool {
  if @child_count() == 0 { return true }
  plain = @plain()
  @slot().opening is not none
    and plain.size <= short_collection
    and not plain.has('\n')
    and @children().all(child => child.child_count() == 0 and child.labels().is_empty())
}

// The key and what joined it to this value, such as "id=".
fn Node.key_prefix(self) -> Text {
  key = @key() else return ""
  binder = @dump.plain(key.slot().end, @slot().first)
  key.plain() + if binder.has('\n') { binder.trim_end() + " " } else { copy binder }
}

// A collection's name and opening bracket, on one line.
fn Node.opening(self) -> Text {
  @dump.plain(@slot().first, @slot().body).words().list().join(" ")
}

// A missing bracket isn't made up.
fn Node.closing(self) -> Str? {
  if not @kind().is_collection() { return none }
  ending = @dump.tokens[@slot().body_end..@slot().end]
  last = try ending.last_where(token => token.kind is :close(_))
  @dump.input.plain[ending[0].start..last.end]
}

fn Node.labels(self) -> List<Text> {
  var found = List<Text>()
  if @key() is some(key) and not key.is_exact() { found.push("key is inexact") }
  match @kind() {
    :omitted =>
      found.push(if @omitted_count() is some(count) { "{count} omitted" } else { "omitted" })
    :circular => found.push("circular")
    :raw => found.push("raw")
    :mixed => if @id != 0 { found.push("mixed") }
    else => {}
  }

  if @loss() is some(loss) and @kind() is not :omitted { found.push(loss_label(loss)) }
  if @guess() is some(guess) { found.push("guessed: {guess_label(guess)}") }
  found
}

table loss_label(loss: Loss) -> Str {
  :cut_off  => "cut off"
  :abridged => "incomplete"
}

table guess_label(guess: Guess) -> Str {
  :separator_in_value => "one value"
  :value_end          => "where it ends"
  :separator          => "the separator"
  :omission           => "a mark, not a value"
  :closing_bracket    => "the closing bracket"
}

// Control characters are escaped, so that a value can't forge a line or drive a terminal.
fn line(margin: Str, content: Str, labels: [Text]) -> Text {
  var text = copy margin
  for character in content.chars {
    if character == '\n' {
      text.add("\\n")
    } else if character.is_unsafe_to_print() {
      text.add("\\u\{{Int(character).hex(2)}}")
    } else {
      text.push_char(character)
    }
  }

  if not labels.is_empty() {
    text.add("{if content.is_empty() { "" } else { "  " }}// {labels.join(", ")}")
  }

  text + "\n"
}
