// Decides whether one collection is what a search asks for, and whether that's sure.

part of dumps

data Query { name: Str?, pair: Pair? }
data Pair { key: Str, value: Str }

type Certainty = sure | possible

fn Query.judge(self, collection: Node) -> Certainty? {
  var is_sure = collection.guess() is none
  if @name is some(name) and (try judge_name(collection, name)) is :possible { is_sure = false }
  if @pair is some(pair) and (try @judge_pair(collection, pair)) is :possible { is_sure = false }
  if is_sure { :sure } else { :possible }
}

fn judge_name(collection: Node, wanted: Str) -> Certainty? {
  name = try collection.name()
  if not words.has_word(name, wanted) { return none }

  // The cut <Order may have been an <OrderItem>.
  if collection.is_name_at_cut() and not words.has_word(name + "_", wanted) { return :possible }
  :sure
}

fn Query.judge_pair(self, collection: Node, pair: Pair) -> Certainty? {
  value = collection.get(pair.key) else {
    // The key may be in the part that's missing.
    return if @name is not none and collection.is_incomplete() { :possible } else { none }
  }

  if value.has_text(pair.value) {
    is_sure =
      value.is_settled() and (try value.key()).is_settled() and not value.is_before_cut_digits()
    return if is_sure { :sure } else { :possible }
  }

  is_possible = value.may_be_start_of(pair.value)
    or value.may_run_past(pair.value)
    or value.may_be_cut_on_first_line(pair.value)
  if is_possible { :possible } else { none }
}

// Recognizes the cut 12 and the shortened 12... as what may be left of 1234.
fn Node.may_be_start_of(self, wanted: Str) -> Bool {
  loss = @loss() else return false
  match @kind() {
    :omitted => true

    // A string's mark comes after its closing quote, unless that was lost.
    :string => if loss is :cut_off {
      is_start_without_mark(@text(), wanted)
    } else {
      wanted.starts_with(@text().trim_end())
    }
    else => is_start_without_mark(@plain(), wanted)
  }
}

// Recognizes a value that may have been cut on its key's line, and then took in a stack trace.
fn Node.may_be_cut_on_first_line(self, wanted: Str) -> Bool {
  if not @is_incomplete() and not @may_reach_cut() { return false }
  first = @slot().first

  // If none of it is on that line, it could have been anything.
  if @key() is some(key) and @dump.plain(key.slot().end, first).has('\n') { return true }
  if @kind() is not :string and is_first_line_start_of(@plain(), wanted) { return true }
  if not @starts_with_string() { return false }

  string = @dump.plain(first, first + 1)
  if string.has('\n') {
    return is_start_without_mark(scalars.unquote(first_line(string), is_closed: false), wanted)
  }

  // The string closes on that line, so only a mark or a wrapped string's + may follow it there.
  is_wrapped = @slot().body_end > first + 1
  (is_wrapped or is_first_line_start_of(@dump.plain(first + 1, @slot().end), ""))
    and wanted.starts_with(@dump.unquoted(first, first + 1).trim_end())
}

// A comma in a trace ends the value early, but only as a guess, since no key follows it.
fn Node.may_reach_cut(self) -> Bool {
  @guess() is not none
    and @parent() is some(collection)
    and collection.loss() == :cut_off
    and collection.children().last_where(child => child.key() is not none)?.id == @id
}

fn is_first_line_start_of(text: Str, wanted: Str) -> Bool {
  text[..reach(text, wanted)].cut('\n') is (line, some(_)) and is_start_without_mark(line, wanted)
}

fn is_start_without_mark(text: Str, wanted: Str) -> Bool {
  reach(text, wanted) == text.size
    and wanted.starts_with(marks.without_last_mark(text.trim_end()).trim_end())
}

// How much of the text could be the start of the wanted one, with whitespace and a mark after it.
// Looking from the front spares each level of a deep printout a reading of the same ending.
fn reach(text: Str, wanted: Str) -> Size {
  rest = text[text.common_prefix(wanted).size..].trim_start()
  text.size - rest[rest.first_bytes(marks.longest_mark).size..].trim_start().size
}

// Recognizes an unquoted value that may have taken in the words after it, as 7 logged in and
// "ann": denied have.
fn Node.may_run_past(self, wanted: Str) -> Bool {
  if @kind() is :string { return false }
  if @starts_with_string()
      and may_follow_value(@dump.plain(@slot().body_end, @slot().end))
      and @dump.unquoted(@slot().body, @slot().body_end) == wanted {
    return true
  }

  // Only a collection's name is unquoted text, as in user=Ann {n=1}.
  unquoted = @dump.plain(@slot().first, @slot().opening else @slot().end)
  wanted.size < unquoted.size
    and @plain().strip_prefix(wanted) is some(rest)
    and may_follow_value(rest)
}

fn Node.starts_with_string(self) -> Bool {
  @dump.tokens[@slot().first..@slot().end].first()?.kind is some(:string | :cut_string)
}

// Whether a value could have ended before this rest of it. It can't before the ".5" of 7.5.
fn may_follow_value(rest: [u8]) -> Bool {
  rest is [' ' | ',', ..] | [':' | ';' | '.'] | [':' | ';' | '.', ' ' | '\t' | '\r' | '\n', ..]
}

// Whether nothing in this node is missing or guessed. Unlike an exact one, it may hold raw text.
fn Node.is_settled(self) -> Bool {
  claim if result { @is_beyond_doubt() }

  @walk().all(node => not node.is_incomplete() and node.guess() is none)
}

// The cut T(total=1,00 is read as a whole 1, though it may have been 1,000.
fn Node.is_before_cut_digits(self) -> Bool {
  next = @slot().end + 1
  @kind() is :number
    and @dump.plain(@slot().end, @dump.tokens.size).bytes is [',', '0'..='9', ..]
    and (@dump.tokens[next].kind is :unread or @other(@dump.tree.owners[next]).loss() == :cut_off)
}

// Only a name inside angle brackets has no bracket after it to show where it ends.
fn Node.is_name_at_cut(self) -> Bool {
  body = @slot().body
  if @dump.tokens[body - 1].kind is not :word { return false }
  @dump.tokens.get(body)?.kind == :ellipsis
    or (@loss() == :cut_off and @children().all(child => child.kind() is :omitted))
}
