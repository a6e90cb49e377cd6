// Decides whether one collection is what a search asks for, and whether that's sure.

part of dumps

data Query { name: Str?, pair: Pair? }
data Pair { key: Str, value: Str }

type Certainty = sure | possible

fn Query.judge(self, collection: Node) -> Certainty? {
  var is_sure = collection.guess() is none
  if @name is some(name) and (try judge_name(collection, name)) is :possible { is_sure = false }
  if @pair is some(pair) and (try @judge_pair(collection, pair)) is :possible { is_sure = false }
  if is_sure { :sure } else { :possible }
}

fn judge_name(collection: Node, wanted: Str) -> Certainty? {
  name = try collection.name()
  if not words.has_word(name, wanted) { return none }

  // The cut <Order may have been an <OrderItem>.
  if collection.is_name_at_cut() and not words.has_word(name + "_", wanted) { return :possible }
  :sure
}

fn Query.judge_pair(self, collection: Node, pair: Pair) -> Certainty? {
  value = collection.get(pair.key) else {
    // The key may be in the part that's missing.
    return if @name is not none and collection.is_incomplete() { :possible } else { none }
  }

  if value.has_text(pair.value) {
    is_sure =
      value.is_settled() and (try value.key()).is_settled() and not value.is_before_cut_digits()
    return if is_sure { :sure } else { :possible }
  }

  if value.may_be_start_of(pair.value) or value.may_run_past(pair.value) { :possible } else { none }
}

// Recognizes the cut 12 and the shortened 12... as what may be left of 1234.
fn Node.may_be_start_of(self, wanted: Str) -> Bool {
  loss = @loss() else return false
  match @kind() {
    :omitted => true

    // A string's mark comes after its closing quote, unless that was lost.
    :string => if loss is :cut_off {
      is_start_without_mark(@text(), wanted)
    } else {
      wanted.starts_with(@text().trim_end())
    }
    else => is_start_without_mark(@plain(), wanted)
  }
}

fn is_start_without_mark(text: Str, wanted: Str) -> Bool {
  // Only whitespace and a mark may differ. Looking from the front spares each level of a deep
  // printout a reading of the same ending.
  rest = text[text.common_prefix(wanted).size..].trim_start()
  if not rest[rest.first_bytes(marks.longest_mark).size..].trim_start().is_empty() { return false }
  wanted.starts_with(marks.without_last_mark(text.trim_end()).trim_end())
}

// Recognizes an unquoted value that may have taken in the words after it, as 7 logged in and
// "ann": denied have.
fn Node.may_run_past(self, wanted: Str) -> Bool {
  if @kind() is :string { return false }
  if @starts_with_string()
      and is_break(@dump.plain(@slot().body_end, @slot().end))
      and @dump.unquoted(@slot().body, @slot().body_end) == wanted {
    return true
  }

  // Only a collection's name is unquoted text, as in user=Ann {n=1}.
  unquoted = @dump.plain(@slot().first, @slot().opening else @slot().end)
  wanted.size < unquoted.size and @plain().strip_prefix(wanted) is some(rest) and is_break(rest)
}

fn Node.starts_with_string(self) -> Bool {
  @dump.tokens[@slot().first..@slot().end].first()?.kind is some(:string | :cut_string)
}

// Whether a value could have ended before this rest of it. It can't before the ".5" of 7.5.
fn is_break(rest: [u8]) -> Bool {
  rest is [' ' | ',', ..] | [':' | ';' | '.'] | [':' | ';' | '.', ' ' | '\t' | '\r' | '\n', ..]
}

// Whether nothing in this node is missing or guessed. Unlike an exact one, it may hold raw text.
fn Node.is_settled(self) -> Bool {
  claim if result { @is_beyond_doubt() }

  @walk().all(node => not node.is_incomplete() and node.guess() is none)
}

// The cut T(total=1,00 is read as a whole 1, though it may have been 1,000.
fn Node.is_before_cut_digits(self) -> Bool {
  next = @slot().end + 1
  @kind() is :number
    and @dump.plain(@slot().end, @dump.tokens.size).bytes is [',', '0'..='9', ..]
    and @other(@dump.tree.owners[next]).loss() == :cut_off
}

// Only a name inside angle brackets has no bracket after it to show where it ends.
fn Node.is_name_at_cut(self) -> Bool {
  body = @slot().body
  if @dump.tokens[body - 1].kind is not :word { return false }
  @dump.tokens.get(body)?.kind == :ellipsis
    or (@loss() == :cut_off and @children().all(child => child.kind() is :omitted))
}
