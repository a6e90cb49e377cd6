// Decides whether one collection is what a search asks for, and whether that's sure.

part of dumps

data Query { name: Str?, pair: Pair? }
data Pair { key: Str, value: Str }

type Certainty = sure | possible

fn Query.judge(self, collection: Node) -> Certainty? {
  var is_sure = collection.guess() is none
  if @name is some(name) and (try judge_name(collection, name)) is :possible { is_sure = false }
  if @pair is some(pair) and (try judge_pair(collection, pair)) is :possible { is_sure = false }
  if is_sure { :sure } else { :possible }
}

fn judge_name(collection: Node, wanted: Str) -> Certainty? {
  name = try collection.name()
  if not words.has_word(name, wanted) { return none }

  // The cut <Order may have been an <OrderItem>.
  if collection.is_name_at_cut() and not words.has_word(name + "_", wanted) { return :possible }
  :sure
}

fn judge_pair(collection: Node, pair: Pair) -> Certainty? {
  value = try collection.get(pair.key)
  if value.text() != pair.value { return none }
  if value.is_settled() and (try value.key()).is_settled() { :sure } else { :possible }
}

// Whether nothing in this node is missing or guessed. Unlike an exact one, it may hold raw text.
fn Node.is_settled(self) -> Bool {
  @walk().all(node => not node.is_incomplete() and node.guess() is none)
}

// Only a name inside angle brackets has no bracket after it to show where it ends.
fn Node.is_name_at_cut(self) -> Bool {
  body = @slot().body
  if @dump.tokens[body - 1].kind is not :word { return false }
  @dump.tokens.get(body)?.kind == :ellipsis
    or (@loss() == :cut_off and @children().all(child => child.kind() is :omitted))
}
