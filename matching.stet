// Decides whether one collection is what a search asks for, and whether that's sure.

part of dumps

data Query { name: Str }

type Certainty = sure | possible

fn Query.judge(self, collection: Node) -> Certainty? {
  name = try collection.name()
  if not words.has_word(name, @name) { return none }

  // The cut <Order may have been an <OrderItem>.
  is_name_whole = not collection.is_name_at_cut() or words.has_word(name + "_", @name)
  if is_name_whole and collection.guess() is none { :sure } else { :possible }
}

// Only a name inside angle brackets has no bracket after it to show where it ends.
fn Node.is_name_at_cut(self) -> Bool {
  body = @slot().body
  if @dump.tokens[body - 1].kind is not :word { return false }
  @dump.tokens.get(body)?.kind == :ellipsis
    or (@loss() == :cut_off and @children().all(child => child.kind() is :omitted))
}
