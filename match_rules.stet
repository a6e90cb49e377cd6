// What's claimed of a match that's called sure.

part of dumps

// The last part goes by the text, so it holds even if a node were to lack its label.
spec fn Node.is_beyond_doubt(self) -> Bool {
  @id < @dump.tree.slots.size
    and @dump.tree.slots[@id].loss is none
    and @dump.tree.slots[@id].doubt is none
    and not @holds_unclosed()
}

// A match is only called sure if the query judges its collection so.
spec fn Query.bears_out(self, found: Match) -> Bool {
  not found.is_sure or @judge(found.node()) == :sure
}
