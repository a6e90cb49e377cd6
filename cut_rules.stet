// What's claimed of a text that was cut short, in terms of the nodes that a caller gets.

part of dumps

// If this token is in the node, and is a bracket or a string that's never closed, where that ends.
spec fn Node.unclosed_end(self, at: Int) -> Int? {
  if not cuts.holds(@dump.tree.slots, @id, at) { return none }
  cuts.unclosed_end(@dump.tokens, @dump.groups, at)
}

// Whether a bracket or a string anywhere in this node is never closed.
spec fn Node.holds_unclosed(self) -> Bool {
  any at in 0..@dump.tokens.size { @unclosed_end(at) is not none }
}

// Whether one of them runs to the node's end, as a collection's own bracket does.
spec fn Node.ends_unclosed(self) -> Bool {
  any at in 0..@dump.tokens.size {
    @unclosed_end(at) is some(end) and end == @dump.tree.slots[@id].end
  }
}

// Whether each of them is in a node that was found and is cut off, or in one that's still waiting.
spec fn Node.cuts_are_among(self, found: [Node], waiting: [Id]) -> Bool {
  every at in 0..@dump.tokens.size {
    @unclosed_end(at) is none
      or (any node in found { node.is_cut_around(at) })
      or any id in waiting { cuts.holds(@dump.tree.slots, id, at) }
  }
}

spec fn Node.is_cut_around(self, at: Int) -> Bool {
  cuts.holds(@dump.tree.slots, @id, at) and @dump.tree.slots[@id].loss == :cut_off
}

// Whether ids has each of these children, and their keys.
spec fn has_entries(ids: [Id], slots: [Slot], children: [Id]) -> Bool {
  every child in children {
    ids.has(child)
      and child < slots.size
      and if slots[child].key is some(key) { ids.has(key) } else { true }
  }
}

// This doesn't depend on how the brackets were paired: a text that opens more of one kind than it
// closes is never called whole.
pub proof fn surplus_is_noticed(text: Str) {
  claim if parse(text) returns dump {
    if dump.root().is_whole() returns is_whole {
      every bracket: Bracket {
        if bracket != :angle and brackets.surplus(dump.tokens, bracket) > 0 { not is_whole }
      }
    }
  }
}

// If the text ends inside a string, its root is cut off.
pub proof fn cut_string_is_noticed(text: Str) {
  claim if parse(text) returns dump {
    if dump.tokens.last()?.kind == :cut_string { dump.root().loss() == :cut_off }
  }
}
