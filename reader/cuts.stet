// Marks the nodes that a missing bracket or quote cut short. This is done last, from the nodes'
// places alone, so no choice about how to read the text can lose the mark.
import ./atoms { Source }
import ./brackets { Group }
import ./tokens { Token }
import ./tree { Id, Slot }

// If this token is a bracket or a string that's never closed, the end of all that it takes in.
pub spec fn unclosed_end(tokens: [Token], groups: [Group?], at: Int) -> Int? {
  if not 0 <= at < min(tokens.size, groups.size) { return none }
  if tokens[at].kind is :cut_string { return at + 1 }
  if groups[at] is some(group) and not group.is_closed { group.end } else { none }
}

pub spec fn holds(slots: [Slot], id: Int, at: Int) -> Bool {
  0 <= id < slots.size and slots[id].first <= at < slots[id].end
}

// Whether this child or its key holds the token.
pub spec fn entry_holds(slots: [Slot], child: Int, at: Int) -> Bool {
  holds(slots, child, at)
    or (0 <= child < slots.size and slots[child].key is some(key) and holds(slots, key, at))
}

// A node is cut off if it holds something that's still unclosed where the node ends. So is the
// innermost node around anything that's unclosed.
pub spec fn shows_cuts(slots: [Slot], id: Int, tokens: [Token], groups: [Group?]) -> Bool {
  if not 0 <= id < slots.size { return true }
  slot = slots[id]
  slot.loss == :cut_off or every at in slot.first..slot.end {
    if unclosed_end(tokens, groups, at) is some(end) {
      end != slot.end and any child in slot.children { entry_holds(slots, child, at) }
    }
  }
}

pub spec fn shows_every_cut(slots: [Slot], tokens: [Token], groups: [Group?]) -> Bool {
  every id in 0..slots.size { shows_cuts(slots, id, tokens, groups) }
}

pub spec fn end_after_starting(groups: [Group?]) -> Bool {
  every at, slot in groups {
    if slot is some(group) { at < group.end }
  }
}

// Whether these are the same nodes, in the same places.
spec fn have_same_shape(a: [Slot], b: [Slot]) -> Bool {
  a.size == b.size and every id, slot in a { slot == Slot { ..b[id], loss: slot.loss } }
}

pub fn mark_cuts(edit slots: List<Slot>, source: Source) {
  proved require end_after_starting(source.groups)
  claim shows_every_cut(slots, source.tokens, source.groups)
  claim have_same_shape(slots, old slots)

  // For each place where something ends unclosed, the last such thing to start.
  var latest = Map<Int, Int>()
  for at in 0..source.tokens.size {
    invariant every done in 0..at {
      if unclosed_end(source.tokens, source.groups, done) is some(end) {
        latest.get(end) is some(start) and done <= start
      }
    }

    if cut_end(source, at) is some(end) { latest[end] = at }
  }

  if latest.is_empty() { return }
  for id in 0..slots.size {
    invariant every done in 0..id { shows_cuts(slots, done, source.tokens, source.groups) }

    ends_unclosed = latest.get(slots[id].end) is some(at) and slots[id].first <= at
    if ends_unclosed or has_own_cut(slots, id, source) { slots[id].loss = :cut_off }
  }
}

// Whether something is unclosed among the tokens that none of a node's children or keys holds.
fn has_own_cut(slots: [Slot], id: Id, source: Source) -> Bool {
  require id < slots.size
  claim result or every at in slots[id].first..slots[id].end {
    unclosed_end(source.tokens, source.groups, at) is none
      or any child in slots[id].children { entry_holds(slots, child, at) }
  }

  var from = slots[id].first
  for child in slots[id].children {
    // This doesn't rely on the children being in order, or inside their parent.
    invariant every at in slots[id].first..from {
      unclosed_end(source.tokens, source.groups, at) is none
        or any other in slots[id].children { entry_holds(slots, other, at) }
    }

    if slots[child].key is some(key) {
      if has_unclosed(source, from, slots[key].first) { return true }
      from = slots[key].end
    }

    if has_unclosed(source, from, slots[child].first) { return true }
    from = slots[child].end
  }

  has_unclosed(source, from, slots[id].end)
}

fn has_unclosed(source: Source, first: Size, end: Size) -> Bool {
  for at in first..end {
    if cut_end(source, at) is not none { return true }
  }

  false
}

fn cut_end(source: Source, at: Size) -> Size? {
  claim result == unclosed_end(source.tokens, source.groups, at)

  group = source.groups[at]
  if source.tokens[at].kind is :cut_string { return at + 1 }
  if group?.is_closed == false { group?.end } else { none }
}
