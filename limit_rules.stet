// What's claimed of a limit on how much is read.

part of dumps

spec fn is_over(text: [u8], limit: Size?) -> Bool {
  limit is some(most) and colors.uncolored(text).size > most
}

// Whether all of the plain text from this offset on is one raw node, the root's last child.
spec fn Dump.stops_at(self, stop: Int) -> Bool {
  @tokens.last() is some(rest)
    and rest.kind is :unread
    and rest.start == stop
    and limits.ends_in_rest(@tree.slots, @tokens.size)
}

// A text that fits within the limit has the tree that it has with none.
pub proof fn limit_spares_what_fits(text: Str, limit: Size) {
  require text.size <= limit or not is_over(text, limit)
  claim if parse(text, limit) returns a {
    if parse(text) returns b {
      not a.is_over_limit()
        and a.input.plain == b.input.plain
        and a.tokens == b.tokens
        and a.tree == b.tree
    }
  }
}
