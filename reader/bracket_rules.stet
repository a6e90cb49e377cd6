// What's claimed of the groups, and what holds while they're being found.

part of brackets

// A closed group ends with a bracket of its own kind. Any other runs to the end of the text, or up
// to a closing bracket of another kind.
spec fn is_sound(tokens: [Token], start: Int, group: Group) -> Bool {
  0 <= start < group.end <= tokens.size
    and tokens[start].kind is :open(bracket)
    and if group.is_closed {
      tokens[group.end - 1].kind == :close(bracket)
    } else {
      group.end == tokens.size
        or (tokens[group.end].kind is :close(other) and other != bracket and other != :angle)
    }
}

// No closing bracket is used twice, so in "[[1]" one list has to be left open.
spec fn share_no_bracket(groups: [Group?]) -> Bool {
  every i in 0..groups.size {
    every j in 0..i {
      if groups[i] is some(a) and groups[j] is some(b) and a.is_closed and b.is_closed {
        a.end != b.end
      }
    }
  }
}

// Any "(", "[" or "{", or a "<" that starts a word and has a letter after it, as in <User 0x1f>.
pub spec fn is_sure_opening(text: [u8], tokens: [Token], index: Int) -> Bool {
  if not 0 <= index < tokens.size { return false }
  token = tokens[index]
  if token.kind is not :open(:angle) { return token.kind is :open(_) }
  at = token.start
  at + 1 < text.size
    and text[at + 1] is 'a'..='z' | 'A'..='Z'
    and (at == 0
      or index == 0
      or tokens[index - 1].kind is not :word
      or text[at - 1] is not 'a'..='z' | 'A'..='Z' | '0'..='9' | '.')
}

// A group that starts inside another ends inside it too, before that one's closing bracket.
spec fn are_nested(groups: [Group?]) -> Bool {
  every j in 0..groups.size {
    every i in 0..j {
      if groups[i] is some(outer) and groups[j] is some(inner) and j < outer.end {
        inner.end <= if outer.is_closed { outer.end - 1 } else { outer.end }
      }
    }
  }
}

// A ")", "]" or "}" before done closes a group, unless no bracket of its kind is open there.
spec fn wastes_no_bracket(tokens: [Token], groups: [Group?], done: Int) -> Bool {
  groups.size == tokens.size and every at, token in tokens {
    if at < done and token.kind is :close(bracket) and bracket != :angle {
      (any slot in groups {
        slot is some(group) and group.is_closed and group.end == at + 1
      })
        or every i in 0..at {
          if tokens[i].kind == :open(bracket) { groups[i] is some(group) and group.end <= at }
        }
    }
  }
}

// How many more brackets of this kind are opened than closed.
pub spec fn surplus(tokens: [Token], bracket: Bracket) -> Int {
  tokens.count(token => token.kind == :open(bracket))
    - tokens.count(token => token.kind == :close(bracket))
}

pub spec fn has_unclosed(groups: [Group?]) -> Bool {
  any slot in groups { slot is some(group) and not group.is_closed }
}

// What holds once the tokens before done have been read.
spec fn Matcher.is_valid(self, done: Int) -> Bool {
  @groups.size == @tokens.size
    and 0 <= done <= @tokens.size
    and (every i, slot in @groups {
      if slot is some(group) { is_sound(@tokens, i, group) and group.end <= done }
    })
    and share_no_bracket(@groups)
    and are_nested(@groups)
    and wastes_no_bracket(@tokens, @groups, done)
    and @has_valid_stack(done)
    and @has_every_opening(done)
    and @has_valid_counts(done)
}

// The brackets that are still open are in order, and no finished group holds one.
spec fn Matcher.has_valid_stack(self, done: Int) -> Bool {
  every j, opening in @stack {
    opening.index < min(done, @tokens.size)
      and @tokens[opening.index].kind == :open(opening.bracket)
      and not (opening.is_doubtful and is_sure_opening(@text, @tokens, opening.index))
      and (every i in 0..j { @stack[i].index < opening.index })
      and every i, slot in @groups {
        if slot is some(group) { not i <= opening.index < group.end }
      }
  }
}

// Each sure opening before done has its group, or is still open.
spec fn Matcher.has_every_opening(self, done: Int) -> Bool {
  every i in 0..@tokens.size {
    if i < min(done, @groups.size) and is_sure_opening(@text, @tokens, i) {
      @groups[i] is not none or any opening in @stack { opening.index == i }
    }
  }
}

// Until a group is left unclosed, each opening bracket is either closed or on the stack.
spec fn Matcher.has_valid_counts(self, done: Int) -> Bool {
  0 <= done <= @tokens.size and every bracket: Bracket {
    @open_counts[Int(bracket)] == @stack.count(opening => opening.bracket == bracket)
      and (bracket == :angle
        or has_unclosed(@groups)
        or surplus(@tokens[..done], bracket) <= @open_counts[Int(bracket)])
  }
}

// A token that opens nothing and has nothing to close can be passed over.
proof fn passes_over(matcher: Matcher, index: Int) {
  claim if matcher.is_valid(index) and index < matcher.tokens.size {
    token = matcher.tokens[index]
    has_work = is_sure_opening(matcher.text, matcher.tokens, index)
      or (token.kind is :close(bracket)
        and bracket != :angle
        and matcher.open_counts[Int(bracket)] > 0)
    has_work or matcher.is_valid(index + 1)
  }
}
