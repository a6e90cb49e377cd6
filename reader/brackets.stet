// Pairs up brackets, and works out where a group ends if its closing bracket is missing.

part bracket_rules

import ./tokens { Bracket, Token, is_alphanumeric }

const vector_characters = ascii_set("0123456789.+-eE, \r\n")

// A group starts at its opening bracket. end is the index after its last token, which is its
// closing bracket if is_closed.
pub data Group { end: Size, is_closed: Bool }

// A doubtful "<" may be a less-than sign, so it only starts a group if a ">" closes it.
data Opening { index: Size, bracket: Bracket, is_doubtful: Bool }

type Matcher {
  groups: List<Group?>,
  stack: List<Opening> = [],
  // Counts the stack's brackets of each kind, so that a stray one needs no search of it.
  open_counts: [Int; 4] = [0; 4],
  // What's being read, for is_valid to refer to.
  text: ProofOnly<List<u8>>,
  tokens: ProofOnly<List<Token>>,
}

// Returns the group that each token starts, if any.
pub fn find_groups(text: [u8], tokens: [Token]) -> List<Group?> {
  claim result.size == tokens.size
  claim every i, slot in result {
    if slot is some(group) { is_sound(tokens, i, group) }
  }

  claim share_no_bracket(result)
  claim every i in 0..tokens.size {
    if is_sure_opening(text, tokens, i) { result[i] is not none }
  }

  claim are_nested(result)
  claim wastes_no_bracket(tokens, result, tokens.size)

  // However the brackets are paired, one is left open if too few of its kind are closed.
  claim every bracket: Bracket {
    if bracket != :angle and surplus(tokens, bracket) > 0 { has_unclosed(result) }
  }

  claim terminates

  var matcher = Matcher {
    groups: List<Group?>.filled(tokens.size, none),
    text: proof_only(text),
    tokens: proof_only(tokens),
  }

  for index, token in tokens {
    // Each of Matcher's methods keeps this, and the claims above follow from it.
    invariant matcher.is_valid(index)

    match token.kind {
      :open(:angle) => if angle_opening(text, tokens, index) is some(opening) {
        matcher.push(opening)
      }
      :open(bracket) => matcher.push(Opening { index, bracket, is_doubtful: false })
      :close(:angle) => matcher.close_angle(index, text.get(token.end))
      :close(bracket) => matcher.close(index, bracket)
      :equals | :newline => matcher.drop_doubtful(index)
      else => {}
    }

    proof passes_over(matcher, index)
  }

  while not matcher.stack.is_empty() {
    decreases matcher.stack.size

    matcher.pop(Group { end: tokens.size, is_closed: false })
  }

  matcher.groups
}

// <User 0x1f> and #PID<0.1.0> surely open a group. List<Int>, a<b and <3 are doubtful.
fn angle_opening(text: [u8], tokens: [Token], index: Size) -> Opening? {
  require index < tokens.size and tokens[index].kind is :open(:angle)
  claim if is_sure_opening(text, tokens, index) { result?.is_doubtful == false }
  claim if result is some(opening) { opening.index == index and opening.bracket == :angle }

  at = tokens[index].start
  after = at + 1

  // The text may have been cut right after the bracket, with or without its last line break.
  at_cut = Opening { index, bracket: :angle, is_doubtful: false }
  next = text.get(after) else return at_cut
  if text[after..] is ['\n'] | ['\r', '\n'] { return at_cut }
  is_number = text[after..] is ['0'..='9', ..] | ['-', '0'..='9', ..]
  if not is_number and (next.is_space() or next is '=' | '-' | '/' | ',' | ')' | ']' | '}') {
    return none
  }

  var name_start = at
  if index > 0 and tokens[index - 1].kind is :word {
    while name_start > 0
        and (is_alphanumeric(text[name_start - 1]) or text[name_start - 1] == '.') {
      name_start -= 1
    }
  }

  has_hash = name_start > 0 and text[name_start - 1] == '#'
  follows_bracket = at > 0 and text[at - 1] == '<'
  is_doubtful = if name_start < at {
    not starts_fields(text[name_start..at], tokens[index + 1..])
  } else {
    is_number and not follows_bracket and not is_cut_vector(text[after..])
  }

  Opening { index, bracket: :angle, is_doubtful: is_doubtful and not has_hash }
}

// In User<id=7> and User<id: 7>, a type's name comes before the bracket and a key after it.
fn starts_fields(name: [u8], inside: [Token]) -> Bool {
  name.any(byte => byte is 'A'..='Z')
    and inside is [key, binder, ..]
    and key.kind is :word
    and binder.kind is :equals | :colon
}

// Whether all that's left of the text is a list of numbers, as in "<1.5, 2".
fn is_cut_vector(rest: [u8]) -> Bool {
  rest.skip(0, vector_characters) == rest.size and rest.has(',')
}

fn Matcher.push(edit self, opening: Opening) {
  proved require @is_valid(opening.index) and opening.index < @tokens.size
  proved require @tokens[opening.index].kind == :open(opening.bracket)
  proved require if opening.is_doubtful { not is_sure_opening(@text, @tokens, opening.index) }
  claim @is_valid(opening.index + 1)

  @stack.push(opening)
  @open_counts[Int(opening.bracket)] += 1
}

fn Matcher.pop(edit self, group: Group) {
  proved require @is_valid(if group.is_closed { group.end - 1 } else { group.end })
  proved require @stack.last() is some(top)
    and (is_sound(@tokens, top.index, group) or (top.is_doubtful and not group.is_closed))

  claim @is_valid(group.end)
  claim @stack == (old @stack)[..old @stack.size - 1]

  opening = @stack.pop() else panic("only an open bracket is popped")
  @open_counts[Int(opening.bracket)] -= 1
  if group.is_closed or not opening.is_doubtful { @groups[opening.index] = group }
}

// Closes the nearest open bracket of this kind. Any that were opened since then were cut short.
fn Matcher.close(edit self, index: Size, bracket: Bracket) {
  proved require @is_valid(index) and index < @tokens.size
  proved require @tokens[index].kind == :close(bracket) and bracket != :angle
  claim @is_valid(index + 1)

  if @open_counts[Int(bracket)] == 0 { return }
  while @stack.last() is some(top) {
    decreases @stack.size

    if top.bracket == bracket { return @pop(Group { end: index + 1, is_closed: true }) }
    @pop(Group { end: index, is_closed: false })
  }
}

// A ">" is often a greater-than sign, so it never cuts another group short.
fn Matcher.close_angle(edit self, index: Size, next: u8?) {
  proved require @is_valid(index) and index < @tokens.size and @tokens[index].kind == :close(:angle)
  claim @is_valid(index + 1)

  top = @stack.last() else return
  if top.bracket != :angle { return }
  is_comparison = top.is_doubtful and next is some(byte) and is_alphanumeric(byte)
  if not is_comparison { @pop(Group { end: index + 1, is_closed: true }) }
}

// A type's arguments have no "=" or line break, so one of those shows that a "<" was a comparison.
fn Matcher.drop_doubtful(edit self, index: Size) {
  proved require @is_valid(index)
  claim @is_valid(index)

  while @stack.last() is some(top) and top.is_doubtful {
    decreases @stack.size

    @pop(Group { end: index, is_closed: false })
  }
}
