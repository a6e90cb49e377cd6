// Reads a text as far as its limit, if it has one, and keeps the rest as one raw node.
import ./atoms { Source }
import ./brackets { Group }
import ./cuts
import ./endings
import ./tokens { Token, covers }
import ./tree { Slot, Tree }

const entry_ends = ascii_set(",;)]}>")

// The tokens and the tree cover the whole text, and the groups are those of the part that was read.
pub data Parsed { tokens: List<Token>, groups: List<Group?>, tree: Tree }

// Whether the root is cut off, and its last child is raw text that has just the last token.
pub spec fn ends_in_rest(slots: [Slot], token_count: Int) -> Bool {
  slots.size > 0
    and slots[0].loss == :cut_off
    and slots[0].children.last() is some(id)
    and id < slots.size
    and slots[id].kind is :raw
    and slots[id].children.is_empty()
    and slots[id].first == token_count - 1
    and slots[id].end == token_count
}

// A source with no rest just gets its tree.
pub fn read_up_to_limit(take source: Source) -> Parsed {
  proved require covers(source.tokens, source.text.size)
  proved require source.groups.size == source.tokens.size and cuts.end_after_starting(source.groups)
  spec given = old source
  spec start = given.text.size
  spec size = start + given.rest.size

  claim covers(result.tokens, size) and result.tree.has_root(result.tokens.size)
  claim cuts.shows_every_cut(result.tree.slots, result.tokens, result.groups)
  claim result.groups == given.groups
  claim if start == size {
    result.tokens == given.tokens and result.tree == tree.build(given)
  } else {
    result.tokens.last() == Token { kind: :unread, start, end: size }
      and ends_in_rest(result.tree.slots, result.tokens.size)
  }

  var built = tree.build(source), all = take source.tokens
  if not source.rest.is_empty() {
    endings.cut_off_root(edit built.slots, all, :limit)
    label_last_value(edit built, all, source.rest)
    add_rest(edit built)
    all.push(Token {
      kind: :unread,
      start: source.text.size,
      end: source.text.size + source.rest.size,
    })
  }

  Parsed { tokens: all, groups: take source.groups, tree: built }
}

// A value that seems to have ended may go on in the rest.
fn label_last_value(edit built: Tree, tokens: [Token], rest: [u8]) {
  last = tokens.find_last_where(token => token.kind is not :space | :newline) else return
  owner = built.owners[last]
  match tokens[last].kind {
    // A mark or another part may follow, as in 'abc'... 5 more characters.
    :string => if rest.trim_start().first() is some(next) and not entry_ends.has(next) {
      built.slots[owner].loss = :cut_off
    }

    // What was read may only be the value's type.
    :close(_) => if built.slots[owner].key is not none and may_follow_type(rest) {
      built.slots[owner].loss = :cut_off
    }

    // If no key follows, the comma is part of the value, as in to=Smith, John.
    :comma | :semicolon => if built.slots[owner].children.last() is some(child) {
      edit value = built.slots[child]
      if value.key is not none and value.kind is :text | :mixed {
        value.suspect(:separator_at_limit)
      }
    }
    else => {}
  }
}

// Recognizes the rest of Go's []int{1}, Node's Map(1) {…} and PHP's string(1) "a".
fn may_follow_type(rest: [u8]) -> Bool {
  rest is ['a'..='z' | 'A'..='Z' | '*', ..] or rest.trim_start() is ['(' | '[' | '{' | '"', ..]
}

// Gives the root one more token, with a node of its own.
fn add_rest(edit built: Tree) {
  id = built.slots.size
  first = built.slots[0].end
  end = first + 1
  built.slots.push(Slot { kind: :raw, first, end, body: first, body_end: end, parent: 0 })
  built.owners.push(id)
  edit root = built.slots[0]
  root.children.push(id)
  root.end = end
  root.body_end = end
}
