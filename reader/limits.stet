// Reads the start of a text that's over its limit, and keeps the rest as one raw node.
import ./atoms { Source }
import ./brackets { Group }
import ./tokens { Token, tokenize_start }
import ./tree { Slot, Tree }

// The tokens and the tree cover the whole text, and the groups are those of the part that was read.
pub data Partial { tokens: List<Token>, groups: List<Group?>, tree: Tree }

pub fn read_start(text: Str, size: Size) -> Partial {
  require size < text.size

  var source = Source.of(text[..size], tokenize_start(text, size))
  var built = tree.build(source)
  add_rest(edit built)
  source.tokens.push(Token { kind: :unread, start: size, end: text.size })
  Partial { tokens: take source.tokens, groups: take source.groups, tree: built }
}

// Gives the root one more token, with a node of its own.
fn add_rest(edit built: Tree) {
  id = built.slots.size
  first = built.slots[0].end
  end = first + 1
  built.slots.push(Slot { kind: :raw, first, end, body: first, body_end: end, parent: 0 })
  built.owners.push(id)
  edit root = built.slots[0]
  root.children.push(id)
  root.end = end
  root.body_end = end
  root.loss = :cut_off
}
