// Says which node each character belongs to, as a highlighter or an editor needs to know.

part of dumps

// The bytes start..end of the text, and the innermost node that covers them.
pub data Piece { start: Size, end: Size, role: Role, node: Node }

spec fn pieces_cover(pieces: [Piece], size: Int) -> Bool {
  (pieces.last()?.end else 0) == size and every i, piece in pieces {
    piece.start < piece.end and piece.start == if i == 0 { 0 } else { pieces[i - 1].end }
  }
}

// Cuts the whole text into pieces, in order, with no gap and no overlap.
pub fn Dump.pieces(self) -> List<Piece> {
  claim pieces_cover(result, @source().size)

  var pieces = List<Piece>()
  for index, token in @tokens {
    invariant pieces_cover(pieces, if index == 0 { 0 } else { @tokens[index - 1].end })

    node = Node { dump: self, id: @tree.owners[index] }
    role = node.role_of(index)
    continues = role is :value | :name
      and pieces.last() is some(last)
      and last.role == role
      and last.node.id == node.id

    if continues {
      pieces[pieces.size - 1].end = token.end
    } else {
      pieces.push(Piece { start: token.start, end: token.end, role, node })
    }
  }

  pieces
}

fn Node.role_of(self, token: Size) -> Role {
  slot = @slot()
  if not slot.kind.is_collection() and slot.kind is not :mixed { return :value }
  kind = @dump.tokens[token].kind

  // <User(id=7)> has a second opening bracket, after its name.
  is_opening = slot.opening == token or (token + 1 == slot.body and kind is :open(_))
  if token < slot.body and not is_opening { return :name }
  match kind {
    :open(_) | :close(_) => :bracket
    :comma | :semicolon | :colon | :equals | :fat_arrow | :arrow => :separator
    :space | :newline => :whitespace
    :word | :string | :cut_string | :ellipsis => panic("every value has a node of its own")
  }
}
