// Says which node each character belongs to, as a highlighter or an editor needs to know.

part of dumps

// The bytes start..end of the text, and the innermost node that covers them.
pub data Piece { start: Size, end: Size, role: Role, node: Node }

spec fn pieces_cover(pieces: [Piece], size: Int) -> Bool {
  (pieces.last()?.end else 0) == size and every i, piece in pieces {
    piece.start < piece.end and piece.start == if i == 0 { 0 } else { pieces[i - 1].end }
  }
}

// Cuts the whole text into pieces, in order, with no gap and no overlap. A color code is part of
// the piece that it's inside, and counts as whitespace between two others.
pub fn Dump.pieces(self) -> List<Piece> {
  claim pieces_cover(result, @source().size)

  var pieces = List<Piece>()
  for index, token in @tokens {
    invariant pieces_cover(pieces, end_of(pieces)) and end_of(pieces) <= @source().size

    node = Node { dump: self, id: @tree.owners[index] }
    role = node.role_of(index)
    start = @input.given_start(token.start)
    if start > end_of(pieces) and not continues(pieces, role, node) {
      add_piece(edit pieces, start, :whitespace, node.around_start_of(index))
    }

    add_piece(edit pieces, @input.given_end(token.end), role, node)
  }

  add_piece(edit pieces, @source().size, :whitespace, @root())
  pieces
}

fn end_of(pieces: [Piece]) -> Size { pieces.last()?.end else 0 }

fn continues(pieces: [Piece], role: Role, node: Node) -> Bool {
  role is :value | :name | :whitespace
    and pieces.last() is some(last)
    and last.role == role
    and last.node.id == node.id
}

// Gives a node the text from the last piece up to end, if there is any.
fn add_piece(edit pieces: List<Piece>, end: Size, role: Role, node: Node) {
  from node

  start = end_of(pieces)
  if end <= start { return }
  if continues(pieces, role, node) {
    pieces[pieces.size - 1].end = end
  } else {
    pieces.push(Piece { start, end, role, node })
  }
}

// The innermost node that covers the color codes before one of this node's tokens.
fn Node.around_start_of(self, token: Size) -> Node {
  var id = @id
  while @dump.tree.slots[id].first == token and @dump.tree.slots[id].parent is some(parent) {
    id = parent
  }

  @other(id)
}

fn Node.role_of(self, token: Size) -> Role {
  slot = @slot()
  if not slot.kind.is_collection() and slot.kind is not :mixed { return :value }
  kind = @dump.tokens[token].kind

  // <User(id=7)> has a second opening bracket, after its name.
  is_opening = slot.opening == token or (token + 1 == slot.body and kind is :open(_))
  if token < slot.body and not is_opening { return :name }
  match kind {
    :open(_) | :close(_) => :bracket
    :comma | :semicolon | :colon | :equals | :fat_arrow | :arrow => :separator
    :space | :newline => :whitespace
    :word | :string | :cut_string | :ellipsis | :bar | :unread =>
      panic("every value has a node of its own")
  }
}
