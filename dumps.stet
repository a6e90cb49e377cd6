// Reads the debug printouts of many languages, such as Order(id=7, items=[...]), into one tree.

pub module

part asides
part cut_rules
part events
part fields
part indent
part limit_rules
part lookahead
part match_rules
part matching
part pieces
part quoted
part search

import ./reader/atoms { Source }
import ./reader/brackets { Group, find_groups }
import ./reader/colors { Input }
import ./reader/cuts
import ./reader/endings
import ./reader/frames { Frames }
import ./reader/labels
import ./reader/limits { Parsed }
import ./reader/marks
import ./reader/scalars
import ./reader/starts
import ./reader/tokens { Bracket, Token, covers, token_within, tokenize }
import ./reader/tree { Id, Slot, Tree }
import ./reader/words

pub type Kind = labels.Kind
pub type Loss = labels.Loss
pub type Guess = labels.Guess
pub type Role = labels.Role

// A parsed text. It has its own copy of the text. The tokens' offsets are those of the plain text,
// which has no color codes.
pub type Dump { input: Input, tokens: List<Token>, tree: Tree, groups: ProofOnly<List<Group?>> }
  claim covers(@tokens, @input.plain.size)
  claim @tree.has_root(@tokens.size)
  claim cuts.shows_every_cut(@tree.slots, @tokens, @groups)

// One value in a Dump, which it borrows.
pub type Node { dump: read Dump, id: Id }

// Reads any text. It never fails, since what it can't read is kept in raw nodes. With a limit, so
// is all that's beyond that many bytes, not counting color codes.
pub fn parse(text: Str, limit: Size? = none) -> Dump {
  spec plain = result.input.plain
  spec source = Source.new(plain, result.input.read_size)

  claim result.source() == text and plain.bytes == colors.uncolored(text)
  claim result.input.read_size == plain.first_bytes(limit else plain.size).size
  claim result.is_over_limit() == is_over(text, limit)
  claim if result.is_over_limit() { result.stops_at(result.input.read_size) }
  claim result.tree == limits.read_up_to_limit(source).tree
  claim result.tokens == limits.read_up_to_limit(source).tokens

  // So all that's claimed of build, tokenize and find_groups holds of a Dump that's read in full.
  claim result.is_over_limit() or result.tree == tree.build(source)
  claim result.is_over_limit() or result.tokens == tokenize(plain, source.dividers, plain.size)
  claim result.is_over_limit() or result.groups == find_groups(plain, result.tokens)

  input = Input.new(text, limit)
  parsed = limits.read_up_to_limit(Source.new(input.plain, input.read_size))
  Dump.of(input, parsed)
}

inline fn Dump.of(take input: Input, take parsed: Parsed) -> Dump {
  proved require covers(parsed.tokens, input.plain.size)
    and parsed.tree.has_root(parsed.tokens.size)
  proved require cuts.shows_every_cut(parsed.tree.slots, parsed.tokens, parsed.groups)

  Dump {
    input,
    tokens: take parsed.tokens,
    tree: take parsed.tree,
    groups: proof_only(parsed.groups),
  }
}

// A color code changes neither the tree nor the plain text that its names and values come from.
pub proof fn color_takes_no_room(text: Str, colored: Str, at: Size, code: [u8], limit: Size?) {
  require at <= text.size and colors.is_code(code)
  require colored.bytes == text.bytes[..at] + code + text.bytes[at..]
  claim if parse(text, limit) returns a {
    if parse(colored, limit) returns b {
      a.input.plain == b.input.plain and a.tokens == b.tokens and a.tree == b.tree
    }
  }

  colors.code_is_taken_out(text.bytes[..at], code, text.bytes[at..])
}

// The text that was parsed.
pub fn Dump.source(self) -> Str { @input.given() }

// Whether the text went over its limit, so that the root's last child is the rest of it, unread.
pub fn Dump.is_over_limit(self) -> Bool { @input.is_over_limit() }

// The node that covers the whole text. Its children are the values and the raw text around them.
pub fn Dump.root(self) -> Node {
  claim result.source() == @source()

  Node { dump: self, id: 0 }
}

// The printed object. If the text has several values, as a log line with a [tag] does, it's the one
// that's most like an object. It's the root if the text is bare pairs, or has no value outside the
// frames of a stack trace.
pub fn Dump.value(self) -> Node {
  root = @root()
  frames = Frames.new(@input.read_part())
  if root.kind() is :map {
    // gdb and Perl print an assignment, as in "$1 = {…}".
    [only] = root.children().filter(child => not child.is_unread()) else return root
    return if only.kind().is_collection() and not only.is_in(frames) {
      root.other(only.id)
    } else {
      root
    }
  }

  values =
    root.children().filter(child => child.kind() is not :raw | :omitted and not child.is_in(frames))
  best =
    values.max_by(child => (child.is_object(), child.kind().is_collection(), child.plain().size))
  Node { dump: self, id: best?.id else 0 }
}

// shift is where the node's Dump starts in the text that has the frames.
fn Node.is_in(self, frames: Frames, shift: Size = 0) -> Bool {
  end = min(@dump.offset(@slot().end), @dump.input.read_size)
  frames.contain(shift + @dump.offset(@slot().first), shift + end)
}

fn Node.is_unread(self) -> Bool { @slot().is_unread(@dump.tokens) }

fn Node.is_object(self) -> Bool {
  @kind().is_collection() and (@name() is not none or @kind() is :map or @is_incomplete())
}

// Where a token starts in the plain text.
fn Dump.offset(self, token: Size) -> Size {
  if token == @tokens.size { @input.plain.size } else { @tokens[token].start }
}

// The tokens first..end, without color codes.
fn Dump.plain(self, first: Size, end: Size) -> Str { @input.plain[@offset(first)..@offset(end)] }

fn Node.plain(self) -> Str { @dump.plain(@slot().first, @slot().end) }

fn Node.slot(self) -> read Slot { @dump.tree.slots[@id] }

fn Node.other(self, id: Id) -> Node { Node { dump: @dump, id } }

pub fn Node.kind(self) -> Kind { @slot().kind }

// A collection's type, such as "Order", if one was printed.
pub fn Node.name(self) -> Str? { try @dump.tree.slots[@id].name }

// The byte offsets of the node in the text. Only the root takes in the color codes at its edges,
// and the unread rest those at its end.
pub fn Node.start(self) -> Size {
  if @id == 0 { return 0 }
  if @slot().first == @slot().end { return @end() }
  @dump.input.given_start(@dump.offset(@slot().first))
}

pub fn Node.end(self) -> Size {
  if @id == 0 { @dump.source().size } else { @dump.input.given_end(@dump.offset(@slot().end)) }
}

// The node exactly as it was printed, with any color codes that are inside it.
pub fn Node.source(self) -> Str { @dump.source()[@start()..@end()] }

// A string without its quotes and escapes, or the source of any other node. Color codes are left
// out, and the parts of a wrapped string are put together.
pub fn Node.text(self) -> Text {
  if @kind() is :string { @dump.unquoted(@slot().body, @slot().body_end) } else { @plain() }
}

// The text of the strings among the tokens first..end, put together.
fn Dump.unquoted(self, first: Size, end: Size) -> Text {
  var text = ""
  for token in @tokens[first..end] {
    if token.kind is not :string | :cut_string { continue }
    text.add(scalars.unquote(@input.plain[token.start..token.end], token.kind is :string))
  }

  text
}

// This is none for a number that may have been cut, since "id=12" could be the start of "id=1234".
pub fn Node.to_int(self) -> Int? { scalars.to_int(try @whole_number()) }

// Like to_int, this is none for a number that may have been cut.
pub fn Node.to_float(self) -> F64? { scalars.to_float(try @whole_number()) }

fn Node.whole_number(self) -> Str? {
  if @kind() is :number and not @is_incomplete() { @plain() } else { none }
}

pub fn Node.to_bool(self) -> Bool? { scalars.boolean(@plain()) }

pub fn Node.parent(self) -> Node? { @other(try @slot().parent) }

pub fn Node.children(self) -> List<Node> { @slot().children.map(id => @other(id)) }

pub fn Node.child_count(self) -> Size { @slot().children.size }

pub fn Node.at(self, index: Int) -> Node? { @other(try @slot().children.get(index)) }

// The field name or map key that this value was printed with. It can be any kind of node.
pub fn Node.key(self) -> Node? { @other(try @slot().key) }

// The first child with this key. If none has it exactly, "id" also finds Ruby's :id and @id, and
// PHP's [id].
pub fn Node.get(self, key: Str) -> Node? {
  from self

  children = @slot().children
  exact = children.first_where(id => @other(id).key()?.has_text(key) == true)
  @other(exact else try children.first_where(id => @other(id).key()?.decorates(key) == true))
}

fn Node.decorates(self, key: Str) -> Bool {
  if @kind() is :list and @children() is [only] { return only.has_text(key) }
  @kind() is :text and @plain().get(0) is some(':' | '@') and @plain()[1..] == key
}

// Copying a collection's text just to compare it would make a search of nested ones quadratic.
fn Node.has_text(self, text: Str) -> Bool {
  if @kind() is :string { @text() == text } else { @plain() == text }
}

// This node and all those inside it, keys included, in the order of the text.
pub fn Node.walk(self) -> List<Node> {
  claim @cuts_are_among(result, [])
  claim result.size > 0 and identical(result[0], self)

  var nodes = List<Node>(), stack: List<Id> = [@id]
  while stack.pop() is some(id) {
    invariant @cuts_are_among(nodes, stack)
    invariant if nodes.is_empty() { stack == [@id] } else { identical(nodes[0], self) }

    nodes.push(@other(id))
    spec before = stack
    for done, child in reverse @dump.tree.slots[id].children {
      invariant every waiting in before { stack.has(waiting) }
      invariant has_entries(stack, @dump.tree.slots, @dump.tree.slots[id].children[done..])

      stack.push(child)
      if @dump.tree.slots[child].key is some(key) { stack.push(key) }
    }
  }

  nodes
}

pub fn Node.loss(self) -> Loss? {
  claim if @ends_unclosed() { result == :cut_off }

  @slot().loss
}

// The number in a mark of omission, such as the 97 in "... 97 more items".
pub fn Node.omitted_count(self) -> Int? {
  if @kind() is :omitted { marks.omitted_count(@plain()) } else { none }
}

// The object that a circular reference leads to, if it's numbered as in [Circular *1], or is Java's
// (this Map) or (this Collection).
pub fn Node.target(self) -> Node? {
  if @kind() is not :circular { return none }
  if @plain().starts_with("(this ") { return @parent() }
  anchor = "<ref *{try (try @plain().strip_prefix("[Circular *")).strip_suffix("]")}>"
  var id = @id
  while @dump.tree.slots[id].parent is some(parent) {
    node = @other(parent)
    if node.kind().is_collection() and node.plain().starts_with(anchor) { return node }
    id = parent
  }

  none
}

// Whether part of this node itself is missing. is_whole looks inside its children too.
pub fn Node.is_incomplete(self) -> Bool {
  claim if @ends_unclosed() { result }

  @loss() is not none
}

// Whether nothing is missing from this node, at any depth.
pub fn Node.is_whole(self) -> Bool {
  claim if @holds_unclosed() { not result }

  not @walk().any(node => node.is_incomplete())
}

// The choice that was made for this node, if the text could have been read in another way.
pub fn Node.guess(self) -> Guess? { @slot().doubt?.guess }

// Whether nothing in this node is missing, guessed or raw, at any depth.
pub fn Node.is_exact(self) -> Bool {
  claim if @holds_unclosed() { not result }

  @walk().all(node => not node.is_incomplete() and node.guess() is none and node.kind() is not :raw)
}
