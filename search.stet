// Goes through an event's tree and fields, and gathers the collections that match.

part of dumps

// A collection that was found, and the log's line on which it starts. It keeps the tree that it's
// in, so it can outlive its event and the log.
pub type Match { pub readonly line: Size, pub readonly is_sure: Bool, dump: Frozen<Dump>, id: Id }

// Its offsets are those of the text that it was read from: the event or its fields.
pub fn Match.node(self) -> Node { Node { dump: @dump.value, id: @id } }

// The collections whose name has this one in it as a whole word, in the order of the text.
pub fn Event.search_by_name(self, name: Str) -> List<Match> {
  search_text(@text, @line, Query { name })
}

// The tree of an event or of its fields. Both start on the event's first line.
data Reading {
  dump: Frozen<Dump>,
  line: Size,
  // The event's frames, and where in its plain text this one starts.
  frames: read Frames,
  start: Size = 0,
}

fn search_text(text: Str, line: Size, query: Query) -> List<Match> {
  dump = Frozen.of(parse(text))
  frames = Frames.new(dump.input.plain)
  tree = Reading { dump, line, frames }
  span = tree.dump.fields_span() else return tree.search(tree.dump.span(), query)
  fields = Reading { ..tree, dump: Frozen.of(tree.dump.read_alone(span)), start: span.start }
  tree.search(Span { start: 0, end: span.start }, query)
    + fields.search(fields.dump.span(), query)
    + tree.search(Span { ..tree.dump.span(), start: span.end }, query)
}

// The matches that start in this span.
fn Reading.search(self, span: Span, query: Query) -> List<Match> {
  var found = List<Match>(), line = @line, counted: Size = 0
  for index, token in @dump.tokens {
    node = @node(@dump.tree.owners[index])
    if not span.has(token.start) or node.slot().first != index { continue }
    line += @dump.input.plain[counted..token.start].count("\n")
    counted = token.start
    if @match_of(node.id, line, query) is some(it) { found.push(it) }
  }

  found
}

fn Reading.match_of(self, id: Id, line: Size, query: Query) -> Match? {
  node = @node(id)
  if not node.kind().is_collection() or node.is_in(@frames, @start) { return none }
  Match { line, is_sure: (try query.judge(node)) is :sure, dump: @dump, id }
}

fn Reading.node(self, id: Id) -> Node { Node { dump: @dump.value, id } }
