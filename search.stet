// Goes through an event's tree and fields, and gathers the collections that match. Three things
// make it read some text again: a string (quoted.stet), an aside (asides.stet), and a sure match in
// a text that's over its limit (lookahead.stet).

part of dumps

const max_string_depth = 3

// A text with none of these has no collection, and no escape that could spell one.
const structure_characters = ascii_set("([\{<=\\")

// A collection that was found, and the log's line on which it starts. It keeps the tree that it's
// in, so it can outlive its event and the log.
pub type Match { pub readonly line: Size, pub readonly is_sure: Bool, dump: Frozen<Dump>, id: Id }

// Its offsets are those of the text that it was read from: the event, its fields or a string.
pub fn Match.node(self) -> Node { Node { dump: @dump.value, id: @id } }

// The collections whose name has this one in it as a whole word, in the order of the text.
pub fn Event.search_by_name(self, name: Str) -> List<Match> {
  claim every found in result {
    if found.is_sure { found.node().guess() is none }
  }

  search_dump(@parse(), @line, Query { name, pair: none })
}

// The collections that have this key and value, or may have, and this name if one is given.
pub fn Event.search(self, key: Str, value: Str, name: Str? = none) -> List<Match> {
  claim every found in result {
    if found.is_sure {
      found.node().guess() is none
        and found.node().get(key) is some(child)
        and child.text() == value
        and child.is_beyond_doubt()
        and child.key()?.is_beyond_doubt() == true
    }
  }

  search_dump(@parse(), @line, Query { name, pair: Pair { key, value } })
}

// The tree of an event or of its fields, which both start on its first line. A string's text is
// read as an event too, and depth counts the strings around it.
data Reading {
  dump: Frozen<Dump>,
  aside_tree: Frozen<Dump>?,
  line: Size,
  depth: Size,
  // The event may be over its limit even if its fields aren't.
  is_over_limit: Bool,
  // The event's frames, and where in its plain text this one starts.
  frames: read Frames,
  start: Size = 0,
}

// If the text is that of an incomplete string, cut is where in its plain text that may have
// happened.
fn search_dump(
  take parsed: Dump,
  line: Size,
  query: Query,
  depth: Size = 0,
  cut: Size? = none,
) -> List<Match> {
  claim every found in result { query.bears_out(found) }

  if cut is not none { parsed.cut_off_bare_pairs() }
  dump = Frozen.of(parsed)
  frames = Frames.new(dump.input.read_part())
  aside_tree = dump.aside_tree(query)
  event = Reading { dump, aside_tree, line, depth, is_over_limit: dump.is_over_limit(), frames }
  event.dump.confirm(event.search_with_fields(query, cut))
}

fn Reading.search_with_fields(self, query: Query, cut: Size?) -> List<Candidate> {
  claim every candidate in result { query.bears_out(candidate.found) }

  span = @dump.fields_span() else return @search_root(query) + @search(@dump.span(), query)
  var parsed = @dump.read_alone(span)
  if cut is some(at) and span.end >= at { parsed.cut_off_bare_pairs() }
  dump = Frozen.of(parsed)
  fields = Reading { ..self, dump, aside_tree: dump.aside_tree(query), start: span.start }
  own = fields.search_root(query)

  // If the whole text is bare pairs, they can only add those that are outside the fields.
  is_outside = own.is_empty() and @has_key_outside(span, query)
  pairs = if is_outside { @search_root(query) } else { List<Candidate>() }
  pairs
    + @search(Span { start: 0, end: span.start }, query)
    + own
    + fields.search(fields.dump.span(), query)
    + @search(Span { ..@dump.span(), start: span.end }, query)
}

// The text of an incomplete string may have been cut, which bare pairs can't show by themselves.
fn Dump.cut_off_bare_pairs(edit self) {
  if @root().kind() is :map {
    endings.cut_off_root(edit @tree.slots, @tokens, :incomplete_string)
  }
}

fn Reading.has_key_outside(self, span: Span, query: Query) -> Bool {
  pair = query.pair else return false
  key = @node(0).get(pair.key)?.key() else return false
  not span.has(@dump.offset(key.slot().first)) and not key.is_in(@frames)
}

fn Reading.search_root(self, query: Query) -> List<Candidate> {
  if @match_of(0, @line, query) is some(it) { [it] } else { [] }
}

// The matches that start in this span, apart from the root.
fn Reading.search(self, span: Span, query: Query) -> List<Candidate> {
  claim every candidate in result { query.bears_out(candidate.found) }

  around_limit = @dump.around_limit()
  var found = List<Candidate>(), line = @line, counted: Size = 0, string_end: Size = 0
  for index, token in @dump.tokens {
    if not span.has(token.start) or index < string_end { continue }
    line += @dump.input.plain[counted..token.start].count("\n")
    counted = token.start
    node = @node(@dump.tree.owners[index])
    if node.string_at(index, joins_parts: query.pair is none) is some(string) {
      found.append(@search_string(string, line, query, around_limit))
      string_end = string.end
    } else if node.id != 0 and node.slot().first == index {
      if @match_of(node.id, line, query) is some(it) { found.push(it) }
    }

    if token.kind is :open(_) and @aside_match(index, line, query) is some(it) { found.push(it) }
  }

  found
}

fn Reading.search_string(
  self,
  string: Quoted,
  line: Size,
  query: Query,
  around_limit: Span?,
) -> List<Candidate> {
  claim every candidate in result { query.bears_out(candidate.found) }

  start = @start + @dump.offset(string.first)
  end = @start + @dump.offset(string.end)
  if @depth == max_string_depth or @frames.contain(start, end) { return [] }
  text = @dump.unquoted(string.first, string.end)
  if text.bytes.find_in(structure_characters) is none { return [] }
  cut = if string.is_incomplete { content_size(@dump.text_before_cut(string)) } else { none }
  parsed = @dump.parse_string(string, text, around_limit)

  // allow(may-not-terminate): The depth grows each time, and stops at max_string_depth.
  search_dump(parsed, line, query, @depth + 1, cut).map(it => Candidate {
    found: Match { ..it, line, is_sure: it.is_sure and not string.is_guess },
  })
}

fn content_size(text: Str) -> Size { Input.new(text).plain.trim_end().size }

fn Reading.match_of(self, id: Id, line: Size, query: Query) -> Candidate? {
  node = @node(id)
  if not node.kind().is_collection() or node.is_in(@frames, @start) { return none }
  found = Match { line, is_sure: (try query.judge(node)) is :sure, dump: @dump, id }
  if found.is_sure and @is_over_limit and query.pair is some(pair) {
    return Candidate { found, value_to_confirm: node.get(pair.key)?.span(@start) }
  }

  Candidate { found }
}

fn Reading.node(self, id: Id) -> Node { Node { dump: @dump.value, id } }
