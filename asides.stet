// Lets a name find the asides. An aside is a collection that the tree keeps as part of an unquoted
// value, as it does the <User 7> in "req=a1 saved <User 7>". A second tree has nodes for them.

part of dumps

const opening_brackets = ascii_set("([\{<")

// The second tree of this text. It's none if no aside can have the name that's wanted.
fn Dump.aside_tree(self, query: Query) -> Frozen<Dump>? {
  if not @may_have_aside(try query.name) { return none }

  // Only the start of any unread rest is copied.
  size = @input.read_size
  text = @source()[..@input.given_end(size)] + @input.plain[size..@horizon()]
  input = Input.new(text, limit: size)
  parsed = limits.read_up_to_limit(Source.new(input.plain, input.read_size, reads_asides: true))
  Frozen.of(Dump.of(input, parsed))
}

// A quick look, which spares most texts a second reading.
fn Dump.may_have_aside(self, name: Str) -> Bool {
  text = @input.read_part()
  if not text.contains(name) or text.bytes.find_in(opening_brackets) is none { return false }
  nodes = List.filled_by(@tree.slots.size, id => Node { dump: self, id })
  if @root().kind() is not :map { return nodes.any(node => node.may_hold_aside(name)) }

  // Pairs change how all of the text is split, so any other use of the name may be an aside's.
  quoted = nodes.sum(node => if node.kind() is :string { node.plain().count(name) } else { 0 })
  text.count(name) > quoted + nodes.count(node => judge_name(node, name) is not none)
}

fn Node.may_hold_aside(self, name: Str) -> Bool {
  match @kind() {
    // In a field's value, the x| of x|<User id=7> is taken for the name.
    :record | :list | :map => @name()?.has('|') == true
    :mixed | :string => false

    // It may have just the record's name, as it does in 7|Order(id=7) and Order { id: 7 } = 30.
    else => not @is_unread()
      and @plain().contains(name)
      and (@plain().bytes.find_in(opening_brackets) is not none or @is_before_bracket())
  }
}

fn Node.is_before_bracket(self) -> Bool {
  next = @dump.tokens[@slot().end..].first_where(token => token.kind is not :space | :newline)
  next?.kind is some(:open(_))
}

// The bracket that a collection's entries follow, which in <User(id=7)> is the second.
fn Node.inner_opening(self) -> Size? {
  opening = try @slot().opening
  if @dump.tokens[@slot().body - 1].kind is :open(_) { @slot().body - 1 } else { opening }
}

// The match that the bracket at this token and line starts, if that's an aside.
fn Reading.aside_match(self, token: Size, line: Size, query: Query) -> Candidate? {
  claim if result is some(candidate) { query.bears_out(candidate.found) }

  asides = Reading { ..self, dump: try @aside_tree }
  owner = @node(@dump.tree.owners[token])
  if owner.inner_opening() == token and judge_name(owner, try query.name) is not none {
    return none
  }

  // Its tokens may differ, since every | outside brackets ends a column there.
  bracket = asides.dump.tokens.partition_point(it => it.end <= @dump.offset(token))
  node = asides.node(asides.dump.tree.owners[bracket])
  if node.inner_opening() != bracket { return none }
  asides.match_of(node.id, line - asides.dump.plain(node.slot().first, bracket).count("\n"), query)
}
