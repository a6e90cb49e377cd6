// Builds the tree from the top down. The nodes are kept in a list and the unread groups on a stack,
// so nothing recurses, however deep the input is. Each node is handed to labeling.stet once its
// children are there.
import ./atoms { Atom, Range, Source, trimmed }
import ./cuts
import ./doubts { Doubt }
import ./entries { Entry, Layout }
import ./go
import ./kinds
import ./labeling
import ./labels { Kind, Loss }
import ./marks
import ./names { Head }
import ./prose
import ./scalars
import ./setting { Separator, Setting }
import ./tokens { Token }
import ./wrapping

// The root's is 0.
pub type Id = Size

// A node, which covers the tokens first..end.
pub data Slot {
  kind: Kind,
  first: Size,
  end: Size,
  // A collection's first opening bracket.
  opening: Size? = none,
  // The tokens body..body_end are the node without a collection's name and brackets. If a value
  // starts with a string, they're just that string, without a mark or any words after it.
  body: Size,
  body_end: Size,
  name: Text? = none,
  parent: Id?,
  // A key has the same parent as its value, but isn't one of its children.
  key: Id? = none,
  children: List<Id> = [],
  loss: Loss? = none,
  // Whether it is or holds a mark of omission, which loss doesn't show if it's cut off as well.
  has_mark: Bool = false,
  doubt: Doubt? = none,
}

pub fn Slot.suspect(edit self, doubt: Doubt) { @doubt = doubts.stronger(@doubt, doubt) }

// Whether this is the rest of a text, beyond its limit.
pub fn Slot.is_unread(self, tokens: [Token]) -> Bool {
  tokens[@first..@end] is [only] and only.kind is :unread
}

pub data Tree {
  slots: List<Slot>,
  // For each token, the innermost node that covers it.
  owners: List<Id>,
  // For the first token of a wrapped string, its end. One among other words has no node to say so.
  wrapped_ends: Map<Size, Size> = Map(),
}

// Whether the first node covers this many tokens, from the start.
pub spec fn Tree.has_root(self, size: Int) -> Bool {
  @slots.size > 0 and @slots[0].first == 0 and @slots[0].end == size
}

// A collection whose entries haven't been read yet, and the first token of the group that has them.
data Pending { id: Id, group: Size, habit: Separator? = none }

type Builder { tree: Tree, pending: List<Pending> = [] }
  claim @tree.has_root(@tree.owners.size)

pub fn build(source: Source) -> Tree {
  proved require cuts.end_after_starting(source.groups)
  claim result.has_root(source.tokens.size)
  claim cuts.shows_every_cut(result.slots, source.tokens, source.groups)

  size = source.tokens.size
  root = Slot { kind: :mixed, first: 0, end: size, body: 0, body_end: size, parent: none }
  var builder = Builder { tree: Tree { slots: [root], owners: List<Id>.filled(size, 0) } }
  builder.read_top(source)
  while builder.pending.pop() is some(pending) { builder.read_collection(source, pending) }
  cuts.mark_cuts(edit builder.tree.slots, source)
  builder.tree
}

fn Builder.read_top(edit self, source: Source) {
  setting = Setting.bare()
  atoms = wrapping.join_at_plus(source, source.atoms(0, source.tokens.size), setting)
  content = trimmed(atoms, 0, atoms.size).of(atoms)
  if not source.reads_asides and starts_with_assignment(content) {
    @tree.slots[0].kind = :map
    (pairs, layout) = wrapping.split(source, copy content, setting)
    @add_entries(source, 0, pairs, setting, layout)
    labeling.label_bare_pairs(edit @tree, pairs, layout, is_cut: atoms[atoms.size - 1].is_cut)
  } else {
    @add_segments(source, 0, content)
  }

  labeling.label_root(edit @tree, source, atoms)
}

// Recognizes "id=7" and "$1 = {…}".
fn starts_with_assignment(atoms: [Atom]) -> Bool {
  atoms.first_items(3).map(atom => atom.kind) is [:word, :equals, ..] | [:word, :space, :equals]
}

fn Builder.read_collection(edit self, source: Source, pending: Pending) {
  id = pending.id
  group = source.atom_at(pending.group)
  level = source.atoms(@tree.slots[id].body, @tree.slots[id].body_end)
  @own_level(id, level)
  bracket = group.bracket() else panic("only a group is pending")
  name = copy (@tree.slots[id].name else "")
  setting = Setting {
    bracket,
    name,
    go_map: go.map_style(name),
    is_cut: group.is_cut,
    habit: pending.habit,
  }

  (atoms, layout) = wrapping.split(source, level, setting)
  @add_entries(source, id, atoms, setting, layout)
  is_empty = @tree.slots[id].children.all(child => @tree.slots[child].kind is :omitted)
  @tree.slots[id].kind = kinds.collection_kind(setting, layout, is_empty)
  labeling.label_collection(edit @tree, source, id, atoms, setting, layout)
  if source.is_padded(group) { labeling.label_left_out(edit @tree, source, id) }
}

fn Builder.add_entries(
  edit self,
  source: Source,
  id: Id,
  atoms: [Atom],
  setting: Setting,
  layout: Layout,
) {
  first_inner = @pending.size
  for entry in layout.entries {
    value = @add_entry(source, id, atoms, entry)
    labeling.label_entry(edit @tree, source, value, atoms, entry, setting)
  }

  shows_habit = layout.entries.size > 1 or layout.binder is not none or setting.is_named()
  habit: Separator? = if shows_habit { layout.separator } else { setting.habit }
  for edit inner in @pending[first_inner..] { inner.habit = habit }
}

fn Builder.add_entry(edit self, source: Source, parent: Id, atoms: [Atom], entry: Entry) -> Id {
  key = entry.key.map(range => @add_key(source, parent, range.of(atoms)))
  content = entry.value.of(atoms)
  position = atoms.get(entry.value.start)?.first else atoms[atoms.size - 1].end
  id = if entry.is_fragment and not content.any(atom => atom.is_group()) {
    @add_leaf(source, parent, :raw, content, position)
  } else {
    @add_value(source, parent, content, position)
  }

  @tree.slots[id].key = key
  @tree.slots[parent].children.push(id)
  id
}

// A key can't be a reference, though Perl's $VAR1 is spelled like one.
fn Builder.add_key(edit self, source: Source, parent: Id, atoms: [Atom]) -> Id {
  id = @add_value(source, parent, atoms, atoms[0].first)
  if @tree.slots[id].kind is :circular and not atoms[0].is_group() { @tree.slots[id].kind = :text }
  id
}

// position is the token where the value starts, which an empty value's atoms can't tell.
fn Builder.add_value(edit self, source: Source, parent: Id, atoms: [Atom], position: Size) -> Id {
  if atoms.is_empty() or marks.is_circular(source, atoms) {
    return @add_scalar(source, parent, atoms, position, otherwise: :text)
  }

  if names.head_of(source, atoms, atoms.size - 1) is some(head) and head.start == 0 {
    return @add_collection(parent, atoms, head)
  }

  if prose.has_structure(source, atoms) { return @add_mixed(source, parent, atoms) }
  is_readable = not atoms.any(atom => atom.is_cut or atom.kind is :close(_))
  @add_scalar(source, parent, atoms, position, otherwise: if is_readable { :text } else { :raw })
}

fn Builder.add_mixed(edit self, source: Source, parent: Id, atoms: [Atom]) -> Id {
  id = @add(new_slot(parent, :mixed, atoms, atoms[0].first))
  @own_level(id, atoms)
  @add_segments(source, id, atoms)
  labeling.label_mixed(edit @tree, source, id, atoms)
  id
}

fn Builder.add_segments(edit self, source: Source, parent: Id, atoms: [Atom]) {
  for segment in prose.segments(source, atoms) {
    content = segment.range.of(atoms)
    id = match segment.head {
      some(head) => @add_collection(parent, content, head)
      none => @add_scalar(source, parent, content, content[0].first, otherwise: :raw)
    }

    @tree.slots[parent].children.push(id)
    labeling.pass_mark_on(edit @tree, id)
  }
}

fn Builder.add_scalar(
  edit self,
  source: Source,
  parent: Id,
  atoms: [Atom],
  position: Size,
  otherwise: Kind,
) -> Id {
  id = @add_leaf(source, parent, scalar_kind(source, atoms) else otherwise, atoms, position)
  labeling.label_scalar(edit @tree.slots[id], source, atoms)
  id
}

fn scalar_kind(source: Source, atoms: [Atom]) -> Kind? {
  if scalars.constant_kind(source.text_of(atoms)) is some(kind) { return kind }
  if marks.is_circular(source, atoms) { return :circular }
  if marks.omission(source, atoms) is not none { return :omitted }
  if marks.is_string(source, atoms) { :string } else { none }
}

fn Builder.add_leaf(
  edit self,
  source: Source,
  parent: Id,
  kind: Kind,
  atoms: [Atom],
  first: Size,
) -> Id {
  id = @add(new_slot(parent, kind, atoms, first))
  @own(id, first, @tree.slots[id].end)
  for atom in atoms {
    if atom.is_string() and atom.end > atom.first + 1 { @tree.wrapped_ends[atom.first] = atom.end }
  }

  labeling.label_leaf(edit @tree.slots[id], source, atoms)
  id
}

fn new_slot(parent: Id, kind: Kind, atoms: [Atom], first: Size) -> Slot {
  end = atoms.last()?.end else first
  body_end = if atoms.first()?.is_string() == true { atoms[0].end } else { end }
  Slot { kind, first, end, body: first, body_end, parent }
}

// The last atom is the group, and any others are its name.
fn Builder.add_collection(edit self, parent: Id, atoms: [Atom], head: Head) -> Id {
  group = atoms[atoms.size - 1]
  id = @add(Slot {
    kind: :list,  // Reading its entries settles which kind of collection it is.
    first: atoms[0].first,
    end: group.end,
    opening: group.first,
    body: head.body,
    body_end: head.body_end,
    name: head.name,
    parent,
  })

  @own(id, atoms[0].first, head.body)
  @own(id, head.body_end, group.end)
  @pending.push(Pending { id, group: head.group })
  id
}

fn Builder.add(edit self, take slot: Slot) -> Id {
  @tree.slots.push(slot)
  @tree.slots.size - 1
}

fn Builder.own(edit self, id: Id, first: Size, end: Size) {
  for token in first..end { @tree.owners[token] = id }
}

// Gives a node all the tokens of one level. It keeps those that no child takes, its separators.
fn Builder.own_level(edit self, id: Id, atoms: [Atom]) {
  for atom in atoms { @tree.owners[atom.first] = id }
}
