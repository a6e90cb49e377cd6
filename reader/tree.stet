// Builds the tree from the top down. The nodes are kept in a list and the unread groups on a stack,
// so nothing recurses, however deep the input is.
import ./atoms { Atom, Range, Source, trimmed }
import ./entries { Entry }
import ./kinds
import ./labels { Guess, Kind, Loss }
import ./marks { Omission }
import ./names { Head }
import ./scalars
import ./setting { Separator, Setting }

// The root's is 0.
pub type Id = Size

// A node, which covers the tokens first..end.
pub data Slot {
  kind: Kind,
  first: Size,
  end: Size,
  // A collection's opening bracket, and the first token after both that and its name.
  opening: Size? = none,
  body: Size,
  name: Text? = none,
  parent: Id?,
  // A key has the same parent as its value, but isn't one of its children.
  key: Id? = none,
  children: List<Id> = [],
  loss: Loss? = none,
  guess: Guess? = none,
}

pub data Tree {
  slots: List<Slot>,
  // For each token, the innermost node that covers it.
  owners: List<Id>,
}

// A collection whose entries haven't been read yet.
data Pending { id: Id, habit: Separator? = none }

type Builder { tree: Tree, pending: List<Pending> = [] }

pub fn build(source: Source) -> Tree {
  size = source.tokens.size
  root = Slot { kind: :mixed, first: 0, end: size, body: 0, parent: none }
  var builder = Builder { tree: Tree { slots: [root], owners: List<Id>.filled(size, 0) } }
  builder.read_top(source)
  while builder.pending.pop() is some(pending) { builder.read_collection(source, pending) }
  builder.tree
}

fn Builder.read_top(edit self, source: Source) {
  atoms = source.atoms(0, source.tokens.size)
  content = trimmed(atoms, 0, atoms.size).of(atoms)
  if not content.is_empty() { @adopt(0, @add_value(source, 0, content, content[0].first)) }
}

fn Builder.read_collection(edit self, source: Source, pending: Pending) {
  id = pending.id
  group = source.atom_at(@tree.slots[id].opening else panic("only a collection is pending"))
  atoms = source.inside(group, @tree.slots[id].body)
  @own_level(id, atoms)
  bracket = group.bracket() else panic("only a group is pending")
  name = copy (@tree.slots[id].name else "")
  setting = Setting { bracket, name, is_cut: group.is_cut, habit: pending.habit }
  layout = entries.split(source, atoms, setting)
  if layout.guess is some(guess) { @tree.slots[id].guess = guess }
  first_inner = @pending.size
  for entry in layout.entries { @add_entry(source, id, atoms, entry, group.is_cut) }
  is_empty = @tree.slots[id].children.all(child => @tree.slots[child].kind is :omitted)
  @tree.slots[id].kind = kinds.collection_kind(setting, layout, is_empty)

  shows_habit = layout.entries.size > 1 or layout.binder is not none or setting.is_named()
  habit: Separator? = if shows_habit { layout.separator } else { pending.habit }
  for edit inner in @pending[first_inner..] { inner.habit = habit }
}

fn Builder.add_entry(
  edit self,
  source: Source,
  parent: Id,
  atoms: [Atom],
  entry: Entry,
  is_cut: Bool,
) {
  key = entry.key.map(
    range => @add_value(source, parent, range.of(atoms), atoms[range.start].first)
  )
  content = entry.value.of(atoms)
  position = atoms.get(entry.value.start)?.first else atoms[atoms.size - 1].end
  id = if entry.is_fragment {
    @add_leaf(parent, :raw, content, position)
  } else {
    @add_value(source, parent, content, position)
  }

  if key is some(it) { @inherit_loss(parent, it) }
  @adopt(parent, id)

  // Only a closing quote or bracket would show that the last value is all there.
  is_last = trimmed(atoms, entry.value.end, atoms.size).is_empty()
  if is_cut and is_last and not @has_own_ending(id) { @tree.slots[id].loss = :cut_off }
  edit slot = @tree.slots[id]
  slot.key = key
  if entry.guess is some(guess) and slot.kind is :text | :raw | :mixed { slot.guess = guess }
}

fn Builder.has_own_ending(self, id: Id) -> Bool {
  kind = @tree.slots[id].kind
  kind is :string or kind.is_collection()
}

// position is the token where the value starts, which an empty value's atoms can't tell.
fn Builder.add_value(edit self, source: Source, parent: Id, atoms: [Atom], position: Size) -> Id {
  text = source.text_of(atoms)
  if scalars.constant_kind(text) is some(kind) { return @add_leaf(parent, kind, atoms, position) }
  if marks.is_circular(source, atoms) { return @add_leaf(parent, :circular, atoms, position) }
  if marks.omission(source, atoms) is some(mark) {
    return @abridge(@add_leaf(parent, :omitted, atoms, position), mark)
  }

  if not atoms.is_empty()
      and names.head_of(source, atoms, atoms.size - 1) is some(head)
      and head.start == 0 {
    return @add_collection(parent, atoms, head)
  }

  id = @add_leaf(parent, leaf_kind(source, atoms, is_top: parent == 0), atoms, position)
  if marks.omission_within(source, atoms) is some(mark) { @abridge(id, mark) } else { id }
}

fn leaf_kind(source: Source, atoms: [Atom], is_top: Bool) -> Kind {
  if atoms is [first, ..] and first.is_string() {
    rest = trimmed(atoms, 1, atoms.size).of(atoms)
    if rest.is_empty() or marks.omission(source, rest) is not none { return :string }
  }

  if is_top or atoms.any(atom => atom.is_cut or atom.kind is :close(_)) { :raw } else { :text }
}

fn Builder.abridge(edit self, id: Id, mark: Omission) -> Id {
  edit slot = @tree.slots[id]
  slot.loss = slot.loss else :abridged
  if mark.is_guess { slot.guess = :omission }
  id
}

fn Builder.add_leaf(edit self, parent: Id, kind: Kind, atoms: [Atom], first: Size) -> Id {
  end = atoms.last()?.end else first
  loss: Loss? = if atoms.any(atom => atom.is_cut) { :cut_off } else { none }
  id = @add(Slot { kind, first, end, body: first, parent, loss })
  @own(id, first, end)
  id
}

// The last atom is the group, and any others are its name.
fn Builder.add_collection(edit self, parent: Id, atoms: [Atom], head: Head) -> Id {
  group = atoms[atoms.size - 1]
  id = @add(Slot {
    kind: :list,  // Reading its entries settles which kind of collection it is.
    first: atoms[0].first,
    end: group.end,
    opening: group.first,
    body: head.body,
    name: head.name,
    parent,
    loss: if group.is_cut { :cut_off } else { none },
  })

  @own(id, atoms[0].first, head.body)
  if not group.is_cut { @own(id, group.end - 1, group.end) }
  @pending.push(Pending { id })
  id
}

fn Builder.add(edit self, take slot: Slot) -> Id {
  @tree.slots.push(slot)
  @tree.slots.size - 1
}

fn Builder.adopt(edit self, parent: Id, child: Id) {
  @tree.slots[parent].children.push(child)
  @inherit_loss(parent, child)
}

// A mark in or after a value may stand for whole entries too, as in [1, 2...8, 9].
fn Builder.inherit_loss(edit self, parent: Id, child: Id) {
  if @tree.slots[child].loss == :abridged and @tree.slots[parent].loss is none {
    @tree.slots[parent].loss = :abridged
  }
}

fn Builder.own(edit self, id: Id, first: Size, end: Size) {
  for token in first..end { @tree.owners[token] = id }
}

// Gives a node all the tokens of one level. It keeps those that no child takes, its separators.
fn Builder.own_level(edit self, id: Id, atoms: [Atom]) {
  for atom in atoms { @tree.owners[atom.first] = id }
}
