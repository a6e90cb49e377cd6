// Labels the nodes that tree.stet has built with what's missing from them or was guessed. It adds
// no node and moves none. The order doesn't matter, since doubts.stet ranks the guesses, and being
// cut off outranks being abridged.
import ./atoms { Atom, Source }
import ./endings
import ./entries { Entry, Layout }
import ./keys
import ./marks
import ./quoting
import ./setting { Setting }
import ./tree { Id, Slot, Tree }
import ./wrapping

// Any node that has no children, even the fragment of an entry.
pub fn label_leaf(edit leaf: Slot, source: Source, atoms: [Atom]) {
  label_cut_string(edit leaf, atoms)
  if quoting.has_ambiguous_quote(source, leaf.first, leaf.end) { leaf.suspect(:doubtful_quote) }
}

// A leaf that's read as a value.
pub fn label_scalar(edit scalar: Slot, source: Source, atoms: [Atom]) {
  if quoting.has_doubtful_string(source, scalar.first, scalar.end) {
    scalar.suspect(:doubtful_quote)
  }

  // A number, a boolean or a null has no mark in it.
  if scalar.kind is :number | :boolean | :null { return }
  found = if scalar.kind is :omitted {
    marks.omission(source, atoms)
  } else {
    marks.omission_within(source, atoms)
  }

  mark = found else return
  abridge(edit scalar)
  if mark.is_guess { scalar.suspect(:doubtful_mark) }
}

pub fn label_mixed(edit tree: Tree, source: Source, id: Id, atoms: [Atom]) {
  label_cut_string(edit tree.slots[id], atoms)
  has_ambiguous_text = tree.slots[id].children.any(child => {
    slot = tree.slots[child]
    slot.kind is :raw and quoting.has_ambiguous_quote(source, slot.first, slot.end)
  })

  if has_ambiguous_text { tree.slots[id].suspect(:doubtful_quote) }
}

pub fn label_root(edit tree: Tree, source: Source, atoms: [Atom]) {
  label_cut_string(edit tree.slots[0], atoms)
  label_stray_brackets(edit tree, source, atoms)
}

// is_cut says that the text ends inside a string or a group.
pub fn label_bare_pairs(edit tree: Tree, atoms: [Atom], layout: Layout, is_cut: Bool) {
  if layout.is_guess { tree.slots[0].suspect(:doubtful_separator) }
  label_missing_keys(edit tree, 0, is_cut)
  if layout.hides_mark { abridge(edit tree.slots[0]) }

  // In "user=ann id=7, took=3", the space may separate pairs as well as the comma.
  if layout.binder != :equals or layout.separator is not :comma | :semicolon { return }
  for at, entry in layout.entries {
    child = tree.slots[0].children[at]
    if keys.has_later_field(entry.value.of(atoms)) { tree.slots[child].suspect(:pair_in_value) }
  }
}

pub fn label_collection(
  edit tree: Tree,
  source: Source,
  id: Id,
  atoms: [Atom],
  setting: Setting,
  layout: Layout,
) {
  label_stray_brackets(edit tree, source, atoms)

  edit slot = tree.slots[id]
  if quoting.has_ambiguous_quote(source, slot.first, slot.body) { slot.suspect(:doubtful_quote) }
  may_be_one = slot.kind is :list | :record and wrapping.may_be_one_string(source, atoms, setting)
  if layout.is_guess or may_be_one { slot.suspect(:doubtful_separator) }

  // In <Map(a -> 1), it's the outer bracket that's cut off.
  if slot.kind is :map and slot.opening is some(opening) {
    label_missing_keys(edit tree, id, is_cut: source.atom_at(opening).is_cut)
  }
}

// A printer that pads its brackets would write a real list as [ User ], so [User] is taken for an
// object that it left out.
pub fn label_left_out(edit tree: Tree, source: Source, padded: Id) {
  for at in 0..tree.slots[padded].children.size {
    child = tree.slots[padded].children[at]
    edit slot = tree.slots[child]
    opening = slot.opening else continue
    if slot.name is none and marks.is_class_name(source, opening, slot.end) {
      slot.loss = slot.loss else :abridged
      slot.suspect(:left_out_object)
    }
  }
}

// A value and its key, once they're in the group that has these atoms.
pub fn label_entry(
  edit tree: Tree,
  source: Source,
  id: Id,
  atoms: [Atom],
  entry: Entry,
  setting: Setting,
) {
  if entry.key is some(range) and tree.slots[id].key is some(key) {
    label_kept_comma(edit tree, key, range.of(atoms))
    pass_mark_on(edit tree, key)
  }

  label_kept_comma(edit tree, id, entry.value.of(atoms))
  pass_mark_on(edit tree, id)

  edit value = tree.slots[id]
  if entry.doubt is some(doubt) and value.kind is :text | :string | :raw | :mixed {
    value.suspect(doubt)
  }

  if endings.sign_after(source, atoms, entry, setting) is some(sign) {
    endings.cut_off(edit value, sign)
  }
}

// This holds whatever kind of value it is, and however the comma came to be in it. Only a count
// that's read as part of a mark is let off, and not one in a value such as "Loading... 1,000 more".
fn label_kept_comma(edit tree: Tree, id: Id, atoms: [Atom]) {
  keeps_comma = atoms.any(atom => {
    atom.kind is :comma
      or (atom.is_count() and tree.slots[tree.owners[atom.first]].kind is not :omitted | :string)
  })

  if keeps_comma { tree.slots[id].suspect(:kept_comma) }
}

// The entry with no key in {Smith, John=1} may be part of the one beside it. A mark needs no key,
// and the last entry of a map that's cut off may have lost its binder.
fn label_missing_keys(edit tree: Tree, map: Id, is_cut: Bool) {
  children = tree.slots[map].children
  lacking = children.find_where(child => {
    tree.slots[child].key is none and tree.slots[child].kind is not :omitted | :circular
  })

  if lacking is none or (is_cut and lacking == children.size - 1) { return }
  tree.slots[map].suspect(:doubtful_separator)
}

// In "Task(note=1) call Bo, id=3)", the record really ends at the stray bracket. So may any
// collection of that kind that comes before it on its level.
fn label_stray_brackets(edit tree: Tree, source: Source, level: [Atom]) {
  var has_stray = [false; 4]
  for _, atom in reverse level {
    match source.tokens[atom.first].kind {
      :close(bracket) => has_stray[Int(bracket)] = true
      :open(bracket) => if has_stray[Int(bracket)] {
        owner = tree.owners[atom.first]
        if tree.slots[owner].opening == atom.first { tree.slots[owner].suspect(:stray_bracket) }
      }
      else => {}
    }
  }
}

// A wrapped string that ends in a + is cut off, though cuts.stet finds no quote missing.
fn label_cut_string(edit slot: Slot, atoms: [Atom]) {
  if atoms.last()?.kind == :cut_string { slot.loss = :cut_off }
}

// A mark in or after a key or a value may stand for whole entries too, as in [1, 2...8, 9].
pub fn pass_mark_on(edit tree: Tree, child: Id) {
  slot = tree.slots[child]
  if slot.has_mark and not slot.kind.is_collection() and slot.parent is some(parent) {
    abridge(edit tree.slots[parent])
  }
}

fn abridge(edit slot: Slot) {
  slot.has_mark = true
  slot.loss = slot.loss else :abridged
}
