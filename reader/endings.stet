// Marks the last value before a cut. cuts.stet can't, since such a value has lost no bracket or
// quote of its own.
import ./atoms { Atom, Source, trimmed }
import ./entries { Entry }
import ./marks
import ./setting { Setting }
import ./tokens { Token }
import ./tree { Slot }

// What shows the cut. Bare pairs have no bracket to lose, so only the last three show one in them.
pub type Sign =
  | lost_bracket  // T(id=12
  | mark          // id=12 ... (truncated)
  | limit
  | incomplete_string  // The text is that of a string, as in {"msg":"id=12

// A value's own closing quote or bracket shows that it's all there, unless the string around it is
// incomplete.
pub fn cut_off(edit value: Slot, sign: Sign) {
  if sign is :incomplete_string or not value.kind.has_own_ending() { value.loss = :cut_off }
}

// The sign of a cut right after this entry of a group. A mark may be a logger's note about one.
pub fn sign_after(source: Source, atoms: [Atom], entry: Entry, setting: Setting) -> Sign? {
  if not setting.is_cut and not setting.is_bare() { return none }
  rest = trimmed(atoms, entry.value.end, atoms.size).of(atoms)
  if rest.is_empty() {
    return if setting.is_cut { :lost_bracket } else { none }
  }

  if marks.omission(source, rest) is none { none } else { :mark }
}

// Cuts off the root and the last of its values that was read, for a sign that's outside the text.
pub fn cut_off_root(edit slots: List<Slot>, tokens: [Token], sign: Sign) {
  last = slots[0].children.last_where(child => not slots[child].is_unread(tokens))
  if last is some(id) { cut_off(edit slots[id], sign) }
  slots[0].loss = :cut_off
}
