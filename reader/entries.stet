// Splits what's between a pair of brackets into entries.
import ./atoms { Atom, Range, trimmed }

pub data Entry { value: Range }

pub fn split(atoms: [Atom]) -> List<Entry> {
  var entries = List<Entry>(), start: Size = 0
  for at, atom in atoms {
    if atom.kind is not :comma { continue }
    entries.push(Entry { value: trimmed(atoms, start, at) })
    start = at + 1
  }

  // A separator may follow the last entry.
  last = trimmed(atoms, start, atoms.size)
  if not last.is_empty() { entries.push(Entry { value: last }) }
  entries
}
