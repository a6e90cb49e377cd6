// Folds the parts of a string that a printer wrapped into one atom, which later stages take for any
// other string.
import ./atoms { Atom, Range, Source, trimmed }
import ./entries { Entry, Layout }
import ./keys
import ./marks
import ./setting { Setting }

// Joins the parts that have a + and a line break between them, as Node's do.
pub fn join_at_plus(source: Source, take atoms: List<Atom>, setting: Setting) -> List<Atom> {
  runs = find_runs(atoms, run => end_after_plus(atoms, run, setting))
  if runs.is_empty() { atoms } else { folded(source, atoms, runs) }
}

// Splits a collection into entries, and returns them with the atoms that they refer to. Whether a
// line break alone joins two parts, as it does Python's, depends on the layout and changes it. So
// they're all joined on trial, and those that the layout doesn't bear out are left apart.
pub fn split(source: Source, take level: List<Atom>, setting: Setting) -> (List<Atom>, Layout) {
  if not may_have_parts(level) {
    layout = entries.split(source, level, setting)
    return (level, layout)
  }

  atoms = join_at_plus(source, level, setting)
  var runs = find_runs(atoms, run => end_after_line_break(source, atoms, run, setting))
  apart = entries.split(source, atoms, setting)

  // Clojure's keys have no binder, so only their places show which strings are keys.
  if runs.is_empty() or apart.binder == :space { return (atoms, apart) }

  trial = folded(source, atoms, runs)
  tried = entries.split(source, trial, setting)
  if tried.separator is :comma and trial.any(atom => atom.kind is :comma) { return (trial, tried) }

  values = Set.of(tried.entries.filter_map(entry => keyed_string(source, trial, entry)))
  runs.retain(run => values.has(atoms[run.start].first))
  if runs.is_empty() { return (atoms, apart) }

  joined = folded(source, atoms, runs)
  var layout = entries.split(source, joined, setting)

  // Where each entry has its own line, a part right at the cut may be a key that lost its binder.
  end = trimmed(atoms, 0, atoms.size).end
  is_at_cut = setting.is_cut and runs[runs.size - 1].end == end and not atoms[end - 1].is_cut
  if is_at_cut and layout.separator is :newline {
    layout.entries[layout.entries.size - 1].suspect(:key_at_cut)
  }

  (joined, layout)
}

// Whether there are several strings, and nothing else but the line breaks between them.
pub fn may_be_one_string(source: Source, atoms: [Atom], setting: Setting) -> Bool {
  content = trimmed(atoms, 0, atoms.size)
  if not starts_line_with_string(content.of(atoms), 1) { return false }
  find_runs(atoms, run => end_after_line_break(source, atoms, run, setting)) == [content]
}

// A quick look, which spares most collections the search for runs.
fn may_have_parts(atoms: [Atom]) -> Bool {
  for at in 1..atoms.size {
    if not atoms[at - 1].is_string() { continue }
    if atoms[at].kind is :space | :word or starts_line_with_string(atoms, at) { return true }
  }

  false
}

// Finds the strings that go on past their first part. next_end says where the next part ends.
fn find_runs(atoms: [Atom], next_end: fn(Range) -> Size?) -> List<Range> {
  var runs = List<Range>(), start: Size = 0
  while start < atoms.size {
    var run = Range { start, end: start + 1 }
    while atoms[start].is_string() and next_end(run) is some(end) { run.end = end }
    if run.end > start + 1 { runs.push(run) }
    start = run.end
  }

  runs
}

fn end_after_plus(atoms: [Atom], run: Range, setting: Setting) -> Size? {
  plus = if atoms.get(run.end)?.kind == :space { run.end + 1 } else { run.end }
  if atoms.get(plus)?.text != "+" { return none }

  // The last part may be missing altogether.
  if trimmed(atoms, plus + 1, atoms.size).is_empty() {
    return if setting.is_cut or run.end > run.start + 1 { atoms.size } else { none }
  }

  if not starts_line_with_string(atoms, plus + 1) { return none }

  // Parts that start an entry are all one key, as in Node's Map of long strings.
  before = trimmed(atoms, 0, run.start).of(atoms).last()
  starts_entry = before?.kind is none | some(:comma | :semicolon)
  if starts_entry or not is_key(atoms, plus + 2, setting) { plus + 3 } else { none }
}

fn end_after_line_break(source: Source, atoms: [Atom], run: Range, setting: Setting) -> Size? {
  if not starts_line_with_string(atoms, run.end) { return none }
  next = run.end + 1

  // Django's mark is in quotes.
  has_mark = [run.end - 1, next].any(at => marks.omission(source, atoms[at..at + 1]) is not none)
  if has_mark or is_key(atoms, next, setting) { none } else { next + 1 }
}

fn starts_line_with_string(atoms: [Atom], at: Size) -> Bool {
  at + 1 < atoms.size and atoms[at].kind is :newline and atoms[at + 1].is_string()
}

fn is_key(atoms: [Atom], at: Size, setting: Setting) -> Bool {
  keys.find_short_key(atoms, Range { start: at, end: at + 1 }, setting, none) is not none
}

// If an entry has a key and its value is a string, returns the string's first token.
fn keyed_string(source: Source, atoms: [Atom], entry: Entry) -> Size? {
  value = entry.value.of(atoms)
  if entry.key is not none and marks.is_string(source, value) { value[0].first } else { none }
}

fn folded(source: Source, atoms: [Atom], runs: [Range]) -> List<Atom> {
  var level = List<Atom>(), done: Size = 0
  for run in runs {
    level.extend(atoms[done..run.start])
    last = atoms[run.end - 1]
    is_cut = last.kind is not :string
    level.push(Atom {
      kind: if is_cut { :cut_string } else { :string },
      text: source.text_of(run.of(atoms)),
      first: atoms[run.start].first,
      end: last.end,
      is_cut,
    })

    done = run.end
  }

  level.extend(atoms[done..])
  level
}
