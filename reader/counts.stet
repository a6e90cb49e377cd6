// Finds the commas that stand between the thousands of a mark's count, as in "... 1,000 more". Such
// a count is then one word to later stages, as it would be without them.
import ./atoms { Range, Source }
import ./marks { longest_mark }

// Only a mark that begins with dots or "<" can have them, since [1,200 more] has an item.
pub fn join_thousands(edit source: Source) {
  for first in 0..source.tokens.size {
    if not may_begin_mark(source, first) { continue }
    count = next_count(source, first) else continue
    if source.starts_count(count.start) { continue }

    // The count is joined on trial, and left apart if that makes no mark.
    for comma in count.start + 1..count.end by 2 { source.count_commas.add(comma) }
    if not has_mark_past(source, first, count.end) {
      for comma in count.start + 1..count.end by 2 { source.count_commas.swap_remove(comma) }
    }
  }
}

fn may_begin_mark(source: Source, at: Size) -> Bool {
  token = source.tokens[at]
  token.kind is :ellipsis | :open(:angle)
    or (token.kind is :word and source.text.bytes[token.start..token.end] is ['.', '.', ..])
}

// The tokens of the first number from here on, if it's near enough for a mark and has commas.
fn next_count(source: Source, first: Size) -> Range? {
  offset = source.offset(first)
  near = source.text.bytes[offset..].first_items(longest_mark)
  start = try near.find_where(byte => byte.is_digit())
  end = marks.count_end(near, start)
  if not near[start..end].has(',') { return none }
  count = Range {
    start: token_with(source, offset + start),
    end: token_with(source, offset + end - 1) + 1,
  }

  // Digits in a string are no count.
  if source.tokens[count.start].kind is :word { count } else { none }
}

fn token_with(source: Source, offset: Size) -> Size {
  source.tokens.partition_point(token => token.end <= offset)
}

// Whether a mark starts at the token first, and goes at least as far as the token end.
fn has_mark_past(source: Source, first: Size, end: Size) -> Bool {
  last = token_with(source, source.offset(first) + longest_mark)
  near = source.atoms(first, min(last + 1, source.tokens.size))

  // A mark ends with its entry, and with the group that it's in.
  stop =
    near.find_where(atom => source.tokens[atom.first].kind is :comma | :close(_)) else near.size
  marks.leading_omission(source, near[..stop]) is some(size) and near[size - 1].end >= end
}
