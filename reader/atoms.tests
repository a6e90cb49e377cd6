test "a group is one atom, and can be opened" {
  source = Source.new("f(a, [b]) c<d [e")
  top = source.atoms(0, source.tokens.size)
  expect top.map(atom => atom.text) == ["f", "(a, [b])", " ", "c", "<", "d", " ", "[e"]
  expect top.filter(atom => atom.is_group()).map(atom => atom.is_cut) == [false, true]
  expect source.inside(top[1]).map(atom => atom.text) == ["a", ",", " ", "[b]"]
  expect source.text_of(source.inside(top[7])) == "e"
}

test "trimming drops only the whitespace at the edges" {
  source = Source.new(" a b\n")
  top = source.atoms(0, source.tokens.size)
  expect source.text_of(trimmed(top, 0, top.size).of(top)) == "a b"
  expect trimmed(top, 0, 1).is_empty()
}
