import ./tokens { tokenize }

// Lists the text of each group, with "!" after one that isn't closed.
fn groups_of(text: Str) -> List<Text> {
  all = tokenize(text)
  var found = List<Text>()
  for index, slot in find_groups(text, all) {
    group = slot else continue
    found.push(
      text[all[index].start..all[group.end - 1].end] + if group.is_closed { "" } else { "!" }
    )
  }

  found
}

expect groups_of("f([1], \{2})") == ["([1], \{2})", "[1]", "\{2}"]
expect groups_of("f([1, (2") == ["([1, (2!", "[1, (2!", "(2!"]
expect groups_of("f([1, 2) x") == ["([1, 2)", "[1, 2!"]
expect groups_of("(a] b)") == ["(a] b)"]
expect groups_of(`["]", ')`) == [`["]", ')!`]

expect groups_of("<f.<locals>.g at 0x1>") == ["<f.<locals>.g at 0x1>", "<locals>"]
expect groups_of("Map<K, V>") == ["<K, V>"]
expect groups_of("[<User 0x1") == ["[<User 0x1!", "<User 0x1!"]
expect groups_of("#PID<0.1") == ["<0.1!"]
expect groups_of("<A (b>c) d=>e>") == ["<A (b>c) d=>e>", "(b>c)"]

test "a comparison opens no group" {
  text = each("(a=x<y, b=y> z)", "(a<b, c>d)", "(I <3 you)", "(op=<, n=1)", "(a < b, c > d)")
  expect groups_of(text) == [text]
}
