import ./helpers/sketch { sketch }

test "the same fields are found with any separator" {
  expect sketch("T(a=1{each(", ", ",", "; ", ";", "\n", " ")}b=x)") == "T(a: 1 | b: 'x')"
}

test "the same items are found with any separator" {
  separator = each(", ", ",", "; ", "\n  ", " ")
  expect sketch("[1{separator}2{separator}3]") == "[1 | 2 | 3]"
}

expect sketch("\{\n  a = 1;\n}") == `{a: 1}` and sketch(`{a = 1 b = 2}`) == `{a: 1 | b: 2}`
expect sketch(`{color:red; margin:0}`) == `{color: 'red' | margin: 0}`
expect sketch("[[1 2\n  3]\n [4 5]]") == "[[1 | 2 | 3] | [4 | 5]]"
expect sketch(`{a = x; y; b = 2}`) == `{a: 'x; y'? | b: 2}`

// A comma outranks the others.
expect sketch("Q(sql=select a where x=1; y=2, id=3)") == "Q(sql: 'select a where x=1; y=2' | id: 3)"
expect sketch("Q(sql=select a where x=1)") == "Q(sql: 'select a where x=1')"
expect sketch("Error(no disk; giving up)") == "Error('no disk; giving up')"
expect sketch("[1, C(url=a;db=b)]") == "[1 | C(url: 'a' | db: 'b')?]"

// Go
expect sketch(`{Note: Name:Smith, John Err:dial tcp: timeout At:1970-01-01 00:00:00 N:3 End:}`)
  == `{Note: '' | Name: 'Smith, John'? | Err: 'dial tcp: timeout'? | At: '1970-01-01 00:00:00'? | N: 3 | End: ''}`

expect sketch("map[New York:1 2:a, b c:3]") == "map\{New York: 1 | 2: 'a, b'? | c: 3}"
expect sketch(`{Smith, John [1 2] 7}`) == "['Smith,'? | 'John' | [1 | 2] | 7]?"

// The groups around a list say whether its spaces separate.
expect sketch(`{Tags:[New York]}`) == `{Tags: ['New' | 'York']?}`
expect sketch("T(tags=[New York])") == "T(tags: ['New York'])"
expect sketch("[New York]") == "['New' | 'York']?"

// A comma that's spaced differently from the rest belongs to a value.
expect sketch("[1,000, 2,500.75, 3]") == "['1,000'? | '2,500.75'? | 3]"
expect sketch("User(7,Smith, John)") == "User(7 | 'Smith, John'?)"
expect sketch("[a,b, c, d]") == "['a,b'? | 'c' | 'd']"
expect sketch("[1,2, 3]") == "[1 | 2 | 3]" and sketch("[100,200]") == "[100 | 200]"
expect sketch("T(a=1|b=2)") == "T(a: '1|b=2')"
