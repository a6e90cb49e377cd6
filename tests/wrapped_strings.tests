// A long string that a printer split into quoted parts, one on each line, is one string.
import ./sketch { sketch }

expect sketch("\{'a': 'declined, as the card '\n      'has expired',\n 'b': 1}")
  == `{"a": "declined, as the card has expired" | "b": 1}`

expect sketch("['a '\n 'b',\n 'c']") == `["a b" | "c"]`
expect sketch("['a '\n 'b']") == `["a " | "b"]?`
expect sketch("\{\n  a: \"x\"\n  \"b\": \"y\"\n}") == `{a: "x" | "b": "y"}`
expect sketch("[\n  'one\\n' +\n    'two, ]\\n' +\n    'three'\n]") == "[\"one\ntwo, ]\nthree\"]"
expect sketch("\{ a: 'one\\n' +\n    'tw") == "\{a: \"one\ntw\"!}!"
