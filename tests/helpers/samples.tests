// Printouts from real programs. Those of Python, Node, Go, Rust, Java, Perl and gdb were captured
// by running them, and the others are written the way that their printers document.

// Each has a printout, and the sketch of its tree.
pub const samples: List<(Text, Text)> = [
  // Python
  (
    `Order(id=7, items=[1.5, 'a, b]', (1,), None, ...], owner=<__main__.User object at 0x7f67>, meta={'k': <C.RED: 1>, (1, 2): {3}})`,
    `Order(id: 7 | items: [1.5 | "a, b]" | [1] | None | ~!]! | owner: __main__.User('object at 0x7f67') | meta: {"k": C.RED(1) | [1 | 2]: [3]})`,
  ),
  (`defaultdict(<class 'list'>, {'a': [1]})`, `defaultdict(class("list") | {"a": [1]})`),
  ("<re.Match object; span=(0, 1), match='a'>", `re.Match('object' | span: [0 | 1] | match: "a")`),
  (
    "\{'a': 'declined, as the card '\n      'has expired [x',\n 'b': ['one two three four '\n       'five six seven',\n       b'abcdefghijklmnopqrst'\n       b'uvwxyz0123'],\n 'c': ['one two three four '\n       'five six seven']}",
    `{"a": "declined, as the card has expired [x" | "b": ["one two three four five six seven" | "abcdefghijklmnopqrstuvwxyz0123"] | "c": ["one two three four " | "five six seven"]?}`,
  ),
  (`[<User(name='ed', id=7)>, <Item(3)>]`, `[User(name: "ed" | id: 7) | Item(3)]`),
  // Node
  (
    "\{\n  b: \{ o: [User], g: [Getter] },\n  s: 'on, and on ]\\n' +\n    'end',\n  m: Map(1) \{\n    'on ]\\n' +\n      'end' => 1\n  }\n}",
    "\{b: \{o: ['User']!? | g: '[Getter]'} | s: \"on, and on ]\nend\" | m: Map(1)\{\"on ]\nend\": 1}}",
  ),
  (
    "<ref *1> U \{\n  n: `it's \"x\", y`,\n  f: [Function: g],\n  me: [Circular *1],\n  m: Map(1) \{ 'a' => \{ b: [Object] } },\n  e: [ 1, <2 empty items>, 4 ],\n  o: [Object: null prototype] \{},\n  d: 1970-01-01T00:00:00.000Z,\n  b: <Buffer 61 62>\n}",
    `U(n: "it's "x", y" | f: '[Function: g]' | me: @ | m: Map(1){"a": {b: ~!?}!} | e: [1 | '<2 empty items>' | 4] | o: [Object: null prototype]() | d: '1970-01-01T00:00:00.000Z' | b: Buffer('61 62'))`,
  ),
  (
    `{ a: [ 1, 2, ... 2 more items ], s: 'abc'... 5 more characters }`,
    `{a: [1 | 2 | ~!]! | s: "abc"!}!`,
  ),
  (
    `{ a: Uint8Array(2) [ 0, 7 ], b: Float64Array(0) [] }`,
    `{a: Uint8Array(2)[0 | 7] | b: Float64Array(0)[]}`,
  ),
  // Go, with %v, %+v and %#v
  (
    `{7 Smith, John [{a 1}] map[x:1 y:[1 2]] <nil> dial tcp: timeout}`,
    `[7 | 'Smith,'? | 'John' | [['a' | 1]?] | map{x: 1 | y: [1 | 2]} | <nil> | 'dial' | 'tcp:' | 'timeout']?`,
  ),
  (
    `&{Note: ID:7 Name:Smith, John Items:[{Sku:a N:1} {Sku:b N:2}] M:map[x:1 y:[1 2]] P:<nil>}`,
    `{Note: '' | ID: 7 | Name: 'Smith, John'? | Items: [{Sku: 'a' | N: 1} | {Sku: 'b' | N: 2}] | M: map{x: 1 | y: [1 | 2]} | P: <nil>}`,
  ),
  (
    `main.O{Note:"", Items:[]main.I{main.I{Sku:"a", N:1}}, M:map[string]interface {}{"x":1}, P:(*main.I)(nil)}`,
    `main.O(Note: "" | Items: []main.I[main.I(Sku: "a" | N: 1)] | M: map[string]interface {}{"x": 1} | P: (*main.I)(nil))`,
  ),
  // Rust
  (
    `O { n: Some("a\"]"), c: '\'', m: {1: (2, 3.0)}, p: PhantomData<alloc::vec::Vec<u8>>, l: Mutex { data: 1, .. }, r: 1..5 }`,
    `O(n: Some("a"]") | c: "'" | m: {1: [2 | 3.0]} | p: 'PhantomData<alloc::vec::Vec<u8>>' | l: Mutex(data: 1 | ~!)! | r: '1..5')`,
  ),
  ("\{\n    1: (\n        2,\n        3.0,\n    ),\n}", `{1: [2 | 3.0]}`),
  // Java
  (
    `O[name=O'Brien, Pat (Jr.), l=[New York, (this Collection)], m={a b=http://x/?q=1, me=(this Map)}, o=Optional[hi there], x=[I@1a38c59b, e=]`,
    `O(name: 'O'Brien, Pat (Jr.)'? | l: ['New York' | @] | m: {a b: 'http://x/?q=1' | me: @} | o: Optional['hi there'] | x: '[I@1a38c59b' | e: '')`,
  ),
  // Perl
  (
    "bless( \{\n  'a' => [\n    1,\n    undef\n  ],\n  'b' => 'it\\'s',\n  'me' => $VAR1\n}, 'Foo' )",
    `bless({"a": [1 | undef] | "b": "it's" | "me": @} | "Foo")`,
  ),
  // gdb
  (
    `{id = 7, n = 0x2004 "a, b", a = {0 <repeats 300 times>}, p = 0x0}`,
    `{id: 7 | n: '0x2004 "a, b"' | a: ['0 <repeats 300 times>'] | p: 0x0}`,
  ),
  (
    `{w = L"Smith, Jo}", u = 0x2004 u"a,]", v = 0x200c U"(b,", c = 125 L'}', d = 44 U',', n = 3}`,
    `{w: "Smith, Jo}" | u: '0x2004 u"a,]"' | v: '0x200c U"(b,"' | c: '125 L'}'' | d: '44 U','' | n: 3}`,
  ),
  // Java's libraries
  (
    `com.x.O@1b6d[name=Smith, John,tags={a,b},x=<null>,r=[1..5),type=[text/html; charset=utf-8]]`,
    `com.x.O@1b6d(name: 'Smith, John'? | tags: ['a' | 'b'] | x: <null> | r: '[1..5)' | type: ['text/html; charset=utf-8'])`,
  ),
  // C#
  (
    "Order \{ Name = Smith, John, Items = List`1[System.String] }",
    "Order(Name: 'Smith, John'? | Items: 'List`1[System.String]')",
  ),
  // Swift
  (
    `Order(owner: Optional(App.User(name: "x")), m: ["a": 1])`,
    `Order(owner: Optional(App.User(name: "x")) | m: {"a": 1})`,
  ),
  // Elixir
  (
    `%User{tags: [a: 1, b: 2], pid: #PID<0.1.0>, t: {:ok, 1}}`,
    `User(tags: {a: 1 | b: 2} | pid: PID('0.1.0') | t: [':ok' | 1])`,
  ),
  (`[~s"a,b]", ~c"(x", ~S"}", 1]`, `["a,b]" | "(x" | "}" | 1]`),
  // Clojure
  (
    `#app.Order{:id 7, :tags #{"a" "b"}, :owner {:name "x" :roles [:a]}, ...}`,
    `app.Order(:id: 7 | :tags: ["a" | "b"] | :owner: {:name: "x" | :roles: [':a']} | ~!)!`,
  ),
  // Ruby
  (
    `#<Order:0x0001 @tags=#<Set: {"a"}>, @h={:a=>nil}>`,
    `Order(0x0001 | @tags: Set[["a"]] | @h: {:a: nil})`,
  ),
  // PHP
  (
    "Array\n(\n    [n] => \n    [items] => Array\n        (\n            [0] => a, b\n        )\n\n    [me] => Array\n *RECURSION*\n)",
    `Array{['n']: '' | ['items']: Array{[0]: 'a, b'?} | ['me']: @}`,
  ),
  (
    "object(Foo)#1 (2) \{\n  [\"a\"]=>\n  int(1)\n  [\"b\"]=>\n  string(3) \"a,b\"\n}",
    `object(Foo)#1 (2){["a"]: int(1) | ["b"]: 'string(3) "a,b"'}`,
  ),
]
