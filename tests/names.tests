import dumps
import ./helpers/sketch { sketch }

test "a record's name is found in each language's style" {
  text = each(
    "Point(x=1)",
    "Point[x=1]",
    "Point [x=1]",
    `Point{x=1}`,
    `Point { x: 1 }`,
    `%Point{x: 1}`,
    `&Point{x:1}`,
    "<Point x=1>",
    "#<Point x: 1>",
    "#<struct Point x=1>",
    "#Point<x: 1>",
    `<ref *1> Point { x: 1 }`,
  )

  expect sketch(text) == "Point(x: 1)"
}

expect sketch(`Box<K, V> { x: 1 }`) == "Box<K, V>(x: 1)"
expect sketch(`Map(1) { 'a' => Set(2) { 1, 2 } }`) == `Map(1){"a": Set(2)[1 | 2]}`
expect sketch(`map[string]interface {}{"a":[]int{1}}`) == `map[string]interface {}{"a": []int[1]}`
expect sketch("(*main.Item)(nil)") == "(*main.Item)(nil)"
expect sketch("Order Object\n(\n  [id] => 7\n)") == "Order Object\{['id']: 7}"

expect sketch("Order(id=7, items=[...], owner=<User 0x1f>)")
  == "Order(id: 7 | items: [~!]! | owner: User(0x1f))"

expect sketch("<m.User object at 0x7f>") == "m.User('object at 0x7f')"
expect sketch("<User: Smith, John>") == "User('Smith, John'?)"
expect sketch(`#<User:0x0001 @name="Ann", @age=3>`) == `User(0x0001 | @name: "Ann" | @age: 3)`
expect sketch("#<User:0x0001 ...>") == "User(0x0001 | ~!)!"
expect sketch("<V: 0x7f; frame = (0 0); alpha = 1>") == "V(0x7f | frame: [0 | 0] | alpha: 1)"
expect sketch("<<1, 2>>") == "[[1 | 2]]"

test "some brackets are just part of a value's text" {
  value = each("PhantomData<Vec<u8>>", "<2 empty items>", "[Function: g]", "Bob (admin)")
  expect sketch("T(a={value})") == "T(a: '{value}')"
}

test "a circular reference leads to its object" {
  dump = dumps.parse(
    `<ref *1> A { b: <ref *2> B { a: [Circular *1], b: [Circular *2], c: [Circular *3] } }`
  )
  inner = try dump.value().get("b")
  expect inner.children().map(child => child.target()?.name() else "none") == ["A", "B", "none"]

  java = dumps.parse("[1, (this Collection)]")
  expect java.value().at(1)?.target()?.source() == "[1, (this Collection)]"
}

expect sketch("[Some(null), (null), Optional[Object]]")
  == "[Some(null) | (null) | Optional['Object']]"

// The words of the marks, and of Node's descriptions of functions.
const mark_words: List<Text> = [
  "Circular", "circular", "cycle", "recursive", "Recursion", "Function", "AsyncFunction", "Getter",
  "Setter", "Item", "items", "Element", "Entries", "Message",
]

test "a name that's spelled like part of a mark is read as any other name is" {
  word = mark_words[each(0..mark_words.size)]
  for ending in ["", "s2", "Buffer", "_list", ".Node"] {
    name = word + ending
    var forms: List<Text> = ["<§ a=1>", "<§ a=1, b=2>", "<§ [1, ...]>", "<§ 'a'>", "<§: a, b>"]

    // Without an ending, these forms could be the marks themselves.
    if not ending.is_empty() {
      forms.append(["<§>", "<§ at 0x1f>", "[§ 1]", "[§ a b]", "(§ a)"])
    }

    if name is not "Circular" | "circular" | "cycle" | "recursive" { forms.push("<§ 3>") }
    for form in forms {
      for place in ["§", "[§, 1]", "T(a=§)"] {
        text = place.replace("§", form)
        expect sketch(text.replace("§", name))
          == sketch(text.replace("§", "Zz")).replace("Zz", name)
      }
    }
  }
}

expect sketch("Uint8Array(3) [ 1, 2, 3 ]") == "Uint8Array(3)[1 | 2 | 3]"
expect dumps.parse("Uint8Array(3) [ 1,").value().loss() == :cut_off

test "a collection that Node names reads the same on one line as on several" {
  name = each("Uint8Array", "Stack", "Set", "Map")
  (opening, closing) = each(("[", "]"), ("\{", "}"), ("[", ""))
  for entries in ["", "§1§", "§1,§2§", "§[ 1 ],§... 9 more items§", "§1,§k: 2§"] {
    for place in ["§", "got § here", "[ § ]", "\{ a: §, b: 1 }", "<ref *1> §"] {
      text = place.replace("§", "{name}(2) {opening}{entries}{closing}")
      short = text.replace("§", " ")
      expect sketch(short) == sketch(text.replace("§", "\n")).replace("\n", " ")
      expect dumps.parse(short).root().walk().any(node => node.name() == "{name}(2)")
    }
  }
}
