# dumps

Reads the objects that programs print into logs, such as `Order(id=7, items=[...], owner=<User 0x1f>)`, into one tree of records, lists, maps and scalars. You don't say which language wrote the text, and it may lack quotes or be cut off. Whatever is missing or was guessed is labeled.

Add it to a Stet project with `stet add DIR logs/dumps`, where DIR is this folder.

```stet
import logs/dumps

fn main() {
  dump = dumps.parse("12:00 ERROR lost Order(id=7, to=Smith, John, items=[Item(sku='a,b'), Item(sk")
  order = dump.value()
  if order.get("id")?.to_int() is some(id) { Console.print("order {id}") }
  if not order.is_exact() { Console.print("Parts of it are missing or guessed:") }
  Console.print(order.indented().trim_end())
}
```
```
order 7
Parts of it are missing or guessed:
Order(  // cut off
  id=7
  to=Smith, John  // guessed: one value
  items=[  // cut off
    Item(sku='a,b')
    Item(  // cut off
      sk  // cut off
```

demo/main.stet indents its standard input. Build it with `stet build demo/main.stet -o tmp/demo`, and try `echo '{Name:Ann Tags:[1 2 ...]}' | tmp/demo`.

## Calls
`parse(text)` never fails. Give it one log record at a time, since a printout that was cut takes in all the text after it. A `Node` borrows its `Dump`.

| On a Dump | What it returns |
|-|-|
| `value()` | The printed object, picked out of any text around it, such as a stack trace |
| `root()` | The node for the whole text, whose children are all the values and the raw text between them |
| `pieces()` | The text cut into values, names, brackets, separators and whitespace, each with its node |

| On a Node | What it returns |
|-|-|
| `kind()` | `:record`, `:list`, `:map`, `:string`, `:text` (unquoted), `:number`, `:boolean`, `:null`, `:omitted`, `:circular`, `:raw`, or `:mixed` for values among other text |
| `name()`, `key()` | A collection's type, and the node of the key that a value was printed with |
| `get(key)`, `at(index)`, `children()`, `child_count()`, `parent()`, `walk()` | The nodes around it |
| `text()`, `to_int()`, `to_float()`, `to_bool()` | Its value, without color codes. A number that may have been cut gives none |
| `source()`, `start()`, `end()` | Its exact text and its byte offsets, color codes included |
| `is_incomplete()`, `loss()` | Whether the node itself is `:cut_off`, or `:abridged` by a mark such as `...` |
| `guess()` | What was guessed about it, such as `:separator_in_value` |
| `is_whole()`, `is_exact()` | Whether nothing is missing at any depth, and whether nothing is guessed or raw either |
| `omitted_count()`, `target()` | The 97 in `... 97 more items`, and the object that `[Circular *1]` leads to |
| `indented()` | One entry on each line, with labels |

tests/samples.tests shows how it reads Python, Node, Go, Rust, Java, Perl, gdb, C#, Swift, Elixir, Clojure, Ruby and PHP. NOTES.md lists what it does where the text is ambiguous. The demo takes about a second and up to 500 MB for 10 MB of text, and up to 100 MB more if that has color.

## Rules of thumb, and their limits
**Color.** A complete color code takes no room, even inside a word or a quoted string, so a text has the same kinds, names, keys, values and labels as it has without its codes. `name()`, `get()`, `text()` and `indented()` leave them out. `source()`, the offsets and `pieces()` are those of the text that you gave.
- A code is the escape character, `[`, any digits and semicolons, and `m`. If taking one out completes another, that goes too.
- Other escape sequences are ordinary text, so their `[` opens a list. That includes `␛[K`, a code with colons such as `␛[38:5:196m`, and one that was cut before its `m`, where ␛ is the escape character.
- A code that's spelled with a backslash, as in `'a\x1b[0mb'`, is the string's own data, and `text()` keeps it.
- A node neither starts nor ends with a code, so the codes at its edges belong to the node around it, in pieces of whitespace. The root has the whole text.

**Marks of omission.** These are the marks that are known, each up to 80 bytes long. Any other, such as `. . .`, is an ordinary value, and its collection is called whole.
- Dots: `...` or more, `…` or `⋯`. They may have a mark's words and a count with them, as in `... 97 more items`, `... +3`, `<...>` and `...(truncated)`. Also `..` alone, and Django's `'...(remaining elements truncated)...'`.
- `truncated`, `omitted`, `elided`, `snip` or `snipped`, in brackets or with a count, as in `<truncated>` and `12 items omitted`. Also Python's `[45 chars]`.
- A count with `more`, `remaining` or `others`, as in `5 more` and `<5 more>`. Also `<5 hidden>`, in just that form, and a count of `items`, `elements` or `entries` in brackets, as in `(3 items)`. These, `[Object]` and `[Array]` may be values, so they have the guess `:omission`.
- A mark's other words are `item`, `element`, `chars`, `character(s)`, `byte(s)`, `lines`, `fields`, `keys`, `properties`, `rows`, `values`, `output`, `message`, `other` and `and`.
- In a mark that begins with dots or `<`, the count may have commas between its thousands, as in `<1,000 more>`. In any other, a comma separates, so `[1,200 more]` is 1 and a mark whose count is 200.

**The printed object.** `value()` prefers a named collection, a map or an incomplete collection, then any other collection, and then the longest. So it picks the tag from `[http-nio-8080-exec-1] INFO [1, 2, 3]`, and a line of code in a Python traceback can beat the object in its message.

**Stack frames.** A line that's indented and then begins with `at ` is a frame. `value()` picks nothing that lies wholly within one, though its nodes are still under `root()`.
- Other traces aren't recognized, such as Python's, Go's, or one whose indentation or line breaks were stripped.
- An object that's printed on a frame's line is passed over too, unless it runs on to another line, as the fields of Node's errors usually do. A frame that's cut off with more lines after it runs on as well, so it can be picked.

**Objects that the printer left out.** One capitalized word, alone in unnamed square brackets with no spaces, is a list of that word. It's also `:abridged`, with the guess `:omission`, if it's a value directly inside a collection whose opening bracket is followed by a space or a line break, as in `{ owner: [User] }`. Node's `[Object: null prototype]` is marked in the same places.
- A real list in such a place is marked too, as in `{ roles: [ADMIN] }` or `{ a: [None] }`.
- A left-out object isn't noticed anywhere else, as in `{owner: [User]}`, as a key or among other words, nor if its class's name has no initial capital.
- `[Object]` and `[Array]` are `:omitted` wherever they stand, and `[Circular]` is `:circular`.

**Wrapped strings.** Quoted parts, one on each line, are one string if a `+` ends each line but the last. With no `+`, they're one string if they're the value of a key, or if their collection's entries are separated by commas. `text()` puts the parts together, and `source()` and `indented()` show them as they were printed. If the last part is cut off, so is the string.
- A list or a record of only strings, with only line breaks between them, can't be settled. They stay separate items, and it has the guess `:separator`. That includes Python's `('a '⏎ 'b')` and `Error('a '⏎ 'b')`, where ⏎ is a line break.
- Elsewhere, parts with no `+` stay apart with no label, as they do in `['a'⏎ 'b'⏎ 1]` or among the words of a log line. A `+` that starts a line, or has no line break after it, joins nothing.
- A string that's a key is never joined to the one before it. A long key is only put together if it has `+` signs, and comes first or after a comma or a semicolon.
- Two strings that merely lack the comma between their lines are joined.
- If the text is cut just after a part's closing quote, only the collection around it is marked.

**Readings that the text can't settle.** These keep the likelier tree, and are labeled as a guess. So they aren't exact even where the reading is right.
- A string in single quotes after `L`, `U`, `N` or `E`, or the value that holds it, has the guess `:value_end`, as in `[U', L']` or SQL's `N'a,b'`. One with at most one character or one escape, as gdb prints, has none, so `[U',']` is exact. An octal or `\x` escape may have any number of digits.
- A map with an entry that has no key has the guess `:separator`, as in Java's `{Smith, John=1}` or Lua's `{x, a=1}`, and so do bare pairs. A mark of omission, a circular reference and the last entry of a map that's cut off don't count. A record may have such entries, as `datetime(2027, 1, tz=utc)` does.
- JSON with escaped quotes, as in `{\"a\":\"x,y\"}`, has no strings, so its commas and brackets count. Each unquoted value or key that holds `\"` outside any string has the guess `:value_end`. So does such raw text, and a collection with one in its name.
- A node has just one guess, so one that's in doubt for two reasons may show the other.

**Quotes inside a word.** NOTES.md lists the prefixes that a string may have, such as gdb's `L"…"` and Elixir's `~s"…"`. After any other word, a `"` starts a string only if its partner ends a value, as in `#"a,b"`.
- So a string with an unlisted prefix isn't seen as one if it's in single quotes, if it's cut before its closing quote, or if the prefix ends in a digit or a character that isn't ASCII. Nor is a cut `N'Smith, Jo`, which starts like N'Djamena.
- A stray quote can find a partner by chance, and what lies between them is then a string. `[x"y, z"]` is labeled as a guess.
- Strings that have no quotes, such as Elixir's `~r/a,b/`, aren't recognized. A letter right after the closing quote, as in `~r"a"i`, keeps the string open, and it's labeled as a guess.
- No other kinds of quoting are read. Triple quotes and SQL's doubled quotes give a string that's labeled as a guess, and may end in the wrong place.

## What's proved
These hold for every text, whenever the call returns.

**No text is lost.** The root covers the whole text. So do the pieces, in order, with no gap and no overlap.
- Which node each piece belongs to is only tested. `pieces()` checks on every call that no word or string is passed off as a separator.

**Color never changes the tree.** Putting a color code anywhere in a text changes neither its tree nor the plain text that the tree is read from, and a text with no code is its own plain text. The rules below are proved of that plain text.
- That each call on a node reads the plain text, and that a node's offsets in a colored text are right, are only tested.

**A quoted string is one unit,** so none of its brackets or commas is seen as one. It runs to its first unescaped closing quote, and goes further only if a letter, a digit or the same quote follows that. How far it then goes isn't proved, and its label is only tested. Outside a string, these quotes always start one:
- One at the start of the text, or after whitespace, a bracket, a single `:` or one of `,;=|+*/`, apart from the apostrophe in `User(7)'s cart`.
- One after a listed prefix at the start of a word. After `L`, `U`, `N` or `E`, that's proved of any quote but `"` only if its partner ends a value.
- A `"` whose partner ends a value, after any ASCII character but a digit or a backslash.

That other quotes, as in O'Brien, start no string is only tested. So are joining the parts of a wrapped string, and the later stages' blindness to a string's contents.

**Brackets are paired.** Outside strings, every `(`, `[` and `{` starts a group, unless it's in a word that's shaped like an emoticon, a Java array's name or a half-open range. So does a `<` that's read as a bracket, if it starts a word and has a letter after it.
- Groups nest. One only counts as closed if a bracket of its own kind closes it, and no closing bracket is used twice.
- A `)`, `]` or `}` that's read as a bracket closes a group if one of its kind is open. An unclosed group runs to the end of the text, or to a closing bracket of another kind.
- Which other `<` start a group, which `>` close one, and that each `<` and each closing bracket is read as a bracket are only tested. A cut inside `Map<K, V`, `Box<User id=7` or `<1` isn't noticed unless a bracket around it is cut too. Nor is one in `[B@1b6d3586, B@45`, which starts like a Java array's name.

**What's never closed is marked.** For each group or string that's never closed:
- A node that holds its start and ends where it ends, as its own collection does, is `:cut_off`.
- Any node that holds its start is neither whole nor exact, and `walk()` finds a `:cut_off` node that holds it too.
- However the brackets are paired, if more `(`, `[` or `{` are read than closing ones of that kind, the root isn't whole. If the text ends inside a string, the root is `:cut_off`.

That each node has the right bounds, that a number which was cut isn't given, that a mark such as `...` makes its collection incomplete, and that a whole printout is called whole are only tested. The tests cut each sample, and random values in ten styles, at every position, and find the brackets and quotes without the parser's help.

Everything else is only tested: which value is picked as the printed object, the choice of separators, keys and names, the labels on guesses, indenting, and that no text crashes or hangs the parser. test/large.sh runs 10 MB through the built demo.
