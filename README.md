# dumps

Often the only record of a failure is an object that some program printed into a log, such as `Order(id=7, items=[...], owner=<User 0x1f>)`. This Stet package reads such a printout into a tree of records, lists, maps and scalars, and searches whole logs for the objects that you want.

You don't say which language wrote the text. The package has been tried on printouts in the styles of Python, Node, Go, Rust, Java, Perl, gdb, C#, Swift, Elixir, Clojure, Ruby and PHP. The text may lack quotes or be cut off, and the tree labels the parts that are missing or were guessed.

To add it to your project, run `stet add DIR logs/dumps`, where DIR is this folder.

## Reading a printout
`parse` takes any text and never fails. It returns a `Dump`, whose `value()` is the printed object, picked out of the words around it. That object is a `Node`, which you can browse or indent.

```stet
import logs/dumps

fn main() {
  dump = dumps.parse("12:00 ERROR lost Order(id=7, to=Smith, John, items=[Item(sku='a,b'), Item(sk")
  order = dump.value()
  if order.get("id")?.to_int() is some(id) { Console.print("order {id}") }
  if not order.is_exact() { Console.print("Parts of it are missing or guessed:") }
  Console.print(order.indented().trim_end())
}
```
```
order 7
Parts of it are missing or guessed:
Order(  // cut off
  id=7
  to=Smith, John  // guessed: one value
  items=[  // cut off
    Item(sku='a,b')
    Item(  // cut off
      sk  // cut off
```

Give `parse` one event at a time, since a printout that was cut takes in all the text after it. A `Node` borrows its `Dump`.

| On a Dump | What it returns |
|-|-|
| `value()` | The printed object, picked out of any text around it, such as a stack trace |
| `root()` | The node for the whole text, whose children are all the values and the raw text between them |
| `is_over_limit()` | Whether a limit left some of the text unread |
| `pieces()` | The text cut into values, names, brackets, separators and whitespace, each with its node |

| On a Node | What it returns |
|-|-|
| `kind()` | `:record`, `:list`, `:map`, `:string`, `:text` (unquoted), `:number`, `:boolean`, `:null`, `:omitted`, `:circular`, `:raw`, or `:mixed` for values among other text |
| `name()`, `key()` | A collection's type, and the node of the key that a value was printed with |
| `get(key)`, `at(index)`, `children()`, `child_count()`, `parent()`, `walk()` | The nodes around it |
| `text()`, `to_int()`, `to_float()`, `to_bool()` | Its value, without color codes. A number that may have been cut gives none |
| `source()`, `start()`, `end()` | Its exact text and its byte offsets, color codes included |
| `is_incomplete()`, `loss()` | Whether the node itself is `:cut_off`, or `:abridged` by a mark such as `...` |
| `guess()` | What was guessed about it, such as `:separator_in_value` |
| `is_whole()`, `is_exact()` | Whether nothing is missing at any depth, and whether nothing is guessed or raw either |
| `omitted_count()`, `target()` | The 97 in `... 97 more items`, and the object that `[Circular *1]` leads to |
| `indented()` | One entry on each line, with labels |

To try it from a shell, build the demo with `stet build demo/main.stet -o tmp/demo`, and run `echo '{Name:Ann Tags:[1 2 ...]}' | tmp/demo`.

## Searching a log
`events` splits a log into its events, each of which is a line such as `12:00:01 INFO …` and any lines that continue it. You can search an event for a name, for a key and a value, or for both. The search also looks inside quoted strings, such as a JSON log's messages.

A match is either sure or only possible. It's possible if it rests on text that was cut or guessed, as the last one here does, since its `id` was lost.

```stet
import logs/dumps

fn main() {
  log = """
    12:00:01 ERROR lost Order(id=7, to='Smi
    12:00:02 INFO saved user=ann order=Order(id=8, to='Ann')
    \{"msg":"retrying Order(id=7, to='Smith')"}
    12:00:04 ERROR lost Order(to='Bo', id=
    """

  for event in dumps.events(log) {
    for found in event.search("id", "7", name: "Order") {
      label = if found.is_sure { "sure" } else { "possible" }
      to = found.node().get("to")?.source().trim() else "?"
      Console.print("line {found.line}, {label}: to {to}")
    }
  }
}
```
```
line 1, sure: to 'Smi
line 3, sure: to 'Smith'
line 4, possible: to 'Bo'
```

| On an Event | What it returns |
|-|-|
| `line`, `offset`, `text` | Its first line's number, from 1, its byte offset, and its exact text with its last line break |
| `parse()` | The `Dump` that this text gives alone |
| `is_over_limit()` | Whether a limit leaves some of it unread |
| `fields()` | A `Dump` whose root is the map of the pairs in `INFO saved user=ann id=7`, if it has any |
| `search_by_name(name)` | A `Match` for each collection with that name, at any depth and in the order of the text |
| `search(key, value)`, `search(key, value, name)` | The same, for those that have that key and value |

A `Match` has the log's `line` on which it starts, `is_sure`, and a `node()` to browse. The node's offsets are those of the text that it was read from, which is the event, its fields or a string. The events borrow the log. Each call reads its event anew, and keeps nothing but the trees of the matches that you keep.

If your log's events start in an unusual way, pass a named function that recognizes their first lines, as in `events(log, is_heading)` or `events(log, begins_with(_, "ERROR"))`. It sees each line but the first, without its color codes or its line break.

To try it from a shell, build the other demo with `stet build demo/search.stet -o tmp/search`, and run `echo 'INFO saved Order(id=7)' | tmp/search Order id 7`.

## Limiting how much is read
Reading an event usually takes 40 to 50 times its size in memory, and can take several hundred times. If your log may have huge events, give `parse` or `events` a limit in bytes. What lies beyond it is kept as raw text, and isn't searched.

```stet
import logs/dumps

fn main() {
  dump = dumps.parse("Order(id=7, items=[10, 20, 30], to='Ann')", limit: 25)
  if dump.is_over_limit() { Console.print("only read {dump.value().source()}") }

  log = "INFO Order(id=9)\nINFO Order(id=8, note='a long, long note', next=Order(id=9))\n"
  for event in dumps.events(log, limit: 30) {
    for found in event.search("id", "9") { Console.print("line {found.line}") }
    if event.is_over_limit() {
      whole = dumps.Event { ..event, limit: none }
      for found in whole.search("id", "9") { Console.print("line {found.line}, read in full") }
    }
  }
}
```
```
only read Order(id=7, items=[10, 20
line 1
line 2, read in full
```

## What's proved and what's only tested
The compiler proves each of these rules for every text on which the call returns, and each paragraph goes on to say where its proof stops. That no text crashes or hangs a call is only tested. The exact claims are in the code, and the terms that they use are in the files whose names end in `_rules.stet`.

**No text is lost.** The root covers the whole text, and so do the pieces, in order, with no gap and no overlap. Which node each piece belongs to is only tested. `pieces()` checks on every call that no word or string is passed off as a separator.

**A quoted string is read as one unit,** so none of its brackets or commas is seen as one. That's proved for the quotes that have to start a string, such as one after whitespace, a bracket, a comma or `=`. The string runs to its first unescaped closing quote, unless a letter, a digit or the same quote follows that. Where it ends in that case, which other quotes start one, and how a wrapped string is joined are only tested.

**Brackets are paired.** The pairs nest, each has two brackets of one kind, and no closing bracket is used twice. Outside strings, each `(`, `[` and `{` is either paired or known to be unclosed, apart from those in an emoticon, a Java array's name or a half-open range. Whether a `<` or a closing bracket is read as a bracket at all, and which `>` closes one, are only tested.

**What's never closed is marked.** A node that holds an unclosed bracket or string is never called whole or exact, and its `walk()` finds a node that's cut off. That a cut number isn't given, that a mark such as `...` makes its collection incomplete, and that a whole printout is called whole are only tested.

Those last three are about the first stages of reading, which find the strings and pair the brackets. That a pair of brackets then becomes a collection with the right bounds, and that no later stage looks inside a string, is only tested. In a text that's over its limit, all three are only tested.

**Color never changes the tree.** Putting a terminal's color code anywhere in a text changes neither the tree nor the plain text that it's read from, with a limit or without. That color changes no name or value that a node gives you, no event, no field and no search is only tested. So are a node's offsets in a colored text.

**The events are exactly the log.** Each is the next stretch of it, starts at the start of a line, and has the right offset and line number. Which lines start an event, and that nothing in one event changes how another is read, are only tested.

**A limit only changes the tree of a text that's over it.** The root is then cut off, and its last child is one raw node with all of the rest. `is_over_limit()` is true just if the text, without color codes, is longer than the limit. That an event's fields and searches keep to its limit, and that the value at the limit gets the right labels, are only tested.

**A sure match isn't labeled as a guess.** If you gave a key and a value, it has them, and neither is labeled as cut or guessed. The collection may still be cut off further on. That whatever was cut or guessed gets its label is only tested, apart from what's never closed, and so is what a limit, or a cut or guessed string, does to a match. That a match is found at all, once, in order, in your event's text, on the right line and with your name is only tested too.

Everything else is only tested, such as which value is the printed object, the choice of columns, separators, keys and names, and the labels on guesses. The tests cut the printouts in tests/helpers/samples.tests, and random values in ten styles, at every position. test/large.sh runs 10 MB through the built demo, and test/large_log.sh searches 100 MB. Time and memory were measured by hand.

## Rules of thumb
You don't need the rest of this page to get started. It says how the package decides where a text could be read in several ways, and where that goes wrong. NOTES.md has the finer rules. In the examples, ⏎ is a line break and ␛ is the escape character.

### Color
A complete color code takes no room, even inside a word or a quoted string, so a text has the same kinds, names, keys, values and labels as it has without its codes. `name()`, `get()`, `text()` and `indented()` leave them out. `source()`, the offsets and `pieces()` are those of the text that you gave.
- A code is the escape character, `[`, any digits and semicolons, and `m`. If taking one out completes another, that goes too.
- Other escape sequences are ordinary text, so their `[` opens a list. That includes `␛[K`, a code with colons such as `␛[38:5:196m`, and one that was cut before its `m`.
- A code that's spelled with a backslash, as in `'a\x1b[0mb'`, is the string's own data, and `text()` keeps it.
- A node neither starts nor ends with a code, so the codes at its edges belong to the node around it, in pieces of whitespace. The root has the whole text, and the rest beyond a limit runs to its end.

### Marks of omission
These are the marks that are known, each up to 80 bytes long. Any other, such as `. . .`, is an ordinary value, and its collection is called whole.
- Dots: `...` or more, `…` or `⋯`. They may have a mark's words and a count with them, as in `... 97 more items`, `... +3`, `<...>` and `...(truncated)`. Also `..` alone, and Django's `'...(remaining elements truncated)...'`.
- `truncated`, `omitted`, `elided`, `snip` or `snipped`, in brackets or with a count, as in `<truncated>` and `12 items omitted`. Also Python's `[45 chars]`.
- A count with `more`, `remaining` or `others`, as in `5 more` and `<5 more>`. Also `<5 hidden>`, in just that form, and a count of `items`, `elements` or `entries` in brackets, as in `(3 items)`. These, `[Object]` and `[Array]` may be values, so they have the guess `:omission`.
- A mark's other words are `item`, `element`, `chars`, `character(s)`, `byte(s)`, `lines`, `fields`, `keys`, `properties`, `rows`, `values`, `output`, `message`, `other` and `and`.
- In a mark that begins with dots or `<`, the count may have commas between its thousands, as in `<1,000 more>`. In any other, a comma separates, so `[1,200 more]` is 1 and a mark whose count is 200.

### The printed object
`value()` prefers a named collection, a map or an incomplete collection, then any other collection, and then the longest. So it picks the tag from `[http-nio-8080-exec-1] INFO [1, 2, 3]`, and a line of code in a Python traceback can beat the object in its message.

### Stack frames
A line that's indented and then begins with `at ` is a frame. `value()` picks nothing that lies wholly within one, though its nodes are still under `root()`.
- Other traces aren't recognized, such as Python's, Go's, or one whose indentation or line breaks were stripped.
- An object that's printed on a frame's line is passed over too, even in a field that's called `at`, unless it runs on to another line, as the fields of Node's errors usually do. A frame that's cut off with more lines after it runs on as well, so it can be picked.

### Objects that the printer left out
One capitalized word, alone in unnamed square brackets with no spaces, is a list of that word. It's also `:abridged`, with the guess `:omission`, if it's a value directly inside a collection whose opening bracket is followed by a space or a line break, as in `{ owner: [User] }`. Node's `[Object: null prototype]` is marked in the same places.
- A real list in such a place is marked too, as in `{ roles: [ADMIN] }` or `{ a: [None] }`.
- A left-out object isn't noticed anywhere else, as in `{owner: [User]}`, as a key or among other words, nor if its class's name has no initial capital.
- `[Object]` and `[Array]` are `:omitted` wherever they stand, and `[Circular]` is `:circular`.

### Wrapped strings
Quoted parts, one on each line, are one string if a `+` ends each line but the last. With no `+`, they're one string if they're the value of a key, or if their collection's entries are separated by commas. `text()` puts the parts together, and `source()` and `indented()` show them as they were printed. If the last part is cut off, so is the string.
- A list or a record of only strings, with only line breaks between them, can't be settled. They stay separate items, and it has the guess `:separator`. That includes Python's `('a '⏎ 'b')` and `Error('a '⏎ 'b')`.
- Elsewhere, parts with no `+` stay apart with no label, as they do in `['a'⏎ 'b'⏎ 1]` or among the words of a log line. A `+` that starts a line, or has no line break after it, joins nothing.
- A string that's a key is never joined to the one before it. A long key is only put together if it has `+` signs, and comes first or after a comma or a semicolon.
- Two strings that merely lack the comma between their lines are joined.
- If the text is cut just after a part's closing quote, only the collection around it is marked.

### Commas in bare pairs
In bare pairs and fields that are joined by `=`, a key with a space or a tab in it, outside quotes and brackets, isn't enough to make commas the separator. If only such keys follow the commas, the text is split as if it had none, and each value that keeps one has the guess `:separator_in_value`. So `regions=eu,us id=7` has the keys `regions` and `id`. Semicolons go the same way, unless one comes before the second `=`, and a value isn't labeled merely for holding one. Where commas or semicolons do separate, a value has that guess if a later word of it, outside quotes and brackets, begins with a field's key and `=`, as in `user=ann id=7, took=3`. None of this applies inside brackets.
- A real key with a space is split if there's no other to show the separator. In `a=1, first name=Ann`, `a` is the guess `1, first`, and `name` Ann is sure.
- One comma with a one-word key after it makes them all separators, so `ids=7,8 n=1,m=2` has a sure `ids` 7 and the key `8 n`.
- A semicolon in the first value looks like a connection string's, so `path=a;b n=2` has the key `b n`. A real one is missed if its first value has an `=` outside quotes and brackets, and every later key has a space, as in `Key=YQ==;User ID=sa`.
- A pair that a value took in is still no pair, so `id` 7 isn't found in `user=ann id=7, took=3`. Nothing is labeled if it's the value's first word, as in `user= id=7, took=3`, or is spelled `id = 7` or `id=>7`.
- Line breaks still outrank spaces, so `parse` reads pairs on several lines as one on each, and doesn't label a value for the pairs in it. An event's fields aren't affected.

### Spaces between fields
Go prints `{ID:7 Err:save failed, cause: timeout Tries:2}`. In braces that start with a key and `:`, with no space after it or with another key next, spaces separate if more keys follow them than follow commas, semicolons and line breaks. If the first key has a capital, only keys with one count. A key after a space needs its value right after its colon, and doesn't count if it could be another key's whole value. In `map[…]`, spaces always separate. A value that keeps a comma, a space or such a key has the guess `:separator_in_value`.
- If spaces lose, the fields after them are missed, as `topic` is in `{to:k1:1,k2:2 topic:x}`. If they win wrongly, a value is split, as in `{a:at db:1 db:2, n:3}`. Neither is exact.
- With no key after a space, commas separate and nothing is labeled, so `{Err:failed, cause: timeout}` has two fields.
- An empty first value before a key with no capital has the guess `:value_end`, as in `{name: id:7 n:2}`. It takes a third field to show it, so `{name: id:7}` is exact with one field, as `{host: db:5432}` is.
- A value may start with a colon if a digit or another colon is next, as in `{Addr::8080}`, unless the key is four hex digits like the `fe80` of an address. Any other `::` is part of a word, so `Addr` is no key in `{ID:7 Addr::http N:2}`.
- A word of a value that's spelled like a field is taken for one with no label, as `db:5432` is in `{ID:7 Err:no db:5432}`.

### Readings that the text can't settle
These keep the likelier tree, and are labeled as a guess. So they aren't exact even where the reading is right.
- A string in single quotes after `L`, `U`, `N` or `E`, or the value that holds it, has the guess `:value_end`, as in `[U', L']` or SQL's `N'a,b'`. One with at most one character or one escape, as gdb prints, has none, so `[U',']` is exact. An octal or `\x` escape may have any number of digits.
- A map with an entry that has no key has the guess `:separator`, as in Java's `{Smith, John=1}` or Lua's `{x, a=1}`, and so do bare pairs. A mark of omission, a circular reference and the last entry of a map that's cut off don't count. A record may have such entries, as `datetime(2027, 1, tz=utc)` does.
- JSON with escaped quotes, as in `{\"a\":\"x,y\"}`, has no strings, so its commas and brackets count. Each unquoted value or key that holds `\"` outside any string has the guess `:value_end`. So does such raw text, and a collection with one in its name.
- A node has just one guess, so one that's in doubt for two reasons may show the other.

### Quotes inside a word
NOTES.md lists the prefixes that a string may have, such as gdb's `L"…"` and Elixir's `~s"…"`. After any other word, a `"` starts a string only if its partner ends a value, as in `#"a,b"`. The apostrophes in `O'Brien` and `User(7)'s cart` start none.
- So a string with an unlisted prefix isn't seen as one if it's in single quotes, as Perl's `\'a]'` is, if it's cut before its closing quote, or if the prefix ends in a digit or a character that isn't ASCII. Nor is a cut `N'Smith, Jo`, which starts like N'Djamena.
- A stray quote can find a partner by chance, and what lies between them is then a string. `[x"y, z"]` is labeled as a guess.
- Strings that have no quotes, such as Elixir's `~r/a,b/`, aren't recognized. A letter right after the closing quote, as in `~r"a"i`, keeps the string open, and it's labeled as a guess.
- No other kinds of quoting are read. Triple quotes and SQL's doubled quotes give a string that's labeled as a guess, and may end in the wrong place.

### Events
The first line starts one. So does any line that, without its color codes and after an optional `[`, begins with one of these, even inside an open collection or string.
- A date or time shaped like `2027-01-08`, `2027/01/08`, `12:00:01` or `Jan  8 12:00:01`; `TRACE`, `DEBUG`, `INFO`, `WARN`, `WARNING`, `ERROR`, `FATAL` or `CRITICAL` as a whole word; or `{"`, `time=`, `ts=` or `level=`.
- So a printout is cut off at a line of its own that begins like that. A log in another format, such as one with indented headings, lowercase levels or a host's name first, is one event unless you give your own test.

### Columns
In the text before a printout or the fields, a `|` ends a column, as in `12:00:01|INFO|Order(id=7)`. It's no part of the name after it, and fields may start right after it.
- Inside brackets or in a field's value, it's an ordinary character, and separates no entries. So `id` is `7|n=1` in `INFO|id=7|n=1`.
- A name with a `|` of its own loses its start outside those places, as `Read|Write(6)` does.

### Fields
They start at the first word of the event's first line that begins with a key and `=`, outside any collection or string. The key is letters, digits, `_`, `.` and `-`. They run to the next line break outside any collection or string, and read as that text does alone.
- Words after a value become part of it, as in `id=7 logged in`.
- Pairs on a later line aren't fields. They're only searched if they're in a collection, or if the whole event is bare pairs.

### Search
Your name has to stand in the collection's with no letter, digit or `_` next to it, so `Order` finds `com.x.Order@1b6d` and not `OrderItem`. Your key is looked up by `get`, which finds the first, and your value is compared with `text()`, so 7 finds `'7'` and not `7.0`. Case matters.
- A name also finds an aside, which is a record among the words of an unquoted value, as in `req=a1 saved <User 0x1f>`, though `parse()` and `fields()` keep that value as text. Such an event is read a second time.
- The fields count as a collection. Where they overlap the event's tree, their reading counts, so nothing is found twice. What lies wholly within a stack frame is skipped.
- Each string's text is searched as one event, down to three strings deep, and a match there has the line on which the outermost string starts. If the string is incomplete, so are the bare pairs or fields that run to its end, and their last value.

### Sure or possible
A match is only possible if its value is incomplete, or if the value, its key, the collection or a string around them is a guess. Otherwise it's sure, even if the collection is cut off further on. NOTES.md adds a few cases. These are possible matches too:
- An incomplete value that's the start of yours, without the mark of omission and the whitespace at its end, as `12...` is of 1234.
- An incomplete value that runs past its key's line, if the part on that line is the start of yours in the same way, as in a cut `Order(id=12` with a stack trace under it. A string's quotes don't count. If none of the value is on that line, it's a possible match for any of yours. A comma in the trace leaves the value a guess and not incomplete, so that counts too, if it's the last with a key in a collection that's cut off.
- An unquoted value that begins with yours, bare or as a quoted string's text, and then has a space, a comma, or one of `:`, `;` and `.` with whitespace or the value's end next. So ann finds `user="ann" logged in`, and 7 finds `id=7: timeout` and not `id=7.5`.
- If you gave a name too, an incomplete collection of that name that lacks your key.

A search misses these, even as possible matches:
- A value that's shortened in the middle, as `12...89` is, or cut inside an escape, or in the word after a comma of its own, as in the cut `T(to=Smith, Jo`.
- A value that took in anything else right after it, such as a tab or the punctuation in `id=7!` and `id=7:timeout`.
- A value that was cut above lines that seem to close its collection, or that read as more of its fields, as `Error: no disk` does under `Order { id: 12`. Searching by the name alone finds that record.

### At a limit
Reading stops at the limit, or just before it if that would split a character. What's still open there is cut off, and so is the root. The rest is the root's last child, one `:raw` node with no key.
- Each event has the whole limit to itself, for its tree, its fields and its searches. Line breaks count toward it, and color codes don't. The events themselves stay the same, also with your own test, as in `events(log, is_heading, limit: 65_536)`.
- A value that the limit cuts is at most a possible match. To tell whether it goes on, a search looks about 1,000 bytes further, though it takes no match from there. If only later text shows that it does, as a distant comma would for `T(msg=failed id=7 n=2`, the match is still sure. What a search misses in a cut text, it misses at a limit too.
- Separators, keys and names are inferred from the part that's read, so they can differ from those of the whole. Node's `Map(1) {…}`, if it has no key, is a complete record when the limit comes before its `{`.

## Limits
### Time and memory
These were measured with the two demos, and include the input.

| Input | Time | Memory |
|-|-|-|
| 100 MB of short events, searched | 6 s | 1 MB more than the text |
| An event that's one string of 10 MB | Under 0.1 s | 50 MB, or 5 times its size |
| A list of records of 10 MB | Under 1 s | 250 to 500 MB, or up to 50 times its size |
| Such a list in color, as a field's value | Under 1 s | 800 MB |
| A list of one-digit numbers of 10 MB | Under 1 s | 1.6 GB |
| A line of 9 MB, with a heading and then short pairs such as `a=1` | 1 s | 1.9 GB, or 210 times its size |
| Those pairs with no heading, searched by name | 2 s | 2.7 GB, or 300 times its size |
| 10 MB of short events and one of 10 MB, with a limit of 65,536 | Under 1 s | 45 MB, or up to 100 MB if the long one has color and fields |

The cost depends on how many values an event has, and ranged from 5 times its size to about 400, for a field that was a list of nothing but commas. With a limit, a long event takes what the part that's read needs, and a few copies of its text.

### Cuts that aren't noticed
- A cut that leaves balanced text with no mark can't be seen. So `id` 12 is a sure match in a cut `INFO id=12`, and in `T(id=12` if the next line reads as more of its fields.
- A comma ends a value, so one that was cut right after its own comma, as in `T(total=1,`, is still sure. The cut `T(total=1,00` gives the number 1.
- A cut inside `Map<K, V`, `Box<User id=7` or `<1` isn't noticed unless a bracket around it is cut too. Nor is one in `[B@1b6d3586, B@45`, which starts like a Java array's name.
- The name in a cut `#<Shop::Order` is sure if a stack frame is under it, though it may be the start of a longer one.

### Known bugs and gaps
These are misread with no label, unless the line says otherwise.
- An object that's printed under an event's fields takes the last value for its name, if that has a capital. So `method` POST isn't found in `INFO method=POST⏎{⏎ "id": 7⏎}`.
- `CRITICAL {a=1}` is a record named CRITICAL, though `FATAL {a=1}` is a map.
- Go's `map[09:30:5 10:00:7]` has one key, and is called exact.
- A Clojure map with a tagged value, as in `{:id 7, :at #inst "2027-01-09"}`, is read as a list, or has the wrong keys if it has no commas.
- A `<` and a later `>` in a list of comparisons are paired, so `[age<18, age>=65]` is a map with one key, and `[x<0, x>.5]` has one item.
- Java's array of arrays takes in the fields after it, as in `Grid[cells=[[I@69b794e2, id=7]`, and the record is called cut off.
- Node's object loses its class if a tag follows that, as in `Order [Model] { id: 7 }` and `Cart(1) [Map] { 'id' => 7 }`.
- In `<Order:id=7, n=1>`, `id` is no key, since it touches the name's colon.
- In `<Order(id=7) at 0x1f>`, `id` 7 is found, but not together with the name `Order`.
- A value that starts with `>`, as in `Dep(version=>=1.2, id=7)`, takes in the fields after it. It's labeled as a guess.
- In round, square or curly brackets, spaces only separate pairs with `=` if each value is one word with no comma. So `id` is no key in `[user=ann id=7 msg=hello world]`, or in `request{method=GET id=7 ids=1,2}`, which is labeled as a guess.
- An empty last item is dropped, so Java's `[a, ]` has one item.
- The wrong one of `=` and `:` may be taken for the end of a key. `{token: YWI=, sig: YWM=}` has the key `token: YWI`, and Java's `{user:1=a}` has the key `user`.
- A byte order mark at the start of a log hides its first key, as it does `level` in `level=INFO id=7`.
- A field that ends in `|` can hide a record from a search by name, as it does Foo in `INFO|a=1|::<Foo 7>Array⏎(⏎`.
