# dumps

Reads the objects that programs print into logs, such as `Order(id=7, items=[...], owner=<User 0x1f>)`, into one tree of records, lists, maps and scalars. You don't say which language wrote the text, and it may lack quotes or be cut off. Whatever is missing or was guessed is labeled.

Add it to a Stet project with `stet add DIR logs/dumps`, where DIR is this folder.

```stet
import logs/dumps

fn main() {
  dump = dumps.parse("12:00 ERROR lost Order(id=7, to=Smith, John, items=[Item(sku='a,b'), Item(sk")
  order = dump.value()
  if order.get("id")?.to_int() is some(id) { Console.print("order {id}") }
  if not order.is_exact() { Console.print("Parts of it are missing or guessed:") }
  Console.print(order.indented().trim_end())
}
```
```
order 7
Parts of it are missing or guessed:
Order(  // cut off
  id=7
  to=Smith, John  // guessed: one value
  items=[  // cut off
    Item(sku='a,b')
    Item(  // cut off
      sk  // cut off
```

demo/main.stet indents its standard input. Build it with `stet build demo/main.stet -o tmp/demo`, and try `echo '{Name:Ann Tags:[1 2 ...]}' | tmp/demo`.

## Searching a log
```stet
import logs/dumps

fn main() {
  log = """
    12:00:01 ERROR lost Order(id=7, to='Smi
    12:00:02 INFO saved user=ann order=Order(id=8, to='Ann')
    \{"msg":"retrying Order(id=7, to='Smith')"}
    12:00:04 ERROR lost Order(to='Bo', id=
    """

  for event in dumps.events(log) {
    for found in event.search("id", "7", name: "Order") {
      label = if found.is_sure { "sure" } else { "possible" }
      to = found.node().get("to")?.source().trim() else "?"
      Console.print("line {found.line}, {label}: to {to}")
    }
  }
}
```
```
line 1, sure: to 'Smi
line 3, sure: to 'Smith'
line 4, possible: to 'Bo'
```

`events(log)` goes through a log's events in order, and borrows the log. To say for yourself which lines start one, pass a named function, as in `events(log, is_heading)` or `events(log, begins_with(_, "ERROR"))`. It sees each line but the first, without its color codes.

| On an Event | What it returns |
|-|-|
| `line`, `offset`, `text` | Its first line's number, from 1, its byte offset, and its exact text with its last line break |
| `parse()` | The `Dump` that this text gives alone |
| `is_over_limit()` | Whether a limit leaves some of it unread |
| `fields()` | A `Dump` whose root is the map of the pairs in `INFO saved user=ann id=7`, if it has any |
| `search_by_name(name)` | A `Match` for each collection with that name, at any depth and in the order of the text |
| `search(key, value)`, `search(key, value, name)` | The same, for those that have that key and value |

A `Match` has the log's `line` on which it starts, `is_sure`, and a `node()` to browse. The node's offsets are those of the text that it was read from, which is the event, its fields or a string.

Each call reads its event anew, and keeps nothing but the trees of the matches that you keep. demo/search.stet searches 100 MB of short events in about 6 seconds, with 1 MB of memory beyond the text.

## Limiting how much is read
An event takes about 40 times its size to read. To bound that, give `parse` or `events` a limit in bytes.

```stet
import logs/dumps

fn main() {
  dump = dumps.parse("Order(id=7, items=[10, 20, 30], to='Ann')", limit: 25)
  if dump.is_over_limit() { Console.print("only read {dump.value().source()}") }

  log = "INFO Order(id=9)\nINFO Order(id=8, note='a long, long note', next=Order(id=9))\n"
  for event in dumps.events(log, limit: 30) {
    for found in event.search("id", "9") { Console.print("line {found.line}") }
    if event.is_over_limit() {
      whole = dumps.Event { ..event, limit: none }
      for found in whole.search("id", "9") { Console.print("line {found.line}, read in full") }
    }
  }
}
```
```
only read Order(id=7, items=[10, 20
line 1
line 2, read in full
```

A text that fits reads as it does with no limit. In any other, reading stops at the limit, or just before it if that would split a character. What's still open there is cut off, and so is the root. The rest is the root's last child, one `:raw` node that isn't taken apart or searched.
- Each event has the whole limit to itself, line breaks included, for its tree, its fields and its searches. The events themselves stay the same, also with your own test, as in `events(log, is_heading, limit: 65_536)`.
- Color codes take no room here either, so they don't count toward the limit.
- A value that the limit cuts is at most a possible match, inside a string or outside one. To tell whether it goes on, a search looks about 1,000 bytes further, though it takes no match from there. NOTES.md has the rules. What's listed below as missed in a cut text is missed at a limit too.
- Separators, keys and names are inferred from the part that's read, so they can differ from those of the whole. If only text beyond those 1,000 bytes shows that a value goes on, as a distant comma does for `T(msg=failed id=7 n=2`, the match is still sure. Node's `Map(1) {…}`, if it has no key, is a complete record when the limit comes before its `{`.
- A long event takes what the part that's read needs, and one to four copies of its text. With `--limit 65536`, demo/search.stet searches 10 MB of short events and one of 10 MB in about 45 MB, the log included. That's about 80 MB if the long one has color, and fields that run to the limit.

## Calls
`parse(text)` never fails. Give it one event at a time, since a printout that was cut takes in all the text after it. A `Node` borrows its `Dump`.

| On a Dump | What it returns |
|-|-|
| `value()` | The printed object, picked out of any text around it, such as a stack trace |
| `root()` | The node for the whole text, whose children are all the values and the raw text between them |
| `is_over_limit()` | Whether a limit left some of the text unread |
| `pieces()` | The text cut into values, names, brackets, separators and whitespace, each with its node |

| On a Node | What it returns |
|-|-|
| `kind()` | `:record`, `:list`, `:map`, `:string`, `:text` (unquoted), `:number`, `:boolean`, `:null`, `:omitted`, `:circular`, `:raw`, or `:mixed` for values among other text |
| `name()`, `key()` | A collection's type, and the node of the key that a value was printed with |
| `get(key)`, `at(index)`, `children()`, `child_count()`, `parent()`, `walk()` | The nodes around it |
| `text()`, `to_int()`, `to_float()`, `to_bool()` | Its value, without color codes. A number that may have been cut gives none |
| `source()`, `start()`, `end()` | Its exact text and its byte offsets, color codes included |
| `is_incomplete()`, `loss()` | Whether the node itself is `:cut_off`, or `:abridged` by a mark such as `...` |
| `guess()` | What was guessed about it, such as `:separator_in_value` |
| `is_whole()`, `is_exact()` | Whether nothing is missing at any depth, and whether nothing is guessed or raw either |
| `omitted_count()`, `target()` | The 97 in `... 97 more items`, and the object that `[Circular *1]` leads to |
| `indented()` | One entry on each line, with labels |

tests/samples.tests shows how it reads Python, Node, Go, Rust, Java, Perl, gdb, C#, Swift, Elixir, Clojure, Ruby and PHP. NOTES.md lists what it does where the text is ambiguous. The demo takes about a second and up to 500 MB for 10 MB of text, and up to 100 MB more if that has color.

## Rules of thumb, and their limits
**Color.** A complete color code takes no room, even inside a word or a quoted string, so a text has the same kinds, names, keys, values and labels as it has without its codes. `name()`, `get()`, `text()` and `indented()` leave them out. `source()`, the offsets and `pieces()` are those of the text that you gave.
- A code is the escape character, `[`, any digits and semicolons, and `m`. If taking one out completes another, that goes too.
- Other escape sequences are ordinary text, so their `[` opens a list. That includes `␛[K`, a code with colons such as `␛[38:5:196m`, and one that was cut before its `m`, where ␛ is the escape character.
- A code that's spelled with a backslash, as in `'a\x1b[0mb'`, is the string's own data, and `text()` keeps it.
- A node neither starts nor ends with a code, so the codes at its edges belong to the node around it, in pieces of whitespace. The root has the whole text, and the rest beyond a limit runs to its end.

**Marks of omission.** These are the marks that are known, each up to 80 bytes long. Any other, such as `. . .`, is an ordinary value, and its collection is called whole.
- Dots: `...` or more, `…` or `⋯`. They may have a mark's words and a count with them, as in `... 97 more items`, `... +3`, `<...>` and `...(truncated)`. Also `..` alone, and Django's `'...(remaining elements truncated)...'`.
- `truncated`, `omitted`, `elided`, `snip` or `snipped`, in brackets or with a count, as in `<truncated>` and `12 items omitted`. Also Python's `[45 chars]`.
- A count with `more`, `remaining` or `others`, as in `5 more` and `<5 more>`. Also `<5 hidden>`, in just that form, and a count of `items`, `elements` or `entries` in brackets, as in `(3 items)`. These, `[Object]` and `[Array]` may be values, so they have the guess `:omission`.
- A mark's other words are `item`, `element`, `chars`, `character(s)`, `byte(s)`, `lines`, `fields`, `keys`, `properties`, `rows`, `values`, `output`, `message`, `other` and `and`.
- In a mark that begins with dots or `<`, the count may have commas between its thousands, as in `<1,000 more>`. In any other, a comma separates, so `[1,200 more]` is 1 and a mark whose count is 200.

**The printed object.** `value()` prefers a named collection, a map or an incomplete collection, then any other collection, and then the longest. So it picks the tag from `[http-nio-8080-exec-1] INFO [1, 2, 3]`, and a line of code in a Python traceback can beat the object in its message.

**Stack frames.** A line that's indented and then begins with `at ` is a frame. `value()` picks nothing that lies wholly within one, though its nodes are still under `root()`.
- Other traces aren't recognized, such as Python's, Go's, or one whose indentation or line breaks were stripped.
- An object that's printed on a frame's line is passed over too, unless it runs on to another line, as the fields of Node's errors usually do. A frame that's cut off with more lines after it runs on as well, so it can be picked.

**Objects that the printer left out.** One capitalized word, alone in unnamed square brackets with no spaces, is a list of that word. It's also `:abridged`, with the guess `:omission`, if it's a value directly inside a collection whose opening bracket is followed by a space or a line break, as in `{ owner: [User] }`. Node's `[Object: null prototype]` is marked in the same places.
- A real list in such a place is marked too, as in `{ roles: [ADMIN] }` or `{ a: [None] }`.
- A left-out object isn't noticed anywhere else, as in `{owner: [User]}`, as a key or among other words, nor if its class's name has no initial capital.
- `[Object]` and `[Array]` are `:omitted` wherever they stand, and `[Circular]` is `:circular`.

**Wrapped strings.** Quoted parts, one on each line, are one string if a `+` ends each line but the last. With no `+`, they're one string if they're the value of a key, or if their collection's entries are separated by commas. `text()` puts the parts together, and `source()` and `indented()` show them as they were printed. If the last part is cut off, so is the string.
- A list or a record of only strings, with only line breaks between them, can't be settled. They stay separate items, and it has the guess `:separator`. That includes Python's `('a '⏎ 'b')` and `Error('a '⏎ 'b')`, where ⏎ is a line break.
- Elsewhere, parts with no `+` stay apart with no label, as they do in `['a'⏎ 'b'⏎ 1]` or among the words of a log line. A `+` that starts a line, or has no line break after it, joins nothing.
- A string that's a key is never joined to the one before it. A long key is only put together if it has `+` signs, and comes first or after a comma or a semicolon.
- Two strings that merely lack the comma between their lines are joined.
- If the text is cut just after a part's closing quote, only the collection around it is marked.

**Commas in bare pairs.** In bare pairs and fields that are joined by `=`, a key with a space or a tab in it, outside quotes and brackets, isn't enough to make commas the separator. If only such keys follow the commas, the text is split as if it had none, and each value that keeps one has the guess `:separator_in_value`. So `regions=eu,us id=7` has the keys `regions` and `id`. Semicolons go the same way, unless one comes before the second `=`, and a value isn't labeled merely for holding one. Where commas or semicolons do separate, a value has that guess if a later word of it, outside quotes and brackets, begins with a field's key and `=`, as in `user=ann id=7, took=3`. None of this applies inside brackets.
- A real key with a space is split if there's no other to show the separator. In `a=1, first name=Ann`, `a` is the guess `1, first`, and `name` Ann is sure.
- One comma with a one-word key after it makes them all separators, so `ids=7,8 n=1,m=2` has a sure `ids` 7 and the key `8 n`.
- A semicolon in the first value looks like a connection string's, so `path=a;b n=2` has the key `b n`. A real one is missed if its first value has an `=` outside quotes and brackets, and every later key has a space, as in `Key=YQ==;User ID=sa`.
- A pair that a value took in is still no pair, so `id` 7 isn't found in `user=ann id=7, took=3`. Nothing is labeled if it's the value's first word, as in `user= id=7, took=3`, or is spelled `id = 7` or `id=>7`.
- Line breaks still outrank spaces, so `parse` reads pairs on several lines as one on each, and doesn't label a value for the pairs in it. An event's fields aren't affected.

**Spaces between fields.** Go prints `{ID:7 Err:save failed, cause: timeout Tries:2}`. In braces that start with a key and `:`, with no space after it or with another key next, spaces separate if more keys follow them than follow commas, semicolons and line breaks. If the first key has a capital, only keys with one count. A key after a space needs its value right after its colon, and doesn't count if it could be another key's whole value. In `map[…]`, spaces always separate. A value that keeps a comma, a space or such a key has the guess `:separator_in_value`.
- If spaces lose, the fields after them are missed, as `topic` is in `{to:k1:1,k2:2 topic:x}`. If they win wrongly, a value is split, as in `{a:at db:1 db:2, n:3}`. Neither is exact.
- With no key after a space, commas separate and nothing is labeled, so `{Err:failed, cause: timeout}` has two fields.
- An empty first value before a key with no capital has the guess `:value_end`, as in `{name: id:7 n:2}`. It takes a third field to show it, so `{name: id:7}` is exact with one field, as `{host: db:5432}` is.
- A value may start with a colon if a digit or another colon is next, as in `{Addr::8080}`, unless the key is four hex digits like the `fe80` of an address. Any other `::` is part of a word, so `Addr` is no key in `{ID:7 Addr::http N:2}`.
- A word of a value that's spelled like a field is taken for one with no label, as `db:5432` is in `{ID:7 Err:no db:5432}`.

**Readings that the text can't settle.** These keep the likelier tree, and are labeled as a guess. So they aren't exact even where the reading is right.
- A string in single quotes after `L`, `U`, `N` or `E`, or the value that holds it, has the guess `:value_end`, as in `[U', L']` or SQL's `N'a,b'`. One with at most one character or one escape, as gdb prints, has none, so `[U',']` is exact. An octal or `\x` escape may have any number of digits.
- A map with an entry that has no key has the guess `:separator`, as in Java's `{Smith, John=1}` or Lua's `{x, a=1}`, and so do bare pairs. A mark of omission, a circular reference and the last entry of a map that's cut off don't count. A record may have such entries, as `datetime(2027, 1, tz=utc)` does.
- JSON with escaped quotes, as in `{\"a\":\"x,y\"}`, has no strings, so its commas and brackets count. Each unquoted value or key that holds `\"` outside any string has the guess `:value_end`. So does such raw text, and a collection with one in its name.
- A node has just one guess, so one that's in doubt for two reasons may show the other.

**Quotes inside a word.** NOTES.md lists the prefixes that a string may have, such as gdb's `L"…"` and Elixir's `~s"…"`. After any other word, a `"` starts a string only if its partner ends a value, as in `#"a,b"`.
- So a string with an unlisted prefix isn't seen as one if it's in single quotes, if it's cut before its closing quote, or if the prefix ends in a digit or a character that isn't ASCII. Nor is a cut `N'Smith, Jo`, which starts like N'Djamena.
- A stray quote can find a partner by chance, and what lies between them is then a string. `[x"y, z"]` is labeled as a guess.
- Strings that have no quotes, such as Elixir's `~r/a,b/`, aren't recognized. A letter right after the closing quote, as in `~r"a"i`, keeps the string open, and it's labeled as a guess.
- No other kinds of quoting are read. Triple quotes and SQL's doubled quotes give a string that's labeled as a guess, and may end in the wrong place.

**Events.** The first line starts one. So does any line that, without its color codes and after an optional `[`, begins with one of these, even inside an open collection or string.
- A date or time shaped like `2027-01-08`, `2027/01/08`, `12:00:01` or `Jan  8 12:00:01`; `TRACE`, `DEBUG`, `INFO`, `WARN`, `WARNING`, `ERROR`, `FATAL` or `CRITICAL` as a whole word; or `{"`, `time=`, `ts=` or `level=`.
- So a printout is cut off at a line of its own that begins like that. A log in another format, such as one with indented headings, lowercase levels or a host's name first, is one event unless you give your own test.

**Columns.** In the text before a printout or the fields, a `|` ends a column, as in `12:00:01|INFO|Order(id=7)`. It's no part of the name after it, and fields may start right after it.
- Inside brackets or in a field's value, it's an ordinary character, and separates no entries. So `id` is `7|n=1` in `INFO|id=7|n=1`.
- A name with a `|` of its own loses its start outside those places, as `Read|Write(6)` does.

**Fields.** They start at the first word of the event's first line that begins with a key and `=`, outside any collection or string. The key is letters, digits, `_`, `.` and `-`. They run to the next line break outside any collection or string, and read as that text does alone.
- Words after a value become part of it, as in `id=7 logged in`.
- Pairs on a later line aren't fields. They're only searched if they're in a collection, or if the whole event is bare pairs.

**Search.** Your name has to stand in the collection's with no letter, digit or `_` next to it, so `Order` finds `com.x.Order@1b6d` and not `OrderItem`. Your key is looked up by `get`, which finds the first, and your value is compared with `text()`, so 7 finds `'7'` and not `7.0`. Case matters.
- A name also finds a record with no keys among the words of an unquoted value, as in `req=a1 saved <User 0x1f>`, though `parse()` and `fields()` keep that value as text. Such an event is read a second time.
- The fields count as a collection. Where they overlap the event's tree, their reading counts, so nothing is found twice. What lies wholly within a stack frame is skipped.
- Each string's text is searched as one event, down to three strings deep, and a match there has the line on which the outermost string starts. If the string is incomplete, so are the bare pairs or fields that run to its end, and their last value.

**Sure or possible.** A match is only possible if its value is incomplete, or if the value, its key, the collection or a string around them is a guess. Otherwise it's sure, even if the collection is cut off further on. NOTES.md adds a few cases. These are possible matches too:
- An incomplete value that's the start of yours, without the mark of omission and the whitespace at its end, as `12...` is of 1234.
- An incomplete value that runs past its key's line, if the part on that line is the start of yours in the same way, as in a cut `Order(id=12` with a stack trace under it. A string's quotes don't count. If none of the value is on that line, it's a possible match for any of yours. A comma in the trace leaves the value a guess and not incomplete, so that counts too, if it's the last with a key in a collection that's cut off.
- An unquoted value that begins with yours, bare or as a quoted string's text, and then has a space, a comma, or one of `:`, `;` and `.` with whitespace or the value's end next. So ann finds `user="ann" logged in`, and 7 finds `id=7: timeout` and not `id=7.5`.
- If you gave a name too, an incomplete collection of that name that lacks your key.

A search misses these, even as possible matches:
- A value that's shortened in the middle, as `12...89` is, or cut inside an escape, or in the word after a comma of its own, as in the cut `T(to=Smith, Jo`.
- A value that took in anything else right after it, such as a tab or the punctuation in `id=7!` and `id=7:timeout`.
- A value that was cut above lines that seem to close its collection, or that read as more of its fields, as `Error: no disk` does under `Order { id: 12`. Searching by the name alone finds that record.

And a cut that the reader can't see leaves a match sure. That's so of the fields in a cut `INFO id=12`, of a value that was cut right after its own comma, as in `T(total=1,`, and of `T(id=12` if the next line reads as more of its fields.

## What's proved
These hold for every text, whenever the call returns. Two gaps are shared by several of them:
- The rules on strings and brackets are about the first stages of reading, which find the strings and pair the brackets. That the tree follows those stages is only tested: that a pair of brackets becomes a collection, that each node has the right bounds, and that no later stage looks inside a string.
- In a text that's over its limit, all that's said below of strings, of brackets and of what's never closed is only tested.

**No text is lost.** The root covers the whole text. So do the pieces, in order, with no gap and no overlap.
- Which node each piece belongs to, and that you can browse to that node from the root, are only tested. `pieces()` checks on every call that no word or string is passed off as a separator.

**Color never changes the tree.** With or without a limit, `parse` reads the tree from the plain text, which is your text without its color codes. Putting a code anywhere changes neither that plain text nor the tree, and a text with no code is its own plain text. The rules below on strings and brackets are proved of the plain text.
- That color changes no name or value that a node gives you, no event's start, no field and no search is only tested. So are a node's offsets in a colored text.

**A quoted string is one unit,** so none of its brackets or commas is seen as one. It runs to its first unescaped closing quote, and goes further only if a letter, a digit or the same quote follows that. Outside a string, these quotes always start one:
- One at the start of the text, or after whitespace, a bracket, a single `:` or one of `,;=|+*/`, apart from the apostrophe in `User(7)'s cart`.
- One after a prefix that NOTES.md lists, at the start of a word. After `L`, `U`, `N` or `E`, any quote but `"` also needs a partner that ends a value.
- A `"` whose partner ends a value, after any ASCII character but a digit or a backslash.

That other quotes, as in O'Brien, start no string is only tested. So are the end and the label of a string that goes past its first closing quote, and joining the parts of a wrapped string.

**Brackets are paired.** A group is an opening bracket and what it encloses. Outside strings, every `(`, `[` and `{` starts one, unless it's in a word that's shaped like an emoticon, a Java array's name or a half-open range. So does a `<` that's read as a bracket, if it starts a word and has a letter after it.
- Groups nest. One only counts as closed if a bracket of its own kind closes it, and no closing bracket is used twice.
- A `)`, `]` or `}` that's read as a bracket closes a group if one of its kind is open. An unclosed group runs to the end of the text, or to a closing bracket of another kind.
- Whether a `<` or a closing bracket is read as a bracket at all is only tested. So are which other `<` start a group, and which `>` close one.
- A cut inside `Map<K, V`, `Box<User id=7` or `<1` isn't noticed unless a bracket around it is cut too. Nor is one in `[B@1b6d3586, B@45`, which starts like a Java array's name.

**What's never closed is marked.** If a group or a string is never closed:
- No node that holds its start is whole or exact, and that node's `walk()` finds a `:cut_off` node that holds it too.
- A node that holds its start and ends where it ends is itself `:cut_off`.
- If the text ends inside a string, the root is `:cut_off`. If more `(`, `[` or `{` are read than closing ones of that kind, the root isn't whole, however they're paired.

That a number which was cut isn't given, that a mark such as `...` makes its collection incomplete, and that a whole printout is called whole are only tested. The tests cut each sample, and random values in ten styles, at every position, and find the brackets and quotes without the parser's help.

**The events are exactly the log.** Each is the next stretch of it, none is empty, and they only run out at its end. Each starts at the start of a line, and has the right offset and line number. That holds with any test of a line.
- Which lines start an event, and that a limit doesn't change that, are only tested. So is that nothing in one event changes how another is read.

**A limit only changes a text that's over it.** This is proved of `parse(text, limit)`. A text that fits has the tree that it has with no limit. In any other, the root is cut off, and its last child is one raw node with all the text from the limit on, or from the start of the character that the limit splits. On a tree or an event, `is_over_limit()` is true just if the text, without color codes, is longer than the limit.
- Each event is proved to carry the limit that you gave. That its tree, its fields and its searches keep to that limit, and are unchanged if it fits, is only tested.
- That no other node reaches into the unread rest is only tested. So are the labels on the value at the limit. Memory was measured by hand.

**A sure match's value isn't labeled as cut or guessed.** If you gave a key, `get` finds it in the match, with your value as its text. Neither that value nor its key is labeled as incomplete or a guess, or holds a bracket or string that's never closed. The collection isn't labeled as a guess, though it may be cut off.
- That whatever was cut or guessed gets its label is only tested, apart from the rule above on what's never closed. So is what a cut or guessed string does to the matches inside it. A value can be cut and still be sure, as it is in a cut `INFO id=12`. That one which a limit cuts isn't sure is only tested.
- That a match is found at all, once, in order, in your event's text, on the right line and with your name is only tested. So are the fields' bounds, that fields hide no record from a name, and the possible matches.

Everything else is only tested: which value is picked as the printed object, the choice of columns, separators, keys and names, the labels on guesses, that indenting loses no letter or digit, and that no text crashes or hangs a call. test/large.sh runs 10 MB through the built demo, and test/large_log.sh searches 100 MB, and a 10 MB event with a limit.
