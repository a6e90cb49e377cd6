# Reviews

## 2027-01-09, of efe173a
I used the two demos and a caller that isn't committed. ⏎ is a line break, and ⇥ is a tab.

**These showed nothing wrong.**
- 240,000 random texts, with color and limits, through `parse`, `fields` and both searches. None panicked, and nodes and pieces were in order.
- 3,000 generated values, each printed as three styles of JSON, by Python's `repr` and `pprint`, and by Node in color. None was wrong and called exact. No cut and no limit left one of 150 of them whole (Node's weren't cut).
- About 800 repeated patterns of 300 KB, and 18 kinds of nesting 50,000 deep. None took much over a second.
- Five events of 10 to 11 MB with a limit of 65,536, which took 21 to 61 MB.

**These found the bugs below:** real printouts from Go, Node, Python and Perl, about 250 lines written by hand, and a comparison of the sure matches at every limit with those at none.

### Bugs, worst first
**1. A pretty-printed object on the next line swallows an event's last field.**
- Input: `INFO request method=POST⏎{⏎  "id": 7⏎}`, searched for `method` POST.
- Right: a match. Fields run to the next line break outside any collection, so `method` is POST. It's sure with `post`, or with `{"id": 7}` on the second line. On one line, NOTES.md makes `user=Ann {n=1}` at least possible.
- Seen: nothing, not even a possible match. `fields()` gives `method` as a record named POST and is called exact, and the name `POST` is a sure match. `user` Ann is missed in the same way in `INFO saved user=Ann⏎{ id: 7 }`.

**2. Ordinary Go printouts lose their fields, and are called exact.** Go printed each of these, by `%+v` or `%v`. The right answer is the fields that were printed, or at least a guess. The spec has guessed parts labeled, and `{Name:Smith, John Age:3}` and `{Name: ID:7 N:2}` are read as Go's.

| Input | Seen, with `is_exact()` true | Finds nothing |
|-|-|-|
| `{ID:7 Brokers:k1:9092,k2:9092 Topic:orders}` | `ID` is `7 Brokers:k1:9092`, and `k2` is `9092 Topic:orders` | `Topic` orders |
| `{ID:7 Err:save failed, cause: timeout Tries:2}` | `ID` is `7 Err:save failed`, and `cause` is `timeout Tries:2` | `Tries` 2 |
| `{name: id:7 n:2}`, where `name` is empty | One field, `name`, which is `id:7 n:2` | `id` 7 |
| `map[addr::8080 id:7]`, where `addr` is `:8080` | One key, `addr::8080 id` | `id` 7 |

`{Addr::8080 ID:7}` is labeled as a guess, but it's a list, so `ID` 7 finds nothing there either.

**3. If the limit falls inside a string, such as a JSON log's message, a value that it cuts can be a sure match.**
- Input: `{"msg":"T(total=1,000)"}` with a limit of 18, searched for `total` 1. Also `{"msg":"T(to=Smith, John)"}` with 19 for `to` Smith, and `{"msg":"T(to='O'Brien')"}` with 16 for `to` O.
- Right: possible at most, by rule 8. NOTES.md gives these same three values as its examples of what a limit never makes sure, and that holds outside a string. With no limit, `to` O finds nothing.
- Seen: each is sure.

**4. A search by name misses records in a list, if a field comes before it.**
- Input: `INFO user=ann saved [Order(7), Order(8)]`, searched for the name `Order`.
- Right: two matches, since README.md promises each collection with that name at any depth. `INFO saved [Order(7), Order(8)]` gives both.
- Seen: nothing. The fields are called exact, and `user` is the plain text `ann saved [Order(7), Order(8)]`. `Err(msg=bad orders [Order(7)], n=1)` is missed too. Records with keys, as in `[Order(id=7)]`, are found.

**5. A Clojure map with a date or a UUID is misread, and called exact.**
- Input: `{:id 7, :at #inst "2027-01-09"}`, which I wrote by hand.
- Right: a map of `:id` and `:at`, or at least a guess. README.md lists Clojure.
- Seen: an exact list of the texts `:id 7` and `:at #inst "2027-01-09"`, so `id` 7 finds nothing. With no commas, `{:id 7 :at #inst "2027" :b #uuid "x"}` is an exact map in which the key `"2027"` has the value `:b`.

### For the owner to decide
README.md or NOTES.md names these gaps, or a ticket allowed them. I tried each, and each could mislead you with no warning.

**A wrong match is sure.**
- A cut that can't be seen: `id` 12 in a cut `INFO id=12`, and in `ERROR Order { id: 12⏎Error: no disk`.
- A separator that's inferred wrongly: `ids` 7 in `INFO ids=7,8 n=1,m=2`. With a limit of 28, `id` 7 is sure in `INFO T(msg=failed id=7 n=2, x=1)`, which has no such match when it's read in full.

**A value that's there isn't found.** Here `id` 7 finds nothing:
- `INFO user=ann id=7, took=3`, `INFO id=7⇥ok`, `INFO id=7|n=1` and `INFO (took 3ms, id=7)`.
- `INFO [user=ann id=7 msg=hello world]`, which is an exact map with one key.
- `INFO n=1⏎id=7`. So in a log with lowercase levels, which is one event, only the first line's fields are searched.
- `INFO ␛[Kid=7 n=1`, where ␛[K is a terminal's code to clear the line.

Nor is `to` with the value `Smith, John` possible in `INFO T(to=Smith, John)` at a limit of 16 or 19, even with the name `T`.

**Something that's cut or left out is called whole.** That's so of `{owner: [User]}`, `Box<User id=7`, and the `'aaa...bbb'` that Python's reprlib prints. The cut `T(total=1,00` gives 1 from `to_int()`.

**A string's bracket counts,** against rule 3, if the string has an unlisted prefix. `[ \'a]', 7 ]`, with Perl's reference to a string, is an exact list of `\'a`.

These three aren't written down anywhere:
- The name `Order` with `id` 7 finds nothing in `<Order(id=7) at 0x1f>`, though `id` 7 alone does.
- A value that starts with `>` hides the other keys, so `id` 7 finds nothing in `Dep(version=>=1.2, id=7)`. The value is labeled as a guess.
- README.md says that an event takes about 40 times its size to read. With no limit, searching one of 11 MB took 560 MB, and 1,130 MB if it had color and the long list was among its fields.

## 2027-01-09, of 9901d4b
The code is the same as in the review above, so its five bugs are still open. I looked where it didn't, with the demos and a caller that isn't committed.

**These showed nothing wrong.**
- 3,000 nested records, lists and maps that Java printed. Each had the right tree.
- About 21,000 cuts of Java, Rust and gdb printouts. None was called whole.
- 150,000 random logs. Neither color nor a limit that fits changed a search, and matches were in the order of their lines. `indented()` dropped no letter or digit from the 77,000 that I checked.
- 5,300 texts of 150 KB, each with one or two repeated patterns. None took over 2.5 seconds to parse, indent and search.
- Six events of 8 to 10 MB with a limit of 65,536, full of color codes, unfinished codes, escapes or frames. They took 24 to 71 MB.

**These found the bugs below:** about 200 real printouts from Java, Rust, gdb, Node's classes and Python's libraries, about 250 lines written by hand, and 12 million random texts.

### Bugs, worst first
**1. In a log with `|` between its columns, a record loses its name.**
- Input: `12:00:01|INFO|Order(id=7)`, searched for the name `Order`. Also `2027-01-09 12:00:01.1234|INFO|Shop|Order { Id = 7 }`, which I wrote by hand in NLog's default layout.
- Right: one match, since README.md promises each collection with that name. `12:00:01|INFO|saved Order(id=7)` gives it.
- Seen: nothing, not even a possible match. The printed object is an exact map with no name. With no time in front, the columns become part of the name, so the name `Order` with `id` 7 is a sure match in `INFO|Shop.Order|User(id=7)`, which has only a User.

**2. `pieces()` panics on a mark that's cut off, and some of the text is lost.**
- Input: `[1, <+1,000 more`, or the whole `[1, <+1,000 more>]` with a limit of 16. Also `T(b=<+1,024 bytes truncated`, and the uncut `#<+1,000 more>`.
- Right: pieces that cover the text, by rules 1 and 5. `[1, <+1000 more` and `[1, <1,000 more` have them, and the whole `<+1,000 more>` is read as a mark.
- Seen: `Panic at pieces.stet:82 "every value has a node of its own"`. The first input's tree has a record named `+1` whose only child is `more`, so `indented()` leaves out `,000`.

**3. A list of comparisons becomes a map, and is called exact.**
- Input: `Rule[when=[age<18, age>=65], id=7]`, which Java printed. Also `[numpy<2, pandas>=1.5]`.
- Right: a list of two texts, as `[urllib3<3, idna==2.5]` is, or at least a guess. The comma could have separated entries, so rule 4 applies.
- Seen: `when` is an exact map, whose one key `age<18, age>` has the value 65. `[x<0, x>.5]` is an exact list of one text.

**4. A Java array of arrays swallows the fields after it.**
- Input: `Grid[cells=[[I@69b794e2, id=7]`, which Java printed for a record with an `int[][]`.
- Right: a whole record with `cells` and `id`. NOTES.md makes Java's `[I@…` a word, and with an `int[]`, `id` 7 is sure.
- Seen: `id` 7 finds nothing. `cells` is a list of the texts `[I@69b794e2` and `id=7`, and the Grid is called cut off. In a list of two Grids, the second ends up inside the first.

**5. Node's objects lose their class if it prints a tag too.**
- Input: `Order [Model] { id: 7 }` and `Cart(1) [Map] { 'id' => 7 }`. Node printed them for a class with a `Symbol.toStringTag`, and for one that extends Map.
- Right: one collection each, with Order or Cart in its name, or at least a guess.
- Seen: the printed object is an exact map with no name, so `id` 7 with that name finds nothing. In `{ c: Cart(1) [Map] { 'id' => 7 } }`, `c` is three separate values, and is called exact.

**6. A first field is lost if it touches the name's colon in angle brackets.**
- Input: `<Order:id=7, n=1>`, which I wrote by hand.
- Right: the keys `id` and `n`, as `<Order: id=7, n=1>` has.
- Seen: an exact record whose first child is the text `id=7`, with no key. `id` 7 finds nothing in `INFO <Order:id=7,n=1>`.

Bug 4 of the review above isn't confined to lists. The name `User` finds nothing in `INFO user=ann saved <User 0x1f>`, or in `INFO Err(no <User 7>)`.

### For the owner to decide
README.md or NOTES.md names these gaps. I tried each, and each misses a value with no warning.
- A field that's called `at` and has its own line is taken for a stack frame. So `id` 8 finds nothing in `INFO Ev {⏎  at = Order(id=8)⏎}`.
- Only the first of a repeated key is searched, so `id` 8 finds nothing in `INFO id=7 id=8`.
- The rule for commas in bare pairs stops at a bracket. So `id` 7 finds nothing in `INFO request{method=GET id=7 ids=1,2}: x`, which is how Rust's tracing prints a span.
- A list with a few keys has none, so `index` isn't a key in Node's `[ 'a', index: 0, input: 'a', groups: undefined ]`, which is exact.

These aren't written down anywhere, but the text can't always settle them:
- An empty last item is dropped. Java's `[a, ]` has two items and is an exact list of one.
- `=` can outrank `:`, so `{token: YWI=, sig: YWM=}` is an exact map with the keys `token: YWI` and `sig: YWM`. Java's `{user:1=a}` goes the other way, and has the key `user`.
- A byte order mark hides a log's first key, so `level` INFO finds nothing if one comes before `level=INFO id=7`.
