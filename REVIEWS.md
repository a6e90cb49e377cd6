# Reviews

## 2027-01-09, of efe173a
I used the two demos and a caller that isn't committed. ⏎ is a line break, and ⇥ is a tab.

**These showed nothing wrong.**
- 240,000 random texts, with color and limits, through `parse`, `fields` and both searches. None panicked, and nodes and pieces were in order.
- 3,000 generated values, each printed as three styles of JSON, by Python's `repr` and `pprint`, and by Node in color. None was wrong and called exact. No cut and no limit left one of 150 of them whole (Node's weren't cut).
- About 800 repeated patterns of 300 KB, and 18 kinds of nesting 50,000 deep. None took much over a second.
- Five events of 10 to 11 MB with a limit of 65,536, which took 21 to 61 MB.

**These found the bugs below:** real printouts from Go, Node, Python and Perl, about 250 lines written by hand, and a comparison of the sure matches at every limit with those at none.

### Bugs, worst first
**1. A pretty-printed object on the next line swallows an event's last field.**
- Input: `INFO request method=POST⏎{⏎  "id": 7⏎}`, searched for `method` POST.
- Right: a match. Fields run to the next line break outside any collection, so `method` is POST. It's sure with `post`, or with `{"id": 7}` on the second line. On one line, NOTES.md makes `user=Ann {n=1}` at least possible.
- Seen: nothing, not even a possible match. `fields()` gives `method` as a record named POST and is called exact, and the name `POST` is a sure match. `user` Ann is missed in the same way in `INFO saved user=Ann⏎{ id: 7 }`.

**2. Ordinary Go printouts lose their fields, and are called exact.** Go printed each of these, by `%+v` or `%v`. The right answer is the fields that were printed, or at least a guess. The spec has guessed parts labeled, and `{Name:Smith, John Age:3}` and `{Name: ID:7 N:2}` are read as Go's.

| Input | Seen, with `is_exact()` true | Finds nothing |
|-|-|-|
| `{ID:7 Brokers:k1:9092,k2:9092 Topic:orders}` | `ID` is `7 Brokers:k1:9092`, and `k2` is `9092 Topic:orders` | `Topic` orders |
| `{ID:7 Err:save failed, cause: timeout Tries:2}` | `ID` is `7 Err:save failed`, and `cause` is `timeout Tries:2` | `Tries` 2 |
| `{name: id:7 n:2}`, where `name` is empty | One field, `name`, which is `id:7 n:2` | `id` 7 |
| `map[addr::8080 id:7]`, where `addr` is `:8080` | One key, `addr::8080 id` | `id` 7 |

`{Addr::8080 ID:7}` is labeled as a guess, but it's a list, so `ID` 7 finds nothing there either.

**3. If the limit falls inside a string, such as a JSON log's message, a value that it cuts can be a sure match.**
- Input: `{"msg":"T(total=1,000)"}` with a limit of 18, searched for `total` 1. Also `{"msg":"T(to=Smith, John)"}` with 19 for `to` Smith, and `{"msg":"T(to='O'Brien')"}` with 16 for `to` O.
- Right: possible at most, by rule 8. NOTES.md gives these same three values as its examples of what a limit never makes sure, and that holds outside a string. With no limit, `to` O finds nothing.
- Seen: each is sure.

**4. A search by name misses records in a list, if a field comes before it.**
- Input: `INFO user=ann saved [Order(7), Order(8)]`, searched for the name `Order`.
- Right: two matches, since README.md promises each collection with that name at any depth. `INFO saved [Order(7), Order(8)]` gives both.
- Seen: nothing. The fields are called exact, and `user` is the plain text `ann saved [Order(7), Order(8)]`. `Err(msg=bad orders [Order(7)], n=1)` is missed too. Records with keys, as in `[Order(id=7)]`, are found.

**5. A Clojure map with a date or a UUID is misread, and called exact.**
- Input: `{:id 7, :at #inst "2027-01-09"}`, which I wrote by hand.
- Right: a map of `:id` and `:at`, or at least a guess. README.md lists Clojure.
- Seen: an exact list of the texts `:id 7` and `:at #inst "2027-01-09"`, so `id` 7 finds nothing. With no commas, `{:id 7 :at #inst "2027" :b #uuid "x"}` is an exact map in which the key `"2027"` has the value `:b`.

### For the owner to decide
README.md or NOTES.md names these gaps, or a ticket allowed them. I tried each, and each could mislead you with no warning.

**A wrong match is sure.**
- A cut that can't be seen: `id` 12 in a cut `INFO id=12`, and in `ERROR Order { id: 12⏎Error: no disk`.
- A separator that's inferred wrongly: `ids` 7 in `INFO ids=7,8 n=1,m=2`. With a limit of 28, `id` 7 is sure in `INFO T(msg=failed id=7 n=2, x=1)`, which has no such match when it's read in full.

**A value that's there isn't found.** Here `id` 7 finds nothing:
- `INFO user=ann id=7, took=3`, `INFO id=7⇥ok`, `INFO id=7|n=1` and `INFO (took 3ms, id=7)`.
- `INFO [user=ann id=7 msg=hello world]`, which is an exact map with one key.
- `INFO n=1⏎id=7`. So in a log with lowercase levels, which is one event, only the first line's fields are searched.
- `INFO ␛[Kid=7 n=1`, where ␛[K is a terminal's code to clear the line.

Nor is `to` with the value `Smith, John` possible in `INFO T(to=Smith, John)` at a limit of 16 or 19, even with the name `T`.

**Something that's cut or left out is called whole.** That's so of `{owner: [User]}`, `Box<User id=7`, and the `'aaa...bbb'` that Python's reprlib prints. The cut `T(total=1,00` gives 1 from `to_int()`.

**A string's bracket counts,** against rule 3, if the string has an unlisted prefix. `[ \'a]', 7 ]`, with Perl's reference to a string, is an exact list of `\'a`.

These three aren't written down anywhere:
- The name `Order` with `id` 7 finds nothing in `<Order(id=7) at 0x1f>`, though `id` 7 alone does.
- A value that starts with `>` hides the other keys, so `id` 7 finds nothing in `Dep(version=>=1.2, id=7)`. The value is labeled as a guess.
- README.md says that an event takes about 40 times its size to read. With no limit, searching one of 11 MB took 560 MB, and 1,130 MB if it had color and the long list was among its fields.
