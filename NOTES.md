# Notes

## Rules that must always hold
1. None of my text is lost, wherever it's cut or limited. Every character belongs to a node or a separator, and what can't be read is kept as raw text.
2. A collection that was cut short is always marked incomplete.
3. Brackets and commas inside a quoted string, or any part of a wrapped one, never affect the structure.
4. When a comma that could have separated entries is kept inside an unquoted value, the value is labeled as a guess.
5. Any text gives me a tree. No input is refused, crashes a call or hangs it, however deeply it's nested and wherever it's cut or limited.
6. Color never changes the tree. A complete color code takes no room, wherever it stands, and rule 1 covers its characters too.
7. The events, put together, are exactly my log, and nothing in one changes how another is read.
8. A match that rests on cut or guessed text is never called sure. That includes a value that my limit cuts, inside a string or outside one. To tell whether a value goes on, a search looks about 1,000 bytes past the limit and no further, since reading on would cost the memory that a limit is meant to save. So a value that only later text shows to go on is still sure.
9. A text that fits within my limit reads exactly as it does with none.
10. Nothing that starts beyond my limit is found by a search.
11. A record that a search by name finds is still found when fields come before it on its line.

## Other rules
These are the ones that neither SPEC.md nor README.md gives. ⏎ stands for a line break.

### Strings
- A string is in `"`, `'` or backticks, and may span lines. Curly quotes are ordinary characters. A quote that never closes is a cut string, even in `[a, 'tis b]`.
- A string may have the prefix `b`, `u`, `r`, `f`, `br`, `rb`, `@`, `$`, `u8`, `L`, `U`, `N`, `E`, or `~` and a letter, which `text()` drops. An apostrophe between one of those four capitals and a letter, as in `L'Oreal`, opens a string only if the next one ends a value.
- Any other quote inside a word opens a string if it follows `|`, `+`, `*` or `/`. A `"` also does if the next one ends a value, as in `#"a,b"`, unless it follows a digit, a backslash or a character that isn't ASCII. The word and its string are one unquoted value.
- A quote ends a value if whitespace, an escape character, the end of the text or one of `,;:=)]}>.#` follows it.
- A backslash always escapes the next character. `text()` decodes all of JSON's escapes, including `\/`, `\b` and `\f`, and the others that languages agree on. It does so in every string, even a raw one or an unescaped Windows path, and leaves the rest, such as `\xe9`, as written.
- A quote that's followed by a letter, a digit or the same quote doesn't close its string, and the value is labeled `:value_end`. So is one whose string closes right before a `_` or starts after a letter that's no prefix, and one where a later word has the string's quote, or a later entry with no key ends in a quote.
- A wrapped string is cut off if a last `+` has nothing after it, in a collection that's cut off or after two parts.
- Parts with `+` that start an entry are one key, as in Node's `'a' +⏎ 'b' => 1`. Where each entry has its own line, a quoted part right at a cut may have been the next key. It's joined to the value before it, which is labeled as a guess.
- A line break alone never joins the strings of a Clojure map whose keys and values pair up, or Django's quoted mark.

### Brackets and names
- A closing bracket closes the nearest open one of its kind, and those in between are cut off. So in `[[1, 2]`, it's the outer list that's marked. If none is open, it's raw text, and each collection of that kind before it on its level is labeled as a guess. A stray `>` labels them too.
- A `<` starts a collection at the very end of the text or before its last line break, and after a name with a capital if a key follows, as in `User<id=7`. One before a number does if a `>` closes it, or if the rest of the text is numbers and commas.
- Emoticons after a space, comparisons between spaces, Java's `[I@1a38c59b` and Guava's `[1..5)` are words. Node's `[Function]`, `[AsyncFunction]`, `[Getter]`, `[Setter]` and `[Getter/Setter]` are unquoted text too, with no label, but a longer word such as `[FunctionCall]` follows the rule for `[User]`.
- `<User 0x1f>` is a record named User, and whatever comes before its first key is one child. The first word is no name if it's part of a mark's count with commas, so the cut `<+1,000 more` is a list.
- Angle brackets that hold only a name and, with no space between, its fields, as `<User(id=7)>` does, are one collection, read as it would be without them. It's cut off if either closing bracket is missing. With a space, as in `<QuerySet [1, 2]>`, the record holds the list.
- A name with a size names the list after it, as in `Uint8Array(2) [ 0, 7 ]`, if that's padded, empty or cut off. So `Order(7) [ main ]` is one list too.

### Entries and keys
- Entries are separated by commas, semicolons, line breaks or spaces, preferred in that order, apart from README.md's rules for commas in bare pairs and for spaces between fields. Keys are joined to values by `=`, `:`, `=>` or `->`, or by a space in Clojure's maps. Repeated keys are all kept.
- Among keys, a comma with no key after it belongs to the unquoted value before it. With no keys, a comma separates unless it's spaced differently from the others, so `[Smith, John]` is two items and isn't labeled.
- `[New York]` is one item inside a group that uses commas. Elsewhere it's two, and labeled as a guess.
- An unnamed `[…]` or `(…)` is a map only if its first entry and most of the others have keys.
- `indented()` escapes control characters, prints keys on one line as they were written, and doesn't make up a missing bracket.

### Marks and cuts
- `[...]` is a shortened list, though Python and Ruby print it for a cycle too. Like a left-out object such as `[User]`, it's incomplete itself. The collection around it isn't, though it's no longer whole.
- A collection that directly holds a mark of omission is incomplete, even if the mark shortens just one value, as in `Status(msg=Loading...)` or `T(a=see [1, 5 more])`. So are bare pairs if a mark stands alone between their commas or semicolons, even where those don't separate, as in `a=1, 5 more, b c=2`.
- A mark after a string on the same line is part of that string, which is then incomplete. Dots inside a string aren't a mark, apart from Django's.
- `<3 items>`, `<truncated(5 bytes)>` and `<more(5)>` are marks, and `<Item 3>` is a record. `<Circular …>` and `<cycle …>` are circular references only if they hold nothing but words.
- A mark is no value, so rule 4 doesn't label the commas in its count. An unquoted value or key that merely ends in one, as `Loading... 1,000 more` does, is labeled.
- The last unquoted value in a collection that's cut off is marked as cut off too, even if whitespace and a mark follow it. So is the value before a last mark in bare pairs.

### Events and fields
- A line ends at LF or CR LF. The day in `Jan  8` has one digit or two.
- The letters and digits next to a level or a name, and in a field's key, may be of any script.
- A `|` that ends a column is part of the raw text around it. None does after a field's key on its line, or after the first word and `=` of any line, as in `$1 = A|B(1)`.
- Fields start after whitespace or a column, so not in `[main]id=7`. Nor do they start at `a=>1`, or at a key with `...` in it. Neither reads as a pair, so neither makes a guess of the bare value that it's in.

### Searching
- If a whole event is bare pairs, a key that's outside its fields finds that map, unless the fields match too.
- A name finds an aside, a collection that the tree has as part of an unquoted value, if it would be one among the words of a log line. So `item` finds the `item(s)` in `T(note=2 item(s))`. That match's node is from a second tree, in which such values are `:mixed`.
- A quoted string inside an unquoted value, as in `n=1 body "Order(id=7)"`, is searched too. It counts as incomplete if that value is, and as a guess if that value is one, or if it may be part of a wrapped string. A wrapped one is searched whole for a name alone, and part by part for a key and a value.
- Pairs or fields that run to the end of an incomplete string, whitespace aside, have their last value cut off even if it has its closing quote or bracket. A string that's never closed may have been cut at its first real line break, so that goes for fields that run to there too.
- A match is only possible if anything inside its value or key is incomplete or a guess, or if my name ends where the collection's may have been cut, as in `<Order`. So is one on a number that a comma and a digit follow, if the digits are cut off or beyond the limit, as in `T(total=1,00`.
- In judging a possible match, the mark that's taken off an incomplete value may be inside a string that's never closed, as in `to='Smi...`. The part of a wrapped string that's on its key's line is its first part's text, without the `+`. A collection only counts as an unquoted value that begins with mine if mine ends before its bracket, as Ann does in `user=Ann {n=1}`.

### At a limit
- A quote before the limit opens or closes a string just as it does with no limit, even if what shows that lies beyond it, as in `#"a,b"` and `'O'Brien'`.
- Bare pairs and fields that run to the limit, whitespace and line breaks aside, are cut off, and so is their last value, unless it's a string or a collection that has ended. They have all the rest of the event as their raw text.
- A string that closes at the limit, whitespace aside, is cut off unless a comma, a semicolon or a closing bracket is next, since a mark or another part may follow.
- A key's collection that closes at the limit is cut off if it may only be a type, as in `a=[]int{1}` and `a=Set(1) { 7 }`. That's so if a letter or `*` comes right after the limit, or `(`, `[`, `{` or `"` is next.
- A key's unquoted text is a guess if reading stops at the comma or semicolon after it, as in `T(to=Smith,`.
- A string that the limit falls in is searched with a limit at the same place in its text, at each depth. So is one whose next part may lie beyond the limit. What follows, for about 1,000 bytes, is that text's raw rest.
- A sure match becomes possible if the look past the limit in rule 8, which skips any whitespace at the limit, gives no such value, or ends before a key follows it. So it is with 7 in `T(to=7, Main Street)` at a limit of 7. The tree's labels don't show this.
