# Notes

## Open questions about the spec
- **Is `[...]` a shortened list or a cycle?** Python and Ruby print it for both. It's read as an incomplete list, since that's the safe reading.
- **Is a quote that never closes a string?** `[a, 'tis b]` looks just like a list that was cut inside a string. It's read as cut, so that rules 2 and 3 hold.

## Rules that must always hold
1. None of my text is lost. Every character belongs to a node or a separator, and what can't be read is kept as raw text.
2. A collection that was cut short is always marked incomplete.
3. Brackets and commas inside a quoted string never affect the structure.
4. When a separator is kept inside an unquoted value, the value is labeled as a guess.
5. Any text gives me a tree. No input is refused, crashes the parser or hangs it, however deeply it's nested.
