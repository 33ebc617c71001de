# Notes

## Open questions
- SPEC.md gives neither the catalog's syntax nor the growth table, so both were invented here. Does
  the owner have others in mind?
- What should the test catalog hold for a malformed message? Its start may have been written before
  the mistake is seen, so it can't be left out in fixed memory. It stays malformed, since a guess at
  a repair could hide the mistake.
- Is a character with a combining accent, or an emoji of several code points, one visible character?
  Here each code point counts, so such text gets a little more padding. So does each `\uXXXX`, which
  makes `\uD83D\uDE00` two characters, and half of such a pair isn't reported.
- Which brace should be blamed for a `}` that's missing inside a plural? In
  `k={n, plural, one {a photo other {photos}}` it's the plural's, and `other` is accented, since
  `other {photos}` reads as text and a placeholder. A guess at the branch would sometimes be wrong.
- Should a catalog that changes while it's read be refused? It's read up to the size that it had at
  the start. One that gets shorter exits with 2, but one that's rewritten in place can give a mix of
  old and new, cut short, and exit with 0. Refusing would take a look at the file after the last read.
- Do real messages hold markup or printf codes? `<b>`, `&amp;` and `%s` are text here, so they're
  accented with no report, and the app would no longer recognize them.
- Should repeated keys or selectors be reported? They aren't, since finding them all needs memory
  that grows with the input. A repeated word such as `one` could be found in fixed memory.

## Rules that must always hold
1. My keys, placeholder names, branch selectors and escapes come through byte for byte.
2. Each branch grows by exactly the amount that the table gives for its visible length.
3. Every well-formed message is bracketed and accented, and is still well formed.
4. Every malformed message is reported, and an unclosed brace is reported where it opened.
5. A malformed message never damages the one after it.
6. Memory doesn't depend on the size of a message, and the result doesn't depend on how the input
   is cut into pieces.

## Other rules
- A line ends at LF, CR LF or a lone CR, and keeps its line break. None is added to a last line.
- A byte order mark is kept at the start of any line, and takes no column.
- Columns count code points from 1. Bytes that aren't UTF-8 take one for each `�` that a UTF-8 editor
  shows for them.
- Standard input is named `-` in a report.
- Spaces and tabs after `=` stay outside the brackets, but those at a message's end are text. They're
  also allowed around a key, a name, `plural` and a selector.
- An empty message becomes `[]`. The brackets are extra to the padding.
- Padding is `~`, with a space as every eighth character so that it can wrap, but never as the last.
- Comments are copied without being checked.
- Reports are printed as each piece of input is done, so with `2>&1` one can land inside a line of
  the test catalog.
- If more than 64 braces are left open on a line, only the outermost 64 are reported.
