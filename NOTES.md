# Notes

## Open questions
- SPEC.md gives neither the catalog's syntax nor the growth table, so both were invented here. Does
  the owner have others in mind?
- What should the test catalog hold for a malformed message? Its start may have been written before
  the mistake is seen, so it can't be left out in fixed memory. It stays malformed, since a guess at
  a repair could hide the mistake.
- Is a character with a combining accent, or an emoji of several code points, one visible character?
  Here each code point counts, so such text gets a little more padding.

## Rules that must always hold
1. My keys, placeholder names, branch selectors and escapes come through byte for byte.
2. Each branch grows by exactly the amount that the table gives for its visible length.
3. Every well-formed message is bracketed and accented, and is still well formed.
4. Every malformed message is reported, and an unclosed brace is reported where it opened.
5. A malformed message never damages the one after it.
6. Memory doesn't depend on the size of a message, and the result doesn't depend on how the input
   is cut into pieces.

## Other rules
- A line ends at LF, CR LF or a lone CR, and keeps its line break. None is added to a last line.
- A byte order mark is kept at the start of any line, and takes no column.
- Columns count code points from 1. Bytes that aren't UTF-8 take one for each `�` that a UTF-8 editor
  shows for them.
- Standard input is named `-` in a report.
- Spaces and tabs after `=` stay outside the brackets, but those at a message's end are text. They're
  also allowed around a key, a name, `plural` and a selector.
- An empty message becomes `[]`. The brackets are extra to the padding.
- Padding is `~`, with a space as every eighth character so that it can wrap, but never as the last.
- Comments are copied without being checked.
- Repeated keys and repeated selectors aren't reported, since finding them all needs memory that
  grows with the input.
- If more than 64 braces are left open on a line, only the outermost 64 are reported.
