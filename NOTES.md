# Notes

## Rules that must always hold
1. My keys, placeholder names, branch selectors and escapes come through byte for byte, except that
   after a missing or an extra `}`, names and selectors may be taken for text. That line is reported.
   In a well-formed message my kinds, offsets and styles come through too, and with `--markup` so do
   my tags and entities. No padding lands inside what comes through.
2. Each branch of any choice grows by exactly the amount that the table gives for its visible length.
3. Every well-formed message is bracketed and accented, and is still well formed.
4. Every malformed message is reported, and an unclosed brace is reported where it opened.
5. A malformed message never damages the one after it, and nor does an unfinished tag, quote, entity
   or style.
6. Memory doesn't depend on the size of a message or of any part of one, finished or not, and the
   result doesn't depend on how the input is cut into pieces.
7. `--pad` changes only the padding, which is a plain `~` by default. The rest of the test catalog,
   the reports and the exit code are the same for every character that's accepted.

## Other rules
Reading a catalog:
- A line ends at LF, CR LF or a lone CR. No line break is added to a last line.
- A byte order mark is kept at the start of any line, and takes no column.
- Spaces and tabs after `=` stay outside the brackets, but those at a message's end are text. They're
  also allowed around a key, a name, a kind, an offset and a selector.
- All of a message has to be UTF-8, even a style, but a comment isn't checked.

Padding:
- The brackets are extra to the padding, and an empty message becomes `[]`.
- A combining accent counts 1, and so does each `\uXXXX` that's half of a surrogate pair, paired or
  not.

Reports:
- Columns count code points from 1. Bytes that aren't UTF-8 take one for each `�` that a UTF-8 editor
  shows for them.
- Reports are printed as each piece of input is done, so with `2>&1` one can land inside a line of
  the test catalog.
- A malformed message stays malformed in the test catalog. No repair is guessed at.
- Repeated keys and selectors aren't reported.
- Where an offset may come, one that's miswritten, such as `offset: 1`, is reported as a bad offset.
  In a select, or after a selector or another offset, `offset:` is reported as a bad selector, where
  it starts. Without the colon, `offset` is a name like any other.
- A line that ends inside a placeholder or a choice's own syntax is only reported for its braces, even
  in a tag. One that ends partway through a tag's escape or character is reported for that, and not
  for its `<`.
