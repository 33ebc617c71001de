# Notes

## Open questions
- Should `--pad` refuse a character that means something in a catalog, such as `{` or a line break?
  The ticket asks that the app show it, so it's accepted and written as an escape.

## Rules that must always hold
1. My keys, placeholder names, branch selectors and escapes come through byte for byte. In a
   well-formed message so do my kinds, offsets and styles, and with `--markup` my tags and entities.
   No padding lands inside them.
2. Each branch of any choice grows by exactly the amount that the table gives for its visible length.
3. Every well-formed message is bracketed and accented, and is still well formed.
4. Every malformed message is reported, and an unclosed brace is reported where it opened.
5. A malformed message never damages the one after it, and nor does an unfinished tag, quote, entity
   or style.
6. Memory doesn't depend on the size of a message or of any part of one, finished or not, and the
   result doesn't depend on how the input is cut into pieces.
7. `--pad '~'` gives the same output as no `--pad`, which pads with a plain `~`.
8. `--pad` changes only the padding. The rest of the test catalog, the reports and the exit code are
   the same for every character that's accepted.

## Other rules
- A line ends at LF, CR LF or a lone CR, and keeps its line break. None is added to a last line.
- A byte order mark is kept at the start of any line, and takes no column.
- Columns count code points from 1. Bytes that aren't UTF-8 take one for each `�` that a UTF-8 editor
  shows for them.
- Standard input is named `-` in a report.
- Spaces and tabs after `=` stay outside the brackets, but those at a message's end are text. They're
  also allowed around a key, a name, a kind, an offset and a selector.
- An empty message becomes `[]`. The brackets are extra to the padding.
- Padding is the `--pad` character, with a space as every eighth character so that it can wrap, but
  never in place of the last.
- `--pad` takes any one code point, even a space or a control character. It refuses bytes that aren't
  UTF-8.
- Comments are copied without being checked.
- Reports are printed as each piece of input is done, so with `2>&1` one can land inside a line of
  the test catalog.
- If more than 64 braces are left open on a line, only the outermost 64 are reported.
- A malformed message stays malformed in the test catalog. No repair is guessed at.
- Each code point and each `\uXXXX` counts 1, even a combining accent or half of a surrogate pair,
  paired or not.
- Repeated keys and selectors aren't reported.
- A catalog that changes during a run needn't be detected, and can give a mix of old and new.
- A style has to be UTF-8, like the rest of a message.
- No blank may follow `offset:`, so `offset: 1` is reported as a bad offset.
- A select has no offset. `offset:` is reported there as a bad selector, where it starts. Without the
  colon, `offset` is a name like any other.
- A second offset, or one after a selector, is reported as a bad selector.
- A line that ends inside a placeholder or a choice's own syntax is only reported for its braces, even
  in a tag. One that ends partway through a tag's escape or character is reported for that, and not
  for its `<`.
