# pseudoloc

Makes an app's messages longer and accented, so that you can see which screens will break before
real translations arrive. Text with no accents isn't in the catalog, unless `--markup` took it for
part of a tag, and a missing `]` was cut off.

    stet build -o tmp/pseudoloc
    tmp/pseudoloc demo/photos.messages > tmp/test.messages

With no file, or `-`, it reads standard input, which reports call `-`. With `--markup`, it keeps tags
and entities as they are. These lines of the demo

    save = Save
    welcome = Welcome back, {name}!
    broken = Goodbye, {name

become

    save = [Šåṽé~~~~]
    welcome = [Ŵéļçöṁé ƀåçķ, {name}!~~~~~~~ ~~~]
    broken = [Ĝööďƀýé, {name

and standard error gets

    demo/photos.messages:6:19: this '{' is never closed

It exits with 0 if all is well, 1 if a line was malformed (the whole catalog is still written), 2
for a wrong command line or unreadable input, and 3 if the output couldn't be written. If the
output's reader goes away, as with `| head`, it stops quietly with 141.

## Choosing the padding

A `~` is thin and low. To try wide or tall letters, give `--pad C`, where C is any one code point,
such as `W` or `語`. With `--pad W`, `save = Save` becomes `save = [ŠåṽéWWWW]`. C counts 1, isn't
accented, and changes nothing but the padding. Any other value is a wrong command line.

Where C could be read as syntax, the test catalog has an escape, which the app shows as C:
- `{`, `}`, `#`, `\`, LF and CR are always written `\{`, `\}`, `\#`, `\\`, `\n` and `\u000D`.
- With `--markup`, a branch's or a message's first C is written as `\uXXXX` if it's an ASCII letter
  or `/` after a `<`, or a `;` after a digit. So `1 <` becomes `[1 <\u0057WW]`, and opens no tag.

## The catalog

A catalog is UTF-8. Each line is blank, a `# comment`, or `key = message`. Keys and placeholder
names are made of ASCII letters, digits, `_`, `.` and `-`. A message holds any of these:

| Part | Written as | Visible length |
|-|-|-|
| Text | Anything but `{`, `}` and `\` | 1 for each code point |
| An escape | `\{` `\}` `\#` `\\` `\n` `\t` `\uXXXX` | 1 |
| A placeholder | `{name}` | 0 |
| A formatted value | `{name, number}`, `{name, date}` or `{name, time}`, or with a style, `{d, date, MMM d, y}` | 0 |
| A plural | `{name, plural, offset:1 =0 {…} one {…} other {…}}` | 0 |
| An ordinal | The same, with `selectordinal` | 0 |
| A select | `{name, select, female {…} other {…}}` | 0 |
| The count | `#`, if a plural or an ordinal encloses it, however far out. Any other `#` is text | 0 |

Plurals, ordinals and selects are choices, and each needs an `other`. A select's selectors are any
names. The others' are `zero`, `one`, `two`, `few`, `many`, `other` or `=` and digits, and before
the first they may have `offset:`, digits and a blank. A branch holds whatever a message can. Up to
64 braces may be open at once, which is 32 nested choices.

A style is any characters up to the `}`, or none, but can't hold `{` or `\`.

Codes such as `%s` are text, so their letters are accented. So is markup, unless you give `--markup`:

| Part | Written as | Visible length |
|-|-|-|
| A tag | `<` directly before an ASCII letter or `/`, up to the next `>` that's outside its placeholders and its `"…"` or `'…'` | 0 |
| An entity | `&`, an optional `#`, 1 to 31 ASCII letters or digits, and `;` | 1 |

Any other `<` or `&` is text. A tag may hold escapes, placeholders and formatted values, but no
choice. If it meets any other `}` or the line's end, even in quotes, it's reported as never closed.
Tags aren't paired with one another.

Only the ASCII letters of text are accented. Each branch, and the message around them, is padded at
its end for its own visible length:

| Visible length | 0–10 | 11–15 | 16–20 | 21–30 | 31–50 | 51–70 | More |
|-|-|-|-|-|-|-|-|
| Characters added | As many again | 11 | 14 | 17 | 20 | 21 | 30%, rounded up |

A malformed line is reported for its first mistake, and then for each brace that it leaves open. It's
translated as far as the mistake, and the rest is copied, with no closing bracket.

Each `}` closes the nearest open `{`. So if a `}` is missing inside a choice, the brace that's
reported is the choice's own.

## Limits

- After a missing or an extra `}`, placeholder names as well as selectors may be taken for text, and
  be accented and padded. The line is reported.
- With `--markup`, padding can still look like markup in the text that your app puts together. With
  `--pad W`, the app shows `1 <{g, select, other {}}` as `[1 <WWW]`.
- With `--markup`, `<Enter>` and the `alt` of an image are in tags, so they stay plain although
  they're in the catalog. What's between `<script>` tags is text, and so is `<![CDATA[`, so both are
  accented.
- Apostrophes don't quote, so `'{name}'` still holds a placeholder.
- Catalogs that are joined each need a last line break.
- A catalog that changes during a run can give a mix of old and new, with no report.

## What's checked

**Proved.** These rules hold with and without `--markup`, for every `--pad`, and however the input
is cut into pieces, unless a read or a write fails. They're proved in src/rules/ of a simple model,
src/model.stet, and the translator is proved to write and report just what that model does.
- A well-formed line is never reported. A comment or a blank line is copied, and a message is
  bracketed, accented and still well formed (entries.stet and well_formed.stet, by the grammar in
  grammar.stet).
- Its key, names, kinds, offsets, styles, selectors and escapes come through byte for byte, with no
  padding inside them. With `--markup`, so do its tags and entities.
- Each branch of any choice in it grows by exactly the table's amount for its own visible length.
- On a malformed line, the key is copied as it is, and so is the rest of the line once a mistake is
  found. So are the names and selectors, up to the first missing or extra brace (braces.stet).
- Outside comments, each brace that a line leaves open is reported once, at the line and column
  where it opened, up to the outermost 64. That's so even if the line isn't UTF-8. No other brace is
  called unclosed (braces.stet).
- Whatever a line holds, even an unfinished tag, quote, entity or style, the lines after it get the
  output and the reports that they'd get alone, apart from their line numbers. Line breaks are kept
  (lines.stet).
- Padding is the chosen character, or an escape for it. Every eighth is a space instead, unless
  it's the last. A `~` is never escaped (pads.stet).
- `--pad` changes only the padding's character, even in a malformed catalog. The reports, the amount
  and place of the padding, and all the other bytes stay the same (pads.stet).

These are proved of the code itself:
- No input makes the program panic, unless a count of lines, columns, characters or braces passes
  2^56. That's checked at run time.
- The translator gets through any input, and takes no more memory once it has started. Less than
  32 KB of reports is left waiting to be printed.
- The padding table adds between 30% and 100%, and never adds less to a longer text.
- The check for a keyword, such as `plural`, accepts no other word, however long. On a malformed
  line, it's only tested that the check is given the whole word.
- The check on `--pad`'s value accepts any one code point of UTF-8, and nothing else.

**Where the proofs stop.**
- They're about a record that the translator keeps of its output and reports. `Output.flush` and
  `Translator.send` are proved to record what they pass on. It's only tested that no other code
  writes, reports or changes the record.

**Only tested:**
- Every malformed line is reported, with the right mistake at the right column. Apart from unclosed
  braces, that's only compared with a separate plain translator, on generated messages and on every
  one-byte change and cut of a sample that reaches every state. So are unclosed tags, and the text
  before the mistake.
- Which lookalike each letter gets. It's only proved to be one character that isn't ASCII.
- The command line, the printing of the output and the reports, and the exit codes.
- The whole program's memory, which stays under 512 KB while any one part of a catalog, or the lines
  that are reported, grow to 2 MB.

Measured by hand, a message of 1 MB and one of 5 GB both take under 1 MB of memory, and a catalog of
3 million short messages (273 MB) takes under a second.
