# pseudoloc

pseudoloc is a command that shows you which of an app's screens will break before real translations
arrive. It reads the app's message catalog, and writes a test catalog in which every message is
accented, made longer and put in brackets. Keys, placeholders and plurals still work as they did.

Run your app with the test catalog, and look at its screens. A message with no closing `]` was cut
off. Text with no accents isn't in the catalog, unless `--markup` took it for part of a tag.

## Running it

The demo catalog, demo/photos.messages, has one line that's broken on purpose:

    # A photo app
    save = Save
    welcome = Welcome back, {name}!
    shared = Shared {n, plural, =0 {nothing} one {# photo} other {# photos with {friend}}}
    hint = Type \{date\} to add today's date.\nTry it!
    broken = Goodbye, {name
    quit = Quit
    taken = {who, select, me {You} other {{name}}} took this on {day, date, MMM d}
    help = Read the <a href="{url}">tips &amp; tricks</a>

Build the command, and give it that catalog:

    stet build -o tmp/pseudoloc
    tmp/pseudoloc demo/photos.messages

The second command prints the test catalog on standard output:

    # A photo app
    save = [Šåṽé~~~~]
    welcome = [Ŵéļçöṁé ƀåçķ, {name}!~~~~~~~ ~~~]
    shared = [Šĥåŕéď {n, plural, =0 {ñöţĥîñĝ~~~~~~~} one {# þĥöţö~~~~~~} other {# þĥöţöš ŵîţĥ {friend}~~~~~~~ ~~~}}~~~~~~~]
    hint = [Ţýþé \{ďåţé\} ţö åďď ţöďåý'š ďåţé.\nŢŕý îţ!~~~~~~~ ~~~~~~~ ~~~~]
    broken = [Ĝööďƀýé, {name
    quit = [Ǫûîţ~~~~]
    taken = [{who, select, me {Ýöû~~~} other {{name}}} ţööķ ţĥîš öñ {day, date, MMM d}~~~~~~~ ~~~]
    help = [Ŕéåď ţĥé <å ĥŕéƒ="{url}">ţîþš &åṁþ; ţŕîçķš</å>~~~~~~~ ~~~~~~~ ~~~~]

It also reports the broken line on standard error, by its line and column:

    demo/photos.messages:6:19: this '{' is never closed

To save the test catalog, add `> tmp/test.messages`. To keep tags and entities as they are, such as
those in the last message, add `--markup`. With no file, or with `-`, the command reads standard
input, which reports call `-`.

It exits with 0 if all is well, 1 if a line was malformed (the whole catalog is still written), 2
for a wrong command line or unreadable input, and 3 if the output couldn't be written. If the
output's reader goes away, as with `| head`, it stops quietly with 141.

## Choosing the padding

Messages are padded with `~`. Every eighth character of padding is a space instead, so that it can
wrap, but that never replaces the last.

A `~` is thin and low. To try wide or tall letters, give `--pad C`, where C is any one code point of
UTF-8, such as `W` or `語`, or even a space or a control character. Any other value is a wrong command
line. With `--pad W`, `save = Save` becomes `save = [ŠåṽéWWWW]`. C counts as one character, isn't
accented, and changes nothing but the padding.

Where C could be read as syntax, the test catalog has an escape, which the app shows as C:
- `{`, `}`, `#`, `\`, LF and CR are always written `\{`, `\}`, `\#`, `\\`, `\n` and `\u000D`.
- With `--markup`, a branch's or a message's first C is written as `\uXXXX` if it's an ASCII letter
  or `/` after a `<`, or a `;` after a digit. So `1 <` becomes `[1 <\u0057WW]`, and opens no tag.

## The catalog

A catalog is UTF-8. Each line is blank, a `# comment`, or `key = message`. Keys and placeholder
names are made of ASCII letters, digits, `_`, `.` and `-`. A message holds any of these:

| Part | Written as | Visible length |
|-|-|-|
| Text | Anything but `{`, `}` and `\` | 1 for each code point |
| An escape | `\{` `\}` `\#` `\\` `\n` `\t` `\uXXXX` | 1 |
| A placeholder | `{name}` | 0 |
| A formatted value | `{name, number}`, `{name, date}` or `{name, time}`, or with a style, `{d, date, MMM d, y}` | 0 |
| A plural | `{name, plural, offset:1 =0 {…} one {…} other {…}}` | 0 |
| An ordinal | The same, with `selectordinal` | 0 |
| A select | `{name, select, female {…} other {…}}` | 0 |
| The count | `#`, if a plural or an ordinal encloses it, however far out. Any other `#` is text | 0 |

Plurals, ordinals and selects are choices, and each needs an `other`. A select's selectors are any
names. The others' are `zero`, `one`, `two`, `few`, `many`, `other` or `=` and digits, and before
the first they may have `offset:`, digits and a blank. A branch holds whatever a message can. Up to
64 braces may be open at once, which is 32 nested choices.

A style is any characters up to the `}`, or none, but can't hold `{` or `\`.

Codes such as `%s` are text, so their letters are accented. So is markup, unless you give `--markup`:

| Part | Written as | Visible length |
|-|-|-|
| A tag | `<` directly before an ASCII letter or `/`, up to the next `>` that's outside its placeholders and its `"…"` or `'…'` | 0 |
| An entity | `&`, an optional `#`, 1 to 31 ASCII letters or digits, and `;` | 1 |

Any other `<` or `&` is text. A tag may hold escapes, placeholders and formatted values, but no
choice. If it meets any other `}` or the line's end, even in quotes, it's reported as never closed.
Tags aren't paired with one another.

Only the ASCII letters of text are accented. Each branch, and the message around them, is padded at
its end for its own visible length:

| Visible length | 0–10 | 11–15 | 16–20 | 21–30 | 31–50 | 51–70 | More |
|-|-|-|-|-|-|-|-|
| Characters added | As many again | 11 | 14 | 17 | 20 | 21 | 30%, rounded up |

A malformed line is reported for its first mistake, and then for each brace that it leaves open, up
to the outermost 64. It's translated as far as the mistake, and the rest is copied, with no closing
bracket.

Each `}` closes the nearest open `{`. So if a `}` is missing inside a choice, the brace that's
reported is the choice's own.

## Limits

- After a missing or an extra `}`, placeholder names as well as selectors may be taken for text, and
  be accented and padded. The line is reported.
- With `--markup`, padding can still look like markup in the text that your app puts together. With
  `--pad W`, the app shows `1 <{g, select, other {}}` as `[1 <WWW]`.
- With `--markup`, `<Enter>` and the `alt` of an image are in tags, so they stay plain although
  they're in the catalog. What's between `<script>` tags is text, and so is `<![CDATA[`, so both are
  accented.
- Apostrophes don't quote, so `'{name}'` still holds a placeholder.
- Catalogs that are joined each need a last line break.
- A catalog that changes during a run can give a mix of old and new, with no report.

## What is proved

`stet prove` proves the rules below for every catalog. They hold with and without `--markup`, for
every `--pad`, and whether the input arrives all at once or in pieces, unless a read or a write fails.

- A well-formed line is never reported. A comment or a blank line is copied, and a message is
  bracketed, accented and still well formed.
- In a well-formed line, the key, the placeholders, the formatted values, the escapes and all of a
  choice but its branches come through byte for byte, with no padding inside them. With `--markup`,
  so do the tags and entities.
- A well-formed message, and each branch in it, grows by exactly the table's amount for its own
  visible length, not counting the brackets. The table adds between 30% and 100%, and never adds less
  to a longer text.
- On a malformed line, the key is copied as it is, and so is the rest of the line once a mistake is
  found. So are the names and selectors, up to the first missing or extra brace.
- Outside comments, each brace that a line leaves open is reported once, at the line and column
  where it opened, up to the outermost 64. That's so even if the line isn't UTF-8. No other brace is
  called unclosed.
- No line can damage another. Whatever it holds, even an unfinished tag, quote, entity or style, the
  lines after it get the output and the reports that they'd get alone, apart from their line numbers.
  Each line keeps its line break.
- Padding is the chosen character, or an escape for it. Every eighth is a space instead, unless
  it's the last. A `~` is never escaped.
- `--pad` changes only the padding's character, even in a malformed catalog. The reports, the amount
  and place of the padding, and all the other bytes stay the same.
- The check on `--pad`'s value accepts any one code point of UTF-8, and nothing else.
- No catalog makes the program crash, unless a count of its lines, characters or braces passes 2^56.
- Translating never gets stuck, and takes no more memory once it has started. Less than 32 KB of
  reports is left waiting to be printed.

## What is only tested

`stet test --scripts` checks the rest, on examples and on generated catalogs.

- Every malformed line is reported, with the right mistake at the right column, and is translated up
  to that mistake. This includes an unclosed tag and a misspelled word such as `plural`. The tests
  compare the program with a second, simpler one, on generated messages and on every one-byte change
  to a sample of all the syntax.
- Each letter gets the right lookalike. It's only proved to get one character that isn't ASCII.
- The command reads its options, prints the test catalog and the reports and nothing else, and exits
  with the right code. The proofs are about what it should print, and not the printing itself.
- The whole program's memory stays under 512 KB while any one part of a catalog, or the lines that
  are reported, grow to 2 MB.

When they were measured by hand, a message of 1 MB and one of 5 GB both took under 1 MB of memory,
and a catalog of 3 million short messages (273 MB) took under a second.

## Where the checks are

The rules are proved in src/rules/ about a simple model, src/model.stet, and the real translator in
src/translator.stet is proved to do just what that model does. In src/, translator.tests has worked
examples, comparison.tests compares the translator with the simpler one in plain.tests, memory.tests
limits its memory, and main.tests runs the whole command. The scripts in test/ run the built program.
