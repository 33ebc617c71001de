# pseudoloc

Makes an app's messages longer and accented, so that you can see which screens will break before
real translations arrive. Text with no accents isn't in the catalog, and a missing `]` was cut off.

    stet build -o tmp/pseudoloc
    tmp/pseudoloc demo/photos.messages > tmp/test.messages

With no file, or `-`, it reads standard input. These lines of the demo

    save = Save
    welcome = Welcome back, {name}!
    broken = Goodbye, {name

become

    save = [Šåṽé~~~~]
    welcome = [Ŵéļçöṁé ƀåçķ, {name}!~~~~~~~ ~~~]
    broken = [Ĝööďƀýé, {name

and standard error gets

    demo/photos.messages:6:19: this '{' is never closed

It exits with 0 if all is well, 1 if a line was malformed (the whole catalog is still written), 2
for a wrong command line or unreadable input, and 3 if the output couldn't be written.

## The catalog

A catalog is UTF-8. Each line is blank, a `# comment`, or `key = message`. Keys and placeholder
names are made of ASCII letters, digits, `_`, `.` and `-`. A message holds any of these:

| Part | Written as | Visible length |
|-|-|-|
| Text | Anything but `{`, `}` and `\` | 1 for each code point |
| An escape | `\{` `\}` `\#` `\\` `\n` `\t` `\uXXXX` | 1 |
| A placeholder | `{name}`, or in a branch, `#` for the count | 0 |
| A plural | `{name, plural, =0 {…} one {…} other {…}}` | 0 |

A selector is `zero`, `one`, `two`, `few`, `many`, `other` or `=` and digits, and every plural needs
an `other`. A branch holds whatever a message can. Up to 64 braces may be open at once, which is 32
nested plurals.

Only the ASCII letters of text are accented. Each branch, and the message around them, is padded at
its end for its own visible length:

| Visible length | 0–10 | 11–15 | 16–20 | 21–30 | 31–50 | 51–70 | More |
|-|-|-|-|-|-|-|-|
| Characters added | As many again | 11 | 14 | 17 | 20 | 21 | 30%, rounded up |

A malformed line is reported for its first mistake, and then for each brace that it leaves open. It's
translated as far as the mistake, and the rest is copied, with no closing bracket.

## What's checked

**Proved**
- The table adds between 30% and 100%, and never adds less to a longer text.
- The state table only asks for accents and padding while it's reading text.
- Whenever a piece of input ends with an LF, the translator is at the start of a line. At the start
  of a line it has no open brace, length or column left over, whatever came before.

**Only tested**, against a separate plain translator, on generated messages and on every one-byte
change and cut of a sample:
- Keys, names, selectors and escapes come through byte for byte.
- Each branch gets exactly the table's padding, and a well-formed message stays well formed.
- Each mistake is reported at the right place, and the next message's output is unchanged.
- The result doesn't depend on how the input is cut into pieces.

Fixed memory is tested too, and indexes and sums that aren't proved safe are checked at run time.
Measured by hand, a message of 1 MB and one of 5 GB both take under 1 MB of memory, and a catalog of
3 million short messages (273 MB) takes under a second.
