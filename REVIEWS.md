# Reviews

## 2027-01-08, after `--pad` (17373c2)

**No bug found.**

### What was tried
- 417,000 random lines, 122,181 of them malformed, against a translator written for this review from
  README.md, with 139 pads (all of ASCII but NUL among them), with and without `--markup`. Each
  well-formed line matched byte for byte, and just the malformed ones were reported. No pad changed
  the reports or the exit code, and translating the output again reported the same lines.
- `--pad` with no value, an empty one, `-`, `=`, a space, several code points, surrogates, overlong
  and cut UTF-8, each lone byte from 0x80 up, and the last 512 code points. Given twice, the last wins.
- A catalog that's UTF-16, reached through a link, oddly named, partly read already, or arriving
  slowly and cut inside a character or a CR LF. One that's cut short (exit 2), added to or replaced
  during a run. `FILE >> FILE`, which ends, and the program piped into itself.
- Closed, full, slow and non-blocking standard streams.
- 32 and 33 nested choices. A message of 2.1 GB, which took 748 KB, also with `--markup --pad 😀`.
  13 million reports, none of them lost.

### For the owner to decide
1. **Should padding be kept from making markup with text across a branch's edge?** The first pad is
   only escaped for the byte just before it in the catalog. These exit with 0 and are well formed,
   but an app that picks the branch and then reads the markup would see a tag or an entity:

   | `--markup` and | Message | Written as | The app puts together |
   |-|-|-|-|
   | `--pad W` | `1 <{g, select, other {}}` | `[1 <{g, select, other {}}WWW]` | `[1 <WWW]` |
   | `--pad W` | `{g, select, other {Q&}};` | `[{g, select, other {Ǫ&WW}};W]` | `[Ǫ&WW;W]` |
   | `--pad '<'` | `{g, select, other {He}}/she` | `[{g, select, other {Ĥé<<}}/šĥé<<<<]` | `[Ĥé<</šĥé<<<<]` |

   Likewise `1 <` becomes `[1 <\u0057WW]`, which only helps an app that reads markup before escapes.
2. **Is it all right that an extra `}` gets later selectors accented?** The blame for a missing one
   is settled, but this case wasn't written down. `{g, select, other {Smile :-}} male {He}}` gives
   `ṁåļé`. The line is reported, at its last `}`, and the exit code is 1.
3. **Should `--markup` leave the inside of `<script>` and `<style>` alone?** Tags aren't paired, so
   `<script>go()</script>` becomes `<script>ĝö()</script>`, with no report.

### Settled gaps, which are as described
- A catalog that's rewritten in place with longer text during a run gives a mix of old and new, cut
  off at the old size, and exits with 0.
- `%s` and `%1$d` are accented, with no report.
- A missing `}` in a choice is blamed on the choice's own brace, and `other` can be accented.

## 2027-01-08, a second look at the same code (9f6c68a)

**No bug found.**

### What was tried
- What's said about a malformed line, which is mostly unproved. 392,000 lines, 218,000 of them
  malformed, went through a new translator written from README.md and NOTES.md, with 6 pads, with and
  without `--markup`. The output matched byte for byte, and so did each report's line, column, words
  and order. That reached all 22 kinds of report, with broken UTF-8, byte order marks, mixed line
  breaks and 30 to 33 nested choices.
- Catalogs that end in a brace, an escape, an entity, a tag or a CR, within a few bytes of 4, 64 and
  128 KB. A column, a line number and a visible length beyond 2^32 were each exact.
- 20 MB each of `&`, `<`, `#`, overlong entities, tiny choices, escapes and empty lines took under
  half a second. 19 million reports took 3.4 s. None took 1 MB of memory.
- Input from a terminal, a named pipe with a late writer, `/dev/stdin`, `/proc` and `/sys`, and
  `< FILE >> FILE`. A folder or a connection that's reset exits with 2, and a limit on the output's
  size with 3. If the reports' reader goes away, the catalog is still written in full.
- SIGINT, SIGTERM and SIGHUP while reading, writing and busy, none of which passes for success.
  Stopping and continuing loses nothing.
- Two files, `--`, `--pad --markup`, other locales, and odd file names in a report.

### For the owner to decide
These are besides the three above, which are still open.

4. **Is it all right that an extra `}` can get a placeholder's name accented and padded too?**
   `{g, select, other {Hi :-} to {name}}}` gives `{ñåṁé~~~~}`, since `to {name}` reads as a branch.
   The line is reported, at its last `}`. README.md's proved part leaves this case out, but SPEC.md
   and rule 1 of NOTES.md promise names and selectors with no exception. A streaming reader can't tell
   the two readings apart in time, so the promise may be what should change.
5. **Should `--markup` leave visible text inside `<…>` plain, with no report?** `Press <Enter>`,
   `<no messages yet>` and `<img alt="A cat">` all hold tags by the rule, so those words are neither
   accented nor padded for. README.md tells a tester that such text isn't in the catalog. The other way
   round, `<![CDATA[Hi]]>` isn't a tag, and comes out broken, as `<![ÇÐÅŢÅ[Ĥî]]>`.

### Gaps that are as described
- Joining catalogs needs a line break at the end of each. Without one, `a = One` and a next file that
  starts with a byte order mark and `b = Two` make one message, the key `b` is accented, and the exit
  code is 0.
- Apostrophes don't quote as they do in ICU, so `'{name}'` is a placeholder, and `'{'` is reported.
- A letter that's written as `\u0053` isn't accented. A URL is, and so is a `# note` after a message.
- A repeated key or selector isn't reported.
