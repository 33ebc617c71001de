# Reviews

## 2027-01-08, after `--pad` (17373c2)

**No bug found.**

### What was tried
- 417,000 random lines, 122,181 of them malformed, against a translator written for this review from
  README.md, with 139 pads (all of ASCII but NUL among them), with and without `--markup`. Each
  well-formed line matched byte for byte, and just the malformed ones were reported. No pad changed
  the reports or the exit code, and translating the output again reported the same lines.
- `--pad` with no value, an empty one, `-`, `=`, a space, several code points, surrogates, overlong
  and cut UTF-8, each lone byte from 0x80 up, and the last 512 code points. Given twice, the last wins.
- A catalog that's UTF-16, reached through a link, oddly named, partly read already, or arriving
  slowly and cut inside a character or a CR LF. One that's cut short (exit 2), added to or replaced
  during a run. `FILE >> FILE`, which ends, and the program piped into itself.
- Closed, full, slow and non-blocking standard streams.
- 32 and 33 nested choices. A message of 2.1 GB, which took 748 KB, also with `--markup --pad 😀`.
  13 million reports, none of them lost.

### For the owner to decide
1. **Should padding be kept from making markup with text across a branch's edge?** The first pad is
   only escaped for the byte just before it in the catalog. These exit with 0 and are well formed,
   but an app that picks the branch and then reads the markup would see a tag or an entity:

   | `--markup` and | Message | Written as | The app puts together |
   |-|-|-|-|
   | `--pad W` | `1 <{g, select, other {}}` | `[1 <{g, select, other {}}WWW]` | `[1 <WWW]` |
   | `--pad W` | `{g, select, other {Q&}};` | `[{g, select, other {Ǫ&WW}};W]` | `[Ǫ&WW;W]` |
   | `--pad '<'` | `{g, select, other {He}}/she` | `[{g, select, other {Ĥé<<}}/šĥé<<<<]` | `[Ĥé<</šĥé<<<<]` |

   Likewise `1 <` becomes `[1 <\u0057WW]`, which only helps an app that reads markup before escapes.
2. **Is it all right that an extra `}` gets later selectors accented?** The blame for a missing one
   is settled, but this case wasn't written down. `{g, select, other {Smile :-}} male {He}}` gives
   `ṁåļé`. The line is reported, at its last `}`, and the exit code is 1.
3. **Should `--markup` leave the inside of `<script>` and `<style>` alone?** Tags aren't paired, so
   `<script>go()</script>` becomes `<script>ĝö()</script>`, with no report.

### Settled gaps, which are as described
- A catalog that's rewritten in place with longer text during a run gives a mix of old and new, cut
  off at the old size, and exits with 0.
- `%s` and `%1$d` are accented, with no report.
- A missing `}` in a choice is blamed on the choice's own brace, and `other` can be accented.
