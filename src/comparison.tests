// Compares the translator with the one in plain.tests, and with its own runs on related input.
import random
import ./output
import ./plain { Outcome }
import ./translator { nested, run, sample }

// The sample, cut and changed in every place.

test "the result is the same wherever the input is cut, or ends" {
  has_markup = each(false, true)
  for size in 1..=sample.size {
    expect run(sample, has_markup, size) == plain.translate(sample, has_markup)
    expect run(sample.bytes[..size], has_markup)
      == plain.translate(sample.bytes[..size], has_markup)
  }
}

test "the result is the same wherever the output buffer fills" {
  has_markup = each(false, true)
  pad = each('~', 'W', '語', '\r')
  input = sample + "z".repeat(20) + "<"
  expected = plain.translate(input, has_markup, pad).catalog
  for room in 0..=expected.size {
    comment = "#".repeat(output.capacity - 1 - room) + "\n"
    expect run(comment + input, has_markup, pad: pad).catalog == concat([comment, expected])
  }
}

test "any byte in any place gives the plain version's result" {
  has_markup = each(false, true)
  at = each(0..sample.size)
  for byte in 0..256 {
    input = concat([sample.bytes[..at], [u8(byte)], sample.bytes[at + 1..]])
    expect run(input, has_markup) == plain.translate(input, has_markup)
  }
}

// Every length, and many pads.

test "every letter and length gives the plain version's result" {
  pad = each('~', 'W', 'é', '語', '😀', '{', '\r')
  text = "abcdefghijklmnopqrstuvwxyz ABCDEFGHIJKLMNOPQRSTUVWXYZ".repeat(2)
  for length in 0..=text.size {
    input = nested(1, text[..length]) + text[length..]
    expect run(input, pad: pad) == plain.translate(input, pad: pad)
  }
}

test "an entity of any length gives the plain version's result" {
  start = each("&", "&#")
  for size in 0..70 {
    for end in ["", ";", "}}", ";}}", "&a;}}", "\nk=;"] {
      input = `k={n,plural,other{` + start + "m1".repeat(35)[..size] + end
      expect run(input, has_markup: true, piece_size: 7) == plain.translate(input, has_markup: true)
    }
  }
}

// Translating a test catalog again shows how it's read, since each branch gets a `語` for its
// length.
fn shape(catalog: [u8], has_markup: Bool) -> List<Int> {
  outcome = plain.translate(catalog, has_markup, '語')
  expect outcome.reports == []
  text = outcome.catalog.utf8_lossy().replace(`\\`, "").replace(`\}`, "")
  text.split('}').map(branch => branch.count("語"))
}

test "no pad changes how a message is read, whatever its text ends with" {
  has_markup = each(false, true)
  end = each("", "<", "&", "&#", "&1", "&#1", "&a", "&a1", "<b>", "&a;", `\\`, `\u0031`, "'")
  input = "k=\{n,plural,other\{{end}}}\{g,select,other\{{end}}};>{end}"
  expected = shape(run(input, has_markup).catalog, has_markup)
  for byte in 0..256 {
    pad = Char(u8(byte))
    outcome = run(input, has_markup, 1, pad)
    expect outcome == plain.translate(input, has_markup, pad)
    expect shape(outcome.catalog, has_markup) == expected
  }
}

// Generated messages, whole and damaged.

table Fragment | text: Str {
  word         | "Wave"
  sentence     | "Nothing has been saved yet. "
  wide         | "é€😀"
  escape       | `\{`
  backslash    | `\\`
  unicode      | `\u00e9`
  count        | "#"
  placeholder  | `{name}`
  formatted    | `{d, time, h 'é' #}`
  entity       | "&amp;"
  ampersand    | "&"
  semicolon    | ";"
  tag          | `<a href="{url}" title='é > \n'>`
  less_than    | "< "
}

type Kind = plural | selectordinal | select
type Part = fragment(Fragment) | choice(Kind, one: List<Part>, other: List<Part>)
type PieceSize = Int where 1 <= it <= 100

fn message(parts: [Part]) -> Text {
  var text = ""
  for part in parts {
    match part {
      :fragment(fragment) => text.add(fragment.text)
      :choice(kind, one, other) =>
        text.add("\{n, {kind.name}, one \{{message(one)}} other \{{message(other)}}}")
    }
  }

  text
}

test "a well-formed message stays well formed" (parts: List<Part>, piece_size: PieceSize) {
  has_markup = each(false, true)
  input = "key = {message(parts)}"
  outcome = run(input, has_markup, piece_size)
  expect outcome == plain.translate(input, has_markup)
  expect outcome.reports == [] and run(outcome.catalog, has_markup).reports == []
}

test "a message that has lost a closing brace is reported" (parts: List<Part>, choice: u16) {
  has_markup = each(false, true)
  var input = copy "key = \{name}{message(parts)}".bytes
  closings = List.filled_by(input.size, at => at).filter(at => input[at] == '}')
  _ = input.remove(closings[Int(choice) % closings.size])
  outcome = run(input, has_markup)
  expect outcome == plain.translate(input, has_markup)
  expect outcome.reports.count(report => report.problem is :unclosed_brace) == 1
}

test "no damage reaches the following message" (
  damaged: List<Part>,
  cut: u8,
  junk: List<u8>,
  following: List<Part>,
) {
  has_markup = each(false, true)
  before = concat(["a = {message(damaged)}".bytes.first_items(cut), junk, "\n"])
  after = "b = {message(following)}\n"
  alone = run(before, has_markup)
  expect run(concat([before, after]), has_markup)
    == Outcome { ..alone, catalog: alone.catalog + run(after, has_markup).catalog }
}

// Syntax in a random order.

const tokens: List<Text> = [
  `{n,plural,`,
  `{n,select,`,
  `{n,selectordinal,`,
  `{n,date`,
  `{n}`,
  `other{`,
  `=1{`,
  "offset:",
  `{`,
  "}",
  "}}",
  "<",
  "<a",
  ">",
  `"`,
  "'",
  "&",
  "#",
  ";",
  ",",
  " ",
  "1",
  "a",
  "é",
  `\`,
  "\nk=",
]

test "pieces of syntax in any order give the plain version's result" (seed: u64) {
  var rng = random.new(seed), input = ""
  for _ in 0..200 {
    input.add(["\nk=", "\nk=\{n,plural,", "\nk=\{n,plural,other\{"][rng.below(3)])
    for _ in 0..rng.below(12) { input.add(tokens[rng.below(tokens.size)]) }
  }

  has_markup = each(false, true)
  for pad in ['~', 'W', ';', '}', '語'] {
    expect run(input, has_markup, 1 + rng.below(40), pad) == plain.translate(input, has_markup, pad)
  }

  // The pad changes nothing else. No token has a `語` in it.
  wide = run(input, has_markup, pad: '語')
  expect Outcome { ..wide, catalog: wide.catalog.replace("語", "~") } == run(input, has_markup)
}
