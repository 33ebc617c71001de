// Worked examples of the translator. comparison.tests compares it with a plain one.
import ./padding { Pad }
import ./plain { Outcome }

pub fn run(
  input: [u8],
  has_markup: Bool = false,
  piece_size: Int = 1 << 20,
  pad: Char = '~',
) -> Outcome {
  config = Config { has_markup, pad: Pad.from_utf8("{pad}") else panic("a Char is a code point") }
  var translator = Translator.new(config)
  var catalog = List<u8>()
  var reports = List<Report>()
  for piece in input.chunks(piece_size) {
    translator.feed(piece, bytes => catalog.extend(bytes), report => reports.push(report))
  }

  _ = translator.finish(bytes => catalog.extend(bytes), report => reports.push(report))
  Outcome { catalog, reports }
}

// The test catalog, or none if anything was reported. It has to be the same a byte at a time.
fn translated(input: Str, has_markup: Bool = false, pad: Char = '~') -> Text? {
  outcome = run(input, has_markup, pad: pad)
  expect run(input, has_markup, piece_size: 1, pad: pad) == outcome
  if outcome.reports.is_empty() { outcome.catalog.into_text() } else { none }
}

fn reported(input: [u8], has_markup: Bool = false) -> Text {
  run(input, has_markup).reports
    .map(report => "{report.line}:{report.column} {report.problem.name}")
    .join(", ")
}

pub fn nested(plurals: Size, inside: Str) -> Text {
  "k=" + `{n,plural,other{`.repeat(plurals) + inside + `}}`.repeat(plurals)
}

// Lines and text.

test "a message is accented, padded and bracketed" {
  expect translated("save = Save") == "save = [Šåṽé~~~~]"
  expect translated("\ta.B_9-x\t=\tOK ") == "\ta.B_9-x\t=\t[ÖĶ ~~~]"
  expect translated("empty=") == "empty=[]"
}

test "an escape or a character of several bytes is kept, and counts as one" {
  expect translated(`k=\n\t\\\{\}\#\u00aF`) == `k=[\n\t\\\{\}\#\u00aF~~~~~~~]`
  expect translated("k=ß€😀") == "k=[ß€😀~~~]"
}

test "comments, blank lines, line breaks and byte order marks are kept" {
  expect translated("") == ""
  expect translated(" # a \{note\n \n") == " # a \{note\n \n"
  expect translated("a=1\r\nb=2\rc=3\n") == "a=[1~]\r\nb=[2~]\rc=[3~]\n"
  expect translated("\u{FEFF}# note\n\u{FEFF}a=1") == "\u{FEFF}# note\n\u{FEFF}a=[1~]"
}

// Placeholders and choices.

test "a placeholder is kept, and isn't visible" {
  expect translated(`k=Hi {name}, { user.id }{0}`) == `k=[Ĥî {name}, { user.id }{0}~~~~~]`
  expect translated(`k=\{a\}`) == `k=[\{å\}~~~]`
}

test "a formatted value is kept with its style, and isn't visible" {
  expect translated(`pay = Pay {sum, number, ¤#,##0.00} by {d, date, MMM d, y}`)
    == `pay = [Þåý {sum, number, ¤#,##0.00} ƀý {d, date, MMM d, y}~~~~~~~~]`
  expect translated(`at = {t , time }{x,number,}`) == `at = [{t , time }{x,number,}]`
}

test "each branch is padded by its own length, and selectors are kept" {
  expect translated(`k=Got {n, plural, =0 {none} one{# cat}other {}}.`)
    == `k=[Ĝöţ {n, plural, =0 {ñöñé~~~~} one{# çåţ~~~~}other {}}.~~~~~]`
  expect translated(`k=1{a,plural,other{2{b,plural,other{333}}2}}`)
    == `k=[1{a,plural,other{2{b,plural,other{333~~~}}2~~}}~]`
}

test "selects and ordinals are translated like plurals" {
  expect translated(`gift = {g, select, female {She} non-binary {} other {They}} won`)
    == `gift = [{g, select, female {Šĥé~~~} non-binary {} other {Ţĥéý~~~~}} ŵöñ~~~~]`
  expect translated(`visit = {n, selectordinal, one {#st} other {#th}}`)
    == `visit = [{n, selectordinal, one {#šţ~~} other {#ţĥ~~}}]`
}

test "a number sign is only visible outside a plural" {
  expect translated(`k=#{n,plural,other{#\#}}#`) == `k=[#{n,plural,other{#\#~}}#~~]`
}

test "a number sign in a select is the count of any plural around it" {
  expect translated(`a = {g, select, other {#1 {n, plural, other {# {h, select, other {#x}}}} #}}`)
    == `a = [{g, select, other {#1 {n, plural, other {# {h, select, other {#ẋ~}}~}} #~~~~~}}]`
}

test "a plural or an ordinal may have one offset, before its first selector" {
  expect translated(`likes = {n, plural, offset:1 =1 {You} other {You and # more}}`)
    == `likes = [{n, plural, offset:1 =1 {Ýöû~~~} other {Ýöû åñď # ṁöŕé~~~~~~~ ~~~}}]`
  expect reported("k=\{n,selectordinal,offset:007\tother\{}}") == ""
  expect reported(`k={n,plural,offset:1 other{{m,plural,offset:2 other{}}}}`) == ""
  expect reported(`k={n,plural,offset:1 offset:2 other{}}`) == "1:22 expected_category"
  expect reported(`k={n,plural,=1{}offset:1 other{}}`) == "1:17 expected_category"
  expect reported(`k={g,select,offset:1 other{}}`) == "1:13 expected_select_name"
  expect reported(`k={g,select,offset{}other{}}`) == ""
  expect reported(`k={n,plural,other:{}}`) == "1:18 expected_branch"
}

// Markup.

test "markup is text without the option" {
  expect translated("plain = <b>&lt;") == "plain = [<ƀ>&ļţ;~~~~~~~]"
}

test "a tag is kept and isn't visible, and any other angle bracket is text" {
  expect translated("b = a < b <3 <", has_markup: true) == "b = [å < ƀ <3 <~~~~~~~ ~~]"
  expect translated("k=<<b>a</>&a<i &a;><é>", has_markup: true) == "k=[<<b>å</>&å<i &a;><é>~~~~~~~]"
  expect translated(`k=<a {d,date,">}\}>it's`, has_markup: true) == `k=[<a {d,date,">}\}>îţ'š~~~~]`
}

test "an entity is kept and counts as one, and any other ampersand is text" {
  expect translated("a = Q&A", has_markup: true) == "a = [Ǫ&Å~~~]"
  expect translated("c = &&amp;&;&#x27;", has_markup: true) == "c = [&&amp;&;&#x27;~~~~~]"
  expect translated(`d = {n, plural, other {&#39;&#a}}`, has_markup: true)
    == `d = [{n, plural, other {&#39;&#å~~~}}]`
  expect translated("k=&#;&a-b;", has_markup: true) == "k=[&#;&å-ƀ;~~~~~~~~]"
}

test "an entity's name has at most 31 characters" {
  start = each("&", "&#")
  expect translated("e = {start}{"a".repeat(31)};", has_markup: true)
    == "e = [{start}{"a".repeat(31)};~]"
  expect translated("f = {start}{"a".repeat(32)};", has_markup: true)
    == "f = [{start}{"å".repeat(32)};~~~~~~~ ~~~~~~~ ~~~~]"
}

// Padding.

test "padding comes in words, and doesn't end with a space" {
  expect translated("k=12345678") == "k=[12345678~~~~~~~~]"
  expect translated("k=123456789") == "k=[123456789~~~~~~~ ~]"
}

test "padding grows by the table" {
  cases: List<(Size, Text)> = [
    (10, "~~~~~~~ ~~"),
    (15, "~~~~~~~ ~~~"),
    (16, "~~~~~~~ ~~~~~~"),
    (21, "~~~~~~~ ~~~~~~~ ~"),
    (31, "~~~~~~~ ~~~~~~~ ~~~~"),
    (51, "~~~~~~~ ~~~~~~~ ~~~~~"),
    (71, "~~~~~~~ ~~~~~~~ ~~~~~~"),
    (80, "~~~~~~~ ~~~~~~~ ~~~~~~~~"),
  ]
  for (length, added) in cases {
    text = "1".repeat(length)
    expect translated("k{length} = {text}\n") == "k{length} = [{text}{added}]\n"
  }
}

test "a pad that's syntax is escaped" {
  expect translated("k=12", pad: 'W') == "k=[12WW]"
  expect translated("k=12", pad: ' ') == "k=[12  ]"
  expect translated("k=12", pad: '{') == `k=[12\{\{]`
  expect translated("k=12", pad: '}') == `k=[12\}\}]`
  expect translated("k=12", pad: '#') == `k=[12\#\#]`
  expect translated("k=12", pad: '\\') == `k=[12\\\\]`
  expect translated("k=12", pad: '\n') == `k=[12\n\n]`
  expect translated("k=12", pad: '\r') == `k=[12\u000D\u000D]`
}

test "with markup, a first pad is escaped if it could open a tag or close an entity" {
  expect translated("k=1 <", has_markup: true, pad: 'W') == `k=[1 <\u0057WW]`
  expect translated("k=12345678<", has_markup: true, pad: 'W') == `k=[12345678<\u0057WWWWWW W]`
  expect translated(`k={n,plural,other{<}}`, has_markup: true, pad: '/')
    == `k=[{n,plural,other{<\u002F}}]`
  expect translated("k=&#39", has_markup: true, pad: ';') == `k=[&#39\u003B;;;]`
  expect translated("k=&amp", has_markup: true, pad: ';') == "k=[&åṁþ;;;;]"
  expect translated("k=&", has_markup: true, pad: 'W') == "k=[&W]"
  expect translated("k=<", has_markup: true, pad: '語') == "k=[<語]"
}

test "without markup, a pad needs no escape after an angle bracket" {
  expect translated("k=<", pad: 'W') == "k=[<W]"
}

// Mistakes.

test reported {
  `k={}`                                 => "1:4 expected_name"
  `k={a b}`                              => "1:6 expected_name_end"
  `k=a}`                                 => "1:4 stray_brace"
  `k=é {name`                            => "1:5 unclosed_brace"
  `k=Hi {name and {other}`               => "1:12 expected_name_end, 1:6 unclosed_brace"
  `k=}} \{ {\} \\{`                      => "1:3 stray_brace, 1:9 unclosed_brace, 1:15 unclosed_brace"
  `k={n, xselectordinal, other {}}`      => "1:7 expected_kind"
  `k={n, }`                              => "1:7 expected_kind"
  `k={d, dates}`                         => "1:7 expected_kind"
  `k={d, date y}`                        => "1:12 expected_format_end"
  `k={d, date, é{y}}`                    => "1:14 bad_style"
  `k={d, date, \n}`                      => "1:13 bad_style"
  `k={d, date, \}`                       => "1:13 bad_style, 1:3 unclosed_brace"
  `k={g, select}`                        => "1:13 expected_choice_comma"
  `k={g, select, male {}}`               => "1:3 missing_choice_other"
  `k={g, select, a {} =1 {}}`            => "1:20 expected_select_name"
  `k={g, select, {}}`                    => "1:15 expected_select_name"
  `k={n, selectordinal, male {}}`        => "1:22 expected_category"
  `k={n, selectordinal, =1 {}}`          => "1:3 missing_choice_other"
  `k={n, plural}`                        => "1:13 expected_plural_comma"
  `k={n, plural, another {}}`            => "1:15 expected_category"
  `k={n, plural, =1.5 {}}`               => "1:15 expected_category"
  `k={n, plural, = {}}`                  => "1:15 expected_category"
  `k={n, plural, other}`                 => "1:20 expected_branch"
  `k={n, plural,}`                       => "1:3 missing_plural_other"
  `k={n,plural,one{{m,plural,other{}}}}` => "1:3 missing_plural_other"
  `k={n,plural,other{{m,plural,one{}}}}` => "1:19 missing_plural_other"
  `k={n, plural, other {a}`              => "1:3 unclosed_brace"
  `k={n, plural, other {a`               => "1:3 unclosed_brace, 1:21 unclosed_brace"
}

// The same, with markup.
test reported {
  `k=é<b`, true                         => "1:4 unclosed_tag"
  `k=<b é\n{d,date}`, true              => "1:3 unclosed_tag"
  `k=<b "}">`, true                     => "1:3 unclosed_tag"
  `k=<b>a<i '>`, true                   => "1:7 unclosed_tag"
  `k={n,plural,other{<b`, true          => "1:19 unclosed_tag, 1:3 unclosed_brace, 1:18 unclosed_brace"
  `k=<b {name`, true                    => "1:6 unclosed_brace"
  `k=<b {a>}>`, true                    => "1:8 expected_name_end"
  `k=<b \q>`, true                      => "1:6 bad_escape"
  concat(["k=<b ", [0xE9], ">"]), true  => "1:6 not_utf8"
  `k=<b '{n, plural, other {}}'>`, true => "1:11 choice_in_tag"
  `k=<b {a}>{n,plural,other{}}`, true   => ""
  nested(32, `<b>`), true               => ""
  nested(32, `<b{a}>`), true            => "1:517 too_deep"
}

test "a bad offset is reported where it starts" {
  offset = each("offset: ", "offset: 1 ", "offset:-1 ", "offset:1.5 ", "offset:1")
  expect reported("k=\{n,plural,{offset}other\{}}") == "1:13 bad_offset"
}

test "a problem is reported by its line, and its column in characters" {
  expect reported("= x") == "1:1 expected_key"
  expect reported("\u{FEFF}= x") == "1:1 expected_key"
  expect reported("\r\n\r\r\ntwo words = x\nkey") == "4:5 expected_equals, 5:4 expected_equals"
  expect reported(`k=€€\u12`) == "1:5 bad_escape"
  expect reported(concat(["k=caf", [0xE9], " au lait"])) == "1:6 not_utf8"
}

test "a brace is reported where it opened in a catalog that was saved as Latin-1" {
  // These are `k=£{n` and `ask = ¿Borrar «{name»?`.
  expect reported(concat(["k=", [0xA3], `{n`])) == "1:3 not_utf8, 1:4 unclosed_brace"
  expect reported(concat(["ask = ", [0xBF], "Borrar ", [0xAB], `{name`, [0xBB], "?"]))
    == "1:7 not_utf8, 1:16 unclosed_brace"
}

test "a brace's column is the one that an editor shows, whatever bytes come before it" {
  start = each("", "k=", `k=\`, "k=}")
  first = each(u8(0x80), 0xBF, 0xC1, 0xC2, 0xDF, 0xE0, 0xE1, 0xED, 0xEF, 0xF0, 0xF1, 0xF4, 0xF5)
  edges: List<u8> = ['a', 0x80, 0x8F, 0x90, 0x9F, 0xA0, 0xBB, 0xC2]
  for second in edges {
    for third in edges {
      before = concat([start, [first, second, third, 0x80, 0x80]])
      column = before.utf8_lossy().char_count() + 1
      expect run(concat([before, `{`])).reports.last()
        == Report { line: 1, column, problem: :unclosed_brace }
    }
  }
}

test "the rest of a malformed line is copied, and the next line is whole" {
  expect run("a=x\\q y\\\nb=x").catalog == "a=[ẋ\\q y\\\nb=[ẋ~]".bytes
}

test "an unclosed brace isn't closed by the next message" {
  input = "a=x \{name\nb=x\nc=}"
  expect run(input).catalog == "a=[ẋ \{name\nb=[ẋ~]\nc=[}".bytes
  expect reported(input) == "1:5 unclosed_brace, 3:3 stray_brace"
}

test "the stack holds 64 braces" {
  expect reported(nested(32, "a")) == ""
  expect reported(nested(32, `{a}`)) == "1:515 too_deep"
  expect Problem.too_deep.message.contains(" {max_depth} ")
}

test "braces beyond the stack still pair up, and the next message is whole" {
  input = nested(100, `{`) + "\nk=x"
  expect reported(input) == "1:515 too_deep, 1:3 unclosed_brace"
  expect run(input).catalog.ends_with("\nk=[ẋ~]")
}

// A sample of everything, which comparison.tests cuts and changes.

pub const sample: Text = "\u{FEFF} # \{é\r\n"
  + `a.b = H#é€😀\n\u00aF{ x }{n , plural , =10 {# a} one{{m,plural,other{b}}}other {} }`
  + `&a;&#10;{n,plural,other{&#x}}`
  + `<a é\n{x}b="'>é\u00aF{d,time,"é}"c='">é\t{x}'>d</>< `
  + `{x,number}{d, date , ¤y#}`
  + `{g,select,f-1{#{n,selectordinal,offset:10 other{{h,select,other{#}}}=2{}}}other{}}`
  + "\u{800}\u{D7FF}\u{40000}\u{10FFFF}\r}\\\{\nz=z"

// So changing each of its bytes tries every cell of the table.
test "the sample passes through every state" {
  var translator = Translator.new(Config { has_markup: true }), seen = Set<State>()
  for byte in sample.bytes {
    seen.add(translator.state)
    translator.feed([byte], _ => {}, _ => {})
  }

  expect State.all.filter(state => not seen.has(state)) == []
}
