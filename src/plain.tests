// A slow and obvious translator to compare the real one with. It reads whole lines by recursive
// descent, and shares nothing with the real one but the types of its reports.
import ./problems { Problem, Report }

pub data Outcome { catalog: List<u8> = [], reports: List<Report> = [] }

pub fn translate(input: [u8], has_markup: Bool = false, pad: Char = '~') -> Outcome {
  var outcome = Outcome {}, at = 0, number = 1
  while at < input.size {
    end = at + (input[at..].find_where(byte => byte is '\r' | '\n') else input.size - at)
    next = if input[end..].starts_with("\r\n") { end + 2 } else { min(end + 1, input.size) }
    if input[at..end].starts_with("\u{FEFF}") {
      outcome.catalog.extend("\u{FEFF}")
      at += 3
    }

    translate_line(input[at..end], has_markup, pad, number, edit outcome)
    outcome.catalog.extend(input[end..next])
    at = next
    number += 1
  }

  outcome
}

fn translate_line(line: [u8], has_markup: Bool, pad: Char, number: Int, edit outcome: Outcome) {
  var parser = Parser { line: copy line, has_markup, pad }
  parser.blanks()
  if parser.peek() is none | some('#') { return outcome.catalog.extend(line) }

  var found = List<(Problem, Int)>()
  parser.entry() catch stop {
    if stop is :problem(problem, at) { found.push((problem, at)) }
  }

  for at in unclosed_braces(line).first_items(64) { found.push((:unclosed_brace, at)) }
  for (problem, at) in found {
    column = 1 + line[..at].utf8_lossy().char_count()
    outcome.reports.push(Report { line: number, column, problem })
  }

  outcome.catalog.extend(parser.output)
  outcome.catalog.extend(line[parser.at..])
}

fn unclosed_braces(line: [u8]) -> List<Int> {
  var open = List<Int>(), at = 0
  while at < line.size {
    if line[at] == '{' { open.push(at) }
    if line[at] == '}' { _ = open.pop() }
    at += if line[at] == '\\' { 2 } else { 1 }
  }

  open
}

fn entity_size(text: [u8]) -> Int? {
  (inside, some(_)) = (try text.strip_prefix("&")).cut(';') else return none
  name = inside.strip_prefix("#") else inside
  is_name = 1 <= name.size <= 31 and name.all(byte => byte.is_letter() or byte.is_digit())
  if is_name { inside.size + 2 } else { none }
}

fn padding(pad: Char, length: Int) -> Text {
  bands = [(10, length), (15, 11), (20, 14), (30, 17), (50, 20), (70, 21)]
  count = bands.first_where(band => length <= band.0)?.1 else (length * 30 + 99) / 100
  words = max(count - 1, 0) / 8
  ("~~~~~~~ ".repeat(words) + "~".repeat(count - 8 * words)).replace("~", escaped(pad))
}

fn escaped(pad: Char) -> Text {
  match pad {
    '{' | '}' | '#' | '\\' => "\\{pad}"
    '\n' => `\n`
    '\r' => `\u000D`
    else => "{pad}"
  }
}

const letters = "aAbBcCdDeEfFgGhHiIjJkKlLmMnNoOpPqQrRsStTuUvVwWxXyYzZ"
const lookalikes = "åÅƀƁçÇďÐéÉƒƑĝĜĥĤîÎĵĴķĶļĻṁṀñÑöÖþÞǫǪŕŔšŠţŢûÛṽṼŵŴẋẊýÝžŽ".char_list()

type Stop = problem(Problem, Int) | ended_in_braces

type Parser { line: List<u8>, has_markup: Bool, pad: Char, at: Int = 0, output: List<u8> = [] }

fn Parser.peek(self) -> u8? { @line.get(@at) }
fn Parser.is_at(self, text: Str) -> Bool { @line[@at..].starts_with(text) }

fn Parser.pass(edit self, count: Int) {
  @output.extend(@line[@at..@at + count])
  @at += count
}

fn Parser.accept(edit self, byte: u8) -> Bool {
  if @peek() != byte { return false }
  @pass(1)
  true
}

fn Parser.blanks(edit self) {
  while @peek() is some(' ' | '\t') { @pass(1) }
}

fn Parser.word(edit self) -> Text {
  start = @at
  while @peek() is some(byte) and (byte.is_letter() or byte.is_digit() or byte is '_' | '.' | '-') {
    @pass(1)
  }

  @line[start..@at].utf8_lossy()
}

// Inside braces, a line that ends too soon is only reported for the braces.
fn Parser.demand(self, is_met: Bool, problem: Problem, at: Int) {
  if is_met { return }
  fail if @peek() is none { Stop.ended_in_braces } else { Stop.problem(problem, at) }
}

fn Parser.entry(edit self) {
  if @word().is_empty() { fail Stop.problem(:expected_key, @at) }
  @blanks()
  if not @accept('=') { fail Stop.problem(:expected_equals, @at) }
  @blanks()
  @output.push('[')
  @branch(0, false)
  @output.push(']')
}

fn Parser.branch(edit self, depth: Int, has_count: Bool) fails Stop {
  var length = 0
  while @peek() is some(byte) and byte != '}' {
    if byte == '{' {
      @argument(depth, has_count, is_in_tag: false)
    } else if byte == '#' and has_count {
      @pass(1)
    } else if @has_markup and @line[@at..] is ['<', 'a'..='z' | 'A'..='Z' | '/', ..] {
      @tag(depth)
    } else if @has_markup and entity_size(@line[@at..]) is some(size) {
      @pass(size)
      length += 1
    } else if letters.bytes.find(byte) is some(index) {
      @output.extend("{lookalikes[index]}")
      @at += 1
      length += 1
    } else {
      @character()
      length += 1
    }
  }

  if depth == 0 and @peek() is not none { fail Stop.problem(:stray_brace, @at) }
  if depth > 0 and @peek() is none { fail Stop.ended_in_braces }
  added = padding(@pad, length)
  seam = concat([@output.last_items(1), added])
  if @has_markup and seam is ['<', 'a'..='z' | 'A'..='Z' | '/', ..] | ['0'..='9', ';', ..] {
    @output.extend("\\u{Int(@pad).hex(4).upper_ascii()}{added[1..]}")
  } else {
    @output.extend(added)
  }
}

fn Parser.tag(edit self, depth: Int) fails Stop {
  opened_at = @at
  var quote: u8? = none
  while quote is not none or not @accept('>') {
    match @peek() {
      none | some('}') => fail Stop.problem(:unclosed_tag, opened_at)
      some('{') => @argument(depth, has_count: false, is_in_tag: true)
      some(byte) => {
        if quote == byte {
          quote = none
        } else if quote is none and byte is '"' | '\'' {
          quote = byte
        }

        @character()
      }
    }
  }
}

fn Parser.character(edit self) {
  next = copy @line[@at..].first_items(6)
  if next is ['\\', '{' | '}' | '#' | '\\' | 'n' | 't', ..] {
    @pass(2)
  } else if next is ['\\', 'u', _, _, _, _] and next[2..].parse_digits(16) is not none {
    @pass(6)
  } else if next[0] == '\\' {
    fail Stop.problem(:bad_escape, @at)
  } else {
    (_, size) = next.decode_char(0) else fail Stop.problem(:not_utf8, @at)
    @pass(size)
  }
}

fn Parser.argument(edit self, depth: Int, has_count: Bool, is_in_tag: Bool) fails Stop {
  if depth == 64 { fail Stop.problem(:too_deep, @at) }
  opened_at = @at
  @pass(1)
  @blanks()
  name = @word()
  @demand(name != "", :expected_name, @at)
  @blanks()
  if @accept('}') { return }
  @punctuation(',', :expected_name_end)
  @blanks()
  kind = @word()
  if kind is "number" | "date" | "time" { return @format() }
  @demand(kind is "plural" | "selectordinal" | "select", :expected_kind, @at - kind.size)
  @demand(not is_in_tag, :choice_in_tag, @at - kind.size)
  @punctuation(',', if kind == "plural" { :expected_plural_comma } else { :expected_choice_comma })
  @blanks()
  if kind != "select" and @is_at("offset:") { @offset() }

  var selectors = List<Text>()
  while not @accept('}') {
    selectors.push(if kind == "select" { @select_name() } else { @selector() })
    @punctuation('{', :expected_branch)
    @branch(depth + 2, has_count or kind != "select")
    @pass(1)
    @blanks()
  }

  if selectors.has("other") { return }
  fail Stop.problem(
    if kind == "plural" { :missing_plural_other } else { :missing_choice_other },
    opened_at,
  )
}

fn Parser.format(edit self) {
  @blanks()
  if @accept('}') { return }
  @punctuation(',', :expected_format_end)
  while not @accept('}') {
    @demand(@peek() is not none | some('{' | '\\'), :bad_style, @at)
    @character()
  }
}

fn Parser.offset(edit self) {
  start = @at
  @pass("offset:".size)
  digits_at = @at
  while @peek() is some('0'..='9') { @pass(1) }
  @demand(@at > digits_at and @peek() is some(' ' | '\t'), :bad_offset, start)
  @blanks()
}

fn Parser.select_name(edit self) -> Text {
  @demand(not @is_at("offset:"), :expected_select_name, @at)
  name = @word()
  @demand(name != "", :expected_select_name, @at)
  name
}

fn Parser.selector(edit self) -> Text {
  selector = if @accept('=') { "=" + @word() } else { @word() }
  is_valid = if selector.strip_prefix("=") is some(digits) {
    digits != "" and digits.bytes.all(byte => byte.is_digit())
  } else {
    selector is "zero" | "one" | "two" | "few" | "many" | "other"
  }

  @demand(is_valid, :expected_category, @at - selector.size)
  selector
}

fn Parser.punctuation(edit self, byte: u8, problem: Problem) {
  @blanks()
  @demand(@peek() == byte, problem, @at)
  @pass(1)
}
