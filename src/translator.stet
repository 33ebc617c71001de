// Runs the state table over a catalog that arrives in pieces, and writes the test catalog.
import ./growth
import ./keywords { Word }
import ./nesting { Nesting, Scope, max_depth }
import ./output { Output }
import ./problems { Problem, Report }
import ./syntax { State }

// The most that one action writes, apart from padding.
const max_action_bytes = 4

pub type Translator {
  output: Output,
  nesting: Nesting,
  state: State = :line_start,
  line: Int = 1,
  column: Int = 1,  // The column of the next character.
  token_column: Int = 1,
  word: Word = keywords.empty,
}

// Between lines, no brace, length or column is left from the line before.
spec fn Translator.has_no_leftovers(self) -> Bool {
  if @state is :line_start | :after_cr {
    @nesting.depth == 0 and @nesting.innermost == Scope {} and @column == 1
  } else {
    true
  }
}

pub fn Translator.new() -> Translator {
  Translator { output: Output.new(), nesting: Nesting.new() }
}

// Translates the next piece of the catalog, which may be cut anywhere. All of its output has been
// passed to `write` when this returns.
pub fn Translator.feed<E>(edit self, input: [u8], write: fn([u8]) fails E, report: fn(Report)) {
  proved require @has_no_leftovers()

  // Whatever a line held, the next starts afresh.
  claim if succeeds { @has_no_leftovers() }
  claim if succeeds and input.last() == '\n' { @state is :line_start }

  @scan(input, write, report)
  @output.flush(write)
}

// Ends the last line as a line break would, without adding one to the output.
pub fn Translator.finish<E>(take self, write: fn([u8]) fails E, report: fn(Report)) {
  @scan("\n", write, report)
  @output.drop_last()
  @output.flush(write)
}

// Once it's made, a translator never allocates, and it gets through any input. That can't be
// claimed of `feed` and `finish` themselves, since their callbacks may allocate or wait.
pub fn translate_and_discard(take translator: Translator, input: [u8]) {
  proved require translator.has_no_leftovers()
  claim never allocates
  claim terminates

  translator.feed(input, _ => {}, _ => {})
  translator.finish(_ => {}, _ => {})
}

fn Translator.scan<E>(edit self, input: [u8], write: fn([u8]) fails E, report: fn(Report)) {
  claim if succeeds and (old self).has_no_leftovers() { @has_no_leftovers() }
  claim if succeeds and input.last() == '\n' { @state is :line_start }

  var at = 0
  while at < input.size {
    decreases (input.size - at, @state.most_leaves())

    byte = input[at]
    step = @state.step(byte)
    @state = step.next
    @output.make_room(max_action_bytes, write)

    // An action ends with `continue` if it leaves the byte, or has already moved past it.
    match step.action {
      :leave => continue
      :keep => {
        @keep(byte)
        at += @keep_run(input[at + 1..])
      }
      :keep_margin => {
        @output.put(byte)
        @column = 1
      }
      :accent => {
        at += @accent_run(input[at..])
        continue
      }
      :begin_token => @begin_token(byte)
      :begin_character => {
        @begin_token(byte)
        @nesting.innermost.visible_length += 1
      }
      :number_sign => {
        @keep(byte)
        if @nesting.depth == 0 { @nesting.innermost.visible_length += 1 }
      }
      :begin_word => {
        @begin_token(byte)
        @word = keywords.empty.followed_by(byte)
      }
      :extend_word => {
        @keep(byte)
        @word = @word.followed_by(byte)
      }
      :end_kind => {
        if @word != keywords.plural { @reject(:expected_plural, @token_column, report) }
        continue
      }
      :end_category => {
        if @word == keywords.other { @nesting.innermost.has_other = true }
        if not @word.is_category() { @reject(:expected_selector, @token_column, report) }
        continue
      }
      :open_brace => {
        if @nesting.depth == max_depth and @state is not :malformed {
          @reject(:too_deep, @column, report)
        }

        @nesting.open(@column)
        @keep(byte)
      }
      :close_brace => {
        if @nesting.depth > 0 { @nesting.close() }
        @keep(byte)
      }
      :close_branch => {
        @close_branch(write, report)
        @keep(byte)
      }
      :close_plural => {
        @close_plural(report)
        @keep(byte)
      }
      :begin_message => {
        @output.put('[')
        continue
      }
      :end_message => {
        if @nesting.depth == 0 {
          @pad(write)
          @output.put(']')
        }

        @end_line(byte, report)
      }
      :end_line => @end_line(byte, report)
      :reject(problem) => {
        @reject(problem, @column, report)
        continue
      }
      :reject_token(problem) => {
        @reject(problem, @token_column, report)
        continue
      }
    }

    at += 1
  }
}

fn Translator.keep(edit self, byte: u8) {
  @output.put(byte)
  @column += Int(byte is not 0x80..=0xBF)
}

// Most bytes are in runs that repeat one step. These two loops take a run at once, so that a byte's
// lookup needn't wait for the state that the byte before it gave.
fn Translator.keep_run(edit self, input: [u8]) -> Size {
  state = @state
  taken = @output.put_while(input, byte => state.only_keeps(byte))
  @column += taken
  taken
}

fn Translator.accent_run(edit self, input: [u8]) -> Size {
  taken = @output.accent_while(input, byte => State.text.step(byte).action is :accent)
  @column += taken
  @nesting.innermost.visible_length += taken
  taken
}

fn Translator.begin_token(edit self, byte: u8) {
  @token_column = @column
  @keep(byte)
}

fn Translator.close_branch<E>(edit self, write: fn([u8]) fails E, report: fn(Report)) {
  if @nesting.depth == 0 { return @reject(:stray_brace, @column, report) }
  @pad(write)
  @nesting.close()
}

fn Translator.close_plural(edit self, report: fn(Report)) {
  plural = @nesting.innermost
  if not plural.has_other { @reject(:missing_other, plural.column, report) }
  @nesting.close()
}

fn Translator.pad<E>(edit self, write: fn([u8]) fails E) {
  @output.pad(growth.padding(@nesting.innermost.visible_length), write)
  @output.make_room(max_action_bytes, write)
}

fn Translator.end_line(edit self, line_break: u8, report: fn(Report)) {
  @nesting.clear(column => report(Report { line: @line, column, problem: :unclosed_brace }))
  @output.put(line_break)
  @line += 1
  @column = 1
}

// The rest of the line is then copied as it is.
fn Translator.reject(edit self, problem: Problem, column: Int, report: fn(Report)) {
  report(Report { line: @line, column, problem })
  @state = :malformed
}
