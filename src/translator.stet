// Runs the state table over a catalog that arrives in pieces, and writes the test catalog.
import ./choices { Choice }
import ./columns { Awaited }
import ./config { Config }
import ./counts
import ./growth
import ./held { Held }
import ./keywords { Word }
import ./model { Model }
import ./nesting { Nesting, Scope, max_depth }
import ./output { Output }
import ./problems { Problem, Report }
import ./syntax { State, Step }

// The most that one action writes, apart from padding and what was held.
const max_action_bytes = 4

// What's known about the line that's being read, apart from its braces. Each line gets a new one.
type Line {
  column: Size = 1,  // The column of the next character.
  awaited: Awaited = columns.nothing,
  token_column: Int = 1,
  tag_column: Int = 1,
  around_character: State = :text,    // Where the last escape or UTF-8 character began.
  around_placeholder: State = :text,  // Where the last placeholder opened.
  word: Word = keywords.empty,
  held: Held = Held.new(),
  allows_offset: Bool = false,  // Whether "offset:" may come next.
}

pub type Translator {
  config: Config,
  output: Output,
  nesting: Nesting,
  state: State = :line_start,
  line_number: Size = 1,
  line: Line = Line {},
  reported: ProofOnly<List<model.Report>> = proof_only([]),  // All that was passed to `report`.
}

pub spec fn Translator.model(self) -> Model {
  Model {
    config: @config,
    catalog: @output.contents(),
    reports: @reported,
    nesting: @nesting.model(),
    state: @state,
    around_character: @line.around_character,
    around_placeholder: @line.around_placeholder,
    line: @line_number,
    column: @line.column,
    awaited: @line.awaited,
    token_column: @line.token_column,
    tag_column: @line.tag_column,
    word: @line.word,
    held: @line.held.bytes(),
    allows_offset: @line.allows_offset,
  }
}

pub fn Translator.new(config: Config) -> Translator {
  claim result.model() == model.fresh(config)

  Translator { config, output: Output.new(), nesting: Nesting.new() }
}

// Translates the next piece of the catalog, which may be cut anywhere. All of its output has been
// passed to `write` when this returns.
pub fn Translator.feed<E>(edit self, input: [u8], write: fn([u8]) fails E, report: fn(Report)) {
  proved require @model().is_sound()

  claim never panics except [counts.add]
  claim if succeeds { @model() == (old self).model().read_all(input) }
  claim if succeeds { @output.flushed == @model().catalog }
  claim if succeeds { @model().is_sound() }

  @scan(input, write, report)
  @output.flush(write)
}

// Ends the last line as a line break would, without adding one to the output. For proofs, it
// returns all that has been written and reported.
pub fn Translator.finish<E>(
  take self,
  write: fn([u8]) fails E,
  report: fn(Report),
) -> ProofOnly<model.Outcome> {
  proved require @model().is_sound()
  claim never panics except [counts.add]
  claim if succeeds { result == (old self).model().finish() }

  @scan("\n", write, report)
  @output.drop_last()
  @output.flush(write)
  proof_only(model.Outcome { catalog: @output.flushed, reports: @reported })
}

// Once it's made, a translator never allocates, and it gets through any input. That can't be
// claimed of `feed` and `finish` themselves, since their callbacks may allocate or wait.
pub fn translate_and_discard(take translator: Translator, input: [u8]) {
  proved require translator.model().is_sound()
  claim never allocates
  claim terminates

  translator.feed(input, _ => {}, _ => {})
  _ = translator.finish(_ => {}, _ => {})
}

fn Translator.scan<E>(edit self, input: [u8], write: fn([u8]) fails E, report: fn(Report)) {
  proved require @model().is_sound()
  claim never panics except [counts.add]
  claim if succeeds { @model() == (old self).model().read_all(input) }
  claim if succeeds { @model().is_sound() }

  // A last LF is still in the buffer, so `finish` can take it back.
  claim if succeeds and input.last() == '\n' { @output.room() < output.capacity }

  has_markup = @config.has_markup
  var at = 0
  while at < input.size {
    invariant @model().read_all(input[at..]) == (old self).model().read_all(input)
    invariant @model().is_sound()
    invariant if at == input.size and input.last() == '\n' { @output.room() < output.capacity }

    decreases (input.size - at, @state.most_leaves())

    proof model.reads_by_steps(@model(), input[at..])
    proof model.act_keeps_it_sound(@model(), input[at])

    byte = input[at]
    step = @state.step(byte)
    @output.make_room(max_action_bytes, write)

    // :keep is the commonest step, and it's measurably quicker here than in `act`.
    if step.action is :keep {
      @state = step.next
      @keep(byte)
      at += 1 + @keep_run(input[at + 1..])
    } else if step.only_accents(has_markup) {
      at += @accent_run(input[at..])
    } else {
      at += @act(step, byte, write, report)
    }
  }
}

// Takes one step of the state table, and returns how many bytes that took.
inline fn Translator.act<E>(
  edit self,
  step: Step,
  byte: u8,
  write: fn([u8]) fails E,
  report: fn(Report),
) -> Size {
  proved require @model().is_sound() and @output.room() >= max_action_bytes
  proved require step == @state.step(byte)
  proved require step.action is not :keep and not step.only_accents(@config.has_markup)
  claim never panics except [counts.add]
  claim if succeeds { @model() == (old self).model().act(byte) }
  claim if succeeds { result == Int(not step.action.leaves_byte()) }
  claim if succeeds and result > 0 and byte == '\n' { @output.room() < output.capacity }

  from = @state
  @state = step.next
  match step.action {
    :leave => return 0
    :keep | :accent => never  // `scan` takes these, in runs.
    :keep_margin => {
      @output.put(byte)
      @line.column = 1
      @line.awaited = columns.nothing
    }
    :begin_token => @begin_token(byte)
    :begin_character => {
      @begin_token(byte)
      @line.around_character = from
      if from is :text { @lengthen(1) }
    }
    :end_character => {
      @keep(byte)
      @state = @line.around_character
    }
    :number_sign => {
      @keep(byte)
      if not @nesting.innermost.has_count { @lengthen(1) }
    }
    :hold => @hold(byte, write)
    :release => {
      @release(write)
      return 0
    }
    :end_entity => {
      @copy_held(write)
      @keep(byte)
      @lengthen(1)
    }
    :begin_tag => {
      @line.tag_column = @line.column - 1
      @copy_held(write)
      @keep(byte)
    }
    :begin_word => {
      @begin_token(byte)
      @line.word = keywords.empty.followed_by(byte)
    }
    :extend_word => {
      @keep(byte)
      @line.word = @line.word.followed_by(byte)
    }
    :end_kind => {
      @end_kind(report)
      return 0
    }
    :end_selector => {
      @end_selector(report)
      return 0
    }
    :begin_offset => {
      @begin_offset(report)
      @keep(byte)
    }
    :begin_number => {
      @begin_token(byte)
      if not @choice().counts { @reject(@choice().bad_selector, @line.token_column, report) }
    }
    :open_brace => {
      @open_brace(report)
      @keep(byte)
    }
    :close_brace => {
      if @nesting.depth > 0 { @nesting.close() }
      @keep(byte)
    }
    :open_placeholder => {
      @line.around_placeholder = from
      @open_brace(report)
      @keep(byte)
    }
    :close_placeholder => {
      @nesting.close()
      @keep(byte)
      @state = @line.around_placeholder
    }
    :close_branch => {
      @close_branch(write, report)
      @keep(byte)
    }
    :close_choice => {
      @close_choice(report)
      @keep(byte)
    }
    :begin_message => {
      @output.put('[')
      return 0
    }
    :end_message => {
      if @nesting.depth == 0 {
        @pad(write)
        @output.put(']')
      }

      @end_line(byte, report)
    }
    :end_line => @end_line(byte, report)
    :reject(problem) => {
      @reject(problem, @line.column, report)
      return 0
    }
    :reject_token(problem) => {
      @reject(problem, @line.token_column, report)
      return 0
    }
    :reject_tag => {
      @reject(:unclosed_tag, @line.tag_column, report)
      return 0
    }
    :reject_no_comma => {
      @reject(@choice().no_comma, @line.column, report)
      return 0
    }
    :reject_selector => {
      @reject(@choice().bad_selector, @line.column, report)
      return 0
    }
  }

  1
}

fn Translator.keep(edit self, byte: u8) {
  proved require @output.room() > 0
  claim @model() == (old self).model().keep(byte)

  @output.put(byte)
  counts.add(edit @line.column, Int(not @line.awaited.accepts(byte)))
  @line.awaited = @line.awaited.after(byte)
}

// Most bytes are in runs that repeat one step. These two loops take a run at once, so that a byte's
// lookup needn't wait for the state that the byte before it gave.
fn Translator.keep_run(edit self, input: [u8]) -> Size {
  claim result <= input.size
  claim @model().read_all(input[result..]) == (old self).model().read_all(input)
  claim if (old self).model().is_sound() { @model().is_sound() }

  state = @state
  taken = @output.put_while(input, byte => state.only_keeps(byte))
  proof model.reads_kept_run((old self).model(), input[..taken])
  proof model.reads_in_two((old self).model(), input, taken)
  @pass_ascii(taken)
  taken
}

fn Translator.accent_run(edit self, input: [u8]) -> Size {
  proved require @state is :text and @line.held.bytes() == [] and @output.room() >= max_action_bytes
  proved require input.size > 0 and @state.step(input[0]).only_accents(@config.has_markup)
  claim 0 < result <= input.size
  claim @model().read_all(input[result..]) == (old self).model().read_all(input)
  claim if (old self).model().is_sound() { @model().is_sound() }

  has_markup = @config.has_markup
  taken = @output.accent_while(input, byte => State.text.step(byte).only_accents(has_markup))
  proof model.reads_accented_run((old self).model(), input[..taken])
  proof model.reads_in_two((old self).model(), input, taken)
  @pass_ascii(taken)
  @lengthen(taken)
  taken
}

fn Translator.pass_ascii(edit self, count: Size) {
  counts.add(edit @line.column, count)
  if count > 0 { @line.awaited = columns.nothing }
}

fn Translator.lengthen(edit self, count: Size) {
  counts.add(edit @nesting.innermost.visible_length, count)
}

fn Translator.begin_token(edit self, byte: u8) {
  proved require @output.room() > 0
  claim @model() == (old self).model().begin_token(byte)

  @line.token_column = @line.column
  @keep(byte)
}

fn Translator.hold<E>(edit self, byte: u8, write: fn([u8]) fails E) {
  proved require @config.has_markup and @line.held.bytes().size < held.capacity
  claim if succeeds { @model() == (old self).model().hold(byte) }

  @line.held.push(byte)
  @pass_ascii(1)
  if @line.held.is_too_long() { @release(write) }
}

fn Translator.release<E>(edit self, write: fn([u8]) fails E) {
  claim if succeeds { @model() == (old self).model().release() }

  @output.make_room(4 * held.capacity, write)
  taken = @output.accent_while(@line.held.bytes(), _ => true)
  is_count = @line.held.has_number_sign() and @nesting.innermost.has_count
  @lengthen(taken - Int(is_count))
  @line.held.clear()
  @state = :text
}

fn Translator.copy_held<E>(edit self, write: fn([u8]) fails E) {
  claim if succeeds { @model() == (old self).model().copy_held() }
  claim if succeeds { @output.room() > 0 }

  @output.make_room(held.capacity + 1, write)
  _ = @output.put_while(@line.held.bytes(), _ => true)
  @line.held.clear()
}

fn Translator.end_kind(edit self, report: fn(Report)) {
  claim @model() == (old self).model().end_kind()

  if @line.word.is_format() {
    @state = :after_format
    return
  }

  choice = @line.word.choice() else return @reject(:expected_kind, @line.token_column, report)
  if @line.around_placeholder is not :text {
    return @reject(:choice_in_tag, @line.token_column, report)
  }

  @nesting.innermost.choice = choice
  if choice.counts { @nesting.innermost.has_count = true }
  @line.allows_offset = choice.counts
}

// The kind of choice whose own syntax is being read.
fn Translator.choice(self) -> Choice {
  claim result == @model().choice()

  @nesting.innermost.choice else panic("a choice's kind comes before its selectors")
}

fn Translator.end_selector(edit self, report: fn(Report)) {
  claim @model() == (old self).model().end_selector()

  if @line.word == keywords.other { @nesting.innermost.has_other = true }
  if not @line.word.is_selector(@choice()) {
    @reject(@choice().bad_selector, @line.token_column, report)
  }
}

// The state table can't tell "offset" from a selector, so a colon after either comes here.
fn Translator.begin_offset(edit self, report: fn(Report)) {
  claim @model() == (old self).model().begin_offset()

  if @line.word == keywords.offset and @line.allows_offset {
    @line.allows_offset = false
  } else if @line.word != keywords.offset and @line.word.is_selector(@choice()) {
    // In "other:", the selector is good. The mistake is the colon, which stands where a "{" should.
    @reject(:expected_branch, @line.column, report)
  } else {
    // A misplaced "offset:" is blamed as a whole, even in a select, where "offset" is a good name.
    @reject(@choice().bad_selector, @line.token_column, report)
  }
}

fn Translator.open_brace(edit self, report: fn(Report)) {
  claim @model() == (old self).model().open_brace()

  if @nesting.depth == max_depth and @state is not :malformed {
    @reject(:too_deep, @line.column, report)
  }

  @nesting.open(@line.column)
  @line.allows_offset = false
}

fn Translator.close_branch<E>(edit self, write: fn([u8]) fails E, report: fn(Report)) {
  claim if succeeds { @model() == (old self).model().close_branch() }
  claim if succeeds and (old self).output.room() > 0 { @output.room() > 0 }

  if @nesting.depth == 0 { return @reject(:stray_brace, @line.column, report) }
  @pad(write)
  @nesting.close()
}

fn Translator.close_choice(edit self, report: fn(Report)) {
  proved require @nesting.depth > 0
  claim @model() == (old self).model().close_choice()

  scope = @nesting.innermost
  if not scope.has_other { @reject(@choice().no_other, scope.column, report) }
  @nesting.close()
}

inline fn Translator.pad<E>(edit self, write: fn([u8]) fails E) {
  claim if succeeds { @model() == (old self).model().pad() }
  claim if succeeds { @output.room() >= max_action_bytes }

  count = growth.amount(@nesting.innermost.visible_length)
  escapes_first = @config.has_markup and @config.pad.may_make_markup(@output.last())
  @config.pad.fill(edit @output, count, escapes_first, write)
  @output.make_room(max_action_bytes, write)
}

fn Translator.end_line(edit self, line_break: u8, report: fn(Report)) {
  proved require @output.room() > 0
  claim @model() == (old self).model().end_line(line_break)
  claim @output.room() < output.capacity

  for index in 0..@nesting.stored_depth() {
    invariant @reported
      == old @reported + model.unclosed(@line_number, @nesting.model().columns()[..index])

    @send(:unclosed_brace, @nesting.opened_at(index), report)
  }

  @nesting.clear()
  @output.put(line_break)
  counts.add(edit @line_number, 1)
  @line = Line {}
}

// The rest of the line is then copied as it is.
fn Translator.reject(edit self, problem: Problem, column: Int, report: fn(Report)) {
  claim @model() == (old self).model().reject(problem, column)

  @send(problem, column, report)
  @state = :malformed
}

fn Translator.send(edit self, problem: Problem, column: Int, report: fn(Report)) {
  report(Report { line: @line_number, column, problem })
  @reported = proof_only(@reported + [model.Report { line: @line_number, column, problem }])
}

// Shows that `reported` grows by just what `report` is given.
pub fn report_is_recorded(
  edit translator: Translator,
  problem: Problem,
  column: Int,
) -> List<Report> {
  claim translator.reported
    == old translator.reported + result.map(report => model.Report {
      line: report.line,
      column: report.column,
      problem: report.problem,
    })

  var reports = List<Report>()
  translator.send(problem, column, report => reports.push(report))
  reports
}
