// What the translator does, one byte at a time, with no buffer and no shortcuts. It's only for
// proofs. The translator is proved to follow it, and rules/ proves the spec's rules of it.
import ./accents
import ./choices { Choice }
import ./columns { Awaited }
import ./config { Config }
import ./growth
import ./held
import ./keywords { Word }
import ./nesting { max_depth }
import ./problems { Problem }
import ./syntax { State, Step }

// These are like the code's Report, Scope and Nesting, but their numbers have no limit.
pub spec data Report { line: Int, column: Int, problem: Problem }

pub spec data Scope {
  column: Int = 0,
  visible_length: Int = 0,
  has_other: Bool = false,
  has_count: Bool = false,
  choice: Choice? = none,
}

pub spec data Nesting { depth: Int = 0, innermost: Scope = Scope {}, outer: List<Scope> = [] }

pub spec fn Nesting.open(self, column: Int) -> Nesting {
  if @depth >= max_depth { return Nesting { ..self, depth: @depth + 1 } }
  innermost = Scope { column, has_count: @innermost.has_count }
  Nesting { depth: @depth + 1, innermost, outer: @outer + [@innermost] }
}

pub spec fn Nesting.close(self) -> Nesting {
  if @depth > max_depth or @outer.size == 0 { return Nesting { ..self, depth: @depth - 1 } }
  Nesting {
    depth: @depth - 1,
    innermost: @outer[@outer.size - 1],
    outer: @outer[..@outer.size - 1],
  }
}

pub spec fn Nesting.begin_choice(self, choice: Choice) -> Nesting {
  has_count = @innermost.has_count or choice.counts
  Nesting { ..self, innermost: Scope { ..@innermost, choice, has_count } }
}

// Every second brace opens a branch, and the scope just outside that is a choice's.
pub spec fn Nesting.has_branches_in_choices(self) -> Bool {
  every depth in 0..@outer.size { depth % 2 == 0 or @outer[depth].choice is not none }
}

// Where each brace that it stores opened, from left to right.
pub spec fn Nesting.columns(self) -> [Int] {
  (@outer + [@innermost])[1..].map(scope => scope.column)
}

pub spec data Outcome { catalog: List<u8> = [], reports: List<Report> = [] }

pub spec data Model {
  config: Config,
  catalog: List<u8> = [],
  reports: List<Report> = [],
  nesting: Nesting = Nesting {},
  state: State = :line_start,
  around_character: State = :text,
  around_placeholder: State = :text,
  line: Int = 1,
  column: Int = 1,
  awaited: Awaited = columns.nothing,
  token_column: Int = 1,
  tag_column: Int = 1,
  word: Word = keywords.empty,
  held: List<u8> = [],
  allows_offset: Bool = false,
}

// What's true between any two steps.
pub spec fn Model.is_sound(self) -> Bool {
  depth = @nesting.depth
  if depth < 0 or @nesting.outer.size != min(depth, max_depth) { return false }
  if @around_character is not :style and not @around_character.is_text_or_tag() { return false }
  if not @around_placeholder.is_text_or_tag() { return false }
  if @held.size >= held.capacity or (@held != [] and @state.place() is not :held) { return false }
  if @state.place() is :held and not @config.has_markup { return false }
  if @state.is_in_choice() and @nesting.innermost.choice is none { return false }
  if @state.place() is not :malformed and not @nesting.has_branches_in_choices() { return false }
  match @state.place() {
    // Between lines, nothing but the line's number is left from the line before.
    :between_lines => self
      == Model { config: @config, catalog: @catalog, reports: @reports, state: @state, line: @line }
    :before_message | :comment => @nesting == Nesting {}
    :text | :held | :tag => depth % 2 == 0 and depth <= max_depth
    :character => depth % 2 == Int(@around_character is :style) and depth <= max_depth
    :argument => depth % 2 == 1 and depth <= max_depth
    :malformed => true
  }
}

pub spec fn fresh(config: Config) -> Model { Model { config } }

// The result for a whole catalog.
pub spec fn translate(config: Config, input: [u8]) -> Outcome {
  fresh(config).read_all(input).finish()
}

pub spec fn Model.finish(self) -> Outcome {
  last = @read('\n')
  Outcome { catalog: last.catalog[..max(last.catalog.size - 1, 0)], reports: last.reports }
}

pub spec fn Model.read_all(self, input: [u8]) -> Model {
  claim result.config == @config

  if input.size == 0 { self } else { @read(input[0]).read_all(input[1..]) }
}

pub spec fn Model.read(self, byte: u8) -> Model {
  decreases @state.most_leaves()
  claim result.config == @config

  if @state.step(byte).action.leaves_byte() { @act(byte).read(byte) } else { @act(byte) }
}

// Takes one step of the state table.
pub spec fn Model.act(self, byte: u8) -> Model {
  claim result.config == @config
  claim if @state.step(byte).action.leaves_byte() {
    result.state.most_leaves() < @state.most_leaves()
  }

  step = @state.step(byte)
  next = Model { ..self, state: step.next }
  match step.action {
    :leave => next
    :keep => next.keep(byte)
    :keep_margin => Model { ..next.write([byte]), column: 1, awaited: columns.nothing }
    :accent => next.write(accents.lookalike(byte)).pass_ascii(1).lengthen(1)
    :begin_token => next.begin_token(byte)
    :begin_character => next.begin_character(byte, @state)
    :end_character => Model { ..@keep(byte), state: @around_character }
    :number_sign => next.keep(byte).lengthen(Int(not @nesting.innermost.has_count))
    :hold => next.hold(byte)
    :release => next.release()
    :end_entity => next.copy_held().keep(byte).lengthen(1)
    :begin_tag => Model { ..next.copy_held().keep(byte), tag_column: @column - 1 }
    :begin_word => Model { ..next.begin_token(byte), word: keywords.empty.followed_by(byte) }
    :extend_word => Model { ..next.keep(byte), word: @word.followed_by(byte) }
    :end_kind => next.end_kind()
    :end_selector => next.end_selector()
    :begin_offset => next.begin_offset().keep(byte)
    :begin_number => next.begin_number(byte)
    :open_brace => next.open_brace().keep(byte)
    :close_brace => if @nesting.depth > 0 { next.close().keep(byte) } else { next.keep(byte) }
    :open_placeholder => Model { ..next.open_brace().keep(byte), around_placeholder: @state }
    :close_placeholder => Model { ..@close().keep(byte), state: @around_placeholder }
    :close_branch => next.close_branch().keep(byte)
    :close_choice => next.close_choice().keep(byte)
    :begin_message => next.write("[")
    :end_message => if @nesting.depth == 0 {
      next.pad().write("]").end_line(byte)
    } else {
      next.end_line(byte)
    }
    :end_line => next.end_line(byte)
    :reject(problem) => next.reject(problem, @column)
    :reject_token(problem) => next.reject(problem, @token_column)
    :reject_tag => next.reject(:unclosed_tag, @tag_column)
    :reject_no_comma => next.reject(@choice().no_comma, @column)
    :reject_selector => next.reject(@choice().bad_selector, @column)
  }
}

pub spec fn Model.write(self, bytes: [u8]) -> Model { Model { ..self, catalog: @catalog + bytes } }

pub spec fn Model.keep(self, byte: u8) -> Model {
  column = if @awaited.accepts(byte) { @column } else { @column + 1 }
  Model { ..@write([byte]), column, awaited: @awaited.after(byte) }
}

pub spec fn Model.pass_ascii(self, count: Int) -> Model {
  if count == 0 {
    self
  } else {
    Model { ..self, column: @column + count, awaited: columns.nothing }
  }
}

pub spec fn Model.lengthen(self, count: Int) -> Model {
  innermost = Scope {
    ..@nesting.innermost,
    visible_length: @nesting.innermost.visible_length + count,
  }

  Model { ..self, nesting: Nesting { ..@nesting, innermost } }
}

pub spec fn Model.begin_token(self, byte: u8) -> Model {
  Model { ..@keep(byte), token_column: @column }
}

pub spec fn Model.begin_character(self, byte: u8, from: State) -> Model {
  Model { ..@begin_token(byte).lengthen(Int(from is :text)), around_character: from }
}

pub spec fn Model.hold(self, byte: u8) -> Model {
  next = Model { ..@pass_ascii(1), held: @held + [byte] }
  if not @config.has_markup or held.is_too_long(next.held) { next.release() } else { next }
}

pub spec fn Model.release(self) -> Model {
  is_count = @held.get(1) == '#' and @nesting.innermost.has_count
  next = @write(accents.accented(@held)).lengthen(@held.size - Int(is_count))
  Model { ..next, held: [], state: :text }
}

pub spec fn Model.copy_held(self) -> Model { Model { ..@write(@held), held: [] } }

pub spec fn Model.end_kind(self) -> Model {
  if @word.is_format() { return Model { ..self, state: :after_format } }
  choice = @word.choice() else return @reject(:expected_kind, @token_column)
  if @around_placeholder is not :text { return @reject(:choice_in_tag, @token_column) }
  Model { ..self, nesting: @nesting.begin_choice(choice), allows_offset: choice.counts }
}

// A spec function needs an answer for every model, but a sound one only asks inside a choice.
pub spec fn Model.choice(self) -> Choice { @nesting.innermost.choice else :select }

pub spec fn Model.end_selector(self) -> Model {
  has_other = @nesting.innermost.has_other or @word == keywords.other
  next = Model {
    ..self,
    nesting: Nesting { ..@nesting, innermost: Scope { ..@nesting.innermost, has_other } },
  }

  if @word.is_selector(@choice()) { return next }
  next.reject(@choice().bad_selector, @token_column)
}

pub spec fn Model.begin_offset(self) -> Model {
  if @word == keywords.offset and @allows_offset {
    Model { ..self, allows_offset: false }
  } else if @word != keywords.offset and @word.is_selector(@choice()) {
    @reject(:expected_branch, @column)
  } else {
    @reject(@choice().bad_selector, @token_column)
  }
}

pub spec fn Model.begin_number(self, byte: u8) -> Model {
  next = @begin_token(byte)
  if @choice().counts { next } else { next.reject(@choice().bad_selector, @column) }
}

pub spec fn Model.open_brace(self) -> Model {
  is_too_deep = @nesting.depth == max_depth and @state is not :malformed
  next = if is_too_deep { @reject(:too_deep, @column) } else { self }
  Model { ..next, nesting: @nesting.open(@column), allows_offset: false }
}

pub spec fn Model.close(self) -> Model { Model { ..self, nesting: @nesting.close() } }

pub spec fn Model.close_branch(self) -> Model {
  if @nesting.depth == 0 { @reject(:stray_brace, @column) } else { @pad().close() }
}

pub spec fn Model.close_choice(self) -> Model {
  scope = @nesting.innermost
  if scope.has_other { @close() } else { @reject(@choice().no_other, scope.column).close() }
}

pub spec fn Model.filler(self) -> [u8] {
  escapes_first = @config.has_markup and @config.pad.may_make_markup(@catalog.last())
  @config.pad.filler(growth.promised(@nesting.innermost.visible_length), escapes_first)
}

pub spec fn Model.pad(self) -> Model { @write(@filler()) }

pub spec fn unclosed(line: Int, opened_at: [Int]) -> [Report] {
  opened_at.map(column => Report { line, column, problem: :unclosed_brace })
}

pub spec fn Model.end_line(self, line_break: u8) -> Model {
  Model {
    config: @config,
    catalog: @catalog + [line_break],
    reports: @reports + unclosed(@line, @nesting.columns()),
    state: @state,
    line: @line + 1,
  }
}

pub spec fn Model.reject(self, problem: Problem, column: Int) -> Model {
  report = Report { line: @line, column, problem }
  Model { ..self, reports: @reports + [report], state: :malformed }
}

pub proof fn act_keeps_it_sound(model: Model, byte: u8) {
  require model.is_sound()
  claim model.act(byte).is_sound()

  // Taking each action by itself makes this proof quicker.
  cases model.state.step(byte).action
}

pub proof fn read_keeps_it_sound(model: Model, byte: u8) {
  require model.is_sound()
  decreases model.state.most_leaves()
  claim model.read(byte).is_sound()

  act_keeps_it_sound(model, byte)
  if model.state.step(byte).action.leaves_byte() { read_keeps_it_sound(model.act(byte), byte) }
}

pub proof fn reading_keeps_it_sound(model: Model, input: [u8]) {
  claim if model.is_sound() { model.read_all(input).is_sound() }

  if model.is_sound() and input.size > 0 {
    read_keeps_it_sound(model, input[0])
    reading_keeps_it_sound(model.read(input[0]), input[1..])
  }
}

pub proof fn reads_by_steps(model: Model, input: [u8]) {
  require input.size > 0

  spec taken = if model.state.step(input[0]).action.leaves_byte() { 0 } else { 1 }
  claim model.read_all(input) == model.act(input[0]).read_all(input[taken..])
}

// It makes no difference where the input is cut.
pub proof fn reads_in_two(model: Model, input: [u8], cut: Int) {
  require 0 <= cut <= input.size
  claim model.read_all(input[..cut]).read_all(input[cut..]) == model.read_all(input)

  if cut > 0 { reads_in_two(model.read(input[0]), input[1..], cut - 1) }
}

pub proof fn reads_joined(model: Model, first: [u8], second: [u8]) {
  claim model.read_all(first + second) == model.read_all(first).read_all(second)
}

pub proof fn reads_last(model: Model, input: [u8]) {
  require input.size > 0
  claim model.read_all(input) == model.read_all(input[..input.size - 1]).read(input[input.size - 1])
}

// The next two are why the translator may take a run of bytes at once.
pub proof fn reads_kept_run(model: Model, run: [u8]) {
  require every byte in run {
    byte < 0x80 and model.state.step(byte) == Step { action: :keep, next: model.state }
  }

  claim model.read_all(run) == model.write(run).pass_ascii(run.size)

  if run.size > 0 { reads_kept_run(model.keep(run[0]), run[1..]) }
}

pub proof fn reads_accented_run(model: Model, run: [u8]) {
  require model.state is :text and model.held == []
  require every byte in run { State.text.step(byte).only_accents(model.config.has_markup) }
  claim model.read_all(run)
    == model.write(accents.accented(run)).pass_ascii(run.size).lengthen(run.size)

  if run.size > 0 {
    // Taking the first byte by itself makes this proof quicker.
    prove model.read(run[0]) == model.write(accents.lookalike(run[0])).pass_ascii(1).lengthen(1)
    reads_accented_run(model.read(run[0]), run[1..])
  }
}
