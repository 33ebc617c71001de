// Proves what holds of any line, however malformed, by pairing its braces without the state table.
import /src/columns { Awaited }
import /src/config { Config }
import /src/model { Model, Report, fresh, translate }
import /src/syntax { State }
import ./grammar { byte_order_mark }
import ./lines { is_line_break }

// Each of these is about the start of a line, up to some point.

spec fn is_indent(start: [u8]) -> Bool {
  last = start.last() else return true
  start == byte_order_mark or (last is ' ' | '\t' and is_indent(start[..start.size - 1]))
}

spec fn is_comment(start: [u8]) -> Bool {
  last = start.last() else return false
  before = start[..start.size - 1]
  is_comment(before) or (last == '#' and is_indent(before))
}

spec fn escapes_next(start: [u8]) -> Bool {
  start.last() == '\\' and not escapes_next(start[..start.size - 1])
}

// Whether its last `size` bytes are a UTF-8 character, or the first bytes of one.
spec fn ends_in_character(start: [u8], size: Int) -> Bool {
  if not 0 < size <= start.size { return false }
  end = start[start.size - size..]
  size <= utf8_width(end[0]) and utf8_whole(end + [0x80, 0x80], 0)
}

spec fn last_byte_continues(start: [u8]) -> Bool {
  ends_in_character(start, 2) or ends_in_character(start, 3) or ends_in_character(start, 4)
}

// A character takes one column, even if it's cut short, and so does each byte that's part of none.
spec fn next_column(start: [u8]) -> Int {
  if start == [] or start == byte_order_mark { return 1 }
  next_column(start[..start.size - 1]) + Int(not last_byte_continues(start))
}

// The column of each brace that's open, from left to right.
spec fn open_braces(start: [u8]) -> [Int] {
  last = start.last() else return []
  before = start[..start.size - 1]
  open = open_braces(before)
  if is_comment(before) or escapes_next(before) { return open }
  if last == '{' { return open + [next_column(before)] }
  if last == '}' and open.size > 0 { open[..open.size - 1] } else { open }
}

spec fn outermost(open: [Int]) -> [Int] { open[..min(open.size, 64)] }

spec fn about_braces(reports: [Report]) -> [Report] {
  reports.filter(report => report.problem is :unclosed_brace)
}

// The braces that a line leaves open, and no others, are each reported once, where they opened.
pub proof fn unclosed_braces_are_reported(config: Config, line: [u8]) {
  require every byte in line { not is_line_break(byte) }
  claim about_braces(translate(config, line).reports)
    == outermost(open_braces(line))
      .map(column => Report { line: 1, column, problem: :unclosed_brace })

  reading_follows(config, line)
  end_reports(fresh(config).read_all(line))
}

// A byte is copied as it is if it's in a comment or a key, follows a backslash, or comes after a
// mistake. So is one that's inside an odd number of braces, as all names and selectors are.
pub proof fn only_text_is_changed(config: Config, start: [u8], byte: u8) {
  require every earlier in start + [byte] { not is_line_break(earlier) }

  spec so_far = fresh(config).read_all(start)
  claim if is_comment(start)
      or not start.has('=')
      or escapes_next(start)
      or so_far.reports.size > 0
      or open_braces(start).size % 2 == 1 {
    fresh(config).read_all(start + [byte]).catalog == so_far.catalog + [byte]
  }

  reading_follows(config, start)
  model.reads_last(fresh(config), start + [byte])
  read_copies(so_far, byte)
}

// The rest of this file is the proof.

spec fn is_escaping(state: State) -> Bool { state is :escape | :malformed_escape }

spec fn is_in_message(state: State) -> Bool {
  state is :before_message or state.place() is :text | :held | :tag | :character | :argument
}

spec fn awaited_by(start: [u8]) -> Awaited {
  last = start.last() else return columns.nothing
  awaited_by(start[..start.size - 1]).after(last)
}

// Only the last three bytes decide what's awaited.
proof fn awaits_what_continues(start: [u8], byte: u8) {
  claim awaited_by(start).accepts(byte) == last_byte_continues(start + [byte])
}

// How the model's state is tied to the start of the line.
spec fn follows(current: Model, start: [u8]) -> Bool {
  state = current.state
  current.is_sound()
    and current.line == 1
    and current.column == next_column(start)
    and current.awaited == awaited_by(start)
    and current.nesting.depth == open_braces(start).size
    and current.nesting.columns() == outermost(open_braces(start))
    and about_braces(current.reports) == []
    and (state is :line_start) == (start == [])
    and state is not :after_cr
    and (state is :bom_2) == (start == [0xEF])
    and (state is :bom_3) == (start == [0xEF, 0xBB])
    and (state is :line_start | :indent) == is_indent(start)
    and (state is :comment) == is_comment(start)
    and (state is :comment or is_escaping(state) == escapes_next(start))
    and (current.reports.size == 0 or state.place() is :malformed)
    and (start.has('=') or not is_in_message(state))
}

proof fn read_follows(current: Model, start: [u8], byte: u8) {
  require follows(current, start), not is_line_break(byte)
  claim follows(current.read(byte), start + [byte])

  model.read_keeps_it_sound(current, byte)
  awaits_what_continues(start, byte)
  read_moves_on(current, byte)
  read_changes_state(current, byte)
  read_pairs_braces(current, byte)
}

proof fn read_moves_on(current: Model, byte: u8) {
  require current.is_sound(), not is_line_break(byte)
  decreases current.state.most_leaves()

  spec next = current.read(byte)
  claim next.line == current.line and about_braces(next.reports) == about_braces(current.reports)
  claim if current.state is :bom_3 and byte == 0xBF {
    next.column == 1 and next.awaited == columns.nothing
  } else {
    next.column == current.column + Int(not current.awaited.accepts(byte))
      and next.awaited == current.awaited.after(byte)
  }

  claim next.state.place() is :malformed
    or (next.reports == current.reports and current.state.place() is not :malformed)

  model.act_keeps_it_sound(current, byte)
  if current.state.step(byte).action.leaves_byte() { read_moves_on(current.act(byte), byte) }

  // Taking each action by itself makes this proof quicker.
  cases current.state.step(byte).action
}

proof fn read_changes_state(current: Model, byte: u8) {
  require current.is_sound(), not is_line_break(byte), current.state is not :after_cr
  decreases current.state.most_leaves()

  spec (from, to) = (current.state, current.read(byte).state)
  claim to is not :line_start | :after_cr
  claim (to is :bom_2) == (from is :line_start and byte == 0xEF)
  claim (to is :bom_3) == (from is :bom_2 and byte == 0xBB)
  claim (to is :indent)
    == ((from is :line_start | :indent and byte is ' ' | '\t') or (from is :bom_3 and byte == 0xBF))
  claim (to is :comment) == (from is :comment or (from is :line_start | :indent and byte == '#'))
  claim to is :comment or is_escaping(to) == (byte == '\\' and not is_escaping(from))
  claim if is_in_message(to) { is_in_message(from) or byte == '=' }

  model.act_keeps_it_sound(current, byte)
  if from.step(byte).action.leaves_byte() { read_changes_state(current.act(byte), byte) }
}

proof fn read_pairs_braces(current: Model, byte: u8) {
  require current.is_sound(), not is_line_break(byte)
  decreases current.state.most_leaves()

  spec (from, to) = (current.nesting, current.read(byte).nesting)
  spec is_syntax = current.state is not :comment and not is_escaping(current.state)
  claim if is_syntax and byte == '{' {
    to.depth == from.depth + 1
      and to.columns()
        == if from.depth < 64 { from.columns() + [current.column] } else { from.columns() }
  } else if is_syntax and byte == '}' and from.depth > 0 {
    to.depth == from.depth - 1 and to.columns() == from.columns()[..min(to.depth, 64)]
  } else {
    to.depth == from.depth and to.columns() == from.columns()
  }

  model.act_keeps_it_sound(current, byte)
  if current.state.step(byte).action.leaves_byte() { read_pairs_braces(current.act(byte), byte) }
}

proof fn reading_follows(config: Config, start: [u8]) {
  require every byte in start { not is_line_break(byte) }
  claim follows(fresh(config).read_all(start), start)

  if start.last() is some(last) {
    before = start[..start.size - 1]
    reading_follows(config, before)
    model.reads_last(fresh(config), start)
    read_follows(fresh(config).read_all(before), before, last)
  }
}

proof fn end_reports(current: Model) {
  require current.is_sound(), current.state is not :after_cr
  decreases current.state.most_leaves()
  claim about_braces(current.read('\n').reports)
    == about_braces(current.reports) + model.unclosed(current.line, current.nesting.columns())

  model.act_keeps_it_sound(current, '\n')
  if current.state.step('\n').action.leaves_byte() { end_reports(current.act('\n')) }
}

proof fn read_copies(current: Model, byte: u8) {
  spec state = current.state

  decreases state.most_leaves()

  claim if state is not :before_message and state.place() is not :text | :held {
    current.read(byte).catalog == current.catalog + [byte]
  }

  if state.step(byte).action.leaves_byte() { read_copies(current.act(byte), byte) }
}
