// Proves that each line is translated by itself, so that no message can damage another.
import /src/config { Config }
import /src/model { Model, Outcome, Report, fresh, translate }

pub spec fn is_line_break(byte: u8) -> Bool { byte is '\r' | '\n' }

// A CR LF is one line break.
spec fn line_breaks(input: [u8]) -> Int {
  last = input.last() else return 0
  before = input[..input.size - 1]
  line_breaks(before) + Int(last == '\r' or (last == '\n' and before.last() != '\r'))
}

spec fn moved_down(reports: [Report], lines: Int) -> [Report] {
  reports.map(report => Report { ..report, line: report.line + lines })
}

// Whatever some lines hold, what follows them gets the output and the reports that it would get
// alone, with only its line numbers changed.
pub proof fn lines_are_independent(config: Config, lines: [u8], rest: [u8]) {
  require lines.last() == '\n' or (lines.last() == '\r' and rest.first() != '\n')
  claim translate(config, lines + rest).catalog
    == translate(config, lines).catalog + translate(config, rest).catalog
  claim translate(config, lines + rest).reports
    == translate(config, lines).reports
      + moved_down(translate(config, rest).reports, line_breaks(lines))

  earlier = Earlier { outcome: translate(config, lines), lines: line_breaks(lines) }
  whole_lines_end_afresh(config, lines)
  model.reads_joined(fresh(config), lines, rest)
  prove fresh(config).read_all(lines).read_all(rest).finish()
      == earlier.then(fresh(config)).read_all(rest).finish() by {
    if rest.size > 0 {
      prove fresh(config).read_all(lines).read(rest[0]) == earlier.then(fresh(config)).read(rest[0])
    }
  }

  reading_ignores(earlier, fresh(config), rest)
  read_ignores(earlier, fresh(config).read_all(rest), '\n')
  model.reading_keeps_it_sound(fresh(config), rest)
  line_break_is_last(fresh(config).read_all(rest), '\n')
}

// A line's break comes through as it is, and changes nothing else.
pub proof fn line_breaks_are_kept(config: Config, line: [u8], ending: [u8]) {
  require every byte in line { not is_line_break(byte) }
  require ending == "\n".bytes or ending == "\r".bytes or ending == "\r\n".bytes
  claim translate(config, line + ending).catalog == translate(config, line).catalog + ending
  claim translate(config, line + ending).reports == translate(config, line).reports

  last = fresh(config).read_all(line)
  counts_lines(config, line)
  model.reads_joined(fresh(config), line, ending)
  whole_lines_end_afresh(config, line + ending)
  breaks_are_alike(last)
  prove last.read_all(ending)
    == if ending.size == 1 { last.read(ending[0]) } else { last.read('\r').read('\n') }
}

// The rest of this file is the proof.

// What some earlier lines came to.
spec data Earlier { outcome: Outcome, lines: Int }

// Padding depends on the byte before it, but treats a line break like none at all.
spec fn Earlier.ends_a_line(self) -> Bool { @outcome.catalog.last() is some('\r' | '\n') }

spec fn Earlier.then(self, later: Model) -> Model {
  Model {
    ..later,
    catalog: @outcome.catalog + later.catalog,
    reports: @outcome.reports + moved_down(later.reports, @lines),
    line: later.line + @lines,
  }
}

proof fn act_ignores(earlier: Earlier, later: Model, byte: u8) {
  require earlier.ends_a_line()
  claim earlier.then(later).act(byte) == earlier.then(later.act(byte))

  // Taking each action by itself makes this proof quicker.
  cases later.state.step(byte).action
}

proof fn read_ignores(earlier: Earlier, later: Model, byte: u8) {
  require earlier.ends_a_line()
  decreases later.state.most_leaves()
  claim earlier.then(later).read(byte) == earlier.then(later.read(byte))

  act_ignores(earlier, later, byte)
  if later.state.step(byte).action.leaves_byte() { read_ignores(earlier, later.act(byte), byte) }
}

proof fn reading_ignores(earlier: Earlier, later: Model, input: [u8]) {
  require earlier.ends_a_line()
  claim earlier.then(later).read_all(input) == earlier.then(later.read_all(input))

  if input.size > 0 {
    read_ignores(earlier, later, input[0])
    reading_ignores(earlier, later.read(input[0]), input[1..])
  }
}

pub proof fn line_break_is_last(before: Model, byte: u8) {
  require is_line_break(byte)
  decreases before.state.most_leaves()
  claim before.read(byte).catalog.last() == byte

  if before.state.step(byte).action.leaves_byte() { line_break_is_last(before.act(byte), byte) }
}

proof fn breaks_are_alike(before: Model) {
  require before.state is not :after_cr
  decreases before.state.most_leaves()

  spec by_lf = before.read('\n')
  claim before.read('\r').catalog == by_lf.catalog[..max(by_lf.catalog.size - 1, 0)] + ['\r']
  claim before.read('\r').reports == by_lf.reports and before.read('\r').state is :after_cr

  if before.state.step('\n').action.leaves_byte() {
    prove before.act('\r') == before.act('\n')
    breaks_are_alike(before.act('\n'))
  }
}

proof fn read_counts_lines(before: Model, byte: u8) {
  require before.is_sound()
  decreases before.state.most_leaves()

  spec after = before.read(byte)
  claim (after.state is :after_cr) == (byte == '\r')
    and (after.state is :line_start) == (byte == '\n')
  claim after.line
    == before.line + Int(byte == '\r' or (byte == '\n' and before.state is not :after_cr))

  model.act_keeps_it_sound(before, byte)
  if before.state.step(byte).action.leaves_byte() { read_counts_lines(before.act(byte), byte) }
}

proof fn counts_lines(config: Config, input: [u8]) {
  spec after = fresh(config).read_all(input)
  claim after.line == 1 + line_breaks(input)
  claim (after.state is :after_cr) == (input.last() == '\r')
  claim if input.last() == '\n' { after.state is :line_start }

  if input.last() is some(last) {
    before = input[..input.size - 1]
    counts_lines(config, before)
    model.reads_last(fresh(config), input)
    model.reading_keeps_it_sound(fresh(config), before)
    read_counts_lines(fresh(config).read_all(before), last)
  }
}

proof fn whole_lines_end_afresh(config: Config, lines: [u8]) {
  require lines.last() is some(last) and is_line_break(last)
  claim translate(config, lines).catalog.last() == lines.last()
  claim fresh(config).read_all(lines) == Model {
    config,
    catalog: translate(config, lines).catalog,
    reports: translate(config, lines).reports,
    line: 1 + line_breaks(lines),
    state: if lines.last() == '\r' { :after_cr } else { :line_start },
  }

  counts_lines(config, lines)
  model.reading_keeps_it_sound(fresh(config), lines)
  model.reads_last(fresh(config), lines)
  line_break_is_last(fresh(config).read_all(lines[..lines.size - 1]), lines[lines.size - 1])
}
