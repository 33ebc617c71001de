// Proves that the app shows the pad that was chosen, and that the choice changes nothing else.
import /src/config { Config }
import /src/growth
import /src/model { Model, fresh, translate }
import /src/padding { Pad }
import ./grammar { Part, in_words, padding_after, part_for }
import ./lines

spec fn hex_value(digits: [u8]) -> Int {
  last = digits.last() else return 0
  value = if last.is_digit() { Int(last) - '0' } else { Int(last.lower_ascii()) - 'a' + 10 }
  16 * hex_value(digits[..digits.size - 1]) + value
}

// Whether the app shows a part as this character. It leaves out escapes that no padding uses.
spec fn shows(part: Part, utf8: [u8]) -> Bool {
  match part {
    :character(bytes) => utf8 == bytes
    :escape(bytes) if bytes == ['n'] => utf8 == ['\n']
    :escape(bytes) if bytes.size == 1 => bytes[0] is '{' | '}' | '#' | '\\' and utf8 == bytes
    :escape(bytes) if bytes.size == 5 and bytes[0] == 'u' =>
      utf8.size == 1 and hex_value(bytes[1..]) == utf8[0]
    else => false
  }
}

spec fn is_space(at: Int, count: Int) -> Bool { at % 8 == 7 and at < count - 1 }

// However it's spelled, padding shows the pad, with its spaces in the same places.
pub proof fn padding_shows_the_pad(config: Config, before: u8?, count: Int, at: Int) {
  require 0 <= at < count

  spec part = padding_after(config, before, count)[at]
  claim shows(part, if is_space(at, count) { " ".bytes } else { config.pad.utf8() })

  // The default is never escaped.
  claim if config.pad.utf8() == ['~'] {
    part.is_byte(if is_space(at, count) { ' ' } else { '~' })
  }

  places_spaces(part_for(config.pad), count, at)
}

// A test catalog whose pad hasn't been chosen is a list of these.
spec type Piece = bytes(List<u8>) | padding(count: Int)

spec fn filled(template: [Piece], config: Config) -> [u8] {
  last = template.last() else return []
  earlier = filled(template[..template.size - 1], config)
  match last {
    :bytes(bytes) => earlier + bytes
    :padding(count) => {
      escapes_first = config.has_markup and config.pad.may_make_markup(earlier.last())
      earlier + config.pad.filler(max(count, 0), escapes_first)
    }
  }
}

// For any input, however malformed, each pad gives the same reports, and fills the same template.
// That ends with the line break that the model adds and takes back.
pub proof fn only_padding_changes(has_markup: Bool, pad: Pad, input: [u8]) {
  spec config = Config { has_markup, pad }
  claim translate(config, input).reports == translate(Config { has_markup }, input).reports
  claim translate(config, input).catalog + ['\n']
    == filled(template_of(has_markup, input + ['\n']), config)

  reading_fills(config, input + ['\n'])
  model.reads_last(fresh(config), input + ['\n'])
  lines.line_break_is_last(fresh(config).read_all(input), '\n')
}

// The rest of this file is the proof. It makes the template from a run with the default pad.

spec fn template_of(has_markup: Bool, input: [u8]) -> [Piece] {
  last = input.last() else return []
  before = input[..input.size - 1]
  after_read(template_of(has_markup, before), fresh(Config { has_markup }).read_all(before), last)
}

spec fn after_read(template: [Piece], current: Model, byte: u8) -> [Piece] {
  decreases current.state.most_leaves()

  longer = after_act(template, current, byte)
  if not current.state.step(byte).action.leaves_byte() { return longer }
  after_read(longer, current.act(byte), byte)
}

spec fn after_act(template: [Piece], current: Model, byte: u8) -> [Piece] {
  padded = template + [Piece.padding(growth.promised(current.nesting.innermost.visible_length))]
  match current.state.step(byte).action {
    :close_branch if current.nesting.depth != 0 => padded + [Piece.bytes([byte])]
    :end_message if current.nesting.depth == 0 => padded + [Piece.bytes([']', byte])]
    else => template + [Piece.bytes(Model { ..current, catalog: [] }.act(byte).catalog)]
  }
}

spec fn refilled(current: Model, template: [Piece], config: Config) -> Model {
  Model { ..current, config, catalog: filled(template, config) }
}

proof fn act_fills(config: Config, template: [Piece], current: Model, byte: u8) {
  require current.config.has_markup == config.has_markup
  claim refilled(current, template, config).act(byte)
    == refilled(current.act(byte), after_act(template, current, byte), config)

  cases current.state.step(byte).action
}

proof fn read_fills(config: Config, template: [Piece], current: Model, byte: u8) {
  require current.config.has_markup == config.has_markup
  decreases current.state.most_leaves()
  claim refilled(current, template, config).read(byte)
    == refilled(current.read(byte), after_read(template, current, byte), config)

  act_fills(config, template, current, byte)
  if current.state.step(byte).action.leaves_byte() {
    read_fills(config, after_act(template, current, byte), current.act(byte), byte)
  }
}

proof fn reading_fills(config: Config, input: [u8]) {
  spec by_default = fresh(Config { has_markup: config.has_markup })
  claim fresh(config).read_all(input)
    == refilled(by_default.read_all(input), template_of(config.has_markup, input), config)

  if input.last() is some(last) {
    before = input[..input.size - 1]
    reading_fills(config, before)
    model.reads_last(fresh(config), input)
    read_fills(config, template_of(config.has_markup, before), by_default.read_all(before), last)
  }
}

proof fn places_spaces(part: Part, count: Int, at: Int) {
  require 0 <= at < count
  claim in_words(part, count)[at] == if is_space(at, count) { Part.character([' ']) } else { part }

  if at >= 8 { places_spaces(part, count - 8, at - 8) }
}
