// The catalog's syntax, as a state table that's read a byte at a time, with no lookahead.
import ./problems { Problem }

pub type State =
  | line_start
  | after_cr  // An LF here is part of the same line break.
  | bom_2     // Before the second byte of a byte order mark.
  | bom_3
  | indent
  | comment
  | key
  | after_key
  | before_message
  | text
  | after_ampersand     // These three are in what may be an entity.
  | before_entity_name  // After "&#".
  | entity_name
  | after_angle  // After a "<" that may open a tag.
  | tag
  | double_quoted
  | single_quoted
  | escape
  | hex_4  // \uXXXX needs four more digits.
  | hex_3
  | hex_2
  | hex_1
  | tail_3  // A UTF-8 character needs three more bytes.
  | tail_2
  | tail_1
  | after_e0  // These four first bytes of a UTF-8 character limit its second.
  | after_ed
  | after_f0
  | after_f4
  | before_name
  | name
  | after_name
  | before_kind
  | kind  // A word such as "plural".
  | after_kind
  | after_format  // After a kind that isn't a choice, such as "date".
  | style
  | before_selector
  | selector_word  // A selector such as "one", or in a select, any name.
  | before_offset  // After "offset:".
  | offset
  | before_number
  | number  // The digits of a selector such as "=1".
  | after_selector
  | malformed  // The rest of a line that has had a problem.
  | malformed_escape

// An argument is a placeholder, or a choice apart from its branches. A character is the rest of an
// escape or of UTF-8, wherever it began.
pub spec type Place =
  | between_lines
  | before_message
  | comment
  | text
  | held
  | tag
  | character
  | argument
  | malformed

pub spec fn State.place(self) -> Place {
  match self {
    :line_start | :after_cr => :between_lines
    :bom_2 | :bom_3 | :indent | :key | :after_key | :before_message => :before_message
    :comment => :comment
    :text => :text
    :after_ampersand | :before_entity_name | :entity_name | :after_angle => :held
    :tag | :double_quoted | :single_quoted => :tag
    :escape | :hex_4 | :hex_3 | :hex_2 | :hex_1 => :character
    :tail_3 | :tail_2 | :tail_1 | :after_e0 | :after_ed | :after_f0 | :after_f4 => :character
    :before_name | :name | :after_name | :before_kind | :kind | :after_kind => :argument
    :before_selector | :selector_word | :before_number | :number | :after_selector => :argument
    :before_offset | :offset | :after_format | :style => :argument
    :malformed | :malformed_escape => :malformed
  }
}

// Whether it's in a choice's own syntax, past the kind.
pub spec fn State.is_in_choice(self) -> Bool {
  self is :after_kind | :before_offset | :offset
    or self is :before_selector | :selector_word | :before_number | :number | :after_selector
}

pub spec fn State.is_text_or_tag(self) -> Bool { @place() is :text | :tag }

// What the translator does with a byte. One that it "leaves" is read again in the next state.
pub type Action =
  | leave  // Only changes the state.
  | keep  // Copies it.
  | keep_margin  // Copies it, as the last byte before column 1.
  | accent  // Writes its lookalike, as one visible character.
  | begin_token  // Copies it, and remembers its column.
  | begin_character  // Begins an escape or UTF-8, as a token. In text it's one visible character.
  | end_character  // Copies it, and returns to the state where the character began.
  | number_sign  // Copies it. It's visible unless it stands for a count.
  | hold  // Holds it back, as what may be markup. Releases what's held if it can't be.
  | release  // Writes what's held as text, and leaves it.
  | end_entity  // Copies what's held and then it, as one visible character.
  | begin_tag  // Copies the "<" that's held and then it, and remembers the tag's column.
  | begin_word  // Begins a token that should be a keyword.
  | extend_word  // Copies it, and adds it to the word.
  | end_kind  // Checks that the word is a kind, notes which, and leaves it.
  | end_selector  // Checks that the word is one of the choice's selectors, and leaves it.
  | begin_offset  // Checks that the word is "offset" and that one may come here, and copies it.
  | begin_number  // Checks that the choice counts, and begins a token.
  | open_brace  // Copies it, and pushes a scope.
  | close_brace  // Copies it, and pops a scope if there is one.
  | open_placeholder  // Opens a brace in text or a tag. It may turn out to be a choice's.
  | close_placeholder  // Closes the brace, and returns to the state where it opened.
  | close_branch  // Pads the branch, and closes its brace.
  | close_choice  // Checks that there was an `other` branch, and closes the brace.
  | begin_message  // Writes the opening bracket, and leaves it.
  | end_message  // Pads the message, writes the closing bracket and ends the line.
  | end_line  // Copies it, and forgets the line.
  | reject(Problem)  // Reports a problem at this byte, and leaves it.
  | reject_token(Problem)  // Reports a problem where its token began, and leaves it.
  | reject_tag  // Reports that the tag is never closed, and leaves it.
  | reject_no_comma  // Reports the choice's `no_comma` at this byte, and leaves it.
  | reject_selector  // Reports the choice's `bad_selector` at this byte, and leaves it.

pub spec fn Action.leaves_byte(self) -> Bool {
  self is :leave
    | :release
    | :end_kind
    | :end_selector
    | :begin_message
    | :reject(_)
    | :reject_token(_)
    | :reject_tag
    | :reject_no_comma
    | :reject_selector
}

// The most times in a row that one byte can be left, from this state on.
pub spec fn State.most_leaves(self) -> Int {
  match self {
    :malformed | :malformed_escape => 0
    :line_start | :after_cr | :before_message | :kind | :selector_word => 2
    :after_ampersand | :before_entity_name | :entity_name | :after_angle => 2
    else => 1
  }
}

// An action overrides `next` if it returns to an earlier state, or if a check tells it to.
pub data Step { action: Action, next: State }

fn go(action: Action, next: State) -> Step { Step { action, next } }
fn keep(next: State) -> Step { go(:keep, next) }
fn reject(problem: Problem) -> Step { go(:reject(problem), :malformed) }
fn reject_token(problem: Problem) -> Step { go(:reject_token(problem), :malformed) }

// The groups of bytes that many rows treat alike. A `tail` continues a UTF-8 character.
type Class = blank | name | tail | other

table classify(byte: u8) -> Class {
  ' ' or '\t' => :blank
  'a'..='z' or 'A'..='Z' or '0'..='9' or '_' or '.' or '-' => :name
  0x80..=0xBF => :tail
  else        => :other
}

// The first row that matches applies.
table rule(state: State, class: Class, byte: u8) -> Step {
  // A line's start. A byte order mark may begin any line, so that catalogs can be joined.
  :after_cr                     | _      | '\n'               => go(:keep_margin, :line_start)
  :line_start or :after_cr      | _      | 0xEF               => go(:begin_token, :bom_2)
  :bom_2                        | _      | 0xBB               => keep(:bom_3)
  :bom_3                        | _      | 0xBF               => go(:keep_margin, :indent)
  :bom_2 or :bom_3              | _      | _                  => reject_token(:expected_key)
  :line_start or :after_cr      | _      | _                  => go(:leave, :indent)

  :indent                       | :blank | _                  => keep(:indent)
  :indent                       | :name  | _                  => keep(:key)
  :indent                       | _      | '#'                => keep(:comment)

  :key                          | :name  | _                  => keep(:key)
  :key or :after_key            | :blank | _                  => keep(:after_key)
  :key or :after_key            | _      | '='                => keep(:before_message)
  :key or :after_key            | _      | _                  => reject(:expected_equals)
  :before_message               | :blank | _                  => keep(:before_message)
  :before_message               | _      | _                  => go(:begin_message, :text)

  // Text.
  :text                         | _      | '\n'               => go(:end_message, :line_start)
  :text                         | _      | '\r'               => go(:end_message, :after_cr)
  :text                         | _      | '\\'               => go(:begin_character, :escape)
  :text                         | _      | '{'                => go(:open_placeholder, :before_name)
  :text                         | _      | '}'                => go(:close_branch, :before_selector)
  :text                         | _      | '#'                => go(:number_sign, :text)
  :text                         | _      | '&'                => go(:hold, :after_ampersand)
  :text                         | _      | '<'                => go(:hold, :after_angle)
  :text                         | _      | 0x00..=0x7F        => go(:accent, :text)
  :text                         | _      | _                  => begin_utf8(byte)

  :tail_3                       | :tail  | _                  => keep(:tail_2)
  :tail_2                       | :tail  | _                  => keep(:tail_1)
  :tail_1                       | :tail  | _                  => go(:end_character, :text)
  :tail_3 or :tail_2 or :tail_1 | _      | _                  => reject_token(:not_utf8)
  :after_e0                     | _      | 0xA0..=0xBF        => keep(:tail_1)
  :after_ed                     | _      | 0x80..=0x9F        => keep(:tail_1)
  :after_e0 or :after_ed        | _      | _                  => reject_token(:not_utf8)
  :after_f0                     | _      | 0x90..=0xBF        => keep(:tail_2)
  :after_f4                     | _      | 0x80..=0x8F        => keep(:tail_2)
  :after_f0 or :after_f4        | _      | _                  => reject_token(:not_utf8)

  // An entity.
  :after_ampersand              | _      | '#'                => go(:hold, :before_entity_name)
  :after_ampersand              | _      | _                  => extend_entity(byte)
  :before_entity_name           | _      | _                  => extend_entity(byte)
  :entity_name                  | _      | ';'                => go(:end_entity, :text)
  :entity_name                  | _      | _                  => extend_entity(byte)

  // A tag.
  :after_angle                  | _      | 'a'..='z'          => go(:begin_tag, :tag)
  :after_angle                  | _      | 'A'..='Z' or '/'   => go(:begin_tag, :tag)
  :after_angle                  | _      | _                  => go(:release, :text)
  :tag                          | _      | '>'                => keep(:text)
  :tag                          | _      | '"'                => keep(:double_quoted)
  :tag                          | _      | '\''               => keep(:single_quoted)
  :tag                          | _      | _                  => extend_tag(:tag, byte)
  :double_quoted                | _      | '"'                => keep(:tag)
  :double_quoted                | _      | _                  => extend_tag(:double_quoted, byte)
  :single_quoted                | _      | '\''               => keep(:tag)
  :single_quoted                | _      | _                  => extend_tag(:single_quoted, byte)

  // Escapes.
  :escape                       | _      | '{' or '}' or '#'  => go(:end_character, :text)
  :escape                       | _      | '\\' or 'n' or 't' => go(:end_character, :text)
  :escape                       | _      | 'u'                => keep(:hex_4)
  :escape                       | _      | _                  => reject_token(:bad_escape)
  :hex_4                        | _      | _                  => if_hex_digit(byte, keep(:hex_3))
  :hex_3                        | _      | _                  => if_hex_digit(byte, keep(:hex_2))
  :hex_2                        | _      | _                  => if_hex_digit(byte, keep(:hex_1))
  :hex_1                        | _      | _                  => if_hex_digit(byte, go(:end_character, :text))

  // In the states that are left, a line may end anywhere. That reports the braces that are open.
  _                             | _      | '\n'               => go(:end_line, :line_start)
  _                             | _      | '\r'               => go(:end_line, :after_cr)

  :indent                       | _      | _                  => reject(:expected_key)
  :comment                      | _      | _                  => keep(:comment)

  // A placeholder.
  :before_name                  | :blank | _                  => keep(:before_name)
  :before_name or :name         | :name  | _                  => keep(:name)
  :before_name                  | _      | _                  => reject(:expected_name)
  :name or :after_name          | :blank | _                  => keep(:after_name)
  :name or :after_name          | _      | '}'                => go(:close_placeholder, :text)
  :name or :after_name          | _      | ','                => keep(:before_kind)
  :name or :after_name          | _      | _                  => reject(:expected_name_end)

  // Its kind. If that's a format, :end_kind goes on to :after_format instead.
  :before_kind                  | :blank | _                  => keep(:before_kind)
  :before_kind                  | :name  | _                  => go(:begin_word, :kind)
  :before_kind                  | _      | _                  => reject(:expected_kind)
  :kind                         | :name  | _                  => go(:extend_word, :kind)
  :kind                         | _      | _                  => go(:end_kind, :after_kind)

  :after_format                 | :blank | _                  => keep(:after_format)
  :after_format                 | _      | ','                => keep(:style)
  :after_format or :style       | _      | '}'                => go(:close_placeholder, :text)
  :after_format                 | _      | _                  => reject(:expected_format_end)
  :style                        | _      | '{' or '\\'        => reject(:bad_style)
  :style                        | _      | 0x00..=0x7F        => keep(:style)
  :style                        | _      | _                  => begin_utf8(byte)

  // A choice. Each of its branches is text, and returns to :before_selector.
  :after_kind                   | :blank | _                  => keep(:after_kind)
  :after_kind                   | _      | ','                => keep(:before_selector)
  :after_kind                   | _      | _                  => go(:reject_no_comma, :malformed)

  :before_selector              | :blank | _                  => keep(:before_selector)
  :before_selector              | :name  | _                  => go(:begin_word, :selector_word)
  :before_selector              | _      | '='                => go(:begin_number, :before_number)
  :before_selector              | _      | '}'                => go(:close_choice, :text)
  :before_selector              | _      | _                  => go(:reject_selector, :malformed)
  :selector_word                | :name  | _                  => go(:extend_word, :selector_word)
  :selector_word                | _      | ':'                => go(:begin_offset, :before_offset)
  :selector_word                | _      | _                  => go(:end_selector, :after_selector)
  :before_number or :number     | _      | '0'..='9'          => keep(:number)
  :before_number                | _      | _                  => reject_token(:expected_category)
  :number                       | :name  | _                  => reject_token(:expected_category)
  :number or :after_selector    | :blank | _                  => keep(:after_selector)
  :number or :after_selector    | _      | '{'                => go(:open_brace, :text)
  :number or :after_selector    | _      | _                  => reject(:expected_branch)

  :before_offset or :offset     | _      | '0'..='9'          => keep(:offset)
  :offset                       | :blank | _                  => keep(:before_selector)
  :before_offset or :offset     | _      | _                  => reject_token(:bad_offset)

  // Braces are still paired after a problem, since a missing one is often its cause.
  :malformed                    | _      | '{'                => go(:open_brace, :malformed)
  :malformed                    | _      | '}'                => go(:close_brace, :malformed)
  :malformed                    | _      | '\\'               => keep(:malformed_escape)
  :malformed                    | _      | _                  => keep(:malformed)
  :malformed_escape             | _      | _                  => keep(:malformed)
}

table begin_utf8(byte: u8) -> Step {
  0xC2..=0xDF => go(:begin_character, :tail_1)
  0xE0        => go(:begin_character, :after_e0)
  0xED        => go(:begin_character, :after_ed)
  0xE1..=0xEF => go(:begin_character, :tail_2)
  0xF0        => go(:begin_character, :after_f0)
  0xF1..=0xF3 => go(:begin_character, :tail_3)
  0xF4        => go(:begin_character, :after_f4)
  else        => reject(:not_utf8)
}

table extend_tag(state: State, byte: u8) -> Step {
  _ | '}' or '\n' or '\r' => go(:reject_tag, :malformed)
  _ | '\\'                => go(:begin_character, :escape)
  _ | '{'                 => go(:open_placeholder, :before_name)
  _ | 0x00..=0x7F         => keep(state)
  _ | _                   => begin_utf8(byte)
}

fn extend_entity(byte: u8) -> Step {
  if byte.is_letter() or byte.is_digit() { go(:hold, :entity_name) } else { go(:release, :text) }
}

fn if_hex_digit(byte: u8, step: Step) -> Step {
  if byte.to_digit(16) is none { reject_token(:bad_escape) } else { step }
}

fn tabulate<T: Plain>(cell: fn(State, u8) -> T) -> [[T; 256]; State.all.size] {
  var cells = [[cell(:line_start, 0); 256]; State.all.size]
  for state in State.all {
    for byte in 0..256 { cells[Int(state)][byte] = cell(state, u8(byte)) }
  }

  cells
}

// The rules, worked out for every state and byte when the program is built.
const steps = tabulate((state, byte) => rule(state, classify(byte), byte))

pub fn State.step(self, byte: u8) -> Step {
  // The table that was worked out holds just what the rules say.
  claim result == rule(self, classify(byte), byte)

  // A byte can't be left for ever.
  claim if result.action.leaves_byte() { result.next.most_leaves() < @most_leaves() }

  // Only text is accented or padded.
  claim if result.action is :accent | :close_branch | :end_message { self is :text }
  claim if result.action is :accent { result.next is :text }

  steps[Int(self)][byte]
}

const only_kept = tabulate((state, byte) => byte < 0x80 and state.step(byte) == keep(state))

// Whether the byte takes one column, and is copied with no change of state.
pub fn State.only_keeps(self, byte: u8) -> Bool {
  claim if result { byte != '\n' }
  claim if result { byte < 0x80 and @step(byte) == keep(self) }

  only_kept[Int(self)][byte]
}

// Whether the step's byte is just written as its lookalike. Without markup, that's so of a "<" or a
// "&" too, which the table would hold.
pub fn Step.only_accents(self, has_markup: Bool) -> Bool {
  match @action {
    :accent => true
    :hold => not has_markup
    else => false
  }
}
