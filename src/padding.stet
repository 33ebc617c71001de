// The character that pads a message, how a catalog has to spell it for the app to show it, and how
// padding is laid out. growth.stet says how much of it there is.
import ./output { Output }

// Padding comes in words, so that it can wrap as a translation would. A word's last character is a
// space, apart from the last word's, since a screen might trim that.
const word_length = 8

const max_spelling_bytes = 6
const max_word_bytes = word_length * max_spelling_bytes

// Any one code point.
pub type Pad {
  buffer: [u8; 4],  // Its UTF-8, which takes `size` bytes.
  size: Size,
  word: [u8; max_word_bytes],  // Its spelling, repeated so that one copy writes any word.
  spelling_size: Size,
} where 1 <= size <= 4 and spelling_size <= max_spelling_bytes
  claim is_code_point(@buffer[..@size])
  claim @spelling_size == spell(@buffer[..@size]).size
  claim @word[..word_length * @spelling_size] == spell(@buffer[..@size]).repeat(word_length)

pub const tilde = Pad.from_utf8("~") else panic("a tilde is a code point")

pub spec fn is_code_point(bytes: [u8]) -> Bool {
  bytes.size > 0 and utf8_whole(bytes, 0) and bytes.size == utf8_width(bytes[0])
}

pub fn Pad.from_utf8(bytes: [u8]) -> Pad? {
  claim (result is not none) == is_code_point(bytes)
  claim if result is some(pad) { pad.utf8() == bytes }

  (_, size) = try bytes.decode_char(0)
  if size != bytes.size { return none }
  var buffer = [u8(0); 4], word = [u8(0); max_word_bytes]
  buffer[..size].copy_from(bytes)
  spelling = spell(bytes)
  word[..word_length * spelling.size].copy_from(spelling.repeat(word_length))
  Pad { buffer, size, word, spelling_size: spelling.size }
}

pub fn Pad.utf8(self) -> [u8] { @buffer[..@size] }
pub fn Pad.spelling(self) -> [u8] { spell(@utf8()) }

// What would be read as syntax is escaped.
fn spell(code_point: [u8]) -> [u8] {
  require 1 <= code_point.size <= 4
  claim 1 <= result.size <= max_spelling_bytes

  match code_point[0] {
    '{' => `\{`.bytes
    '}' => `\}`.bytes
    '#' => `\#`.bytes
    '\\' => `\\`.bytes
    '\n' => `\n`.bytes
    '\r' => `\u000D`.bytes
    else => code_point
  }
}

// Whether the pad could make markup of the text before it, as a `W` would of `a <`, and a `;` of
// `&1`. The text's letters are accented, so they can't be part of an entity.
pub fn Pad.may_make_markup(self, before: u8?) -> Bool {
  match before {
    some('<') => @buffer[0].is_letter() or @buffer[0] == '/'
    some('0'..='9') => @buffer[0] == ';'
    else => false
  }
}

// This is only for a pad that's ASCII.
pub fn Pad.unicode_escape(self) -> [u8; max_spelling_bytes] {
  digits = "0123456789ABCDEF".bytes
  ['\\', 'u', '0', '0', digits[@buffer[0] / 16], digits[@buffer[0] % 16]]
}

// Writes exactly `count` characters, which may be more than the output's buffer holds.
pub inline fn Pad.fill<E>(
  self,
  edit output: Output,
  count: Size,
  escapes_first: Bool,
  write: fn([u8]) fails E,
) {
  claim if succeeds {
    output.contents() == (old output).contents() + @filler(count, escapes_first)
  }

  var remaining = count, left_in_word = word_length
  if escapes_first and count > 0 {
    output.make_room(max_spelling_bytes, write)
    _ = output.put_while(@unicode_escape(), _ => true)
    remaining -= 1
    left_in_word -= 1
  }

  while remaining > left_in_word {
    invariant word_length - 1 <= left_in_word <= word_length
    invariant output.contents() + @words(remaining, left_in_word)
      == (old output).contents() + @filler(count, escapes_first)

    output.make_room(max_word_bytes, write)
    @put_repeated(edit output, left_in_word - 1)
    output.put(' ')
    remaining -= left_in_word
    left_in_word = word_length
  }

  output.make_room(max_word_bytes, write)
  @put_repeated(edit output, remaining)
}

inline fn Pad.put_repeated(self, edit output: Output, count: Size) {
  proved require count <= word_length and output.room() >= max_word_bytes
  claim output.contents() == (old output).contents() + @spelling().repeat(count)
  claim count == word_length or output.room() > 0

  output.put_first(@word, count * @spelling_size)
}

// What `fill` has to write. These two give a word's length in their own numbers, so that a slip in
// `word_length` would be caught.
pub spec fn Pad.filler(self, count: Int, escapes_first: Bool) -> [u8] {
  require count >= 0

  if escapes_first and count > 0 {
    @unicode_escape()[..] + @words(count - 1, 7)
  } else {
    @words(count, 8)
  }
}

pub spec fn Pad.words(self, count: Int, first_word: Int) -> [u8] {
  require count >= 0, first_word > 0

  if count <= first_word { return @spelling().repeat(count) }
  @spelling().repeat(first_word - 1) + [' '] + @words(count - first_word, 8)
}
