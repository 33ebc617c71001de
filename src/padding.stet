// The character that pads a message, and how a catalog has to spell it for the app to show it.

// Any one code point, as UTF-8.
pub type Pad { buffer: [u8; 4], size: Size } where 1 <= size <= 4
  claim is_code_point(@buffer[..@size])

pub const tilde = Pad { buffer: ['~', 0, 0, 0], size: 1 }

pub spec fn is_code_point(bytes: [u8]) -> Bool {
  bytes.size > 0 and utf8_whole(bytes, 0) and bytes.size == utf8_width(bytes[0])
}

pub fn Pad.from_utf8(bytes: [u8]) -> Pad? {
  claim (result is not none) == is_code_point(bytes)
  claim if result is some(pad) { pad.utf8() == bytes }

  (_, size) = try bytes.decode_char(0)
  if size != bytes.size { return none }
  var buffer = [u8(0); 4]
  buffer[..size].copy_from(bytes)
  Pad { buffer, size }
}

pub fn Pad.utf8(self) -> [u8] { @buffer[..@size] }

pub const max_spelling_bytes = 6

// What would be read as syntax is escaped.
pub fn Pad.spelling(self) -> [u8] {
  claim 1 <= result.size <= max_spelling_bytes

  match @buffer[0] {
    '{' => `\{`.bytes
    '}' => `\}`.bytes
    '#' => `\#`.bytes
    '\\' => `\\`.bytes
    '\n' => `\n`.bytes
    '\r' => `\u000D`.bytes
    else => @utf8()
  }
}

// Whether the pad could make markup of the text before it, as a `W` would of `a <`, and a `;` of
// `&1`. The text's letters are accented, so they can't be part of an entity.
pub fn Pad.may_make_markup(self, before: u8?) -> Bool {
  match before {
    some('<') => @buffer[0].is_letter() or @buffer[0] == '/'
    some('0'..='9') => @buffer[0] == ';'
    else => false
  }
}

// This is only for a pad that's ASCII.
pub fn Pad.unicode_escape(self) -> [u8; max_spelling_bytes] {
  digits = "0123456789ABCDEF".bytes
  ['\\', 'u', '0', '0', digits[@buffer[0] / 16], digits[@buffer[0] % 16]]
}

// This many characters of padding.
pub spec fn Pad.filler(self, count: Int, escapes_first: Bool) -> [u8] {
  require count >= 0

  if escapes_first and count > 0 {
    @unicode_escape()[..] + @words(count - 1, 7)
  } else {
    @words(count, 8)
  }
}

// Padding comes in words, so that it can wrap as a translation would. Each ends with a space, apart
// from the last, since a screen might trim that.
pub spec fn Pad.words(self, count: Int, first_word: Int) -> [u8] {
  require count >= 0, first_word > 0

  if count <= first_word { return @spelling().repeat(count) }
  @spelling().repeat(first_word - 1) + [' '] + @words(count - first_word, 8)
}

pub const row_bytes = 8 * max_spelling_bytes

// A pad that's been spelled eight times, so that one copy writes a word of any length.
pub type Row {
  pub readonly pad: Pad,
  pub readonly bytes: [u8; row_bytes],
  pub readonly width: Size,
} where width <= max_spelling_bytes
  claim @width == @pad.spelling().size and @bytes[..8 * @width] == @pad.spelling().repeat(8)

pub fn Row.new(pad: Pad) -> Row {
  claim result.pad == pad

  width = pad.spelling().size
  var bytes = [u8(0); row_bytes]
  bytes[..8 * width].copy_from(pad.spelling().repeat(8))
  Row { pad, bytes, width }
}
