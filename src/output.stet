// A buffer of a fixed size for the test catalog.
import ./accents

const capacity = 1 << 17

// Padding comes in words, so that it can wrap as a translation would.
const padding_word = "~~~~~~~ "

pub type Output { bytes: Box<[u8; capacity]>, size: Size = 0 } where size <= capacity

pub fn Output.new() -> Output { Output { bytes: Box.of([u8(0); capacity]) } }

pub fn Output.flush<E>(edit self, write: fn([u8]) fails E) {
  if @size > 0 { write(@bytes[..@size]) }
  @size = 0
}

// Call this before `put` or `put_accented`, which don't flush.
pub fn Output.make_room<E>(edit self, needed: Size, write: fn([u8]) fails E) {
  require needed <= capacity

  if @size + needed > capacity { @flush(write) }
}

pub fn Output.put(edit self, byte: u8) {
  @bytes[@size] = byte
  @size += 1
}

// Needs room for four bytes, however few it keeps.
pub fn Output.put_accented(edit self, byte: u8) {
  glyph = accents.glyphs[byte]
  @bytes.store_le32(@size, glyph.bytes)
  @size += glyph.size
}

// Takes back a byte that was just put.
pub fn Output.drop_last(edit self) { @size -= 1 }

// Writes exactly `count` characters, which may be more than the buffer holds. The last is never a
// space, which a screen might trim.
pub fn Output.pad<E>(edit self, count: Size, write: fn([u8]) fails E) {
  for i in 0..count {
    @make_room(1, write)
    @put(if i == count - 1 { '~' } else { padding_word[i % padding_word.size] })
  }
}
