// A buffer of a fixed size for the test catalog.
import ./accents

pub const capacity = 1 << 17

pub type Output {
  bytes: Box<[u8; capacity]>,
  size: Size = 0,
  pub readonly flushed: ProofOnly<List<u8>> = proof_only([]),  // All that was passed to `write`.
  last_flushed: u8? = none,  // So that `last` doesn't depend on when the buffer was flushed.
} where size <= capacity
  claim @last_flushed == @flushed.last()

// All that has been written, whether or not it has been flushed.
pub spec fn Output.contents(self) -> [u8] { @flushed + @bytes[..@size] }

pub spec fn Output.room(self) -> Int { capacity - @size }

pub fn Output.new() -> Output {
  claim result.contents() == []

  Output { bytes: Box.of([u8(0); capacity]) }
}

pub fn Output.last(self) -> u8? {
  claim result == @contents().last()

  if @size > 0 { @bytes[@size - 1] } else { @last_flushed }
}

pub fn Output.flush<E>(edit self, write: fn([u8]) fails E) {
  claim if succeeds { @flushed == (old self).contents() and @room() == capacity }

  if @size > 0 { write(@bytes[..@size]) }
  @last_flushed = @last()
  @flushed = proof_only(@flushed + @bytes[..@size])
  @size = 0
}

// Shows that `flushed` grows by just what `write` is given.
pub fn flush_is_recorded(edit output: Output) -> List<u8> {
  claim output.flushed == old output.flushed + result

  var written = List<u8>()
  output.flush(bytes => written.extend(bytes))
  written
}

// Call this before writing, since no write flushes by itself.
pub fn Output.make_room<E>(edit self, needed: Size, write: fn([u8]) fails E) {
  require needed <= capacity
  claim if succeeds { @contents() == (old self).contents() and @room() >= needed }

  if @size + needed > capacity { @flush(write) }
}

pub fn Output.put(edit self, byte: u8) {
  proved require @room() > 0
  claim @contents() == (old self).contents() + [byte]
  claim @room() == (old self).room() - 1

  @bytes[@size] = byte
  @size += 1
}

// Writes the first `size` bytes. It stores them all, since a copy of a fixed size is quicker.
pub inline fn Output.put_first(edit self, bytes: [u8], size: Size) {
  proved require size <= bytes.size <= @room()
  claim @contents() == (old self).contents() + bytes[..size]
  claim @room() == (old self).room() - size

  @bytes[@size..@size + bytes.size].copy_from(bytes)
  @size += size
}

// Copies bytes for as long as they pass the test and fit, and returns how many it took.
pub inline fn Output.put_while(edit self, input: [u8], passes: fn(u8) -> Bool) -> Size {
  claim result <= input.size and every i in 0..result { passes(input[i]) }
  claim @contents() == (old self).contents() + input[..result]
  claim result == min(input.size, (old self).room()) or not passes(input[result])
  claim @room() == (old self).room() - result

  edit room = @bytes[@size..]
  var taken = 0
  for byte in input.first_items(room.size) {
    if not passes(byte) { break }
    room[taken] = byte
    taken += 1
  }

  @size += taken
  taken
}

// The same, but writes each byte's lookalike. One fits if there's room for four bytes.
pub inline fn Output.accent_while(edit self, input: [u8], passes: fn(u8) -> Bool) -> Size {
  claim result <= input.size and every i in 0..result { passes(input[i]) }
  claim @contents() == (old self).contents() + accents.accented(input[..result])
  claim result == min(input.size, (old self).room() / 4) or not passes(input[result])

  edit room = @bytes[@size..]
  var taken = 0, written = 0
  for byte in input.first_items(room.size / 4) {
    invariant written <= 4 * taken
    invariant room[..written] == accents.accented(input[..taken])

    if not passes(byte) { break }
    glyph = accents.glyphs[byte]
    room.store_le32(written, glyph.bytes)
    written += glyph.size
    taken += 1
  }

  @size += written
  taken
}

// Takes back a byte that was just put.
pub fn Output.drop_last(edit self) {
  proved require @room() < capacity
  claim @contents() == (old self).contents()[..(old self).contents().size - 1]

  @size -= 1
}
