// Finds the bytes that take no column, because they continue a UTF-8 character. The state table
// can't, since it stops following UTF-8 at a line's first mistake.

// How many more bytes the last character needs, and the range that the next of them must be in.
pub data Awaited { count: u8, low: u8 = 0x80, high: u8 = 0xBF } where count <= 3 and low >= 0x80

pub const nothing = Awaited { count: 0 }

table awaited_after(first: u8) -> Awaited {
  0x00..=0xC1 => nothing
  0xC2..=0xDF => Awaited { count: 1 }
  0xE0        => Awaited { count: 2, low: 0xA0 }
  0xED        => Awaited { count: 2, high: 0x9F }
  0xE1..=0xEF => Awaited { count: 2 }
  0xF0        => Awaited { count: 3, low: 0x90 }
  0xF1..=0xF3 => Awaited { count: 3 }
  0xF4        => Awaited { count: 3, high: 0x8F }
  else        => nothing
}

pub fn Awaited.accepts(self, byte: u8) -> Bool { @count > 0 and @low <= byte <= @high }

pub fn Awaited.after(self, byte: u8) -> Awaited {
  if @accepts(byte) { Awaited { count: @count - 1 } } else { awaited_after(byte) }
}
