// The start of what may be markup. It can't be written until a later byte shows whether it's to be
// copied or accented.

const max_entity_name = 31

// "&#", the longest name, and the byte that shows that it's too long.
pub const capacity = 2 + max_entity_name + 1

pub type Held { buffer: [u8; capacity], size: Size } where size <= capacity

pub fn Held.new() -> Held { Held { buffer: [0; capacity], size: 0 } }

pub fn Held.bytes(self) -> [u8] { @buffer[..@size] }

pub fn Held.push(edit self, byte: u8) {
  proved require @bytes().size < capacity
  claim @bytes() == (old self).bytes() + [byte]

  @buffer[@size] = byte
  @size += 1
}

pub fn Held.clear(edit self) { @size = 0 }

pub spec fn is_too_long(bytes: [u8]) -> Bool {
  bytes.size > 1 and bytes.size - 1 - Int(bytes[1] == '#') > max_entity_name
}

pub fn Held.has_number_sign(self) -> Bool { @size > 1 and @buffer[1] == '#' }

pub fn Held.is_too_long(self) -> Bool {
  claim result == is_too_long(@bytes())

  @size - 1 - Int(@has_number_sign()) > max_entity_name
}
