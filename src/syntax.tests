// Whether the table reads these bytes as exactly one character of text.
fn is_one_character(bytes: [u8]) -> Bool {
  var state = State.text
  for i, byte in bytes {
    state = state.step(byte).next
    if state is :text { return i == bytes.size - 1 }
    if state is :malformed { return false }
  }

  false
}

test "the table accepts the same UTF-8 as the library does" {
  edges: List<u8> = [0x7F, 0x80, 0x8F, 0x90, 0x9F, 0xA0, 0xBF, 0xC0]
  for first in 0x80..=0xFF {
    for second in edges {
      for later in edges {
        bytes = [u8(first), second, later, later]
        for size in 1..=4 {
          expect is_one_character(bytes[..size]) == (bytes[..size].utf8()?.char_count() == 1)
        }
      }
    }
  }
}

test "escapes" {
  for good in [`\{`, `\}`, `\#`, `\\`, `\n`, `\t`, `\u00aF`] { expect is_one_character(good) }
  for bad in [`\`, `\q`, `\N`, `\u00a`, `\u00ag`, `\ux000`] { expect not is_one_character(bad) }
}
