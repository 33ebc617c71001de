fn written(byte: u8) -> List<u8> { copy glyphs[byte].bytes.le_bytes()[..glyphs[byte].size] }

test "each letter has a lookalike of its own, which can't be taken for syntax" {
  var seen = Set<Text>()
  for letter in "ABCDEFGHIJKLMNOPQRSTUVWXYZabcdefghijklmnopqrstuvwxyz".bytes {
    lookalike = try written(letter).into_text()
    expect lookalike.char_count() == 1 and not lookalike.is_ascii()
    seen.add(lookalike)
  }

  expect seen.size == 52
}

test "any other byte is left alone" {
  for code in 0..256 {
    byte = u8(code)
    if not byte.is_letter() { expect written(byte) == [byte] }
  }
}
