test "each letter has a lookalike of its own" {
  letters = "ABCDEFGHIJKLMNOPQRSTUVWXYZabcdefghijklmnopqrstuvwxyz".bytes
  lookalikes = letters.map(letter => copy glyphs[letter].bytes.le_bytes()[..glyphs[letter].size])
  expect Set.of(lookalikes).size == 52
}
