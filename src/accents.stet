// The accented lookalike of each ASCII letter.

// These come from Latin-1 and Latin Extended-A where they can, since most fonts cover those.
const upper_case = "ÅƁÇÐÉƑĜĤÎĴĶĻṀÑÖÞǪŔŠŢÛṼŴẊÝŽ"
const lower_case = "åƀçďéƒĝĥîĵķļṁñöþǫŕšţûṽŵẋýž"

// A character's UTF-8, lowest byte first, so that one store writes it whatever its size.
pub data Glyph { bytes: u32, size: u8 } where 1 <= size <= 4

// What each byte of text is written as. A byte that isn't an ASCII letter stands for itself.
pub const glyphs: [Glyph; 256] = all_glyphs()

pub spec fn lookalike(byte: u8) -> [u8] { glyphs[byte].bytes.le_bytes()[..glyphs[byte].size] }
pub spec fn accented(text: [u8]) -> [u8] { text.flat_map(byte => lookalike(byte)) }

// A letter becomes one character that isn't ASCII, so it can't be taken for syntax.
claim every byte: u8 {
  if byte.is_letter() {
    lookalike(byte).size > 1
      and utf8_whole(lookalike(byte), 0)
      and lookalike(byte).size == utf8_width(lookalike(byte)[0])
  } else {
    lookalike(byte) == [byte]
  }
}

fn all_glyphs() -> [Glyph; 256] {
  var by_byte = [glyph_for(0); 256]
  for byte in 0..256 { by_byte[byte] = glyph_for(u8(byte)) }
  by_byte
}

fn glyph_for(byte: u8) -> Glyph {
  match byte {
    'A'..='Z' => encode(upper_case.char_list()[byte - 'A'])
    'a'..='z' => encode(lower_case.char_list()[byte - 'a'])
    else => Glyph { bytes: byte, size: 1 }
  }
}

fn encode(letter: Char) -> Glyph {
  var padded = [u8(0); 4]
  for i, byte in "{letter}".bytes { padded[i] = byte }
  Glyph { bytes: padded.load_le32(0), size: u8(letter.utf8_size()) }
}
