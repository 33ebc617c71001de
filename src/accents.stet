// The accented lookalike of each ASCII letter.
import arrays

// These come from Latin-1 and Latin Extended-A where they can, since most fonts cover those.
const upper_case = "ÅƁÇÐÉƑĜĤÎĴĶĻṀÑÖÞǪŔŠŢÛṼŴẊÝŽ"
const lower_case = "åƀçďéƒĝĥîĵķļṁñöþǫŕšţûṽŵẋýž"

// A character's UTF-8, lowest byte first, so that one store writes it whatever its size.
pub data Glyph { bytes: u32, size: u8 } where 1 <= size <= 4

// What each byte of text is written as. A byte that isn't an ASCII letter stands for itself.
pub const glyphs: [Glyph; 256] = arrays.filled_by(byte => glyph_for(u8(byte)))

fn glyph_for(byte: u8) -> Glyph {
  match byte {
    'A'..='Z' => encode(upper_case.char_list()[byte - 'A'])
    'a'..='z' => encode(lower_case.char_list()[byte - 'a'])
    else => Glyph { bytes: byte, size: 1 }
  }
}

fn encode(letter: Char) -> Glyph {
  var padded = [u8(0); 4]
  for i, byte in "{letter}".bytes { padded[i] = byte }
  Glyph { bytes: padded.load_le32(0), size: u8(letter.utf8_size()) }
}
