// Recognizes keywords in words of any length that arrive a byte at a time.

// A word's last eight bytes. Keywords are shorter than that, and no word holds a zero byte, so a
// word can only equal a keyword if it's all of that keyword.
pub type Word { last_bytes: u64 }

pub const empty = Word { last_bytes: 0 }
pub const plural = spell("plural")
pub const other = spell("other")
const categories = [other, spell("one"), spell("few"), spell("many"), spell("two"), spell("zero")]

pub fn Word.followed_by(self, byte: u8) -> Word {
  Word { last_bytes: (@last_bytes <<% 8) | u64(byte) }
}

pub fn Word.is_category(self) -> Bool { categories.has(self) }

fn spell(text: Str) -> Word {
  var word = empty
  for byte in text.bytes { word = word.followed_by(byte) }
  word
}

test "only a whole keyword is recognized" {
  expect spell("zero").is_category()
  for text in ["on", "none", "One", "others", "a_long_word_then_other"] {
    expect not spell(text).is_category()
  }
}
