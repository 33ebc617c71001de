// Recognizes keywords in words of any length that arrive a byte at a time.
import ./rules/grammar

// A word's last 16 bytes. Keywords are shorter than that, and no word holds a zero byte, so a word
// can only equal a keyword if it's all of that keyword.
pub type Word { earlier_bytes: u64, last_bytes: u64 }

pub type Choice = plural | ordinal | select

pub const empty = Word { earlier_bytes: 0, last_bytes: 0 }
pub const other = spell("other")
pub const offset = spell("offset")
const plural = spell("plural")
const ordinal = spell("selectordinal")
const select = spell("select")
const formats = [spell("number"), spell("date"), spell("time")]
const categories = [other, spell("one"), spell("few"), spell("many"), spell("two"), spell("zero")]

pub fn Word.followed_by(self, byte: u8) -> Word {
  Word {
    earlier_bytes: (@earlier_bytes <<% 8) | (@last_bytes >> 56),
    last_bytes: (@last_bytes <<% 8) | u64(byte),
  }
}

pub fn Word.choice(self) -> Choice? {
  if self == plural { return :plural }
  if self == ordinal { return :ordinal }
  if self == select { :select } else { none }
}

pub fn Word.is_format(self) -> Bool { formats.has(self) }
pub fn Word.is_category(self) -> Bool { categories.has(self) }

pub fn Word.is_selector(self, choice: Choice?) -> Bool { choice is some(:select) or @is_category() }

fn spell(text: Str) -> Word {
  var word = empty
  for byte in text.bytes { word = word.followed_by(byte) }
  word
}

pub spec fn Word.followed_by_all(self, bytes: [u8]) -> Word {
  last = bytes.last() else return self
  @followed_by_all(bytes[..bytes.size - 1]).followed_by(last)
}

// Keeping only eight bytes never makes one word pass for another.
pub proof fn recognizes_whole_words(word: [u8]) {
  require every byte in word { byte != 0 }

  spec found = empty.followed_by_all(word)
  claim (found == plural) == (word == "plural".bytes)
  claim (found == other) == (word == "other".bytes)
  claim found.is_category() == grammar.is_category(word)

  matches_only_itself(word, "plural")
  matches_only_itself(word, "other")
  matches_only_itself(word, "zero")
  matches_only_itself(word, "one")
  matches_only_itself(word, "two")
  matches_only_itself(word, "few")
  matches_only_itself(word, "many")
}

proof fn matches_only_itself(word: [u8], keyword: [u8]) {
  require keyword.size < 8, every byte in word + keyword { byte != 0 }
  claim (empty.followed_by_all(word) == empty.followed_by_all(keyword)) == (word == keyword)

  ends_alike(word, keyword, 8)
}

// If a word's last `count` bytes are those of a shorter keyword, it's that keyword.
proof fn ends_alike(a: [u8], b: [u8], count: Int) {
  require b.size < count <= 8, every byte in a { byte != 0 }, every byte in b { byte != 0 }

  spec limit = 1 << (8 * count)
  claim if empty.followed_by_all(a).last_bytes % limit
      == empty.followed_by_all(b).last_bytes % limit {
    a == b
  }

  if a.size > 0 and b.size > 0 { ends_alike(a[..a.size - 1], b[..b.size - 1], count - 1) }

  // With a constant for `limit`, this proof is quicker.
  cases count
}

test "only a whole keyword is recognized" {
  expect spell("zero").is_category()
  for text in ["on", "none", "One", "others", "a_long_word_then_other"] {
    expect not spell(text).is_category()
  }

  expect spell("selectordinal").choice() == :ordinal
  for text in ["tordinal", "xselectordinal", "Selectordinal", "a_long_word_selectordinal"] {
    expect spell(text).choice() is none
  }
}
