// Recognizes keywords in words of any length that arrive a byte at a time.
import ./choices { Choice }
import ./rules/grammar

// A word's last 16 bytes. Keywords are shorter than that, and no word holds a zero byte, so a word
// can only equal a keyword if it's all of that keyword.
pub type Word { earlier_bytes: u64, last_bytes: u64 }

pub const empty = Word { earlier_bytes: 0, last_bytes: 0 }
pub const other = spell("other")
pub const offset = spell("offset")
const plural = spell("plural")
const ordinal = spell("selectordinal")
const select = spell("select")
const formats = [spell("number"), spell("date"), spell("time")]
const categories = [other, spell("one"), spell("few"), spell("many"), spell("two"), spell("zero")]

pub fn Word.followed_by(self, byte: u8) -> Word {
  Word {
    earlier_bytes: (@earlier_bytes <<% 8) | (@last_bytes >> 56),
    last_bytes: (@last_bytes <<% 8) | u64(byte),
  }
}

pub fn Word.choice(self) -> Choice? {
  if self == plural { return :plural }
  if self == ordinal { return :ordinal }
  if self == select { :select } else { none }
}

pub fn Word.is_format(self) -> Bool { formats.has(self) }
pub fn Word.is_category(self) -> Bool { categories.has(self) }

pub fn Word.is_selector(self, choice: Choice) -> Bool { not choice.counts or @is_category() }

fn spell(text: Str) -> Word {
  var word = empty
  for byte in text.bytes { word = word.followed_by(byte) }
  word
}

pub spec fn Word.followed_by_all(self, bytes: [u8]) -> Word {
  last = bytes.last() else return self
  @followed_by_all(bytes[..bytes.size - 1]).followed_by(last)
}

// Keeping only 16 bytes never makes one word pass for another.
pub proof fn recognizes_whole_words(word: [u8]) {
  require every byte in word { byte != 0 }

  spec found = empty.followed_by_all(word)
  claim (found.choice() is some(:plural)) == (word == "plural".bytes)
  claim (found.choice() is some(:ordinal)) == (word == "selectordinal".bytes)
  claim (found.choice() is some(:select)) == (word == "select".bytes)
  claim found.is_format() == grammar.is_format(word)
  claim (found == offset) == (word == "offset".bytes)
  claim (found == other) == (word == "other".bytes)
  claim found.is_category() == grammar.is_category(word)

  matches_only_itself(word, "plural")
  matches_only_itself(word, "selectordinal")
  matches_only_itself(word, "select")
  matches_only_itself(word, "number")
  matches_only_itself(word, "date")
  matches_only_itself(word, "time")
  matches_only_itself(word, "offset")
  matches_only_itself(word, "other")
  matches_only_itself(word, "zero")
  matches_only_itself(word, "one")
  matches_only_itself(word, "two")
  matches_only_itself(word, "few")
  matches_only_itself(word, "many")
}

proof fn matches_only_itself(word: [u8], keyword: [u8]) {
  require keyword.size < 16, every byte in word + keyword { byte != 0 }
  claim (empty.followed_by_all(word) == empty.followed_by_all(keyword)) == (word == keyword)

  if empty.followed_by_all(word) == empty.followed_by_all(keyword) {
    prove every back in 0..16 { from_end(word, back) == from_end(keyword, back) } by {
      // Both sides are the same byte of the same Word.
      holds_last_bytes(word, back)
      holds_last_bytes(keyword, back)
    }

    ends_alike(word, keyword)
  }
}

// The byte that has `back` bytes after it, or zero if there's none.
spec fn from_end(bytes: [u8], back: Int) -> u8 { bytes.get(bytes.size - 1 - back) else 0 }

spec fn Word.from_end(self, back: Int) -> u8 {
  require 0 <= back < 16

  if back < 8 {
    u8.wrap(@last_bytes >> (8 * back))
  } else {
    u8.wrap(@earlier_bytes >> (8 * (back - 8)))
  }
}

proof fn moves_bytes_back(word: Word, byte: u8, back: Int) {
  require 0 <= back < 16
  claim word.followed_by(byte).from_end(back)
    == if back == 0 { byte } else { word.from_end(back - 1) }
}

proof fn holds_last_bytes(word: [u8], back: Int) {
  require 0 <= back < 16
  claim empty.followed_by_all(word).from_end(back) == from_end(word, back)

  if word.last() is some(last) {
    start = word[..word.size - 1]
    moves_bytes_back(empty.followed_by_all(start), last, back)
    if back > 0 { holds_last_bytes(start, back - 1) }
  }
}

proof fn ends_alike(a: [u8], b: [u8]) {
  require every byte in a { byte != 0 }, every byte in b { byte != 0 }
  require every back in 0..b.size + 1 { from_end(a, back) == from_end(b, back) }
  claim a == b
}
