// README.md's grammar as a tree, and what translating should do to it. None of this uses the state
// table.
import /src/accents
import /src/config { Config }
import /src/growth
import /src/padding { Pad }

// Any line may begin with this.
pub const byte_order_mark: [u8] = [0xEF, 0xBB, 0xBF]

// A key, a name, a kind or a selector, with the spaces and tabs around it.
pub spec data Spaced { before: List<u8>, word: List<u8>, after: List<u8> }

pub spec type Part =
  | character(List<u8>)
  | escape(List<u8>)  // This holds what follows the backslash.
  | number_sign
  | placeholder(name: Spaced)
  | formatted(head: Head, style: List<Part>?)
  | choice(head: Head, offset: Spaced?, branches: List<Branch>, blanks: List<u8>)
  | tag(List<Part>)  // This holds what's between the angle brackets.
  | entity(has_number_sign: Bool, name: List<u8>)

pub spec data Head { name: Spaced, kind: Spaced }
pub spec data Branch { selector: Spaced, parts: List<Part> }
pub spec data Entry { key: Spaced, blanks: List<u8>, message: List<Part> }

// How each is written.

pub spec fn Spaced.source(self) -> [u8] { @before + @word + @after }
pub spec fn Head.source(self) -> [u8] { ['{'] + @name.source() + [','] + @kind.source() }
pub spec fn Entry.source(self) -> [u8] { @key.source() + ['='] + @blanks + source_of(@message) }
pub spec fn Branch.source(self) -> [u8] { @selector.source() + ['{'] + source_of(@parts) + ['}'] }
pub spec fn source_of(parts: [Part]) -> [u8] { parts.flat_map(part => part.source()) }

pub spec fn source_of_branches(branches: [Branch]) -> [u8] {
  branches.flat_map(branch => branch.source())
}

pub spec fn source_of_style(style: List<Part>?) -> [u8] {
  if style is some(parts) { [','] + source_of(parts) } else { [] }
}

// An offset's word is its digits.
pub spec fn source_of_offset(offset: Spaced?) -> [u8] {
  digits = offset else return []
  digits.before + "offset:".bytes + digits.word + digits.after
}

pub spec fn entity_start(has_number_sign: Bool) -> [u8] {
  if has_number_sign { "&#" } else { "&" }
}

pub spec fn Part.source(self) -> [u8] {
  match self {
    :character(bytes) => bytes
    :escape(bytes) => ['\\'] + bytes
    :number_sign => ['#']
    :placeholder(name) => ['{'] + name.source() + ['}']
    :tag(inside) => ['<'] + source_of(inside) + ['>']
    :entity(has_number_sign, name) => entity_start(has_number_sign) + name + [';']
    :formatted(head, style) => head.source() + source_of_style(style) + ['}']
    :choice(head, offset, branches, blanks) => head.source()
      + [',']
      + source_of_offset(offset)
      + source_of_branches(branches)
      + blanks
      + ['}']
  }
}

// Which are well formed. `depth` is the number of braces around a part.

pub spec fn is_blank(bytes: [u8]) -> Bool {
  every byte in bytes { byte is ' ' | '\t' }
}

pub spec fn is_name_byte(byte: u8) -> Bool {
  byte.is_letter() or byte.is_digit() or byte is '_' | '.' | '-'
}

pub spec fn Spaced.has_only_blanks(self) -> Bool { is_blank(@before) and is_blank(@after) }

pub spec fn Spaced.is_name(self) -> Bool {
  @has_only_blanks() and @word.size > 0 and every byte in @word { is_name_byte(byte) }
}

pub spec fn is_category(word: [u8]) -> Bool {
  word == "zero".bytes
    or word == "one".bytes
    or word == "two".bytes
    or word == "few".bytes
    or word == "many".bytes
    or word == "other".bytes
}

pub spec fn is_format(word: [u8]) -> Bool {
  word == "number".bytes or word == "date".bytes or word == "time".bytes
}

pub spec fn is_choice(word: [u8]) -> Bool {
  word == "plural".bytes or word == "selectordinal".bytes or word == "select".bytes
}

pub spec fn is_number(word: [u8]) -> Bool {
  word.size > 0 and every byte in word { byte.is_digit() }
}

pub spec fn Head.is_well_formed(self) -> Bool { @name.is_name() and @kind.has_only_blanks() }
pub spec fn Head.is_select(self) -> Bool { @kind.word == "select".bytes }

pub spec fn Spaced.is_offset(self) -> Bool {
  @has_only_blanks() and is_number(@word) and @after.size > 0
}

pub spec fn Spaced.is_selector(self, is_select: Bool) -> Bool {
  if is_select { return @is_name() }
  @has_only_blanks() and (is_category(@word) or (@word.first() == '=' and is_number(@word[1..])))
}

pub spec fn is_character(bytes: [u8]) -> Bool {
  bytes.size > 0
    and utf8_whole(bytes, 0)
    and bytes.size == utf8_width(bytes[0])
    and bytes[0] is not '{' | '}' | '\\' | '#' | '\r' | '\n'
}

pub spec fn is_escape(bytes: [u8]) -> Bool {
  (bytes.size == 1 and bytes[0] is '{' | '}' | '#' | '\\' | 'n' | 't')
    or (bytes.size == 5
      and bytes[0] == 'u'
      and every i in 1..5 { bytes[i] is '0'..='9' | 'a'..='f' | 'A'..='F' })
}

pub spec fn is_style(parts: [Part]) -> Bool {
  every part in parts {
    part is :number_sign or (part is :character(bytes) and is_character(bytes))
  }
}

// Whether it's well formed, and is neither a choice nor markup.
pub spec fn Part.is_simple(self, depth: Int) -> Bool {
  match self {
    :character(bytes) => is_character(bytes)
    :escape(bytes) => is_escape(bytes)
    :number_sign => true
    :placeholder(name) => depth < 64 and name.is_name()
    :formatted(head, style) =>
      depth < 64 and head.is_well_formed() and is_format(head.kind.word) and is_style(style else [])
    :choice(_, _, _, _) | :tag(_) | :entity(_, _) => false
  }
}

pub spec fn Part.is_byte(self, byte: u8) -> Bool { self is :character(bytes) and bytes == [byte] }

pub type Quote = unquoted | double | single

// The quote that's open after the start of a tag.
pub spec fn quote_after(start: [Part]) -> Quote {
  last = start.last() else return :unquoted
  match quote_after(start[..start.size - 1]) {
    :unquoted if last.is_byte('"') => :double
    :unquoted if last.is_byte('\'') => :single
    :double if not last.is_byte('"') => :double
    :single if not last.is_byte('\'') => :single
    else => :unquoted
  }
}

pub spec fn stays_in_tag(start: [Part], depth: Int) -> Bool {
  last = start.last() else return true
  earlier = start[..start.size - 1]
  stays_in_tag(earlier, depth)
    and last.is_simple(depth)
    and not (last.is_byte('>') and quote_after(earlier) is :unquoted)
}

// These two are about what follows a `<` and a `&`.
pub spec fn opens_tag(rest: [u8]) -> Bool {
  rest.size > 0 and (rest[0].is_letter() or rest[0] == '/')
}

pub spec fn makes_entity(rest: [u8]) -> Bool {
  if rest.first() == '#' { ends_entity(0, rest[1..]) } else { ends_entity(0, rest) }
}

pub spec fn is_entity_byte(byte: u8) -> Bool { byte.is_letter() or byte.is_digit() }

// Whether `rest` begins with the end of an entity whose name has `size` characters so far.
pub spec fn ends_entity(size: Int, rest: [u8]) -> Bool {
  first = rest.first() else return false
  if first == ';' { return size > 0 }
  is_entity_byte(first) and size < 31 and ends_entity(size + 1, rest[1..])
}

pub spec fn Part.begins_markup(self, rest: [u8]) -> Bool {
  (@is_byte('<') and opens_tag(rest)) or (@is_byte('&') and makes_entity(rest))
}

// What reads as a tag or an entity has to be one in the tree, and not a row of characters.
pub spec fn hides_no_markup(parts: [Part]) -> Bool {
  first = parts.first() else return true
  not first.begins_markup(source_of(parts[1..])) and hides_no_markup(parts[1..])
}

pub spec fn Part.is_well_formed(self, has_markup: Bool, depth: Int) -> Bool {
  match self {
    :tag(inside) => has_markup
      and opens_tag(source_of(inside))
      and stays_in_tag(inside, depth)
      and quote_after(inside) is :unquoted
    :entity(_, name) => has_markup
      and 1 <= name.size <= 31
      and every byte in name { is_entity_byte(byte) }
    :choice(head, offset, branches, blanks) => depth + 1 < 64
      and head.is_well_formed()
      and is_choice(head.kind.word)
      and (offset is none
        or (offset is some(digits) and digits.is_offset() and not head.is_select()))
      and is_blank(blanks)
      and has_other(branches)
      and every branch in branches {
        branch.is_well_formed(has_markup, head.is_select(), depth + 2)
      }
    else => @is_simple(depth)
  }
}

pub spec fn has_other(branches: [Branch]) -> Bool {
  any branch in branches { branch.selector.word == "other".bytes }
}

pub spec fn Branch.is_well_formed(self, has_markup: Bool, is_select: Bool, depth: Int) -> Bool {
  @selector.is_selector(is_select)
    and (not has_markup or hides_no_markup(@parts))
    and every part in @parts { part.is_well_formed(has_markup, depth) }
}

// All the blanks after the `=` belong in `blanks`.
pub spec fn Entry.is_well_formed(self, has_markup: Bool) -> Bool {
  @key.is_name()
    and is_blank(@blanks)
    and source_of(@message).first() is not some(' ' | '\t')
    and (not has_markup or hides_no_markup(@message))
    and every part in @message { part.is_well_formed(has_markup, 0) }
}

// What each is translated to. Only text changes. `has_count` says whether a plural or an ordinal is
// around a part.

pub spec fn Part.visible_length(self, has_count: Bool) -> Int {
  match self {
    :character(_) | :escape(_) | :entity(_, _) => 1
    :number_sign => if has_count { 0 } else { 1 }
    :placeholder(_) | :formatted(_, _) | :choice(_, _, _, _) | :tag(_) => 0
  }
}

pub spec fn visible_length(parts: [Part], has_count: Bool) -> Int {
  parts.sum(part => part.visible_length(has_count))
}

pub spec fn Part.translated(self, config: Config, has_count: Bool) -> Part {
  match self {
    :character(bytes) if bytes.size == 1 => :character(accents.lookalike(bytes[0]))
    :choice(head, offset, branches, blanks) => {
      has_count_inside = has_count or not head.is_select()
      :choice(
        head,
        offset,
        branches.map(branch => branch.translated(config, has_count_inside)),
        blanks,
      )
    }
    else => self
  }
}

pub spec fn characters(ascii: [u8]) -> [Part] { ascii.map(byte => Part.character([byte])) }

pub spec fn part_for(pad: Pad) -> Part {
  spelling = pad.spelling()
  if spelling[0] == '\\' { :escape(spelling[1..]) } else { :character(spelling) }
}

// Every eighth is a space, unless it's the last.
pub spec fn in_words(part: Part, count: Int) -> [Part] {
  require count >= 0
  claim result.size == count
  claim every added in result { added == part or added == :character([' ']) }

  if count <= 8 { return [part].repeat(count) }
  [part].repeat(7) + characters(" ") + in_words(part, count - 8)
}

pub spec fn all_translated(config: Config, parts: [Part], has_count: Bool) -> [Part] {
  parts.map(part => part.translated(config, has_count))
}

// The padding that follows the byte `before`.
pub spec fn padding_after(config: Config, before: u8?, count: Int) -> [Part] {
  require count >= 0

  words = in_words(part_for(config.pad), count)
  if count > 0 and config.has_markup and config.pad.may_make_markup(before) {
    [Part.escape(config.pad.unicode_escape()[1..])] + words[1..]
  } else {
    words
  }
}

pub spec fn padding_of(config: Config, parts: [Part], has_count: Bool) -> [Part] {
  before = source_of(all_translated(config, parts, has_count)).last()
  padding_after(config, before, growth.promised(visible_length(parts, has_count)))
}

pub spec fn padded(config: Config, parts: [Part], has_count: Bool) -> [Part] {
  all_translated(config, parts, has_count) + padding_of(config, parts, has_count)
}

pub spec fn Branch.translated(self, config: Config, has_count: Bool) -> Branch {
  Branch { selector: @selector, parts: padded(config, @parts, has_count) }
}

pub spec fn Entry.translated(self, config: Config) -> Entry {
  Entry { ..self, message: characters("[") + padded(config, @message, false) + characters("]") }
}

// An example, to show that these definitions mean what they seem to.
pub proof fn example() {
  spec config = Config {}
  spec name = Spaced { before: [], word: "n".bytes, after: [] }
  spec branch = Branch {
    selector: Spaced { ..name, word: "other".bytes },
    parts: [:number_sign, :escape("t".bytes)],
  }

  spec head = Head { name, kind: Spaced { ..name, word: "plural".bytes } }
  spec plural = Part.choice(head, none, [branch], [])
  spec entry = Entry { key: name, blanks: " ".bytes, message: [:character("a".bytes), plural] }
  claim entry.is_well_formed(false)
  claim entry.source() == `n= a{n,plural,other{#\t}}`.bytes
  claim entry.translated(config).source() == `n= [å{n,plural,other{#\t~}}~]`.bytes

  prove plural.translated(config, false).source() == `{n,plural,other{#\t~}}`.bytes
  prove source_of(padded(config, entry.message, false))
    == "å".bytes + plural.translated(config, false).source() + ['~']
  prove source_of(entry.translated(config).message)
    == ['['] + source_of(padded(config, entry.message, false)) + [']']
}

// A branch or a message grows by exactly what the table gives for its own visible length.
pub proof fn grows_by_the_table(config: Config, parts: [Part], has_count: Bool) {
  spec length = visible_length(parts, has_count)
  claim visible_length(padded(config, parts, has_count), has_count)
    == length + growth.promised(length)

  // Translating keeps each part's length, so all the growth is the padding's.
  prove every part in parts {
    part.translated(config, has_count).visible_length(has_count) == part.visible_length(has_count)
  }

  prove visible_length(all_translated(config, parts, has_count), has_count) == length
}

// Each character of padding is one character or one escape, so it's never syntax.
pub proof fn padding_is_text(config: Config, before: u8?, count: Int) {
  require count >= 0
  claim padding_after(config, before, count).size == count
  claim every part in padding_after(config, before, count) {
    (part is :character(bytes) and is_character(bytes))
      or (part is :escape(escaped) and is_escape(escaped))
  }
}
