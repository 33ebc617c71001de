// README.md's grammar as a tree, and what translating should do to it. None of this uses the state
// table.
import /src/accents
import /src/growth
import /src/output

// A key, a name, a selector or `plural`, with the spaces and tabs around it.
pub spec data Spaced { before: List<u8>, word: List<u8>, after: List<u8> }

pub spec type Part =
  | character(List<u8>)
  | escape(List<u8>)  // This holds what follows the backslash.
  | number_sign
  | placeholder(name: Spaced)
  | plural(name: Spaced, kind: Spaced, branches: List<Branch>, blanks: List<u8>)

pub spec data Branch { selector: Spaced, parts: List<Part> }
pub spec data Entry { key: Spaced, blanks: List<u8>, message: List<Part> }

// How each is written.

pub spec fn Spaced.source(self) -> [u8] { @before + @word + @after }
pub spec fn Entry.source(self) -> [u8] { @key.source() + ['='] + @blanks + source_of(@message) }
pub spec fn Branch.source(self) -> [u8] { @selector.source() + ['{'] + source_of(@parts) + ['}'] }
pub spec fn source_of(parts: [Part]) -> [u8] { parts.flat_map(part => part.source()) }

pub spec fn source_of_branches(branches: [Branch]) -> [u8] {
  branches.flat_map(branch => branch.source())
}

pub spec fn Part.source(self) -> [u8] {
  match self {
    :character(bytes) => bytes
    :escape(bytes) => ['\\'] + bytes
    :number_sign => ['#']
    :placeholder(name) => ['{'] + name.source() + ['}']
    :plural(name, kind, branches, blanks) => ['{']
      + name.source()
      + [',']
      + kind.source()
      + [',']
      + source_of_branches(branches)
      + blanks
      + ['}']
  }
}

// Which are well formed. `depth` is the number of braces around a part.

pub spec fn is_blank(bytes: [u8]) -> Bool {
  every byte in bytes { byte is ' ' | '\t' }
}

pub spec fn is_name_byte(byte: u8) -> Bool {
  byte.is_letter() or byte.is_digit() or byte is '_' | '.' | '-'
}

pub spec fn Spaced.has_only_blanks(self) -> Bool { is_blank(@before) and is_blank(@after) }

pub spec fn Spaced.is_name(self) -> Bool {
  @has_only_blanks() and @word.size > 0 and every byte in @word { is_name_byte(byte) }
}

pub spec fn is_category(word: [u8]) -> Bool {
  word == "zero".bytes
    or word == "one".bytes
    or word == "two".bytes
    or word == "few".bytes
    or word == "many".bytes
    or word == "other".bytes
}

pub spec fn is_format(word: [u8]) -> Bool {
  word == "number".bytes or word == "date".bytes or word == "time".bytes
}

pub spec fn Spaced.is_selector(self) -> Bool {
  is_number = @word.size > 1 and @word[0] == '=' and every byte in @word[1..] { byte.is_digit() }
  @has_only_blanks() and (is_category(@word) or is_number)
}

pub spec fn is_character(bytes: [u8]) -> Bool {
  bytes.size > 0
    and utf8_whole(bytes, 0)
    and bytes.size == utf8_width(bytes[0])
    and bytes[0] is not '{' | '}' | '\\' | '#' | '\r' | '\n'
}

pub spec fn is_escape(bytes: [u8]) -> Bool {
  (bytes.size == 1 and bytes[0] is '{' | '}' | '#' | '\\' | 'n' | 't')
    or (bytes.size == 5
      and bytes[0] == 'u'
      and every i in 1..5 { bytes[i] is '0'..='9' | 'a'..='f' | 'A'..='F' })
}

pub spec fn Part.is_well_formed(self, depth: Int) -> Bool {
  match self {
    :character(bytes) => is_character(bytes)
    :escape(bytes) => is_escape(bytes)
    :number_sign => true
    :placeholder(name) => depth < 64 and name.is_name()
    :plural(name, kind, branches, blanks) => depth + 1 < 64
      and name.is_name()
      and kind.has_only_blanks()
      and kind.word == "plural".bytes
      and is_blank(blanks)
      and has_other(branches)
      and every branch in branches { branch.is_well_formed(depth + 2) }
  }
}

pub spec fn has_other(branches: [Branch]) -> Bool {
  any branch in branches { branch.selector.word == "other".bytes }
}

pub spec fn Branch.is_well_formed(self, depth: Int) -> Bool {
  @selector.is_selector() and every part in @parts { part.is_well_formed(depth) }
}

// All the blanks after the `=` belong in `blanks`.
pub spec fn Entry.is_well_formed(self) -> Bool {
  @key.is_name()
    and is_blank(@blanks)
    and source_of(@message).first() is not some(' ' | '\t')
    and every part in @message { part.is_well_formed(0) }
}

// What each is translated to. Keys, names, selectors and escapes stay as they are.

pub spec fn Part.visible_length(self, is_in_branch: Bool) -> Int {
  match self {
    :character(_) | :escape(_) => 1
    :number_sign => if is_in_branch { 0 } else { 1 }
    :placeholder(_) | :plural(_, _, _, _) => 0
  }
}

pub spec fn visible_length(parts: [Part], is_in_branch: Bool) -> Int {
  parts.sum(part => part.visible_length(is_in_branch))
}

pub spec fn Part.translated(self) -> Part {
  match self {
    :character(bytes) if bytes.size == 1 => :character(accents.lookalike(bytes[0]))
    :plural(name, kind, branches, blanks) =>
      :plural(name, kind, branches.map(branch => branch.translated()), blanks)
    else => self
  }
}

pub spec fn characters(ascii: [u8]) -> [Part] { ascii.map(byte => Part.character([byte])) }

pub spec fn padded(parts: [Part], is_in_branch: Bool) -> [Part] {
  padding = output.filler(growth.promised(visible_length(parts, is_in_branch)))
  parts.map(part => part.translated()) + characters(padding)
}

pub spec fn Branch.translated(self) -> Branch {
  Branch { selector: @selector, parts: padded(@parts, true) }
}

pub spec fn Entry.translated(self) -> Entry {
  Entry { ..self, message: characters("[") + padded(@message, false) + characters("]") }
}

// An example, to show that these definitions mean what they seem to.
pub proof fn example() {
  spec name = Spaced { before: [], word: "n".bytes, after: [] }
  spec branch = Branch {
    selector: Spaced { ..name, word: "other".bytes },
    parts: [:number_sign, :escape("t".bytes)],
  }

  spec plural = Part.plural(name, Spaced { ..name, word: "plural".bytes }, [branch], [])
  spec entry = Entry { key: name, blanks: " ".bytes, message: [:character("a".bytes), plural] }
  claim entry.is_well_formed()
  claim entry.source() == `n= a{n,plural,other{#\t}}`.bytes
  claim entry.translated().source() == `n= [å{n,plural,other{#\t~}}~]`.bytes

  tilde = Part.character("~".bytes)
  prove padded(branch.parts, true) == branch.parts + [tilde]
  prove plural.translated().source() == `{n,plural,other{#\t~}}`.bytes
  prove Part.character("a".bytes).translated() == :character("å".bytes)
  prove padded(entry.message, false) == [:character("å".bytes), plural.translated(), tilde]
  prove source_of(padded(entry.message, false)) == "å".bytes + plural.translated().source() + ['~']
  prove source_of(entry.translated().message)
    == ['['] + source_of(padded(entry.message, false)) + [']']
}

// A branch or a message grows by exactly what the table gives for its own visible length.
pub proof fn grows_by_the_table(parts: [Part], is_in_branch: Bool) {
  spec length = visible_length(parts, is_in_branch)
  claim visible_length(padded(parts, is_in_branch), is_in_branch)
    == length + growth.promised(length)
}

pub proof fn stays_well_formed(entry: Entry) {
  require entry.is_well_formed()
  claim entry.translated().is_well_formed()

  padded_is_well_formed(entry.message, 0, false)
}

proof fn padded_is_well_formed(parts: [Part], depth: Int, is_in_branch: Bool) {
  require 0 <= depth <= 64, every part in parts { part.is_well_formed(depth) }
  decreases (64 - depth, 1)
  claim every part in padded(parts, is_in_branch) { part.is_well_formed(depth) }

  prove every part in parts { part.translated().is_well_formed(depth) } by {
    part_stays_well_formed(part, depth)
  }
}

proof fn part_stays_well_formed(part: Part, depth: Int) {
  require 0 <= depth <= 64, part.is_well_formed(depth)
  decreases (64 - depth, 0)
  claim part.translated().is_well_formed(depth)

  if part is :plural(_, _, branches, _) {
    prove every branch in branches { branch.translated().is_well_formed(depth + 2) } by {
      padded_is_well_formed(branch.parts, depth + 2, true)
    }
  }
}
