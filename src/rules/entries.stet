// Proves that every well-formed line is accepted, and translated as grammar.stet says.
import /src/accents
import /src/choices { Choice }
import /src/config { Config }
import /src/growth
import /src/keywords
import /src/model { Model, Nesting, Outcome, Scope, reads_joined, reads_kept_run, fresh, translate }
import /src/padding { Pad }
import /src/syntax { State }
import ./grammar {
  Branch, Entry, Head, Part, Quote, Spaced, byte_order_mark, characters, has_other, is_blank,
  is_category, is_name_byte, padded, quote_after, source_of, source_of_branches, source_of_offset,
  source_of_style, stays_in_tag, visible_length,
}
import ./lines { is_line_break }
import ./lookahead { end_settles, settled }

pub proof fn entries_are_translated(config: Config, mark: [u8], entry: Entry) {
  require mark == [] or mark == byte_order_mark, entry.is_well_formed(config.has_markup)
  claim translate(config, mark + entry.source())
    == Outcome { catalog: mark + entry.translated(config).source(), reports: [] }

  start = mark + entry.key.source() + ['='] + entry.blanks
  message = source_of(entry.message)
  before = fresh(config).read_all(start)
  opened = Model { ..before.write("["), state: :text }
  reads_up_to_message(config, mark, entry)
  reads_joined(fresh(config), start, message)
  prove mark + entry.source() == start + message
  prove before.read_all(message).read('\n') == opened.read_all(message).read('\n') by {
    if message.size > 0 { prove before.read(message[0]) == opened.read(message[0]) }
  }

  reads_parts(opened, entry.message)
  end_settles(opened.read_all(message), '\n')
  reads_message_end(settled(opened.read_all(message)))
  source_of_padded(config, entry.message, false)
  padding = filler_of(config, entry.message, false)
  prove source_of(entry.translated(config).message)
    == ['['] + accented(config, entry.message, false) + padding + [']']
  prove opened.read_all(message).read('\n').catalog
    == start + ['['] + accented(config, entry.message, false) + padding + [']', '\n']
}

// A blank line or a comment is copied, and never reported.
pub proof fn comments_are_copied(config: Config, mark: [u8], indent: [u8], comment: [u8]) {
  require mark == [] or mark == byte_order_mark, is_blank(indent)
  require comment == [] or comment[0] == '#', every byte in comment { not is_line_break(byte) }

  spec line = mark + indent + comment
  claim translate(config, line) == Outcome { catalog: line, reports: [] }

  reads_mark(config, mark)
  marked = fresh(config).read_all(mark)
  if indent.size > 0 { reads_kept_run(marked.read(indent[0]), indent[1..]) }
  indented = marked.read_all(indent)
  prove copies(marked, indent) and indented.state is :line_start | :indent
  if comment.size > 0 { reads_comment(indented.read('#'), comment[1..]) }
  last = indented.read_all(comment)
  prove copies(indented, comment) and last.state is :line_start | :indent | :comment
  prove wrote(last, last.read('\n'), "\n")
  reads_joined(fresh(config), mark, indent)
  reads_joined(fresh(config), mark + indent, comment)
}

// The rest of this file is the proof. It has a lemma for each piece of the grammar.

// The model wrote these bytes, and reported nothing.
spec fn wrote(from: Model, to: Model, bytes: [u8]) -> Bool {
  to.catalog == from.catalog + bytes and to.reports == from.reports and to.held == from.held
}

// It copies these bytes, and only its place in the syntax changes.
spec fn copies(from: Model, bytes: [u8]) -> Bool {
  to = from.read_all(bytes)
  wrote(from, to, bytes)
    and to.nesting == from.nesting
    and to.around_placeholder == from.around_placeholder
    and to.allows_offset == from.allows_offset
}

spec fn has_count_in(current: Model) -> Bool { current.nesting.innermost.has_count }

spec fn is_in_text(current: Model) -> Bool { current.state is :text and is_between_parts(current) }

spec fn is_between_parts(current: Model) -> Bool {
  current.state.is_text_or_tag()
    and current.held == []
    and 0 <= current.nesting.depth <= 64
    and current.nesting.outer.size == current.nesting.depth
}

spec fn accented(config: Config, parts: [Part], has_count: Bool) -> [u8] {
  source_of(grammar.all_translated(config, parts, has_count))
}

spec fn filler_of(config: Config, parts: [Part], has_count: Bool) -> [u8] {
  before = accented(config, parts, has_count).last()
  escapes_first = config.has_markup and config.pad.may_make_markup(before)
  config.pad.filler(growth.promised(visible_length(parts, has_count)), escapes_first)
}

proof fn source_of_padded(config: Config, parts: [Part], has_count: Bool) {
  spec padding = filler_of(config, parts, has_count)
  claim source_of(padded(config, parts, has_count)) == accented(config, parts, has_count) + padding

  count = growth.promised(visible_length(parts, has_count))
  source_of_words(config.pad, count)
}

proof fn source_of_words(pad: Pad, count: Int) {
  require count >= 0

  spec part = grammar.part_for(pad)
  spec words = grammar.in_words(part, count)
  claim source_of(words) == pad.words(count, 8)
  claim if count > 0 { source_of(words[1..]) == pad.words(count - 1, 7) }

  if count > 8 { source_of_words(pad, count - 8) }
  first_word = if count > 8 { 7 } else { count }
  source_of_repeated(part, first_word)
  if count > 0 { source_of_repeated(part, first_word - 1) }
  prove part.source() == pad.spelling()
  if count > 8 {
    // Splitting off the first word makes this proof quicker.
    prove words[1..] == [part].repeat(6) + characters(" ") + grammar.in_words(part, count - 8)
  } else if count > 0 {
    prove words[1..] == [part].repeat(count - 1)
  }
}

proof fn source_of_repeated(part: Part, count: Int) {
  require count >= 0
  claim source_of([part].repeat(count)) == part.source().repeat(count)

  if count > 0 { source_of_repeated(part, count - 1) }
}

proof fn reads_mark(config: Config, mark: [u8]) {
  require mark == [] or mark == byte_order_mark
  claim copies(fresh(config), mark) and fresh(config).read_all(mark).state is :line_start | :indent

  unfold fresh(config).read_all(mark) 4
}

proof fn reads_comment(from: Model, text: [u8]) {
  require from.state is :comment, every byte in text { not is_line_break(byte) }
  claim copies(from, text) and from.read_all(text).state is :comment

  if text.size > 0 { reads_comment(from.read(text[0]), text[1..]) }
}

proof fn reads_up_to_message(config: Config, mark: [u8], entry: Entry) {
  require mark == [] or mark == byte_order_mark, entry.is_well_formed(config.has_markup)

  spec start = mark + entry.key.source() + ['='] + entry.blanks
  claim copies(fresh(config), start) and fresh(config).read_all(start).state is :before_message

  key = entry.key.source()
  marked = fresh(config).read_all(mark)
  indented = Model { ..marked, state: :indent }
  reads_mark(config, mark)
  prove marked.read(key[0]) == indented.read(key[0])
  prove marked.read_all(key) == indented.read_all(key)
  reads_name(indented, entry.key)
  reads_kept_run(marked.read_all(key).read('='), entry.blanks)
  reads_joined(fresh(config), mark, key)
  reads_around(fresh(config), mark + key, '=', entry.blanks)
}

proof fn reads_message_end(from: Model) {
  require from.state is :text, from.nesting.depth == 0, from.nesting.outer == []

  spec padding = from.filler()
  claim from.read('\n').catalog == from.catalog + padding + [']', '\n']
  claim from.read('\n').reports == from.reports
}

proof fn reads_around(from: Model, first: [u8], byte: u8, second: [u8]) {
  claim from.read_all(first + [byte] + second) == from.read_all(first).read(byte).read_all(second)
}

proof fn reads_spaced(from: Model, spaced: Spaced) {
  claim from.read_all(spaced.source())
    == from.read_all(spaced.before).read_all(spaced.word).read_all(spaced.after)

  reads_joined(from, spaced.before, spaced.word)
}

// This is for a key too.
proof fn reads_name(from: Model, name: Spaced) {
  require from.state is :indent | :before_name, name.is_name()

  spec to = from.read_all(name.source())
  claim copies(from, name.source())
  claim if from.state is :indent {
    to.state is :key | :after_key
  } else {
    to.state is :name | :after_name
  }

  reads_spaced(from, name)
  reads_kept_run(from, name.before)
  at_word = from.read_all(name.before)
  reads_kept_run(at_word.read(name.word[0]), name.word[1..])
  if name.after.size > 0 {
    reads_kept_run(at_word.read_all(name.word).read(name.after[0]), name.after[1..])
  }
}

proof fn reads_keyword(from: Model, word: [u8]) {
  require from.state is :before_kind | :before_selector,
    word.size > 0,
    every byte in word { is_name_byte(byte) }

  spec to = from.read_all(word)
  claim copies(from, word) and to.word == keywords.empty.followed_by_all(word)
  claim to.state == if from.state is :before_kind { State.kind } else { State.selector_word }

  if word.size > 1 {
    reads_keyword(from, word[..word.size - 1])
    model.reads_last(from, word)
  }
}

// A head's bytes, up to the start of its kind's word and up to the end of it.
spec fn up_to_kind(head: Head) -> [u8] { ['{'] + head.name.source() + [','] + head.kind.before }
spec fn through_kind(head: Head) -> [u8] { up_to_kind(head) + head.kind.word }

proof fn reads_through_kind(from: Model, head: Head) {
  require is_between_parts(from),
    from.nesting.depth < 64,
    head.is_well_formed(),
    head.kind.is_name()

  spec start = through_kind(head)
  spec to = from.read_all(start)
  claim wrote(from, to, start) and to.state is :kind and to.around_placeholder == from.state
  claim to.nesting == from.nesting.open(from.column)
  claim to.word == keywords.empty.followed_by_all(head.kind.word)

  named = from.read('{').read_all(head.name.source())
  reads_opening(from)
  reads_name(from.read('{'), head.name)
  prove named.read(',') == Model { ..named.keep(','), state: :before_kind }
  reads_kept_run(named.read(','), head.kind.before)
  reads_keyword(named.read(',').read_all(head.kind.before), head.kind.word)
  reads_around(from, ['{'] + head.name.source(), ',', head.kind.before)
  reads_joined(from, up_to_kind(head), head.kind.word)
}

proof fn reads_opening(from: Model) {
  require is_between_parts(from), from.nesting.depth < 64

  spec to = from.read('{')
  claim wrote(from, to, ['{']) and to.state is :before_name and to.around_placeholder == from.state
  claim to.nesting == from.nesting.open(from.column)
}

// The model once it has read a head, and checked its kind.
spec fn after_head(from: Model, head: Head) -> Model {
  claim result.config == from.config

  start = through_kind(head)
  Model { ..from.read_all(start), state: :after_kind }.end_kind().read_all(head.kind.after)
}

proof fn reads_kind(from: Model, head: Head, next: u8) {
  require is_between_parts(from), from.nesting.depth < 64, head.is_well_formed(), next is ',' | '}'
  require grammar.is_format(head.kind.word)
    or (grammar.is_choice(head.kind.word) and from.state is :text)

  spec to = after_head(from, head)
  spec opened = from.nesting.open(from.column)
  claim from.read_all(head.source()).read(next) == to.read(next)
  claim wrote(from, to, head.source()) and to.around_placeholder == from.state
  claim if grammar.is_format(head.kind.word) {
    to.state is :after_format and to.nesting == opened
  } else {
    to.state is :after_kind
      and to.allows_offset == not head.is_select()
      and to.nesting == opened.begin_choice(choice_of(head))
  }

  start = through_kind(head)
  after = head.kind.after
  reads_through_kind(from, head)
  keywords.recognizes_whole_words(head.kind.word)
  prove head.source() == start + after
  reads_joined(from, start, after)
  at_end = from.read_all(start)
  ended = Model { ..at_end, state: :after_kind }.end_kind()
  prove at_end.read_all(after).read(next) == ended.read_all(after).read(next) by {
    if after.size > 0 { prove at_end.read(after[0]) == ended.read(after[0]) }
  }

  reads_kept_run(ended, after)
}

spec fn choice_of(head: Head) -> Choice {
  if head.is_select() {
    :select
  } else if head.kind.word == "plural".bytes {
    :plural
  } else {
    :ordinal
  }
}

proof fn reads_offset_word(from: Model) {
  require from.state is :before_selector, from.allows_offset

  spec to = from.read_all("offset:")
  claim wrote(from, to, "offset:") and to.nesting == from.nesting and to.state is :before_offset

  reads_keyword(from, "offset")
  keywords.recognizes_whole_words("offset")
  prove "offset:".bytes == "offset".bytes + [':']
  reads_around(from, "offset", ':', [])
}

proof fn reads_offset_number(from: Model, digits: [u8], blanks: [u8]) {
  require from.state is :before_offset, grammar.is_number(digits), is_blank(blanks), blanks.size > 0

  spec to = from.read_all(digits).read_all(blanks)
  claim wrote(from, to, digits + blanks)
    and to.nesting == from.nesting
    and to.state is :before_selector

  reads_kept_run(from.read(digits[0]), digits[1..])
  prove copies(from, digits) and from.read_all(digits).state is :offset
  reads_kept_run(from.read_all(digits).read(blanks[0]), blanks[1..])
}

proof fn reads_offset(from: Model, digits: Spaced) {
  require from.state is :before_selector, from.allows_offset, digits.is_offset()

  spec to = from.read_all(source_of_offset(digits))
  claim wrote(from, to, source_of_offset(digits))
  claim to.nesting == from.nesting and to.state is :before_selector

  reads_kept_run(from, digits.before)
  reads_offset_word(from.read_all(digits.before))
  start = digits.before + "offset:".bytes
  reads_joined(from, digits.before, "offset:")
  reads_offset_number(from.read_all(start), digits.word, digits.after)
  reads_joined(from, start, digits.word)
  reads_joined(from, start + digits.word, digits.after)
}

spec fn is_in_select(current: Model) -> Bool { current.choice() is :select }

spec fn noting_other(nesting: Nesting, has_other: Bool) -> Nesting {
  Nesting {
    ..nesting,
    innermost: Scope { ..nesting.innermost, has_other: nesting.innermost.has_other or has_other },
  }
}

proof fn reads_selector_word(from: Model, word: [u8]) {
  require from.state is :before_selector,
    Spaced { before: [], word, after: [] }.is_selector(is_in_select(from))

  spec to = from.read_all(word)
  spec ended = Model {
    ..to,
    state: :after_selector,
    nesting: noting_other(from.nesting, word == "other".bytes),
  }

  claim wrote(from, to, word)
  claim every next: u8 {
    if next is ' ' | '\t' | '{' { to.read(next) == ended.read(next) }
  }

  if is_in_select(from) or is_category(word) {
    reads_keyword(from, word)
    keywords.recognizes_whole_words(word)
  } else {
    reads_kept_run(from.read('=').read(word[1]), word[2..])
    prove to == from.read('=').read_all(word[1..])
    prove to == from.read('=').read(word[1]).read_all(word[2..])
  }
}

// Up to just inside the branch's brace.
proof fn reads_selector(from: Model, selector: Spaced) {
  require from.state is :before_selector,
    from.nesting.depth < 64,
    selector.is_selector(is_in_select(from))

  spec at_brace = from.read_all(selector.source())
  spec to = at_brace.read('{')
  spec choice = noting_other(from.nesting, selector.word == "other".bytes)
  claim wrote(from, to, selector.source() + ['{']) and to.state is :text
  claim to.nesting == choice.open(to.nesting.innermost.column)

  reads_spaced(from, selector)
  reads_kept_run(from, selector.before)
  reads_selector_word(from.read_all(selector.before), selector.word)
  at_end = from.read_all(selector.before).read_all(selector.word)
  ended = Model { ..at_end, state: :after_selector, nesting: choice }
  prove to == ended.read_all(selector.after).read('{') by {
    if selector.after.size > 0 {
      prove at_end.read(selector.after[0]) == ended.read(selector.after[0])
    }
  }

  reads_kept_run(ended, selector.after)
}

spec fn is_in_choice(current: Model) -> Bool {
  current.state is :before_selector
    and current.held == []
    and 0 < current.nesting.depth < 64
    and current.nesting.outer.size == current.nesting.depth
}

proof fn reads_branch_end(from: Model) {
  require from.state is :text, from.nesting.depth > 0

  spec to = from.read('}')
  spec padding = from.filler()
  claim wrote(from, to, padding + ['}']) and to.state is :before_selector
  claim to.nesting == from.nesting.close()
}

proof fn reads_branch(from: Model, branch: Branch) {
  require is_in_choice(from),
    branch.is_well_formed(from.config.has_markup, is_in_select(from), from.nesting.depth + 1)
  decreases (64 - from.nesting.depth, 0, 0)

  spec to = from.read_all(branch.source())
  claim wrote(from, to, branch.translated(from.config, has_count_in(from)).source())
    and to.state is :before_selector
  claim to.nesting == noting_other(from.nesting, branch.selector.word == "other".bytes)

  inside = from.read_all(branch.selector.source()).read('{')
  reads_selector(from, branch.selector)
  reads_parts(inside, branch.parts)
  at_end = inside.read_all(source_of(branch.parts))
  end_settles(at_end, '}')
  reads_branch_end(settled(at_end))
  source_of_padded(from.config, branch.parts, has_count_in(from))
  reads_around(from, branch.selector.source(), '{', source_of(branch.parts))
}

proof fn reads_branches(from: Model, branches: [Branch]) {
  require is_in_choice(from),
    every branch in branches {
      branch.is_well_formed(from.config.has_markup, is_in_select(from), from.nesting.depth + 1)
    }

  decreases (64 - from.nesting.depth, 1, branches.size)

  spec to = from.read_all(source_of_branches(branches))
  claim wrote(
    from,
    to,
    source_of_branches(branches.map(branch => branch.translated(from.config, has_count_in(from)))),
  )
  claim to.state is :before_selector
    and to.nesting == noting_other(from.nesting, has_other(branches))

  if branches.last() is some(last) {
    earlier = branches[..branches.size - 1]
    reads_branches(from, earlier)
    reads_branch(from.read_all(source_of_branches(earlier)), last)
    reads_joined(from, source_of_branches(earlier), last.source())
  }
}

// The model translates a part, and counts its visible length.
spec fn translates(from: Model, part: Part) -> Bool {
  to = settled(from.read_all(part.source()))
  wrote(from, to, part.translated(from.config, has_count_in(from)).source())
    and to.state is :text
    and (from.read_all(part.source()).state is :text or part.is_byte('<') or part.is_byte('&'))
    and to.nesting == from.lengthen(part.visible_length(has_count_in(from))).nesting
}

proof fn reads_character(from: Model, bytes: [u8]) {
  require is_in_text(from), grammar.is_character(bytes)
  claim translates(from, :character(bytes))

  unfold from.read_all(bytes) 5
}

proof fn reads_escape(from: Model, bytes: [u8]) {
  require is_in_text(from), grammar.is_escape(bytes)
  claim translates(from, :escape(bytes))

  prove from.read_all(['\\'] + bytes) == from.read('\\').read_all(bytes)

  unfold from.read('\\').read_all(bytes) 6
}

// The model copies these bytes, counts nothing, and is back where it was.
spec fn passes_over(from: Model, bytes: [u8]) -> Bool {
  to = from.read_all(bytes)
  wrote(from, to, bytes) and to.state == from.state and to.nesting == from.nesting
}

proof fn reads_placeholder(from: Model, name: Spaced) {
  require is_between_parts(from), from.nesting.depth < 64, name.is_name()
  claim passes_over(from, Part.placeholder(name).source())

  reads_opening(from)
  reads_name(from.read('{'), name)
  reads_around(from, [], '{', name.source())
  reads_joined(from, ['{'] + name.source(), ['}'])
}

proof fn reads_utf8_in_style_or_tag(from: Model, bytes: [u8]) {
  require from.state is :style or from.state.place() is :tag
  require grammar.is_character(bytes), bytes.size > 1
  claim copies(from, bytes) and from.read_all(bytes).state == from.state

  unfold from.read_all(bytes) 5
}

proof fn reads_style(from: Model, style: [Part]) {
  require from.state is :style, grammar.is_style(style)
  claim copies(from, source_of(style)) and from.read_all(source_of(style)).state is :style

  if style.last() is some(last) {
    earlier = style[..style.size - 1]
    so_far = from.read_all(source_of(earlier))
    reads_style(from, earlier)
    if last.source().size > 1 {
      reads_utf8_in_style_or_tag(so_far, last.source())
    } else {
      reads_kept_run(so_far, last.source())
    }

    reads_joined(from, source_of(earlier), last.source())
  }
}

proof fn reads_formatted(from: Model, head: Head, style: List<Part>?) {
  spec part = Part.formatted(head, style)

  require is_between_parts(from), part.is_simple(from.nesting.depth)

  claim passes_over(from, part.source())

  if style is some(parts) {
    reads_kind(from, head, ',')
    ended = after_head(from, head)
    prove ended.read(',') == Model { ..ended.keep(','), state: :style }
    reads_style(ended.read(','), parts)
    reads_around(from, head.source(), ',', source_of(parts))
    reads_around(from, head.source() + [','] + source_of(parts), '}', [])
  } else {
    reads_kind(from, head, '}')
    reads_around(from, head.source(), '}', [])
  }
}

// From a choice's opening brace to its first selector.
proof fn reads_choice_start(from: Model, head: Head, offset: Spaced?) {
  require is_in_text(from),
    from.nesting.depth < 64,
    head.is_well_formed(),
    grammar.is_choice(head.kind.word)
  require if offset is some(digits) { digits.is_offset() and not head.is_select() }

  spec start = head.source() + [','] + source_of_offset(offset)
  spec to = from.read_all(start)
  claim wrote(from, to, start) and to.state is :before_selector
  claim to.nesting == from.nesting.open(from.column).begin_choice(choice_of(head))

  reads_kind(from, head, ',')
  ended = after_head(from, head)
  prove ended.read(',') == Model { ..ended.keep(','), state: :before_selector }
  if offset is some(digits) { reads_offset(ended.read(','), digits) }
  reads_around(from, head.source(), ',', source_of_offset(offset))
}

proof fn reads_choice_end(from: Model, blanks: [u8]) {
  require from.state is :before_selector, from.nesting.innermost.has_other, is_blank(blanks)

  spec to = from.read_all(blanks + ['}'])
  claim wrote(from, to, blanks + ['}']) and to.state is :text and to.nesting == from.nesting.close()

  reads_kept_run(from, blanks)
  reads_around(from, blanks, '}', [])
}

proof fn reads_choice(from: Model, head: Head, offset: Spaced?, branches: [Branch], blanks: [u8]) {
  spec choice = Part.choice(head, offset, branches, blanks)

  require is_in_text(from), choice.is_well_formed(from.config.has_markup, from.nesting.depth)
  decreases (64 - from.nesting.depth, 0, 0)

  claim translates(from, choice)

  start = head.source() + [','] + source_of_offset(offset)
  middle = source_of_branches(branches)
  reads_choice_start(from, head, offset)
  reads_branches(from.read_all(start), branches)
  reads_choice_end(from.read_all(start).read_all(middle), blanks)
  reads_joined(from, start, middle)
  reads_joined(from, start + middle, blanks + ['}'])
}

spec fn state_in(quote: Quote) -> State {
  match quote {
    :unquoted => :tag
    :double => :double_quoted
    :single => :single_quoted
  }
}

proof fn reads_escape_in_tag(from: Model, bytes: [u8]) {
  require from.state.place() is :tag, grammar.is_escape(bytes)
  claim passes_over(from, ['\\'] + bytes)

  prove from.read_all(['\\'] + bytes) == from.read('\\').read_all(bytes)

  unfold from.read('\\').read_all(bytes) 6
}

proof fn reads_last_in_tag(from: Model, start: [Part]) {
  require start.size > 0, is_between_parts(from), stays_in_tag(start, from.nesting.depth)
  require from.state == state_in(quote_after(start[..start.size - 1]))

  spec last = start[start.size - 1]
  spec to = from.read_all(last.source())
  claim wrote(from, to, last.source()) and to.nesting == from.nesting
  claim to.state == state_in(quote_after(start))

  if last is :number_sign { reads_kept_run(from, "#") }
  if last is :character(bytes) {
    if bytes.size > 1 {
      reads_utf8_in_style_or_tag(from, bytes)
    } else {
      prove from.read(bytes[0])
        == Model { ..from.keep(bytes[0]), state: state_in(quote_after(start)) }
    }
  }

  if last is :escape(bytes) { reads_escape_in_tag(from, bytes) }
  if last is :placeholder(name) { reads_placeholder(from, name) }
  if last is :formatted(head, style) { reads_formatted(from, head, style) }
}

proof fn reads_inside_tag(from: Model, start: [Part]) {
  require from.state is :tag, is_between_parts(from), stays_in_tag(start, from.nesting.depth)

  spec to = from.read_all(source_of(start))
  claim wrote(from, to, source_of(start)) and to.nesting == from.nesting
  claim to.state == state_in(quote_after(start))

  if start.last() is some(last) {
    earlier = start[..start.size - 1]
    reads_inside_tag(from, earlier)
    reads_last_in_tag(from.read_all(source_of(earlier)), start)
    reads_joined(from, source_of(earlier), last.source())
  }
}

// The model as it would be if it knew at once that a `<` opens a tag.
spec fn in_new_tag(from: Model) -> Model {
  Model { ..from.write("<").pass_ascii(1), state: :tag, tag_column: from.column }
}

proof fn reads_tag_start(from: Model, rest: [u8]) {
  require is_in_text(from), from.config.has_markup, grammar.opens_tag(rest)
  claim from.read('<').read_all(rest) == in_new_tag(from).read_all(rest)

  prove from.read('<') == Model { ..from.pass_ascii(1), state: :after_angle, held: ['<'] }
  prove from.read('<').read(rest[0]) == in_new_tag(from).keep(rest[0])
  prove in_new_tag(from).read(rest[0]) == in_new_tag(from).keep(rest[0])
}

proof fn reads_tag(from: Model, inside: [Part]) {
  require is_in_text(from),
    Part.tag(inside).is_well_formed(from.config.has_markup, from.nesting.depth)
  claim passes_over(from, Part.tag(inside).source())

  reads_tag_start(from, source_of(inside))
  reads_inside_tag(in_new_tag(from), inside)
  reads_around(from, [], '<', source_of(inside))
  reads_around(from, ['<'] + source_of(inside), '>', [])
}

proof fn reads_entity(from: Model, has_number_sign: Bool, name: [u8]) {
  spec entity = Part.entity(has_number_sign, name)

  require is_in_text(from), entity.is_well_formed(from.config.has_markup, from.nesting.depth)

  claim translates(from, entity)

  lookahead.holds_entity(from, has_number_sign, name)
  reads_around(from, grammar.entity_start(has_number_sign) + name, ';', [])
}

proof fn reads_part(from: Model, part: Part) {
  require is_in_text(from), part.is_well_formed(from.config.has_markup, from.nesting.depth)
  decreases (64 - from.nesting.depth, 1, 0)
  claim translates(from, part)

  if part is :character(bytes) { reads_character(from, bytes) }
  if part is :escape(bytes) { reads_escape(from, bytes) }
  if part is :placeholder(name) { reads_placeholder(from, name) }
  if part is :formatted(head, style) { reads_formatted(from, head, style) }
  if part is :tag(inside) { reads_tag(from, inside) }
  if part is :entity(has_number_sign, name) { reads_entity(from, has_number_sign, name) }
  if part is :choice(head, offset, branches, blanks) {
    reads_choice(from, head, offset, branches, blanks)
  }
}

proof fn reads_parts(from: Model, parts: [Part]) {
  require is_in_text(from),
    every part in parts {
      part.is_well_formed(from.config.has_markup, from.nesting.depth)
    }

  require not from.config.has_markup or grammar.hides_no_markup(parts)
  decreases (64 - from.nesting.depth, 2, parts.size)

  spec to = settled(from.read_all(source_of(parts)))
  claim wrote(from, to, accented(from.config, parts, has_count_in(from))) and to.state is :text
  claim to.nesting == from.lengthen(visible_length(parts, has_count_in(from))).nesting

  if parts.size > 0 {
    (first, rest) = (parts[0], source_of(parts[1..]))
    after = from.read_all(first.source())
    reads_part(from, first)
    prove source_of(parts) == first.source() + rest
    reads_joined(from, first.source(), rest)
    prove to == settled(settled(after).read_all(rest)) by {
      if after.state is not :text { lookahead.other_bytes_are_text(from, first, rest) }
    }

    reads_parts(settled(after), parts[1..])
  }
}
