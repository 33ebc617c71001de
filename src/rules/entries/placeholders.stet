// Placeholders, formatted values, and the head that begins a formatted value or a choice.
part of entries

// A placeholder.

proof fn reads_placeholder(from: Model, name: Spaced) {
  require is_between_parts(from), from.nesting.depth < 64, name.is_name()
  claim passes_over(from, Part.placeholder(name).source())

  reads_opening(from)
  reads_name(from.read('{'), name)
  reads_around(from, [], '{', name.source())
  reads_joined(from, ['{'] + name.source(), ['}'])
}

proof fn reads_opening(from: Model) {
  require is_between_parts(from), from.nesting.depth < 64

  spec to = from.read('{')
  claim wrote(from, to, ['{']) and to.state is :before_name and to.around_placeholder == from.state
  claim to.nesting == from.nesting.open(from.column)
}

// This is for a key too.
proof fn reads_name(from: Model, name: Spaced) {
  require from.state is :indent | :before_name, name.is_name()

  spec to = from.read_all(name.source())
  claim copies(from, name.source())
  claim if from.state is :indent {
    to.state is :key | :after_key
  } else {
    to.state is :name | :after_name
  }

  reads_spaced(from, name)
  reads_kept_run(from, name.before)
  at_word = from.read_all(name.before)
  reads_kept_run(at_word.read(name.word[0]), name.word[1..])
  if name.after.size > 0 {
    reads_kept_run(at_word.read_all(name.word).read(name.after[0]), name.after[1..])
  }
}

// A head.

// A head's bytes, up to the start of its kind's word and up to the end of it.
spec fn up_to_kind(head: Head) -> [u8] { ['{'] + head.name.source() + [','] + head.kind.before }
spec fn through_kind(head: Head) -> [u8] { up_to_kind(head) + head.kind.word }

// The model once it has read a head, and checked its kind.
spec fn after_head(from: Model, head: Head) -> Model {
  claim result.config == from.config

  start = through_kind(head)
  Model { ..from.read_all(start), state: :after_kind }.end_kind().read_all(head.kind.after)
}

spec fn choice_of(head: Head) -> Choice {
  if head.is_select() {
    :select
  } else if head.kind.word == "plural".bytes {
    :plural
  } else {
    :ordinal
  }
}

proof fn reads_kind(from: Model, head: Head, next: u8) {
  require is_between_parts(from), from.nesting.depth < 64, head.is_well_formed(), next is ',' | '}'
  require grammar.is_format(head.kind.word)
    or (grammar.is_choice(head.kind.word) and from.state is :text)

  spec to = after_head(from, head)
  spec opened = from.nesting.open(from.column)
  claim from.read_all(head.source()).read(next) == to.read(next)
  claim wrote(from, to, head.source()) and to.around_placeholder == from.state
  claim if grammar.is_format(head.kind.word) {
    to.state is :after_format and to.nesting == opened
  } else {
    to.state is :after_kind
      and to.allows_offset == not head.is_select()
      and to.nesting == opened.begin_choice(choice_of(head))
  }

  start = through_kind(head)
  after = head.kind.after
  reads_through_kind(from, head)
  keywords.recognizes_whole_words(head.kind.word)
  prove head.source() == start + after
  reads_joined(from, start, after)
  at_end = from.read_all(start)
  ended = Model { ..at_end, state: :after_kind }.end_kind()
  prove at_end.read_all(after).read(next) == ended.read_all(after).read(next) by {
    if after.size > 0 { prove at_end.read(after[0]) == ended.read(after[0]) }
  }

  reads_kept_run(ended, after)
}

proof fn reads_through_kind(from: Model, head: Head) {
  require is_between_parts(from),
    from.nesting.depth < 64,
    head.is_well_formed(),
    head.kind.is_name()

  spec start = through_kind(head)
  spec to = from.read_all(start)
  claim wrote(from, to, start) and to.state is :kind and to.around_placeholder == from.state
  claim to.nesting == from.nesting.open(from.column)
  claim to.word == keywords.empty.followed_by_all(head.kind.word)

  named = from.read('{').read_all(head.name.source())
  reads_opening(from)
  reads_name(from.read('{'), head.name)
  prove named.read(',') == Model { ..named.keep(','), state: :before_kind }
  reads_kept_run(named.read(','), head.kind.before)
  reads_keyword(named.read(',').read_all(head.kind.before), head.kind.word)
  reads_around(from, ['{'] + head.name.source(), ',', head.kind.before)
  reads_joined(from, up_to_kind(head), head.kind.word)
}

// This is for a selector too.
proof fn reads_keyword(from: Model, word: [u8]) {
  require from.state is :before_kind | :before_selector,
    word.size > 0,
    every byte in word { is_name_byte(byte) }

  spec to = from.read_all(word)
  claim copies(from, word) and to.word == keywords.empty.followed_by_all(word)
  claim to.state == if from.state is :before_kind { State.kind } else { State.selector_word }

  if word.size > 1 {
    reads_keyword(from, word[..word.size - 1])
    model.reads_last(from, word)
  }
}

// A formatted value.

proof fn reads_formatted(from: Model, head: Head, style: List<Part>?) {
  spec part = Part.formatted(head, style)

  require is_between_parts(from), part.is_simple(from.nesting.depth)

  claim passes_over(from, part.source())

  if style is some(parts) {
    reads_kind(from, head, ',')
    ended = after_head(from, head)
    prove ended.read(',') == Model { ..ended.keep(','), state: :style }
    reads_style(ended.read(','), parts)
    reads_around(from, head.source(), ',', source_of(parts))
    reads_around(from, head.source() + [','] + source_of(parts), '}', [])
  } else {
    reads_kind(from, head, '}')
    reads_around(from, head.source(), '}', [])
  }
}

proof fn reads_style(from: Model, style: [Part]) {
  require from.state is :style, grammar.is_style(style)
  claim copies(from, source_of(style)) and from.read_all(source_of(style)).state is :style

  if style.last() is some(last) {
    earlier = style[..style.size - 1]
    so_far = from.read_all(source_of(earlier))
    reads_style(from, earlier)
    if last.source().size > 1 {
      reads_utf8_in_style_or_tag(so_far, last.source())
    } else {
      reads_kept_run(so_far, last.source())
    }

    reads_joined(from, source_of(earlier), last.source())
  }
}

// Unlike a character of text, this adds nothing to the visible length.
proof fn reads_utf8_in_style_or_tag(from: Model, bytes: [u8]) {
  require from.state is :style or from.state.place() is :tag
  require grammar.is_character(bytes), bytes.size > 1
  claim copies(from, bytes) and from.read_all(bytes).state == from.state

  unfold from.read_all(bytes) 5
}
