// The terms that the lemmas share. `from` is a model before it reads some bytes, and `to` is after.
part of entries

// What reading did. `wrote` is the base, and each of the other three adds to it.

// The model wrote these bytes, and reported nothing.
spec fn wrote(from: Model, to: Model, bytes: [u8]) -> Bool {
  to.catalog == from.catalog + bytes and to.reports == from.reports and to.held == from.held
}

// It copies these bytes, and may move on in the syntax. That's so of a name or a keyword.
spec fn copies(from: Model, bytes: [u8]) -> Bool {
  to = from.read_all(bytes)
  wrote(from, to, bytes)
    and to.nesting == from.nesting
    and to.around_placeholder == from.around_placeholder
    and to.allows_offset == from.allows_offset
}

// It copies these bytes, counts nothing, and is back where it was. That's so of a whole part that
// isn't visible, like a placeholder or a tag.
spec fn passes_over(from: Model, bytes: [u8]) -> Bool {
  to = from.read_all(bytes)
  wrote(from, to, bytes) and to.state == from.state and to.nesting == from.nesting
}

// It writes a part's translation, and counts its visible length. That's so of any part of text.
spec fn translates(from: Model, part: Part) -> Bool {
  to = settled(from.read_all(part.source()))
  wrote(from, to, part.translated(from.config, has_count_in(from)).source())
    and to.state is :text
    and (from.read_all(part.source()).state is :text or part.is_byte('<') or part.is_byte('&'))
    and to.nesting == from.lengthen(part.visible_length(has_count_in(from))).nesting
}

// Where the model is.

spec fn is_between_parts(current: Model) -> Bool {
  current.state.is_text_or_tag()
    and current.held == []
    and 0 <= current.nesting.depth <= 64
    and current.nesting.outer.size == current.nesting.depth
}

spec fn is_in_text(current: Model) -> Bool { current.state is :text and is_between_parts(current) }

spec fn is_in_choice(current: Model) -> Bool {
  current.state is :before_selector
    and current.held == []
    and 0 < current.nesting.depth < 64
    and current.nesting.outer.size == current.nesting.depth
}

spec fn is_in_select(current: Model) -> Bool { current.choice() is :select }

spec fn has_count_in(current: Model) -> Bool { current.nesting.innermost.has_count }

// Reading something in pieces.

proof fn reads_around(from: Model, first: [u8], byte: u8, second: [u8]) {
  claim from.read_all(first + [byte] + second) == from.read_all(first).read(byte).read_all(second)
}

proof fn reads_spaced(from: Model, spaced: Spaced) {
  claim from.read_all(spaced.source())
    == from.read_all(spaced.before).read_all(spaced.word).read_all(spaced.after)

  reads_joined(from, spaced.before, spaced.word)
}
