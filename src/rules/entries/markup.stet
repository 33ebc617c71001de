// Entities and tags.
part of entries

proof fn reads_entity(from: Model, has_number_sign: Bool, name: [u8]) {
  spec entity = Part.entity(has_number_sign, name)

  require is_in_text(from), entity.is_well_formed(from.config.has_markup, from.nesting.depth)

  claim translates(from, entity)

  lookahead.holds_entity(from, has_number_sign, name)
  reads_around(from, grammar.entity_start(has_number_sign) + name, ';', [])
}

proof fn reads_tag(from: Model, inside: [Part]) {
  require is_in_text(from),
    Part.tag(inside).is_well_formed(from.config.has_markup, from.nesting.depth)
  claim passes_over(from, Part.tag(inside).source())

  reads_tag_start(from, source_of(inside))
  reads_inside_tag(in_new_tag(from), inside)
  reads_around(from, [], '<', source_of(inside))
  reads_around(from, ['<'] + source_of(inside), '>', [])
}

// The model as it would be if it knew at once that a `<` opens a tag.
spec fn in_new_tag(from: Model) -> Model {
  Model { ..from.write("<").pass_ascii(1), state: :tag, tag_column: from.column }
}

proof fn reads_tag_start(from: Model, rest: [u8]) {
  require is_in_text(from), from.config.has_markup, grammar.opens_tag(rest)
  claim from.read('<').read_all(rest) == in_new_tag(from).read_all(rest)

  prove from.read('<') == Model { ..from.pass_ascii(1), state: :after_angle, held: ['<'] }
  prove from.read('<').read(rest[0]) == in_new_tag(from).keep(rest[0])
  prove in_new_tag(from).read(rest[0]) == in_new_tag(from).keep(rest[0])
}

spec fn state_in(quote: Quote) -> State {
  match quote {
    :unquoted => :tag
    :double => :double_quoted
    :single => :single_quoted
  }
}

proof fn reads_inside_tag(from: Model, start: [Part]) {
  require from.state is :tag, is_between_parts(from), stays_in_tag(start, from.nesting.depth)

  spec to = from.read_all(source_of(start))
  claim wrote(from, to, source_of(start)) and to.nesting == from.nesting
  claim to.state == state_in(quote_after(start))

  if start.last() is some(last) {
    earlier = start[..start.size - 1]
    reads_inside_tag(from, earlier)
    reads_last_in_tag(from.read_all(source_of(earlier)), start)
    reads_joined(from, source_of(earlier), last.source())
  }
}

proof fn reads_last_in_tag(from: Model, start: [Part]) {
  require start.size > 0, is_between_parts(from), stays_in_tag(start, from.nesting.depth)
  require from.state == state_in(quote_after(start[..start.size - 1]))

  spec last = start[start.size - 1]
  spec to = from.read_all(last.source())
  claim wrote(from, to, last.source()) and to.nesting == from.nesting
  claim to.state == state_in(quote_after(start))

  if last is :number_sign { reads_kept_run(from, "#") }
  if last is :character(bytes) {
    if bytes.size > 1 {
      reads_utf8_in_style_or_tag(from, bytes)
    } else {
      prove from.read(bytes[0])
        == Model { ..from.keep(bytes[0]), state: state_in(quote_after(start)) }
    }
  }

  if last is :escape(bytes) { reads_escape_in_tag(from, bytes) }
  if last is :placeholder(name) { reads_placeholder(from, name) }
  if last is :formatted(head, style) { reads_formatted(from, head, style) }
}

proof fn reads_escape_in_tag(from: Model, bytes: [u8]) {
  require from.state.place() is :tag, grammar.is_escape(bytes)
  claim passes_over(from, ['\\'] + bytes)

  prove from.read_all(['\\'] + bytes) == from.read('\\').read_all(bytes)

  unfold from.read('\\').read_all(bytes) 6
}
