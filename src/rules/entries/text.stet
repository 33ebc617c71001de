// A message or a branch, one part at a time. Start here, since `reads_part` leads to the rest.
part of entries

proof fn reads_parts(from: Model, parts: [Part]) {
  require is_in_text(from),
    every part in parts {
      part.is_well_formed(from.config.has_markup, from.nesting.depth)
    }

  require not from.config.has_markup or grammar.hides_no_markup(parts)
  decreases (64 - from.nesting.depth, 2, parts.size)

  spec to = settled(from.read_all(source_of(parts)))
  claim wrote(from, to, accented(from.config, parts, has_count_in(from))) and to.state is :text
  claim to.nesting == from.lengthen(visible_length(parts, has_count_in(from))).nesting

  if parts.size > 0 {
    (first, rest) = (parts[0], source_of(parts[1..]))
    after = from.read_all(first.source())
    reads_part(from, first)
    prove source_of(parts) == first.source() + rest
    reads_joined(from, first.source(), rest)
    prove to == settled(settled(after).read_all(rest)) by {
      if after.state is not :text { lookahead.other_bytes_are_text(from, first, rest) }
    }

    reads_parts(settled(after), parts[1..])
  }
}

proof fn reads_part(from: Model, part: Part) {
  require is_in_text(from), part.is_well_formed(from.config.has_markup, from.nesting.depth)
  decreases (64 - from.nesting.depth, 1, 0)
  claim translates(from, part)

  if part is :character(bytes) { reads_character(from, bytes) }
  if part is :escape(bytes) { reads_escape(from, bytes) }
  if part is :placeholder(name) { reads_placeholder(from, name) }
  if part is :formatted(head, style) { reads_formatted(from, head, style) }
  if part is :tag(inside) { reads_tag(from, inside) }
  if part is :entity(has_number_sign, name) { reads_entity(from, has_number_sign, name) }
  if part is :choice(head, offset, branches, blanks) {
    reads_choice(from, head, offset, branches, blanks)
  }
}

proof fn reads_character(from: Model, bytes: [u8]) {
  require is_in_text(from), grammar.is_character(bytes)
  claim translates(from, :character(bytes))

  unfold from.read_all(bytes) 5
}

proof fn reads_escape(from: Model, bytes: [u8]) {
  require is_in_text(from), grammar.is_escape(bytes)
  claim translates(from, :escape(bytes))

  prove from.read_all(['\\'] + bytes) == from.read('\\').read_all(bytes)

  unfold from.read('\\').read_all(bytes) 6
}
