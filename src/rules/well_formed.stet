// Proves that a well-formed message is still well formed once it's translated.
import /src/config { Config }
import /src/growth
import ./grammar {
  Entry, Part, all_translated, characters, ends_entity, hides_no_markup, is_entity_byte,
  makes_entity, opens_tag, padded, padding_of, source_of, visible_length,
}

pub proof fn stays_well_formed(config: Config, entry: Entry) {
  require entry.is_well_formed(config.has_markup)
  claim entry.translated(config).is_well_formed(config.has_markup)

  padded_is_well_formed(config, entry.message, 0, false)
  end = padding_of(config, entry.message, false) + characters("]")
  prove entry.translated(config).message
    == characters("[") + translated_then(config, entry.message, false, end)
  if config.has_markup {
    padding_may_follow(config, entry.message, false, characters("]"))
    makes_no_markup(config, entry.message, 0, false, end)
  }
}

// The rest of this file is the proof.

proof fn padded_is_well_formed(config: Config, parts: [Part], depth: Int, has_count: Bool) {
  require 0 <= depth <= 64, every part in parts { part.is_well_formed(config.has_markup, depth) }
  decreases (64 - depth, 1)
  claim every part in padded(config, parts, has_count) {
    part.is_well_formed(config.has_markup, depth)
  }

  claim if config.has_markup and hides_no_markup(parts) {
    hides_no_markup(padded(config, parts, has_count))
  }

  prove every part in parts {
    part.translated(config, has_count).is_well_formed(config.has_markup, depth)
  } by {
    part_stays_well_formed(config, part, depth, has_count)
  }

  grammar.padding_is_text(
    config,
    last_written(config, parts, has_count),
    growth.promised(visible_length(parts, has_count)),
  )
  if config.has_markup and hides_no_markup(parts) {
    padding_may_follow(config, parts, has_count, [])
    makes_no_markup(config, parts, depth, has_count, padding_of(config, parts, has_count))
  }
}

proof fn part_stays_well_formed(config: Config, part: Part, depth: Int, has_count: Bool) {
  require 0 <= depth <= 64, part.is_well_formed(config.has_markup, depth)
  decreases (64 - depth, 0)
  claim part.translated(config, has_count).is_well_formed(config.has_markup, depth)

  if part is :choice(head, _, branches, _) {
    has_count_inside = has_count or not head.is_select()
    prove every branch in branches {
      branch.translated(config, has_count_inside)
        .is_well_formed(config.has_markup, head.is_select(), depth + 2)
    } by {
      padded_is_well_formed(config, branch.parts, depth + 2, has_count_inside)
    }
  }
}

spec fn translated_then(config: Config, parts: [Part], has_count: Bool, end: [Part]) -> [Part] {
  all_translated(config, parts, has_count) + end
}

spec fn last_written(config: Config, parts: [Part], has_count: Bool) -> u8? {
  source_of(all_translated(config, parts, has_count)).last()
}

// Whether `end` can't complete any markup that the text up to the byte `before` has begun.
spec fn may_follow(before: u8?, end: [u8]) -> Bool {
  not makes_entity(end)
    and not ends_entity(0, end)
    and not (before == '<' and opens_tag(end))
    and not (before is some('0'..='9') and may_end_entity(end))
}

// Whether it would end an entity, if names could be of any length.
spec fn may_end_entity(rest: [u8]) -> Bool {
  first = rest.first() else return false
  first == ';' or (is_entity_byte(first) and may_end_entity(rest[1..]))
}

proof fn entities_end_so(size: Int, rest: [u8]) {
  decreases rest.size
  claim if ends_entity(size, rest) { may_end_entity(rest) }

  if rest.size > 0 { entities_end_so(size + 1, rest[1..]) }
}

// Whether it's the byte `pad`, or else can be no part of any markup's start.
spec fn is_added(part: Part, pad: u8) -> Bool {
  part.is_byte(pad)
    or (part.source().first() is some(first)
      and not continues_markup(first)
      and first is not '<' | '&')
}

// A row of one character is never markup by itself.
proof fn one_byte_makes_no_markup(end: [Part], pad: u8) {
  require pad != '#', every part in end { is_added(part, pad) }

  spec written = source_of(end)
  claim if written.size > 0 and continues_markup(written[0]) { written[0] == pad }
  claim if may_end_entity(written) { written.first() == ';' }
  claim not makes_entity(written) and not ends_entity(0, written)
  claim hides_no_markup(end)

  entities_end_so(0, written)
  if end.size > 0 {
    one_byte_makes_no_markup(end[1..], pad)
    prove written == end[0].source() + source_of(end[1..])
  }
}

proof fn padding_may_follow(config: Config, parts: [Part], has_count: Bool, bracket: [Part]) {
  require config.has_markup, bracket == [] or bracket == characters("]")

  spec end = padding_of(config, parts, has_count) + bracket
  claim hides_no_markup(end) and may_follow(last_written(config, parts, has_count), source_of(end))

  prove is_added(grammar.part_for(config.pad), config.pad.spelling()[0])
  one_byte_makes_no_markup(end, config.pad.spelling()[0])
  if end.size > 0 {
    prove source_of(end) == end[0].source() + source_of(end[1..])
  }
}

spec fn continues_markup(byte: u8) -> Bool { is_entity_byte(byte) or byte is '/' | '#' | ';' }

proof fn markup_bytes_are_unchanged(config: Config, part: Part, depth: Int, has_count: Bool) {
  require part.is_well_formed(true, depth)

  spec translated = part.translated(config, has_count)
  spec written = translated.source()
  claim written.size > 0 and not written[0].is_letter()
  claim if continues_markup(written[0]) { written.size == 1 and written == part.source() }
  claim translated.is_byte('<') == part.is_byte('<')
    and translated.is_byte('&') == part.is_byte('&')

  cases part
}

proof fn splits_at_first(config: Config, parts: [Part], has_count: Bool, end: [Part]) {
  require parts.size > 0

  spec first = parts[0].translated(config, has_count)
  spec rest = translated_then(config, parts[1..], has_count, end)
  claim translated_then(config, parts, has_count, end) == [first] + rest
  claim source_of(translated_then(config, parts, has_count, end))
    == first.source() + source_of(rest)
  claim source_of(parts) == parts[0].source() + source_of(parts[1..])
  claim last_written(config, parts, has_count)
    == (last_written(config, parts[1..], has_count) else first.source().last())
}

proof fn ends_no_entity(
  config: Config,
  before: u8,
  size: Int,
  parts: [Part],
  depth: Int,
  has_count: Bool,
  end: [Part],
) {
  require every part in parts { part.is_well_formed(true, depth) }
  require size == 0 or before.is_digit()
  require may_follow(some(last_written(config, parts, has_count) else before), source_of(end))
  decreases parts.size
  claim if ends_entity(size, source_of(translated_then(config, parts, has_count, end))) {
    ends_entity(size, source_of(parts))
  }

  entities_end_so(size, source_of(end))
  if parts.size > 0 {
    splits_at_first(config, parts, has_count, end)
    markup_bytes_are_unchanged(config, parts[0], depth, has_count)
    first = parts[0].translated(config, has_count).source()[0]
    if first.is_digit() {
      ends_no_entity(config, first, size + 1, parts[1..], depth, has_count, end)
    }
  }
}

proof fn completes_no_markup(
  config: Config,
  before: u8,
  parts: [Part],
  depth: Int,
  has_count: Bool,
  end: [Part],
) {
  require every part in parts { part.is_well_formed(true, depth) }
  require may_follow(some(last_written(config, parts, has_count) else before), source_of(end))

  spec written = source_of(translated_then(config, parts, has_count, end))
  claim if before == '<' and opens_tag(written) { opens_tag(source_of(parts)) }
  claim if makes_entity(written) { makes_entity(source_of(parts)) }

  ends_no_entity(config, before, 0, parts, depth, has_count, end)
  if parts.size > 0 {
    splits_at_first(config, parts, has_count, end)
    markup_bytes_are_unchanged(config, parts[0], depth, has_count)
    if written[0] == '#' {
      ends_no_entity(config, '#', 0, parts[1..], depth, has_count, end)
    }
  }
}

// Accents and padding never turn text into a tag or an entity.
proof fn makes_no_markup(config: Config, parts: [Part], depth: Int, has_count: Bool, end: [Part]) {
  require every part in parts { part.is_well_formed(true, depth) }
  require hides_no_markup(parts), hides_no_markup(end)
  require may_follow(last_written(config, parts, has_count), source_of(end))
  decreases parts.size
  claim hides_no_markup(translated_then(config, parts, has_count, end))

  if parts.size > 0 {
    splits_at_first(config, parts, has_count, end)
    markup_bytes_are_unchanged(config, parts[0], depth, has_count)
    makes_no_markup(config, parts[1..], depth, has_count, end)
    if parts[0].is_byte('<') {
      completes_no_markup(config, '<', parts[1..], depth, has_count, end)
    }

    if parts[0].is_byte('&') {
      completes_no_markup(config, '&', parts[1..], depth, has_count, end)
    }
  }
}
