// Proves that a well-formed message is still well formed once it's translated.
import /src/config { Config }
import /src/growth
import ./grammar {
  Entry, Part, characters, ends_entity, hides_no_markup, is_entity_byte, makes_entity, opens_tag,
  padded, source_of, visible_length,
}

pub proof fn stays_well_formed(config: Config, entry: Entry) {
  require entry.is_well_formed(config.has_markup)
  claim entry.translated(config).is_well_formed(config.has_markup)

  padded_is_well_formed(config, entry.message, 0, false)
  end = padding_of(config, entry.message, false) + [']']
  prove entry.translated(config).message
    == characters("[") + translated_then(config, entry.message, false, end)
  if config.has_markup { makes_no_markup(config, entry.message, 0, false, end) }
}

// The rest of this file is the proof.

spec fn padding_of(config: Config, parts: [Part], has_count: Bool) -> [u8] {
  source_of(grammar.padding_of(config, parts, has_count))
}

proof fn padded_is_well_formed(config: Config, parts: [Part], depth: Int, has_count: Bool) {
  require 0 <= depth <= 64, every part in parts { part.is_well_formed(config.has_markup, depth) }
  decreases (64 - depth, 1)
  claim every part in padded(config, parts, has_count) {
    part.is_well_formed(config.has_markup, depth)
  }

  claim if config.has_markup and hides_no_markup(parts) {
    hides_no_markup(padded(config, parts, has_count))
  }

  prove every part in parts {
    part.translated(config, has_count).is_well_formed(config.has_markup, depth)
  } by {
    part_stays_well_formed(config, part, depth, has_count)
  }

  if config.has_markup and hides_no_markup(parts) {
    makes_no_markup(config, parts, depth, has_count, padding_of(config, parts, has_count))
  }
}

proof fn part_stays_well_formed(config: Config, part: Part, depth: Int, has_count: Bool) {
  require 0 <= depth <= 64, part.is_well_formed(config.has_markup, depth)
  decreases (64 - depth, 0)
  claim part.translated(config, has_count).is_well_formed(config.has_markup, depth)

  if part is :choice(head, _, branches, _) {
    has_count_inside = has_count or not head.is_select()
    prove every branch in branches {
      branch.translated(config, has_count_inside)
        .is_well_formed(config.has_markup, head.is_select(), depth + 2)
    } by {
      padded_is_well_formed(config, branch.parts, depth + 2, has_count_inside)
    }
  }
}

spec fn translated_then(config: Config, parts: [Part], has_count: Bool, end: [u8]) -> [Part] {
  parts.map(part => part.translated(config, has_count)) + characters(end)
}

spec fn is_added(end: [u8]) -> Bool {
  every byte in end { byte is '~' | ' ' | ']' }
}

spec fn continues_markup(byte: u8) -> Bool { is_entity_byte(byte) or byte is '/' | '#' | ';' }

proof fn markup_bytes_are_unchanged(config: Config, part: Part, depth: Int, has_count: Bool) {
  require part.is_well_formed(true, depth)

  spec translated = part.translated(config, has_count)
  spec written = translated.source()
  claim written.size > 0
  claim if continues_markup(written[0]) { written.size == 1 and written == part.source() }
  claim translated.is_byte('<') == part.is_byte('<')
    and translated.is_byte('&') == part.is_byte('&')

  cases part
}

// A translation can only begin with a byte that continues markup if its source did.
proof fn begins_alike(config: Config, parts: [Part], depth: Int, has_count: Bool, end: [u8]) {
  require is_added(end), every part in parts { part.is_well_formed(true, depth) }

  spec written = source_of(translated_then(config, parts, has_count, end))
  claim if written.size > 0 and continues_markup(written[0]) {
    parts.size > 0
      and source_of(parts) == [written[0]] + source_of(parts[1..])
      and written[1..] == source_of(translated_then(config, parts[1..], has_count, end))
  }

  if parts.size > 0 {
    first = parts[0].translated(config, has_count)
    rest = translated_then(config, parts[1..], has_count, end)
    markup_bytes_are_unchanged(config, parts[0], depth, has_count)
    prove translated_then(config, parts, has_count, end) == [first] + rest
    prove written == first.source() + source_of(rest)
  }
}

proof fn ends_no_entity(
  config: Config,
  size: Int,
  parts: [Part],
  depth: Int,
  has_count: Bool,
  end: [u8],
) {
  require is_added(end), every part in parts { part.is_well_formed(true, depth) }
  decreases parts.size
  claim if ends_entity(size, source_of(translated_then(config, parts, has_count, end))) {
    ends_entity(size, source_of(parts))
  }

  begins_alike(config, parts, depth, has_count, end)
  if parts.size > 0 {
    ends_no_entity(config, size + 1, parts[1..], depth, has_count, end)
  }
}

proof fn completes_no_markup(
  config: Config,
  parts: [Part],
  depth: Int,
  has_count: Bool,
  end: [u8],
) {
  require is_added(end), every part in parts { part.is_well_formed(true, depth) }

  spec written = source_of(translated_then(config, parts, has_count, end))
  claim if opens_tag(written) { opens_tag(source_of(parts)) }
  claim if makes_entity(written) { makes_entity(source_of(parts)) }

  begins_alike(config, parts, depth, has_count, end)
  ends_no_entity(config, 0, parts, depth, has_count, end)
  if parts.size > 0 { ends_no_entity(config, 0, parts[1..], depth, has_count, end) }
}

// Accents and padding never turn text into a tag or an entity.
proof fn makes_no_markup(config: Config, parts: [Part], depth: Int, has_count: Bool, end: [u8]) {
  require is_added(end), every part in parts { part.is_well_formed(true, depth) }
  require hides_no_markup(parts)
  decreases parts.size + end.size
  claim hides_no_markup(translated_then(config, parts, has_count, end))

  if parts.size > 0 {
    makes_no_markup(config, parts[1..], depth, has_count, end)
    completes_no_markup(config, parts[1..], depth, has_count, end)
    markup_bytes_are_unchanged(config, parts[0], depth, has_count)
  } else if end.size > 0 {
    makes_no_markup(config, parts, depth, has_count, end[1..])
  }
}
