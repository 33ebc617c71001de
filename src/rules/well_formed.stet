// Proves that a well-formed message is still well formed once it's translated.
import /src/growth
import /src/output
import ./grammar {
  Entry, Part, characters, ends_entity, hides_no_markup, is_entity_byte, makes_entity, opens_tag,
  padded, source_of, visible_length,
}

pub proof fn stays_well_formed(has_markup: Bool, entry: Entry) {
  require entry.is_well_formed(has_markup)
  claim entry.translated().is_well_formed(has_markup)

  padded_is_well_formed(has_markup, entry.message, 0, false)
  end = padding_of(entry.message, false) + [']']
  prove entry.translated().message == characters("[") + translated_then(entry.message, false, end)
  if has_markup { makes_no_markup(entry.message, 0, false, end) }
}

// The rest of this file is the proof.

spec fn padding_of(parts: [Part], has_count: Bool) -> [u8] {
  output.filler(growth.promised(visible_length(parts, has_count)))
}

proof fn padded_is_well_formed(has_markup: Bool, parts: [Part], depth: Int, has_count: Bool) {
  require 0 <= depth <= 64, every part in parts { part.is_well_formed(has_markup, depth) }
  decreases (64 - depth, 1)
  claim every part in padded(parts, has_count) { part.is_well_formed(has_markup, depth) }
  claim if has_markup and hides_no_markup(parts) { hides_no_markup(padded(parts, has_count)) }

  prove every part in parts { part.translated(has_count).is_well_formed(has_markup, depth) } by {
    part_stays_well_formed(has_markup, part, depth, has_count)
  }

  if has_markup and hides_no_markup(parts) {
    makes_no_markup(parts, depth, has_count, padding_of(parts, has_count))
  }
}

proof fn part_stays_well_formed(has_markup: Bool, part: Part, depth: Int, has_count: Bool) {
  require 0 <= depth <= 64, part.is_well_formed(has_markup, depth)
  decreases (64 - depth, 0)
  claim part.translated(has_count).is_well_formed(has_markup, depth)

  if part is :choice(head, _, branches, _) {
    has_count_inside = has_count or not head.is_select()
    prove every branch in branches {
      branch.translated(has_count_inside).is_well_formed(has_markup, head.is_select(), depth + 2)
    } by {
      padded_is_well_formed(has_markup, branch.parts, depth + 2, has_count_inside)
    }
  }
}

spec fn translated_then(parts: [Part], has_count: Bool, end: [u8]) -> [Part] {
  parts.map(part => part.translated(has_count)) + characters(end)
}

spec fn is_added(end: [u8]) -> Bool {
  every byte in end { byte is '~' | ' ' | ']' }
}

spec fn continues_markup(byte: u8) -> Bool { is_entity_byte(byte) or byte is '/' | '#' | ';' }

proof fn markup_bytes_are_unchanged(part: Part, depth: Int, has_count: Bool) {
  require part.is_well_formed(true, depth)

  spec translated = part.translated(has_count)
  spec written = translated.source()
  claim written.size > 0
  claim if continues_markup(written[0]) { written.size == 1 and written == part.source() }
  claim translated.is_byte('<') == part.is_byte('<')
    and translated.is_byte('&') == part.is_byte('&')

  cases part
}

// A translation can only begin with a byte that continues markup if its source did.
proof fn begins_alike(parts: [Part], depth: Int, has_count: Bool, end: [u8]) {
  require is_added(end), every part in parts { part.is_well_formed(true, depth) }

  spec written = source_of(translated_then(parts, has_count, end))
  claim if written.size > 0 and continues_markup(written[0]) {
    parts.size > 0
      and source_of(parts) == [written[0]] + source_of(parts[1..])
      and written[1..] == source_of(translated_then(parts[1..], has_count, end))
  }

  if parts.size > 0 {
    first = parts[0].translated(has_count)
    rest = translated_then(parts[1..], has_count, end)
    markup_bytes_are_unchanged(parts[0], depth, has_count)
    prove translated_then(parts, has_count, end) == [first] + rest
    prove written == first.source() + source_of(rest)
  }
}

proof fn ends_no_entity(size: Int, parts: [Part], depth: Int, has_count: Bool, end: [u8]) {
  require is_added(end), every part in parts { part.is_well_formed(true, depth) }
  decreases parts.size
  claim if ends_entity(size, source_of(translated_then(parts, has_count, end))) {
    ends_entity(size, source_of(parts))
  }

  begins_alike(parts, depth, has_count, end)
  if parts.size > 0 { ends_no_entity(size + 1, parts[1..], depth, has_count, end) }
}

proof fn completes_no_markup(parts: [Part], depth: Int, has_count: Bool, end: [u8]) {
  require is_added(end), every part in parts { part.is_well_formed(true, depth) }

  spec written = source_of(translated_then(parts, has_count, end))
  claim if opens_tag(written) { opens_tag(source_of(parts)) }
  claim if makes_entity(written) { makes_entity(source_of(parts)) }

  begins_alike(parts, depth, has_count, end)
  ends_no_entity(0, parts, depth, has_count, end)
  if parts.size > 0 { ends_no_entity(0, parts[1..], depth, has_count, end) }
}

// Accents and padding never turn text into a tag or an entity.
proof fn makes_no_markup(parts: [Part], depth: Int, has_count: Bool, end: [u8]) {
  require is_added(end), every part in parts { part.is_well_formed(true, depth) }
  require hides_no_markup(parts)
  decreases parts.size + end.size
  claim hides_no_markup(translated_then(parts, has_count, end))

  if parts.size > 0 {
    makes_no_markup(parts[1..], depth, has_count, end)
    completes_no_markup(parts[1..], depth, has_count, end)
    markup_bytes_are_unchanged(parts[0], depth, has_count)
  } else if end.size > 0 {
    makes_no_markup(parts, depth, has_count, end[1..])
  }
}
