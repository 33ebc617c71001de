// The grammar's padding is a list of parts, and the model's is bytes. This shows that they agree.
part of entries

spec fn accented(config: Config, parts: [Part], has_count: Bool) -> [u8] {
  source_of(grammar.all_translated(config, parts, has_count))
}

spec fn filler_of(config: Config, parts: [Part], has_count: Bool) -> [u8] {
  before = accented(config, parts, has_count).last()
  escapes_first = config.has_markup and config.pad.may_make_markup(before)
  config.pad.filler(growth.promised(visible_length(parts, has_count)), escapes_first)
}

proof fn source_of_padded(config: Config, parts: [Part], has_count: Bool) {
  spec padding = filler_of(config, parts, has_count)
  claim source_of(padded(config, parts, has_count)) == accented(config, parts, has_count) + padding

  count = growth.promised(visible_length(parts, has_count))
  source_of_words(config.pad, count)
}

proof fn source_of_words(pad: Pad, count: Int) {
  require count >= 0

  spec part = grammar.part_for(pad)
  spec words = grammar.in_words(part, count)
  claim source_of(words) == pad.words(count, 8)
  claim if count > 0 { source_of(words[1..]) == pad.words(count - 1, 7) }

  if count > 8 { source_of_words(pad, count - 8) }
  first_word = if count > 8 { 7 } else { count }
  source_of_repeated(part, first_word)
  if count > 0 { source_of_repeated(part, first_word - 1) }
  prove part.source() == pad.spelling()
  if count > 8 {
    // Splitting off the first word makes this proof quicker.
    prove words[1..] == [part].repeat(6) + characters(" ") + grammar.in_words(part, count - 8)
  } else if count > 0 {
    prove words[1..] == [part].repeat(count - 1)
  }
}

proof fn source_of_repeated(part: Part, count: Int) {
  require count >= 0
  claim source_of([part].repeat(count)) == part.source().repeat(count)

  if count > 0 { source_of_repeated(part, count - 1) }
}
