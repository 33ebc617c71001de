// Plurals, ordinals and selects.
part of entries

proof fn reads_choice(from: Model, head: Head, offset: Spaced?, branches: [Branch], blanks: [u8]) {
  spec choice = Part.choice(head, offset, branches, blanks)

  require is_in_text(from), choice.is_well_formed(from.config.has_markup, from.nesting.depth)
  decreases (64 - from.nesting.depth, 0, 0)

  claim translates(from, choice)

  start = head.source() + [','] + source_of_offset(offset)
  middle = source_of_branches(branches)
  reads_choice_start(from, head, offset)
  reads_branches(from.read_all(start), branches)
  reads_choice_end(from.read_all(start).read_all(middle), blanks)
  reads_joined(from, start, middle)
  reads_joined(from, start + middle, blanks + ['}'])
}

// From a choice's opening brace to its first selector.
proof fn reads_choice_start(from: Model, head: Head, offset: Spaced?) {
  require is_in_text(from),
    from.nesting.depth < 64,
    head.is_well_formed(),
    grammar.is_choice(head.kind.word)
  require if offset is some(digits) { digits.is_offset() and not head.is_select() }

  spec start = head.source() + [','] + source_of_offset(offset)
  spec to = from.read_all(start)
  claim wrote(from, to, start) and to.state is :before_selector
  claim to.nesting == from.nesting.open(from.column).begin_choice(choice_of(head))

  reads_kind(from, head, ',')
  ended = after_head(from, head)
  prove ended.read(',') == Model { ..ended.keep(','), state: :before_selector }
  if offset is some(digits) { reads_offset(ended.read(','), digits) }
  reads_around(from, head.source(), ',', source_of_offset(offset))
}

proof fn reads_choice_end(from: Model, blanks: [u8]) {
  require from.state is :before_selector, from.nesting.innermost.has_other, is_blank(blanks)

  spec to = from.read_all(blanks + ['}'])
  claim wrote(from, to, blanks + ['}']) and to.state is :text and to.nesting == from.nesting.close()

  reads_kept_run(from, blanks)
  reads_around(from, blanks, '}', [])
}

// The offset.

proof fn reads_offset(from: Model, digits: Spaced) {
  require from.state is :before_selector, from.allows_offset, digits.is_offset()

  spec to = from.read_all(source_of_offset(digits))
  claim wrote(from, to, source_of_offset(digits))
  claim to.nesting == from.nesting and to.state is :before_selector

  reads_kept_run(from, digits.before)
  reads_offset_word(from.read_all(digits.before))
  start = digits.before + "offset:".bytes
  reads_joined(from, digits.before, "offset:")
  reads_offset_number(from.read_all(start), digits.word, digits.after)
  reads_joined(from, start, digits.word)
  reads_joined(from, start + digits.word, digits.after)
}

proof fn reads_offset_word(from: Model) {
  require from.state is :before_selector, from.allows_offset

  spec to = from.read_all("offset:")
  claim wrote(from, to, "offset:") and to.nesting == from.nesting and to.state is :before_offset

  reads_keyword(from, "offset")
  keywords.recognizes_whole_words("offset")
  prove "offset:".bytes == "offset".bytes + [':']
  reads_around(from, "offset", ':', [])
}

proof fn reads_offset_number(from: Model, digits: [u8], blanks: [u8]) {
  require from.state is :before_offset, grammar.is_number(digits), is_blank(blanks), blanks.size > 0

  spec to = from.read_all(digits).read_all(blanks)
  claim wrote(from, to, digits + blanks)
    and to.nesting == from.nesting
    and to.state is :before_selector

  reads_kept_run(from.read(digits[0]), digits[1..])
  prove copies(from, digits) and from.read_all(digits).state is :offset
  reads_kept_run(from.read_all(digits).read(blanks[0]), blanks[1..])
}

// The branches.

spec fn noting_other(nesting: Nesting, has_other: Bool) -> Nesting {
  Nesting {
    ..nesting,
    innermost: Scope { ..nesting.innermost, has_other: nesting.innermost.has_other or has_other },
  }
}

proof fn reads_branches(from: Model, branches: [Branch]) {
  require is_in_choice(from),
    every branch in branches {
      branch.is_well_formed(from.config.has_markup, is_in_select(from), from.nesting.depth + 1)
    }

  decreases (64 - from.nesting.depth, 1, branches.size)

  spec to = from.read_all(source_of_branches(branches))
  claim wrote(
    from,
    to,
    source_of_branches(branches.map(branch => branch.translated(from.config, has_count_in(from)))),
  )
  claim to.state is :before_selector
    and to.nesting == noting_other(from.nesting, has_other(branches))

  if branches.last() is some(last) {
    earlier = branches[..branches.size - 1]
    reads_branches(from, earlier)
    reads_branch(from.read_all(source_of_branches(earlier)), last)
    reads_joined(from, source_of_branches(earlier), last.source())
  }
}

proof fn reads_branch(from: Model, branch: Branch) {
  require is_in_choice(from),
    branch.is_well_formed(from.config.has_markup, is_in_select(from), from.nesting.depth + 1)
  decreases (64 - from.nesting.depth, 0, 0)

  spec to = from.read_all(branch.source())
  claim wrote(from, to, branch.translated(from.config, has_count_in(from)).source())
    and to.state is :before_selector
  claim to.nesting == noting_other(from.nesting, branch.selector.word == "other".bytes)

  inside = from.read_all(branch.selector.source()).read('{')
  reads_selector(from, branch.selector)
  reads_parts(inside, branch.parts)
  at_end = inside.read_all(source_of(branch.parts))
  end_settles(at_end, '}')
  reads_branch_end(settled(at_end))
  source_of_padded(from.config, branch.parts, has_count_in(from))
  reads_around(from, branch.selector.source(), '{', source_of(branch.parts))
}

proof fn reads_branch_end(from: Model) {
  require from.state is :text, from.nesting.depth > 0

  spec to = from.read('}')
  spec padding = from.filler()
  claim wrote(from, to, padding + ['}']) and to.state is :before_selector
  claim to.nesting == from.nesting.close()
}

// A branch's selector.

// Up to just inside the branch's brace.
proof fn reads_selector(from: Model, selector: Spaced) {
  require from.state is :before_selector,
    from.nesting.depth < 64,
    selector.is_selector(is_in_select(from))

  spec at_brace = from.read_all(selector.source())
  spec to = at_brace.read('{')
  spec choice = noting_other(from.nesting, selector.word == "other".bytes)
  claim wrote(from, to, selector.source() + ['{']) and to.state is :text
  claim to.nesting == choice.open(to.nesting.innermost.column)

  reads_spaced(from, selector)
  reads_kept_run(from, selector.before)
  reads_selector_word(from.read_all(selector.before), selector.word)
  at_end = from.read_all(selector.before).read_all(selector.word)
  ended = Model { ..at_end, state: :after_selector, nesting: choice }
  prove to == ended.read_all(selector.after).read('{') by {
    if selector.after.size > 0 {
      prove at_end.read(selector.after[0]) == ended.read(selector.after[0])
    }
  }

  reads_kept_run(ended, selector.after)
}

proof fn reads_selector_word(from: Model, word: [u8]) {
  require from.state is :before_selector,
    Spaced { before: [], word, after: [] }.is_selector(is_in_select(from))

  spec to = from.read_all(word)
  spec ended = Model {
    ..to,
    state: :after_selector,
    nesting: noting_other(from.nesting, word == "other".bytes),
  }

  claim wrote(from, to, word)
  claim every next: u8 {
    if next is ' ' | '\t' | '{' { to.read(next) == ended.read(next) }
  }

  if is_in_select(from) or is_category(word) {
    reads_keyword(from, word)
    keywords.recognizes_whole_words(word)
  } else {
    reads_kept_run(from.read('=').read(word[1]), word[2..])
    prove to == from.read('=').read_all(word[1..])
    prove to == from.read('=').read(word[1]).read_all(word[2..])
  }
}
