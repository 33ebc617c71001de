// The part of entries.stet's proof that's about bytes that are held back, as they may be markup.
import /src/model { Model }
import ../grammar { Part, ends_entity, entity_start, is_entity_byte, makes_entity, opens_tag }

// The model once what it holds has turned out to be text.
pub spec fn settled(current: Model) -> Model {
  claim result.config == current.config

  if current.state.place() is :held { current.release() } else { current }
}

pub proof fn end_settles(current: Model, byte: u8) {
  require byte is '}' | '\n'
  claim current.read(byte) == settled(current).read(byte)
}

// After a `<` or a `&` that doesn't begin markup, the rest is read as if nothing had been held.
pub proof fn other_bytes_are_text(from: Model, part: Part, rest: [u8]) {
  require from.state is :text, from.held == [], part.is_byte('<') or part.is_byte('&')
  require not from.config.has_markup or not part.begins_markup(rest)

  spec after = from.read_all(part.source())
  claim settled(after.read_all(rest)) == settled(settled(after).read_all(rest))

  prove after == from.read(part.source()[0])
  if from.config.has_markup { holding_changes_nothing(after, rest) }
}

pub proof fn holds_entity(from: Model, has_number_sign: Bool, name: [u8]) {
  require from.state is :text, from.held == [], from.config.has_markup
  require 1 <= name.size <= 31, every byte in name { is_entity_byte(byte) }

  spec held = entity_start(has_number_sign) + name
  claim from.read_all(held) == Model { ..from.pass_ascii(held.size), held, state: :entity_name }

  model.reads_last(from, held)
  prove held[..held.size - 1] == entity_start(has_number_sign) + name[..name.size - 1]
  if name.size > 1 {
    holds_entity(from, has_number_sign, name[..name.size - 1])
  } else {
    holds_entity_start(from, has_number_sign)
  }
}

proof fn holds_entity_start(from: Model, has_number_sign: Bool) {
  require from.state is :text, from.held == [], from.config.has_markup

  spec held = entity_start(has_number_sign)
  claim from.read_all(held) == Model {
    ..from.pass_ascii(held.size),
    held,
    state: if has_number_sign { :before_entity_name } else { :after_ampersand },
  }

  unfold from.read_all(held) 3
}

// Something is held, and `rest` won't make markup of it.
spec fn holds_text(current: Model, rest: [u8]) -> Bool {
  held = current.held
  match current.state {
    :after_angle => not opens_tag(rest)
    :after_ampersand => held.size == 1 and not makes_entity(rest)
    :before_entity_name => held.size == 2 and held[1] == '#' and not ends_entity(0, rest)
    :entity_name => {
      size = held.size - 1 - Int(held.get(1) == '#')
      size > 0 and not ends_entity(size, rest)
    }
    else => false
  }
}

proof fn holding_is_reading(current: Model, byte: u8) {
  require current.state.place() is :held, current.state.step(byte).action is :hold
  require current.held.size > 0, byte != '#' or current.held.size == 1
  claim settled(current.read(byte)) == settled(current).read(byte)

  longer = Model { ..current.pass_ascii(1), held: current.held + [byte] }
  prove settled(current.read(byte)) == longer.release()
  prove current.release().read(byte) == longer.release()
}

proof fn still_holds_text(current: Model, rest: [u8]) {
  require rest.size > 0, holds_text(current, rest)

  spec action = current.state.step(rest[0]).action
  spec next = current.read(rest[0])
  claim action is :hold | :release
  claim if action is :hold { next.state is :text or holds_text(next, rest[1..]) }
  claim if action is :release { next == settled(current).read(rest[0]) }
}

proof fn holding_changes_nothing(current: Model, rest: [u8]) {
  require holds_text(current, rest)
  decreases rest.size
  claim settled(current.read_all(rest)) == settled(settled(current).read_all(rest))

  if rest.size > 0 {
    still_holds_text(current, rest)
    if current.state.step(rest[0]).action is :hold {
      next = current.read(rest[0])
      holding_is_reading(current, rest[0])
      if next.state is not :text { holding_changes_nothing(next, rest[1..]) }
    }
  }
}
