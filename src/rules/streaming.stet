// Proves that the test catalog can be written as the input arrives.
import /src/config { Config }
import /src/model { Model, fresh, translate }

// What has been written for the start of the input is in the result, whatever follows.
pub proof fn output_is_never_taken_back(config: Config, start: [u8], rest: [u8]) {
  claim fresh(config).read_all(start).catalog.is_prefix_of(translate(config, start + rest).catalog)

  model.reads_joined(fresh(config), start, rest)
  reading_appends(fresh(config).read_all(start), rest)
  read_appends(fresh(config).read_all(start + rest), '\n')
}

// The rest of this file is the proof.

proof fn read_appends(current: Model, byte: u8) {
  decreases current.state.most_leaves()
  claim current.catalog.is_prefix_of(current.read(byte).catalog)
  claim if byte == '\n' { current.catalog.size < current.read(byte).catalog.size }

  if current.state.step(byte).action.leaves_byte() { read_appends(current.act(byte), byte) }
}

proof fn reading_appends(current: Model, input: [u8]) {
  claim current.catalog.is_prefix_of(current.read_all(input).catalog)

  if input.size > 0 {
    read_appends(current, input[0])
    reading_appends(current.read(input[0]), input[1..])
  }
}
