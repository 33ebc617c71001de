// What's around a message on its line: a byte order mark, a key and the line's end, or a comment.
part of entries

proof fn reads_mark(config: Config, mark: [u8]) {
  require mark == [] or mark == byte_order_mark
  claim copies(fresh(config), mark) and fresh(config).read_all(mark).state is :line_start | :indent

  unfold fresh(config).read_all(mark) 4
}

proof fn reads_comment(from: Model, text: [u8]) {
  require from.state is :comment, every byte in text { not is_line_break(byte) }
  claim copies(from, text) and from.read_all(text).state is :comment

  if text.size > 0 { reads_comment(from.read(text[0]), text[1..]) }
}

proof fn reads_up_to_message(config: Config, mark: [u8], entry: Entry) {
  require mark == [] or mark == byte_order_mark, entry.is_well_formed(config.has_markup)

  spec start = mark + entry.key.source() + ['='] + entry.blanks
  claim copies(fresh(config), start) and fresh(config).read_all(start).state is :before_message

  key = entry.key.source()
  marked = fresh(config).read_all(mark)
  indented = Model { ..marked, state: :indent }
  reads_mark(config, mark)
  prove marked.read(key[0]) == indented.read(key[0])
  prove marked.read_all(key) == indented.read_all(key)
  reads_name(indented, entry.key)
  reads_kept_run(marked.read_all(key).read('='), entry.blanks)
  reads_joined(fresh(config), mark, key)
  reads_around(fresh(config), mark + key, '=', entry.blanks)
}

proof fn reads_message_end(from: Model) {
  require from.state is :text, from.nesting.depth == 0, from.nesting.outer == []

  spec padding = from.filler()
  claim from.read('\n').catalog == from.catalog + padding + [']', '\n']
  claim from.read('\n').reports == from.reports
}
