// Proves that every well-formed line is accepted, and translated as grammar.stet says.
//
// The two rules are here. entries/ has a lemma for each piece of the grammar, where `reads_x` says
// what the model does when it reads an x. Read terms.stet first, and then text.stet.
part entries/terms, entries/text, entries/placeholders, entries/choices, entries/markup
part entries/padded, entries/line_edges

import /src/accents
import /src/choices { Choice }
import /src/config { Config }
import /src/growth
import /src/keywords
import /src/model { Model, Nesting, Outcome, Scope, reads_joined, reads_kept_run, fresh, translate }
import /src/padding { Pad }
import /src/syntax { State }
import ./entries/lookahead { end_settles, settled }
import ./grammar {
  Branch, Entry, Head, Part, Quote, Spaced, byte_order_mark, characters, has_other, is_blank,
  is_category, is_name_byte, padded, quote_after, source_of, source_of_branches, source_of_offset,
  source_of_style, stays_in_tag, visible_length,
}
import ./lines { is_line_break }

// A well-formed `key = message` is translated, and never reported.
pub proof fn entries_are_translated(config: Config, mark: [u8], entry: Entry) {
  require mark == [] or mark == byte_order_mark, entry.is_well_formed(config.has_markup)
  claim translate(config, mark + entry.source())
    == Outcome { catalog: mark + entry.translated(config).source(), reports: [] }

  start = mark + entry.key.source() + ['='] + entry.blanks
  message = source_of(entry.message)
  before = fresh(config).read_all(start)
  opened = Model { ..before.write("["), state: :text }
  reads_up_to_message(config, mark, entry)
  reads_joined(fresh(config), start, message)
  prove mark + entry.source() == start + message
  prove before.read_all(message).read('\n') == opened.read_all(message).read('\n') by {
    if message.size > 0 { prove before.read(message[0]) == opened.read(message[0]) }
  }

  reads_parts(opened, entry.message)
  end_settles(opened.read_all(message), '\n')
  reads_message_end(settled(opened.read_all(message)))
  source_of_padded(config, entry.message, false)
  padding = filler_of(config, entry.message, false)
  prove source_of(entry.translated(config).message)
    == ['['] + accented(config, entry.message, false) + padding + [']']
  prove opened.read_all(message).read('\n').catalog
    == start + ['['] + accented(config, entry.message, false) + padding + [']', '\n']
}

// A blank line or a comment is copied, and never reported.
pub proof fn comments_are_copied(config: Config, mark: [u8], indent: [u8], comment: [u8]) {
  require mark == [] or mark == byte_order_mark, is_blank(indent)
  require comment == [] or comment[0] == '#', every byte in comment { not is_line_break(byte) }

  spec line = mark + indent + comment
  claim translate(config, line) == Outcome { catalog: line, reports: [] }

  reads_mark(config, mark)
  marked = fresh(config).read_all(mark)
  if indent.size > 0 { reads_kept_run(marked.read(indent[0]), indent[1..]) }
  indented = marked.read_all(indent)
  prove copies(marked, indent) and indented.state is :line_start | :indent
  if comment.size > 0 { reads_comment(indented.read('#'), comment[1..]) }
  last = indented.read_all(comment)
  prove copies(indented, comment) and last.state is :line_start | :indent | :comment
  prove wrote(last, last.read('\n'), "\n")
  reads_joined(fresh(config), mark, indent)
  reads_joined(fresh(config), mark + indent, comment)
}
