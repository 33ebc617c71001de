// pseudoloc [--markup] [--pad C] [FILE]
//
// Writes the test catalog to standard output, and reports malformed messages on standard error.
import cli
import io
import system
import ./config { Config }
import ./counts
import ./model
import ./padding { Pad }
import ./problems { Report }
import ./translator { Translator }

// Makes a catalog's messages longer and accented, to test an app's layout.
data Options {
  markup: Bool,           // copy tags such as <b> and entities such as &amp;
  pad: Text = "~",        // the character to pad with: any one code point
  file: cli.FileOrDash?,  // the catalog, which is standard input by default
}

Options is cli.Cli { pad as "--pad C", file as "FILE" }

type OutputLost { cause: io.Error }

// Reports are printed in batches, since a damaged catalog may have millions.
const report_batch_bytes = 1 << 15

type Reporter { source: Text, batch: Text = "", has_reported: Bool = false }
  claim every method { @batch.size < report_batch_bytes }

fn Reporter.add(edit self, report: Report) {
  @has_reported = true
  @batch.add("{@source}:{report}\n")
  if @batch.size >= report_batch_bytes { @flush() }
}

fn Reporter.flush(edit self) {
  if not @batch.is_empty() { io.print_error(@batch.trim_suffix("\n")) }
  @batch.clear()
}

fn write(bytes: [u8]) {
  io.write_stdout(bytes) catch cause { fail OutputLost { cause } }
}

// All the input that has been read so far.
spec fn input_read() -> [u8] {
  io.Reader.next.calls.flat_map(call => if call.result is some(some(piece)) { piece } else { [] })
}

// For proofs, this returns all that was written and reported.
fn translate(
  file: cli.FileOrDash?,
  config: Config,
  edit reporter: Reporter,
) -> ProofOnly<model.Outcome> {
  claim if succeeds {
    last io.Reader.next returned none and result == model.translate(config, input_read())
  }

  var input = io.reader_or_stdin(file?.path()), translator = Translator.new(config)
  spec start = model.fresh(config)
  spec var fed: [u8] = []
  while input.next() is some(piece) {
    // `feed` and `finish` both need this.
    invariant translator.model().is_sound()
    invariant translator.model() == start.read_all(fed) and fed == input_read()

    proof model.reads_joined(start, fed, piece)
    spec fed = fed + piece
    translator.feed(piece, write, report => reporter.add(report))
    reporter.flush()
  }

  outcome = translator.finish(write, report => reporter.add(report))
  reporter.flush()
  outcome
}

// The runtime passes on an argument's byte that isn't UTF-8 as a private-use character, which would
// pass for a pad. So this checks the bytes that were really given.
fn parse_pad(argument: Str) -> Pad? { Pad.from_utf8(system.raw_name_bytes(argument)) }

fn main() -> u8 {
  claim never panics except [counts.add]

  options = cli.read<Options>("pseudoloc") catch e { return cli.report(e) }
  pad = parse_pad(options.pad) else return cli.report(
    cli.invalid("pseudoloc", "--pad has to be exactly one code point, in UTF-8")
  )

  config = Config { has_markup: options.markup, pad }
  var reporter = Reporter { source: options.file?.text() else "-" }
  _ = translate(options.file, config, edit reporter) catch e {
    reporter.flush()
    return match e {
      io.Error(cause) => io.report(2, "pseudoloc: {cause}")
      // A closed pipe ends the filter quietly, with the code that SIGPIPE would give.
      OutputLost(lost) if lost.cause.reason is :closed => 141
      OutputLost(lost) => io.report(3, "pseudoloc: the output is incomplete: {lost.cause}")
    }
  }

  if reporter.has_reported { 1 } else { 0 }
}
