// Tests that memory doesn't depend on the input, first of the translator and then of the program.
import tasks
import unix { Stderr }
import ./config { Config }
import ./main { translate_stdin }
import ./translator { Translator }

test "a message of 8 MB is translated in 1 MB of memory" {
  written = tasks.isolated(limits: tasks.Limits { memory: 1 << 20 }, () => {
    var translator = Translator.new(Config {}), size = 0
    piece = "a".repeat(1000)
    translator.feed("k=", bytes => { size += bytes.size }, _ => {})
    for _ in 0..8000 {
      translator.feed(piece, bytes => { size += bytes.size }, _ => {})
    }

    _ = translator.finish(bytes => { size += bytes.size }, _ => {})
    size
  })

  expect written == "k=[]".size + 8_000_000 * "å".size + 2_400_000
}

type IsReported = no | yes | with_markup

// Each of these makes one part of a catalog long, by repeating it.
table Stretch  | start: Str             | repeated: Str        | end: Str    | is_reported: IsReported {
  key          | "k"                    | "a"                  | "="         | :no
  blanks       | "k="                   | " "                  | "a"         | :no
  comment      | "#"                    | `é{`                 | ""          | :no
  text         | "k="                   | `a€\n`               | ""          | :no
  name         | `k={`                  | "a"                  | "}"         | :no
  placeholders | "k="                   | `{a}`                | ""          | :no
  selector     | `k={n,plural,other{}=` | "1"                  | `{}}`       | :no
  branches     | `k={n,plural,`         | `=1{a}other{#}`      | "}"         | :no
  plurals      | "k="                   | `{n,plural,other{}}` | ""          | :no
  select_name  | `k={g,select,other{}`  | "a"                  | `{}}`       | :no
  tag          | "k=<a "                | `b="é{c}"`           | ">"         | :no
  tags         | "k="                   | "<b>a<"              | ""          | :no
  entities     | "k="                   | "&amp;&a"            | ""          | :no
  not_entity   | "k=&#"                 | "a"                  | ";"         | :no
  style        | `k={d,date,`           | "y€"                 | "}"         | :no
  open_style   | `k={d,date,`           | "y€"                 | ""          | :yes
  offset       | `k={n,plural,offset:`  | "1"                  | ` other{}}` | :no
  messages     | ""                     | "k=a\n"              | ""          | :no
  not_keyword  | `k={n,`                | "a"                  | "}"         | :yes
  malformed    | "="                    | `a\{{}`              | ""          | :yes
  open_braces  | "k="                   | `{`                  | ""          | :yes
  reports      | ""                     | "k=\{a\n"            | ""          | :yes
  open_tag     | "k=<a"                 | " é"                 | ""          | :with_markup
  open_quote   | "k=<a '"               | "a>"                 | ""          | :with_markup
}

// Standard input that's made up as it's read, so that it takes no memory.
shared type StretchedInput { stretch: Stretch, repeats: Size, at: Size = 0 }

StretchedInput is Stdin {
  fn read_into(edit self, edit into: [u8]) -> Stdin.read_into {
    (start, repeated, end) = (@stretch.start.bytes, @stretch.repeated.bytes, @stretch.end.bytes)
    end_at = start.size + @repeats * repeated.size
    size = min(into.size, end_at + end.size - @at)
    for edit byte in into[..size] {
      byte = if @at < start.size {
        start[@at]
      } else if @at < end_at {
        repeated[(@at - start.size) % repeated.size]
      } else {
        end[@at - end_at]
      }

      @at += 1
    }

    if size == 0 { :closed } else { :ok(size) }
  }

  fn read(self, _max_bytes: Int) -> Stdin.read { panic("a Reader only calls read_into") }
  fn open_file(self) -> Stdin.open_file { :stream }
  fn stat_file(self) -> Stdin.stat_file { :stream }
}

// These count what's written, and keep none of it.
shared type CountedOutput { bytes: Size = 0 }
shared type CountedReports { lines: Size = 0 }

CountedOutput is Stdout {
  fn write(edit self, data: [u8]) { @bytes += data.size }
  fn flush(self) -> Stdout.flush { :done }
  fn write_unbuffered(edit self, data: [u8], _more_ms: Int) -> Stdout.write_unbuffered {
    @bytes += data.size
    :done
  }
}

CountedReports is Stderr {
  fn write(edit self, bytes: [u8]) -> Stderr.write {
    @lines += bytes.count(byte => byte == '\n')
    :done
  }
}

test "any part of a catalog can be 2 MB long, in 512 KB of memory" {
  set_time_limit(120s)
  stretch = each(Stretch.all)
  has_markup = each(false, true)
  repeats = 2_000_000 / stretch.repeated.size
  with Stdin = StretchedInput { stretch, repeats },
      Stdout = CountedOutput {},
      Stderr = CountedReports {} {
    limits = tasks.Limits { memory: 512 << 10 }
    has_reported = tasks.isolated(limits: limits, () => translate_stdin(has_markup))

    expect has_reported
      == (stretch.is_reported is :yes or (stretch.is_reported is :with_markup and has_markup))
    expect Stdout.bytes >= repeats * stretch.repeated.size
    if stretch is :reports { expect Stderr.lines == repeats }
  }
}
