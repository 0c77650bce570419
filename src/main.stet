// The command line: it reads the files and prints the results.
import cli
import io
import printf
import ./changes { Change, Totals }
import ./listing { ChangeListing, Listing, Part, Tokenizer, rows_for }
import ./pieces
import ./race { Lap, Race }
import ./reports
import ./rows

// Finds the frequency changes in transcripts of pilots and controllers.
type Command =
  | list(file: cli.FileOrDash, TokenizerOption)    // list each instruction and readback
  | changes(file: cli.FileOrDash, ChangesOptions)  // say how each frequency change ended
  | totals(files: Files, TokenizerOption)          // count the outcomes in each file
  | time(files: Files)                             // time the two tokenizers on each file

type Files = List<cli.FileOrDash> where it.size > 0

data TokenizerOption {
  tokenizer: Tokenizer = :scanner,  // how to find the spoken words
}

data ChangesOptions {
  tokenizer: Tokenizer = :scanner,  // how to find the spoken words
  problems: Bool,                   // leave out the confirmed and corrected changes
}

Command is cli.Cli
ChangesOptions is cli.Cli { tokenizer as "--tokenizer", problems as "--problems" }
TokenizerOption is cli.Cli { tokenizer as "--tokenizer" }

fn list(file: cli.FileOrDash, tokenizer: Tokenizer) {
  input = pieces.open(file.path())
  io.write_stdout(rows.header)
  _ = pieces.fold(input, Listing.new(), lines => read_part(lines, tokenizer), print_rows)
}

// No word would be found in such a file, so it would seem to have no frequency changes.
type NotPlainText {}

fn read_part(lines: [u8], tokenizer: Tokenizer, keeps_events: Bool = false) -> Part {
  if lines.has(0) { fail NotPlainText {} }
  Part.of(lines, tokenizer, keeps_events)
}

fn print_rows(edit lister: Listing, take part: Part) {
  // It prints just the rows that the part adds to the transcript.
  claim if succeeds {
    io.printed() is some(printed)
      and rows_for((old lister).text() + old part.text) == rows_for((old lister).text()) + printed
  }

  lister.add(part)
  if not lister.latest_rows().is_empty() { io.write_stdout(lister.latest_rows()) }
}

fn list_changes(file: cli.FileOrDash, options: ChangesOptions) {
  input = pieces.open(file.path())
  io.write_stdout(reports.changes_header)
  _ = fold_changes(input, options.tokenizer, reports.Writer.new(options.problems), print_changes)
}

// Passes `add` each of the transcript's changes, in order, as soon as it has ended.
inline fn fold_changes<S: Owned>(
  take input: pieces.Input,
  tokenizer: Tokenizer,
  take initial: S,
  add: concurrent fn(edit S, [Change]) fails io.Error,
) -> S {
  var (lister, state) = pieces.fold(
    input,
    (ChangeListing.new(), initial),
    lines => read_part(lines, tokenizer, keeps_events: true),
    (edit so_far, take part) => {
      so_far.0.add(part)
      add(edit so_far.1, so_far.0.latest_changes())
    },
  )

  add(edit state, lister.finish())
  state
}

fn print_changes(edit writer: reports.Writer, ended: [Change]) {
  claim if succeeds {
    io.printed() == reports.rows_text(changes.unpacked(ended), old writer.only_problems)
  }

  writer.write(ended)
  if not writer.text().is_empty() { io.write_stdout(writer.text()) }
}

// Nothing is printed until every file has been read.
fn print_totals(files: [cli.FileOrDash], tokenizer: Tokenizer) {
  var counted = List<(Text, Totals)>()
  for file in files {
    totals = fold_changes(pieces.open(file.path()), tokenizer, Totals.new(), Totals.add)
    counted.push((file.text(), totals))
  }

  io.write_stdout(reports.totals_table(counted))
}

fn time(file: cli.FileOrDash) {
  input = pieces.open(file.path())
  size = input.size()
  report = pieces.fold(input, Race.new(), lines => Lap.of(lines, size), Race.add).report()
  io.with_stdout(print => print("{printf.replace_control_chars(file.text())}: {report}"))
}

fn run(command: Command) {
  match command {
    :list(file, options) => list(file, options.tokenizer)
    :changes(file, options) => list_changes(file, options)
    :totals(files, options) => print_totals(files, options.tokenizer)
    :time(files) => for file in files { time(file) }
  }
}

fn main() -> u8 {
  command = cli.read<Command>("readbacks") catch e { return cli.report(e) }
  run(command) catch e {
    return match e {
      race.Disagreement(at) =>
        io.report(1, "readbacks: the tokenizers differ on line {at.line_number}")
      NotPlainText(_) =>
        io.report(2, "readbacks: the transcript has a NUL byte. Is it UTF-16, or compressed?")
      io.Error { reason: :closed, .. } => 141  // As a C program's, after `| head`.
      io.Error(reason) => io.report(2, "readbacks: {reason}")
    }
  }

  0
}
