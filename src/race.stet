// Times the two tokenizers against each other.
//
// Each piece of a transcript is timed by itself, just after it's read, which is also when the list
// command tokenizes it. The pieces' times are then added up, round by round.
import extra/timing
import ./scanner
import ./search
import ./tokens { Token }

// This is the fewest rounds in which extra/timing can tell that one case is faster.
const rounds = 6

// One pass over this many bytes takes long enough to time.
const long_piece = 16 * 1024

// What was learned from one piece.
pub type Lap {
  line_count: Size,
  token_count: Size,
  differing_line: Size?,  // Its index in the piece.
  is_empty: Bool,         // The piece has only line endings, after any byte-order mark.
  has_mark: Bool,
  cases: List<timing.Case>,
}

// Times both tokenizers on some whole lines, from a file whose size may not be known.
pub fn Lap.of(lines: [u8], file_size: Size?) -> Lap {
  var scanned = List<Token>(), searched = List<Token>()
  scanned.reserve(tokens.usual_count(lines))
  searched.reserve(tokens.usual_count(lines))
  cases = if file_size == lines.size {
    time_repeatedly(lines, 100ms, edit scanned, edit searched)
  } else if lines.size < long_piece {
    time_repeatedly(lines, 300us, edit scanned, edit searched)
  } else {
    time_single_passes(lines, edit scanned, edit searched)
  }

  Lap {
    line_count: count_line_ends(scanned) + Int(not lines.ends_with("\n")),
    token_count: count_known_words(scanned),
    differing_line: first_differing_line(scanned, searched),
    is_empty: has_only_line_endings(lines.strip_prefix(byte_order_mark) else lines),
    has_mark: lines.starts_with(byte_order_mark),
    cases,
  }
}

fn time_repeatedly(
  lines: [u8],
  time_per_case: Duration,
  edit scanned: List<Token>,
  edit searched: List<Token>,
) -> List<timing.Case> {
  // The input is the size of the piece, which saves copying it.
  whole = timing.inputs_with_size([lines.size], "B", size => size)
  report = timing.run(timing.Options { rounds, time_per_case }, (edit bench) => {
    bench.time("scanner", whole, size => scanner.tokenize(lines[..size], edit scanned))
    bench.time("search", whole, size => search.tokenize(lines[..size], edit searched))
  })

  report.cases
}

// `timing.run` takes about as long to calibrate itself as these passes do.
fn time_single_passes(
  lines: [u8],
  edit scanned: List<Token>,
  edit searched: List<Token>,
) -> List<timing.Case> {
  var scanner_ns = List<F64>(), search_ns = List<F64>()
  for _ in 0..rounds {
    scanner_ns.push(nanoseconds_for(() => scanner.tokenize(lines, edit scanned)))
    search_ns.push(nanoseconds_for(() => search.tokenize(lines, edit searched)))
  }

  mean_input_size = F64(lines.size)
  [
    timing.Case { name: "scanner", samples_ns: scanner_ns, mean_input_size, unit: "B" },
    timing.Case { name: "search", samples_ns: search_ns, mean_input_size, unit: "B" },
  ]
}

fn nanoseconds_for(work: fn()) -> F64 {
  start = Clock.monotonic()
  work()
  (Clock.monotonic() - start).float_seconds() * 1e9
}

const byte_order_mark: [u8; 3] = [0xef, 0xbb, 0xbf]

fn has_only_line_endings(text: [u8]) -> Bool {
  for at, byte in text {
    if not (byte == '\n' or text[at..].starts_with("\r\n")) { return false }
  }

  true
}

simd fn count_line_ends(said: [Token]) -> Size { said.count(token => token == tokens.line_end) }

simd fn count_known_words(said: [Token]) -> Size { said.count(tokens.is_known_word) }

fn first_differing_line(first: [Token], second: [Token]) -> Size? {
  if first == second { none } else { count_line_ends(first.common_prefix(second)) }
}

// The tokenizers gave different tokens for this line, which is a bug in one of them.
pub data Disagreement { line_number: Int }

pub type Race {
  line_count: Int = 0,
  token_count: Int = 0,
  has_text: Bool = false,
  cases: List<timing.Case> = [],
}

pub fn Race.new() -> Race { Race {} }

// Adds the next piece's lap.
pub fn Race.add(edit self, take lap: Lap) {
  if lap.differing_line is some(index) {
    fail Disagreement { line_number: @line_count + index + 1 }
  }

  // A byte-order mark is text, except at the start of the file.
  if not lap.is_empty or (lap.has_mark and @line_count > 0) { @has_text = true }
  @line_count += lap.line_count
  @token_count += lap.token_count
  @cases = if @cases.is_empty() {
    lap.cases
  } else {
    List.filled_by(@cases.size, index => sum_of(@cases[index], lap.cases[index]))
  }
}

fn sum_of(first: timing.Case, second: timing.Case) -> timing.Case {
  // If the clock didn't advance, a case has just one round, which took no time.
  if second.samples_ns.size > first.samples_ns.size { return sum_of(second, first) }
  var samples_ns = copy first.samples_ns
  for round, sample in second.samples_ns { samples_ns[round] += sample }
  timing.Case {
    ..first,
    samples_ns,
    overhead_ns: first.overhead_ns + second.overhead_ns,
    mean_input_size: first.mean_input_size + second.mean_input_size,
  }
}

pub fn Race.report(self) -> Text {
  summary = "{@line_count.with_noun("line", "lines")}, "
    + "{@token_count.with_noun("token", "tokens")}, the same from both tokenizers\n"
  if not @has_text { return summary + "There's nothing to time.\n" }
  "{summary}{timing.Report { cases: @cases }.comparison_text("search")}\n"
}
