// Turns a transcript's lines into tab-separated rows, one for each instruction and readback.
//
// Nothing is carried past a blank line. So all that follows the first blank line in a piece of the
// transcript can be read by itself, on any core, and only what precedes it has to wait its turn.
import ./channels { Channel }
import ./scanner
import ./search
import ./tokens { Token }
import ./transcript { Found, Transcript }

pub const header = "line\tkind\tkhz\tspacing\treadback\n"

pub type Tokenizer = scanner | search

// As much of a piece as could be read without the pieces before it.
pub type Part {
  opening: List<Token>,  // The lines before the first blank one.
  rest: Rest?,
}

type Rest { found: List<Found>, line_count: Size, transcript: Transcript }

// Reads some whole lines.
pub fn Part.of(lines: [u8], tokenizer: Tokenizer) -> Part {
  var said = List<Token>()
  match tokenizer {
    :scanner => scanner.tokenize(lines, edit said)
    :search => search.tokenize(lines, edit said)
  }

  if not lines.ends_with("\n") { said.push(tokens.line_end) }
  blank = first_blank_line(said) else return Part { opening: said, rest: none }
  var transcript = Transcript.new(), found = List<Found>()
  line_count = transcript.read(said[blank..], edit found)
  Part { opening: copy said[..blank], rest: Rest { found, line_count, transcript } }
}

fn first_blank_line(said: [Token]) -> Size? {
  if said.first() == tokens.line_end { return 0 }
  (try said.find_bytes([tokens.line_end, tokens.line_end])) + 1
}

pub type Listing {
  transcript: Transcript = Transcript.new(),
  line_count: Int = 0,
  pub readonly rows: Text = "",  // Those of the latest part.
}

pub fn Listing.new() -> Listing { Listing {} }

// Finishes reading the transcript's next part.
pub fn Listing.add(edit self, take part: Part) {
  @rows.clear()
  var found = List<Found>()
  line_count = @transcript.read(part.opening, edit found)
  @add_rows(found, line_count)
  if take part.rest is some(rest) {
    @add_rows(rest.found, rest.line_count)
    @transcript = take rest.transcript
  }
}

fn Listing.add_rows(edit self, found: [Found], line_count: Size) {
  for one in found {
    line_number = @line_count + one.line + 1
    match one.finding {
      :instruction(channel) => add_row(edit @rows, line_number, "instruction", channel, "-")
      :readback(channel, verdict) => {
        add_row(edit @rows, line_number, "readback", channel, verdict.name)
      }
    }
  }

  @line_count += line_count
}

fn add_row(edit rows: Text, line_number: Int, kind: Str, channel: Channel?, verdict: Str) {
  rows.add("{line_number}\t{kind}\t")
  match channel {
    some(known) => rows.add("{known.khz}\t{if known.is_25_khz() { "25" } else { "8.33" }}")
    none => rows.add("unresolved\t-")
  }

  rows.add("\t{verdict}\n")
}
