// Turns a transcript's lines into tab-separated rows, one for each instruction and readback.
//
// Nothing is carried past a blank line. So all that follows the first blank line in a piece of the
// transcript can be read by itself, on any core, and only what precedes it has to wait its turn.
import ./rows
import ./scanner
import ./search
import ./tokens { Token }
import ./transcript { Batch, Transcript }

pub type Tokenizer = scanner | search

// As much of a piece as could be read without the pieces before it.
pub type Part {
  opening: List<Token>,  // The lines before the first blank one.
  rest: Rest?,
}
  claim tokens.are_tokens(@opening)

type Rest { batch: Batch, transcript: Transcript }
  claim @transcript.is_between_reads()

// Reads some whole lines.
pub fn Part.of(lines: [u8], tokenizer: Tokenizer) -> Part {
  var said = List<Token>()
  said.reserve(tokens.usual_count(lines))
  match tokenizer {
    :scanner => scanner.tokenize(lines, edit said)
    :search => search.tokenize(lines, edit said)
  }

  if not lines.ends_with("\n") { said.push(tokens.line_end) }
  blank = first_blank_line(said) else return Part { opening: said, rest: none }
  var transcript = Transcript.new()
  batch = transcript.read(said[blank..])
  Part { opening: copy said[..blank], rest: Rest { batch, transcript } }
}

fn first_blank_line(said: [Token]) -> Size? {
  if said.first() == tokens.line_end { return 0 }
  (try said.find_bytes([tokens.line_end, tokens.line_end])) + 1
}

pub type Listing {
  transcript: Transcript = Transcript.new(),
  line_count: Size = 0,
  writer: rows.Writer = rows.Writer.new(),
}
  claim @transcript.is_between_reads()

pub fn Listing.new() -> Listing { Listing {} }

// Finishes reading the transcript's next part.
pub fn Listing.add(edit self, take part: Part) {
  @writer.clear()
  @add_rows(@transcript.read(part.opening))
  if take part.rest is some(rest) {
    @add_rows(rest.batch)
    @transcript = take rest.transcript
  }
}

fn Listing.add_rows(edit self, batch: Batch) {
  @writer.add(batch.found, first_line: @line_count + 1)
  @line_count += batch.line_count
}

// The rows of the part that was added last.
pub fn Listing.latest_rows(self) -> [u8] { @writer.text() }
