// Turns a transcript's lines into tab-separated rows, one for each instruction and readback, or
// into frequency changes.
//
// Nothing is carried past a blank line. So all that follows the first blank line in a piece of the
// transcript can be read by itself, on any core, and only what precedes it has to wait its turn.
import ./batches { Batch, unpacked, unpacked_events }
import ./change_model
import ./changes { Change, Tracker }
import ./lines
import ./model
import ./rows
import ./scanner
import ./search
import ./tokens { Token, tokens_of }
import ./transcript { Transcript }

part proofs/listing

// The rows that have to be printed for some whole lines at the start of a transcript.
pub spec fn rows_for(text: [u8]) -> [u8] { text_of(reading_of(text).found, 1) }

// The changes of a whole transcript.
pub spec fn changes_in(text: [u8]) -> [change_model.Change] {
  change_model.changes_of(reading_of(text).events, false)
}

// Those that have ended, if more lines may follow.
pub spec fn changes_ended_in(text: [u8]) -> [change_model.Change] {
  reading = reading_of(text)
  if reading.memory.exchange.has_finding {
    change_model.earlier_changes(reading.events)
  } else {
    changes_in(text)
  }
}

spec fn reading_of(text: [u8]) -> model.Reading { model.read(model.no_memory(), tokens_of(text)) }

spec fn text_of(found: [model.Found], first_line: Int) -> [u8] {
  found.flat_map(each => rows.row_text(first_line + each.line, each.finding))
}

// The last line of a transcript may have no line feed.
pub spec fn with_line_end(piece: [u8]) -> [u8] {
  if piece.last() == '\n' { piece } else { piece + "\n" }
}

pub type Tokenizer = scanner | search

// As much of a piece as could be read without the pieces before it.
pub type Part {
  opening: List<Token>,  // The lines before the first blank one.
  rest: Rest?,
  pub readonly text: ProofOnly<List<u8>>,
}
  claim is_part_of(@text, @opening, @rest)

type Rest { batch: Batch, transcript: Transcript }

// Reads some whole lines. A `ChangeListing` needs their events.
pub fn Part.of(piece: [u8], tokenizer: Tokenizer, keeps_events: Bool = false) -> Part {
  claim result.text == with_line_end(piece)

  var said = List<Token>()
  said.reserve(tokens.usual_count(piece))
  match tokenizer {
    :scanner => scanner.tokenize(piece, edit said)
    :search => search.tokenize(piece, edit said)
  }

  if not piece.ends_with("\n") { said.push(tokens.line_end) }
  spec text = with_line_end(piece)
  proof tokens.ends_with_line_end(text)
  blank = first_blank_line(said)
    else return Part { opening: said, rest: none, text: proof_only(text) }
  var transcript = Transcript.new()
  batch = transcript.read(said[blank..], keeps_events)
  Part { opening: copy said[..blank], rest: Rest { batch, transcript }, text: proof_only(text) }
}

// Returns where it starts.
fn first_blank_line(said: [Token]) -> Size? {
  claim if result is some(at) { lines.starts_blank_line(said, at) }

  var start: Size = 0
  loop {
    line = said[start..][..try said[start..].find(tokens.line_end)]
    if line.all(tokens.is_punctuation) { return start }
    start += line.size + 1
  }
}

// Joins a transcript's parts together, in order.
type Joiner {
  transcript: Transcript = Transcript.new(),
  line_count: Size = 0,
  text: ProofOnly<List<u8>> = proof_only([]),  // All the parts so far.
}
  claim is_after(@text, @transcript, @line_count)

// A batch, and the number of its first line in the whole transcript.
data Placed { batch: Batch, first_line: Size }

// Finishes reading the next part. Returns the findings of its opening, and those of any rest.
fn Joiner.add(edit self, take part: Part, keeps_events: Bool) -> (Placed, Placed?) {
  claim @text == old @text + part.text and are_findings_of(result.0, result.1, old @text, part)

  proof parts_join(@text, part)
  @text = proof_only(@text + part.text)
  opening = place(@transcript.read(part.opening, keeps_events), edit @line_count)
  rest = take part.rest else return (opening, none)
  @transcript = take rest.transcript
  (opening, place(take rest.batch, edit @line_count))
}

fn place(take batch: Batch, edit line_count: Size) -> Placed {
  first_line = line_count + 1
  line_count += batch.line_count
  Placed { batch, first_line }
}

pub type Listing { joiner: Joiner = Joiner {}, writer: rows.Writer = rows.Writer.new() }

// All the parts so far.
pub spec fn Listing.text(self) -> [u8] { @joiner.text }

pub fn Listing.new() -> Listing {
  claim result.text().is_empty()

  Listing {}
}

// Finishes reading the transcript's next part.
pub fn Listing.add(edit self, take part: Part) {
  // However the transcript is cut, the parts' rows add up to those of the whole.
  claim @text() == (old self).text() + part.text
  claim rows_for(@text()) == rows_for((old self).text()) + @latest_rows()

  proof rows_join(@text(), part)
  (opening, rest) = @joiner.add(part, keeps_events: false)
  @writer.clear()
  add_rows(edit @writer, opening)
  if rest is some(later) { add_rows(edit @writer, later) }
}

fn add_rows(edit writer: rows.Writer, placed: Placed) {
  claim writer.text()
    == (old writer).text() + text_of(unpacked(placed.batch.found), placed.first_line)

  writer.add(placed.batch.found, placed.first_line)
}

// The rows of the part that was added last.
pub fn Listing.latest_rows(self) -> [u8] { @writer.text() }

pub type ChangeListing { joiner: Joiner = Joiner {}, tracker: Tracker = Tracker.new() }
  claim @tracker.events == reading_of(@joiner.text).events
    and @tracker.is_open() == @joiner.transcript.has_finding()

// All the parts so far.
pub spec fn ChangeListing.text(self) -> [u8] { @joiner.text }

pub fn ChangeListing.new() -> ChangeListing {
  claim result.text().is_empty()

  ChangeListing {}
}

// Finishes reading the transcript's next part.
pub fn ChangeListing.add(edit self, take part: Part) {
  // However the transcript is cut, each change is passed on once, and only when it has ended.
  claim @text() == (old self).text() + part.text
  claim changes_ended_in(@text())
    == changes_ended_in((old self).text()) + changes.unpacked(@latest_changes())

  // The part's events follow the earlier ones, and open an exchange if none is open.
  proof parts_join(@joiner.text, part)
  proof model.first_event_opens(@joiner.transcript.memory, part.opening, part.opening.size)
  proof first_of_rest_opens(part)
  (opening, rest) = @joiner.add(part, keeps_events: true)
  @tracker.clear()
  add_events(edit @tracker, opening)
  if rest is some(later) { add_events(edit @tracker, later) }

  // A live transcript's change shouldn't wait for the next exchange to begin.
  if not @joiner.transcript.has_finding() { @tracker.end_exchange() }
}

fn add_events(edit tracker: Tracker, placed: Placed) {
  spec added = if placed.batch.events is some(kept) { unpacked_events(kept) } else { [] }
  proved require tracker.is_open() or added.is_empty() or added[0].opens_exchange
  claim placed.batch.events is not none
  claim tracker.events == old tracker.events + model.moved_down(added, placed.first_line - 1)
  claim tracker.cleared == old tracker.cleared
    and tracker.is_open() == ((old tracker).is_open() or added.size > 0)

  events = placed.batch.events else panic("the part was read with its events")
  tracker.add(events, placed.first_line)
}

// Returns the change that the transcript's end ends, if there is one.
pub fn ChangeListing.finish(take self) -> List<Change> {
  spec text = (old self).text()
  claim changes_in(text) == changes_ended_in(text) + changes.unpacked(result)

  var tracker = take @tracker
  tracker.clear()
  tracker.end_exchange()
  tracker.ended
}

// The changes that the part that was added last has ended.
pub fn ChangeListing.latest_changes(self) -> [Change] { @tracker.ended }
