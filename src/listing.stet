// Turns a transcript's lines into tab-separated rows, one for each instruction and readback, or
// into frequency changes.
//
// Nothing is carried past a blank line. So all that follows the first blank line in a piece of the
// transcript can be read by itself, on any core, and only what precedes it has to wait its turn.
import ./batches { Batch, unpacked, unpacked_events }
import ./change_model
import ./changes { Change, Tracker }
import ./lines
import ./model
import ./rows
import ./scanner
import ./search
import ./tokens { Token, tokens_of }
import ./transcript { Transcript }

part proofs/listing

// The rows that have to be printed for some whole lines at the start of a transcript.
pub spec fn rows_for(text: [u8]) -> [u8] { text_of(reading_of(text).found, 1) }

// The changes of a whole transcript.
pub spec fn changes_in(text: [u8]) -> [change_model.Change] {
  change_model.changes_of(reading_of(text).events, false)
}

// Those that have ended, if more lines may follow.
pub spec fn changes_ended_in(text: [u8]) -> [change_model.Change] {
  reading = reading_of(text)
  if reading.memory.exchange.has_finding {
    change_model.earlier_changes(reading.events)
  } else {
    changes_in(text)
  }
}

spec fn reading_of(text: [u8]) -> model.Reading { model.read(model.no_memory(), tokens_of(text)) }

spec fn text_of(found: [model.Found], first_line: Int) -> [u8] {
  found.flat_map(each => rows.row_text(first_line + each.line, each.finding))
}

// The last line of a transcript may have no line feed.
pub spec fn with_line_end(piece: [u8]) -> [u8] {
  if piece.last() == '\n' { piece } else { piece + "\n" }
}

pub type Tokenizer = scanner | search

// As much of a piece as could be read without the pieces before it.
pub type Part {
  opening: List<Token>,  // The lines before the first blank one.
  rest: Rest?,
  pub readonly text: ProofOnly<List<u8>>,
}
  claim is_part_of(@text, @opening, @rest)

type Rest { batch: Batch, transcript: Transcript }

// Reads some whole lines. A `ChangeListing` needs their events.
pub fn Part.of(piece: [u8], tokenizer: Tokenizer, keeps_events: Bool = false) -> Part {
  claim result.text == with_line_end(piece)

  var said = List<Token>()
  said.reserve(tokens.usual_count(piece))
  match tokenizer {
    :scanner => scanner.tokenize(piece, edit said)
    :search => search.tokenize(piece, edit said)
  }

  if not piece.ends_with("\n") { said.push(tokens.line_end) }
  spec text = with_line_end(piece)
  proof tokens.ends_with_line_end(text)
  blank = first_blank_line(said)
    else return Part { opening: said, rest: none, text: proof_only(text) }
  var transcript = Transcript.new()
  batch = transcript.read(said[blank..], keeps_events)
  Part { opening: copy said[..blank], rest: Rest { batch, transcript }, text: proof_only(text) }
}

// Returns where it starts.
fn first_blank_line(said: [Token]) -> Size? {
  claim if result is some(at) { lines.starts_blank_line(said, at) }

  var start: Size = 0
  loop {
    line = said[start..][..try said[start..].find(tokens.line_end)]
    if line.all(tokens.is_punctuation) { return start }
    start += line.size + 1
  }
}

pub type Listing {
  transcript: Transcript = Transcript.new(),
  line_count: Size = 0,
  writer: rows.Writer = rows.Writer.new(),
  pub readonly text: ProofOnly<List<u8>> = proof_only([]),  // All the parts so far.
}
  claim is_after(@text, @transcript, @line_count)

pub fn Listing.new() -> Listing {
  claim result.text.is_empty()

  Listing {}
}

// Finishes reading the transcript's next part.
pub fn Listing.add(edit self, take part: Part) {
  // However the transcript is cut, the parts' rows add up to those of the whole.
  claim @text == old @text + part.text
  claim rows_for(@text) == rows_for(old @text) + @latest_rows()

  @writer.clear()
  spec earlier = reading_of(@text)
  proof parts_join(@text, part)
  opening = @transcript.read(part.opening)
  add_rows(edit @writer, edit @line_count, opening)
  proof texts_join(earlier, model.read(earlier.memory, part.opening))
  @text = proof_only(@text + part.text)
  if take part.rest is some(rest) {
    add_rows(edit @writer, edit @line_count, rest.batch)
    @transcript = take rest.transcript
  }
}

fn add_rows(edit writer: rows.Writer, edit line_count: Size, batch: Batch) {
  claim writer.text() == (old writer).text() + text_of(unpacked(batch.found), old line_count + 1)
  claim line_count == old line_count + batch.line_count

  writer.add(batch.found, first_line: line_count + 1)
  line_count += batch.line_count
}

// The rows of the part that was added last.
pub fn Listing.latest_rows(self) -> [u8] { @writer.text() }

pub type ChangeListing {
  transcript: Transcript = Transcript.new(),
  line_count: Size = 0,
  tracker: Tracker = Tracker.new(),
  pub readonly text: ProofOnly<List<u8>> = proof_only([]),  // All the parts so far.
}
  claim is_after(@text, @transcript, @line_count)
  claim @tracker.events == reading_of(@text).events
    and @tracker.is_open() == @transcript.has_finding()

pub fn ChangeListing.new() -> ChangeListing {
  claim result.text.is_empty()

  ChangeListing {}
}

// Finishes reading the transcript's next part.
pub fn ChangeListing.add(edit self, take part: Part) {
  // However the transcript is cut, each change is passed on once, and only when it has ended.
  claim @text == old @text + part.text
  claim changes_ended_in(@text) == changes_ended_in(old @text) + changes.unpacked(@latest_changes())

  @tracker.clear()
  proof parts_join(@text, part)
  proof model.first_event_opens(@transcript.memory, part.opening, part.opening.size)
  proof first_of_rest_opens(part)
  @text = proof_only(@text + part.text)
  opening = @transcript.read(part.opening, keeps_events: true)
  add_events(edit @tracker, edit @line_count, opening)
  if take part.rest is some(rest) {
    add_events(edit @tracker, edit @line_count, rest.batch)
    @transcript = take rest.transcript
  }

  // A live transcript's change shouldn't wait for the next exchange to begin.
  if not @transcript.has_finding() { @tracker.end_exchange() }
}

fn add_events(edit tracker: Tracker, edit line_count: Size, batch: Batch) {
  spec added = if batch.events is some(kept) { unpacked_events(kept) } else { [] }
  proved require tracker.is_open() or added.is_empty() or added[0].opens_exchange
  claim batch.events is not none and line_count == old line_count + batch.line_count
  claim tracker.events == old tracker.events + model.moved_down(added, old line_count)
  claim tracker.cleared == old tracker.cleared
    and tracker.is_open() == ((old tracker).is_open() or added.size > 0)

  events = batch.events else panic("the part was read with its events")
  tracker.add(events, first_line: line_count + 1)
  line_count += batch.line_count
}

// Returns the change that the transcript's end ends, if there is one.
pub fn ChangeListing.finish(take self) -> List<Change> {
  claim changes_in(old @text) == changes_ended_in(old @text) + changes.unpacked(result)

  var tracker = take @tracker
  tracker.clear()
  tracker.end_exchange()
  tracker.ended
}

// The changes that the part that was added last has ended.
pub fn ChangeListing.latest_changes(self) -> [Change] { @tracker.ended }
