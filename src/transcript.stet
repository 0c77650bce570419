// Follows a transcript's speakers and exchanges, and finds its instructions and readbacks.
//
// It goes from one suspect to the next, and looks at the lines between only as far as it has to.
import ./exchange { Event, Exchange, Finding }
import ./hearing { Speech }
import ./lines
import ./model { Heard, Memory }
import ./numbers { Figure, Number }
import ./other_numbers { OtherNumbers, has_unheard }
import ./rows { Row }
import ./speakers { Speaker, is_speaker, line_at, speech_of }
import ./suspects { Cursor, Suspect }
import ./tokens { Token }

part proofs/transcript

pub type Transcript {
  exchange: Exchange = Exchange.new(),
  others: OtherNumbers = OtherNumbers.new(),
  // What the model remembered after the latest call of `read`.
  pub readonly memory: ProofOnly<Memory> = proof_only(model.no_memory()),
}

pub fn Transcript.new() -> Transcript {
  claim result.is_between_reads() and result.memory == model.no_memory()

  Transcript {}
}

// Whether the exchange that's under way has had an instruction or a readback.
pub fn Transcript.has_finding(self) -> Bool { @exchange.has_finding }

// Whether it remembers just what the model does.
pub spec fn Transcript.is_between_reads(self) -> Bool {
  @others.are_all_read()
    and @exchange == @memory.exchange
    and every other: Figure { @others.has_read(other) == @memory.is_repeat(other) }
}

// The findings of some whole lines.
pub data Batch { found: List<Row>, events: List<Event>?, line_count: Size }

pub spec fn Batch.is_of(self, reading: model.Reading) -> Bool {
  unpacked(@found) == reading.found
    and @line_count == reading.line_count
    and are_events(@events, reading.events)
}

// Whether they're the model's, if they were kept.
pub spec fn are_events(kept: List<Event>?, expected: [model.Event]) -> Bool {
  if kept is some(events) { unpacked_events(events) == expected }
}

pub spec fn unpacked_events(events: [Event]) -> [model.Event] {
  events.map(each => model.Event {
    line: each.line,
    opens_exchange: each.opens_exchange,
    finding: each.finding,
  })
}

pub spec fn unpacked(found: [Row]) -> [model.Found] {
  found.map(row => model.Found { line: row.line, finding: row.finding })
}

// Reads the tokens of some whole lines. Keeping the events would slow a listing down by about 5%.
pub simd fn Transcript.read(edit self, said: [Token], keeps_events: Bool = false) -> Batch {
  require said.is_empty() or said.last() == tokens.line_end
  proved require tokens.are_tokens(said), @is_between_reads()

  // It finds and remembers just what reading every number of every line would.
  spec reading = model.read(old @memory, said)
  claim result.is_of(reading) and @memory == reading.memory and @is_between_reads()

  // Nothing is carried past a blank line.
  claim if not said.is_empty() and lines.is_blank_line(said, said.size - 1) {
    @exchange.latest_full is none and @exchange.instructed is none
  }

  var cursor = Cursor.new(said), next_line = 0, exchange_start = 0
  var found = List<Row>(), events: List<Event>? = if keeps_events { List<Event>() } else { none }
  var suspect = cursor.next(said)
  spec var done = 0
  proof starts_reading(self, said)
  loop {
    // It agrees with the model on the lines before `done`, and no suspect comes before this one.
    invariant @has_read(said, done)
      and unpacked(found) == model.read_up_to(@memory, said, done).found
    invariant are_events(events, model.read_up_to(@memory, said, done).events)
    invariant is_latest(suspect, cursor, said) and is_quiet(said, done, suspect)

    @pass_blank_lines(said, exchange_start, suspect, proof_only(done))
    if suspect.at == said.size { break }
    speaker = @begin_line(said, next_line, suspect, proof_only(done))
    (next_line, exchange_start) = (suspect.line + 1, suspect.exchange_start)
    proof ends_line(said, suspect)
    spec done = lines.end_of_line(said, suspect.line_start) + 1
    @read_line(said, speaker, edit cursor, edit suspect, edit found, edit events)
  }

  @pass_lines(said, next_line, suspect, proof_only(done))
  spec unread = self
  @others.read_rest(said)
  proof ends_reading(unread, self, said)
  @memory = proof_only(model.read(@memory, said).memory)
  Batch { found, events, line_count: suspect.line }
}

// Ends the exchange if the suspect is in a later one than the lines before `done`.
inline fn Transcript.pass_blank_lines(
  edit self,
  said: [Token],
  exchange_start: Size,
  to: Suspect,
  done: ProofOnly<Int>,
) {
  spec before = model.read_up_to(old @memory, said, done)
  proved require is_quiet(said, done, to),
    @has_read(said, done),
    exchange_start == lines.exchange_start(said, done)
  claim @has_read(said, max(done, to.exchange_start)) and @memory == old @memory
  claim model.read_up_to(@memory, said, to.line_start).found == before.found
  claim model.read_up_to(@memory, said, to.line_start).events == before.events

  proof passes_quiet_lines(@memory, said, done, to.line_start)
  if to.exchange_start != exchange_start { @end_exchange() }
}

// Gets ready to hear the suspect's line.
inline fn Transcript.begin_line(
  edit self,
  said: [Token],
  first_line: Size,
  suspect: Suspect,
  done: ProofOnly<Int>,
) -> Speaker {
  proved require is_quiet(said, done, suspect),
    suspect.at < said.size,
    first_line == lines.count_before(said, done)
  proved require @has_read(said, max(done, suspect.exchange_start))
  claim @is_at_speech(said, suspect.line_start, result) and @memory == old @memory

  proof keeps_exchange(self, said, max(done, suspect.exchange_start), suspect.line_start)
  speaker = speakers.of_line(said, suspect.line_start, @exchange.awaits_readback)
  if hearing.gives_other_number(@exchange, said, speaker, suspect.at) {
    @others.replace(speaker.speech_start)
  } else {
    @pass_lines(said, first_line, suspect, done)
    proof if speaker.is_controller { unheard_is_other(@exchange, speech_of(speaker, said)) }
  }

  speaker
}

// Reads the line whose first suspect this is, and moves on to the first of a later line.
inline fn Transcript.read_line(
  edit self,
  said: [Token],
  speaker: Speaker,
  edit cursor: Cursor,
  edit suspect: Suspect,
  edit found: List<Row>,
  edit events: List<Event>?,
) {
  spec start = (old suspect).line_start
  spec end = lines.end_of_line(said, start)
  spec earlier = model.read_up_to(old @memory, said, start)
  proved require is_latest(suspect, cursor, said),
    suspect.at < said.size,
    is_quiet(said, start, suspect)
  proved require @is_at_speech(said, start, speaker),
    unpacked(found) == model.read_up_to(@memory, said, start).found,
    are_events(events, earlier.events)
  claim is_latest(suspect, cursor, said) and is_quiet(said, end + 1, suspect)
  claim @has_read(said, end + 1) and @memory == old @memory
  claim unpacked(found) == model.read_up_to(@memory, said, end + 1).found
  claim are_events(events, model.read_up_to(@memory, said, end + 1).events)

  line = suspect.line
  (rows_before, is_first_line) = (found.size, not @exchange.has_finding)
  var reader = numbers.Reader.new(speaker.speech_start, speaker.is_controller)
  var speech = Speech.new(speaker.is_controller)
  spec is_controller = speaker.is_controller
  spec var heard = model.before_speech(earlier.memory, reader.rest(said), is_controller)
  spec whole = model.hear_all(heard, reader.rest(said), is_controller)
  proof lines.counts_lines(said, start, suspect.at)
  proof reads_line(@memory, said, start, speaker)
  proof starts_events(events, earlier, reader.rest(said), line, is_controller)
  while suspect.line == line {
    invariant is_latest(suspect, cursor, said)
      and start <= suspect.at
      and (suspect.line == line) == (suspect.at <= end)
    invariant reader.is_in(said)
      and start <= reader.at <= end
      and suspects.has_no_suspect(said, reader.at, suspect.at)

    // It agrees with the model on the part of the line that's been heard.
    invariant @is_hearing(said, heard.memory, reader.rest(said), is_controller)
      and @memory == old @memory
    invariant model.hear_all(heard, reader.rest(said), is_controller) == whole
    invariant speech.agrees_with(heard) and speech.is_controller == is_controller
    invariant unpacked(found) == unpacked(old found) + model.on_line(heard.findings, line)
    invariant has_events_so_far(events, earlier, heard, line, is_controller)

    // A suspect may be in the label, or in the number that was just read.
    if suspect.at >= reader.at {
      spec all = reader.rest(said)
      number = reader.number_at(said, suspect.at)
      spec rest = reader.rest(said)
      proof skips_numbers(self, said, heard, all, [number] + rest, is_controller)
      spec unskipped = heard
      spec heard = after_skipping(heard, all, [number] + rest, is_controller)
      proof skips_no_event(events, earlier, unskipped, heard, line, is_controller)
      opens_exchange = not @exchange.has_finding
      finding =
        speech.hear(edit @exchange, edit @others, said, number, proof_only(heard), proof_only(rest))
      spec (unheard, kept_before) = (heard, events)
      spec heard = model.hear(heard, number, is_controller)
      if finding is some(known) {
        found.push(Row.of(line, known))
        if edit events is some(kept) and not speaker.is_controller {
          kept.push(Event { line: u32(line), opens_exchange, finding: known })
        }
      }

      proof adds_event(kept_before, events, earlier, unheard, number, line, is_controller, finding)
    }

    suspect = cursor.next(said)
    proof lines.counts_lines(said, start, suspect.at)
  }

  proof numbers.passes_rest_of_line(said, reader, end)
  proof skips_numbers(self, said, heard, reader.rest(said), [], is_controller)
  proof has_heard_all(self, said, whole.memory, is_controller)

  proof skips_no_event(events, earlier, heard, whole, line, is_controller)
  spec kept_before = events
  speech.end(edit @exchange, proof_only(whole))
  if edit events is some(kept) and speaker.is_controller and found.size > rows_before {
    given: Finding = :instruction(@exchange.instructed)
    kept.push(Event { line: u32(line), opens_exchange: is_first_line, finding: given })
  }

  proof ends_events(kept_before, events, earlier, whole, line, is_controller)
}

// Takes account of the lines from `first_line` up to the suspect's. They have no frequencies, so
// all that matters is the last of them in which the controller said a number.
inline fn Transcript.pass_lines(
  edit self,
  said: [Token],
  first_line: Size,
  to: Suspect,
  done: ProofOnly<Int>,
) {
  spec from = max(done, to.exchange_start)
  proved require is_quiet(said, done, to),
    first_line == lines.count_before(said, done),
    @has_read(said, from)
  claim @has_read(said, to.line_start) and @memory == old @memory

  var start = to.line_start
  proof lines.counts_lines(said, start, to.at)
  for line in first_line..to.line {
    invariant lines.is_line_start(said, start) and from <= start <= to.line_start
    invariant lines.count_before(said, start) == to.line - (line - first_line)
    invariant model.read_up_to(@memory, said, start).memory
      == model.read_up_to(@memory, said, to.line_start).memory

    if start == to.exchange_start { return }
    next = start
    start = if said[..start - 1].find_last(tokens.line_end) is some(end) { end + 1 } else { 0 }
    prove start == lines.line_start(said, next - 1) and from <= start
    proof keeps_exchange(self, said, from, start)
    speaker = speakers.of_line(said, start, @exchange.awaits_readback)
    proof passes_speech(@memory, said, start, next, speaker)
    if hearing.gives_other_number(@exchange, said, speaker, next - 1) {
      return @others.replace(speaker.speech_start)
    }
  }

  proof lines.counts_lines(said, done, start)
}

fn Transcript.end_exchange(edit self) {
  // Nothing is carried from one exchange to the next.
  claim @exchange.latest_full is none and @exchange.instructed is none

  @exchange = Exchange.new()
  @others.clear()
}
