// Goes through a transcript's lines and exchanges, to find its instructions and readbacks.
//
// It goes from one suspect to the next, and looks at the lines between only as far as it has to.
// src/speakers.stet reads a line's label, src/hearing.stet its numbers, and src/batches.stet keeps
// what's found.
import ./batches { Batch }
import ./exchange { Exchange }
import ./hearing { Speech }
import ./lines
import ./model { Memory }
import ./numbers { Figure, Number }
import ./other_numbers { OtherNumbers, has_unheard }
import ./speakers { Speaker, is_speaker, line_at, speech_of }
import ./suspects { Cursor, Suspect }
import ./tokens { Token }

part proofs/transcript

pub type Transcript {
  exchange: Exchange = Exchange.new(),
  others: OtherNumbers = OtherNumbers.new(),
  // What the model remembered after the latest call of `read`.
  pub readonly memory: ProofOnly<Memory> = proof_only(model.no_memory()),
}

pub fn Transcript.new() -> Transcript {
  claim result.is_between_reads() and result.memory == model.no_memory()

  Transcript {}
}

// Whether the exchange that's under way has had an instruction or a readback.
pub fn Transcript.has_finding(self) -> Bool { @exchange.has_finding }

// Whether it remembers just what the model does.
pub spec fn Transcript.is_between_reads(self) -> Bool {
  @others.are_all_read()
    and @exchange == @memory.exchange
    and every other: Figure { @others.has_read(other) == @memory.is_repeat(other) }
}

// Reads the tokens of some whole lines. Keeping the events would slow a listing down by about 5%.
pub simd fn Transcript.read(edit self, said: [Token], keeps_events: Bool = false) -> Batch {
  require said.is_empty() or said.last() == tokens.line_end
  proved require tokens.are_tokens(said), @is_between_reads()

  // It finds and remembers just what reading every number of every line would.
  spec reading = model.read(old @memory, said)
  claim result.is_of(reading) and @memory == reading.memory and @is_between_reads()

  // Nothing is carried past a blank line.
  claim if not said.is_empty() and lines.is_blank_line(said, said.size - 1) {
    @exchange.latest_full is none and @exchange.instructed is none
  }

  var cursor = Cursor.new(said), next_line = 0, exchange_start = 0
  var batch = Batch.new(keeps_events), suspect = cursor.next(said)
  spec var done = 0
  loop {
    // It agrees with the model on the lines before `done`, and no suspect comes before this one.
    invariant @has_read(said, done) and batch.has_findings_of(model.read_up_to(@memory, said, done))
    invariant is_latest(suspect, cursor, said) and is_quiet(said, done, suspect)

    @pass_blank_lines(said, exchange_start, suspect, proof_only(done))
    if suspect.at == said.size { break }
    speaker = @begin_line(said, next_line, suspect, proof_only(done))
    (next_line, exchange_start) = (suspect.line + 1, suspect.exchange_start)
    proof ends_line(said, suspect)
    spec done = lines.end_of_line(said, suspect.line_start) + 1
    @read_line(said, speaker, edit cursor, edit suspect, edit batch)
  }

  @pass_lines(said, next_line, suspect, proof_only(done))
  spec unread = self
  @others.read_rest(said)
  proof ends_reading(unread, self, said)
  @memory = proof_only(model.read(@memory, said).memory)
  batch.line_count = suspect.line
  batch
}

// Ends the exchange if the suspect is in a later one than the lines before `done`.
inline fn Transcript.pass_blank_lines(
  edit self,
  said: [Token],
  exchange_start: Size,
  to: Suspect,
  done: ProofOnly<Int>,
) {
  spec before = model.read_up_to(old @memory, said, done)
  proved require is_quiet(said, done, to),
    @has_read(said, done),
    exchange_start == lines.exchange_start(said, done)
  claim @has_read(said, max(done, to.exchange_start)) and @memory == old @memory
  claim model.read_up_to(@memory, said, to.line_start).found == before.found
  claim model.read_up_to(@memory, said, to.line_start).events == before.events

  proof passes_quiet_lines(@memory, said, done, to.line_start)
  if to.exchange_start != exchange_start { @end_exchange() }
}

// Gets ready to hear the suspect's line.
inline fn Transcript.begin_line(
  edit self,
  said: [Token],
  first_line: Size,
  suspect: Suspect,
  done: ProofOnly<Int>,
) -> Speaker {
  proved require is_quiet(said, done, suspect),
    suspect.at < said.size,
    first_line == lines.count_before(said, done)
  proved require @has_read(said, max(done, suspect.exchange_start))
  claim @is_at_speech(said, suspect.line_start, result) and @memory == old @memory

  proof keeps_exchange(self, said, max(done, suspect.exchange_start), suspect.line_start)
  speaker = speakers.of_line(said, suspect.line_start, @exchange.awaits_readback)
  if hearing.gives_other_number(@exchange, said, speaker, suspect.at) {
    @others.replace(speaker.speech_start)
  } else {
    @pass_lines(said, first_line, suspect, done)
    proof if speaker.is_controller { unheard_is_other(@exchange, speech_of(speaker, said)) }
  }

  speaker
}

// Reads the line whose first suspect this is, and moves on to the first of a later line.
inline fn Transcript.read_line(
  edit self,
  said: [Token],
  speaker: Speaker,
  edit cursor: Cursor,
  edit suspect: Suspect,
  edit batch: Batch,
) {
  spec start = (old suspect).line_start
  spec end = lines.end_of_line(said, start)
  spec earlier = model.read_up_to(old @memory, said, start)
  proved require is_latest(suspect, cursor, said),
    suspect.at < said.size,
    is_quiet(said, start, suspect)
  proved require @is_at_speech(said, start, speaker), batch.has_findings_of(earlier)
  claim is_latest(suspect, cursor, said) and is_quiet(said, end + 1, suspect)
  claim @has_read(said, end + 1) and @memory == old @memory
  claim batch.has_findings_of(model.read_up_to(@memory, said, end + 1))

  opens_exchange = not @exchange.has_finding
  line = batch.begin_line(suspect.line, speaker.is_controller, opens_exchange, proof_only(earlier))
  var speech = Speech.new(speaker, proof_only(earlier.memory), proof_only(said))
  spec whole = speech.whole(said)
  proof lines.counts_lines(said, start, suspect.at)
  proof reads_line(@memory, said, start, speaker)
  while suspect.line == line.index {
    invariant is_latest(suspect, cursor, said)
      and start <= suspect.at
      and (suspect.line == line.index) == (suspect.at <= end)
    invariant start <= speech.reader.at <= end
      and suspects.has_no_suspect(said, speech.reader.at, suspect.at)

    // It agrees with the model on the part of the line that's been heard.
    invariant speech.is_heard(@exchange, @others, said) and speech.whole(said) == whole
    invariant batch.is_partway(line, speech.heard.findings) and @memory == old @memory

    // A suspect may be in the label, or in the number that was just read.
    if suspect.at >= speech.reader.at {
      spec so_far = speech.heard.findings
      finding = speech.hear_at(edit @exchange, edit @others, said, suspect.at)
      if finding is some(known) { batch.add(line, known, proof_only(so_far)) }
    }

    suspect = cursor.next(said)
    proof lines.counts_lines(said, start, suspect.at)
  }

  proof hearing.passes_rest(speech, @exchange, @others, said)
  proof model.speech_has_one_speaker(earlier.memory, speech_of(speaker, said), line.is_controller)
  speech.end(edit @exchange)
  batch.end_line(line, @exchange.instructed, proof_only(whole))
}

// Takes account of the lines from `first_line` up to the suspect's. They have no frequencies, so
// all that matters is the last of them in which the controller said a number.
inline fn Transcript.pass_lines(
  edit self,
  said: [Token],
  first_line: Size,
  to: Suspect,
  done: ProofOnly<Int>,
) {
  spec from = max(done, to.exchange_start)
  proved require is_quiet(said, done, to),
    first_line == lines.count_before(said, done),
    @has_read(said, from)
  claim @has_read(said, to.line_start) and @memory == old @memory

  var start = to.line_start
  proof lines.counts_lines(said, start, to.at)
  for line in first_line..to.line {
    invariant lines.is_line_start(said, start) and from <= start <= to.line_start
    invariant lines.count_before(said, start) == to.line - (line - first_line)
    invariant model.read_up_to(@memory, said, start).memory
      == model.read_up_to(@memory, said, to.line_start).memory

    if start == to.exchange_start { return }
    next = start
    start = if said[..start - 1].find_last(tokens.line_end) is some(end) { end + 1 } else { 0 }
    proof keeps_exchange(self, said, from, start)
    speaker = speakers.of_line(said, start, @exchange.awaits_readback)
    proof passes_speech(@memory, said, start, next, speaker)
    if hearing.gives_other_number(@exchange, said, speaker, next - 1) {
      return @others.replace(speaker.speech_start)
    }
  }

  proof lines.counts_lines(said, done, start)
}

fn Transcript.end_exchange(edit self) {
  // Nothing is carried from one exchange to the next.
  claim @exchange.latest_full is none and @exchange.instructed is none

  @exchange = Exchange.new()
  @others.clear()
}
