// Follows a transcript's speakers and exchanges, and finds its instructions and readbacks.
//
// It goes from one suspect to the next, and looks at the lines between only as far as it has to.
import masks
import ./digits { Digits }
import ./exchange { Exchange, Finding }
import ./lines
import ./mentions { Voice }
import ./numbers { Number }
import ./suspects { Suspect }
import ./tokens { Token }

pub type Transcript {
  exchange: Exchange = Exchange.new(),
  // The call sign, heading and so on in the controller's latest line, which a pilot may repeat with
  // nothing to say what they are.
  other_numbers: Set<Digits> = Set(),
  // Where that line's speech starts, if some of its numbers were passed over and aren't in the set
  // yet. They're seldom needed. This is always none between calls of `read`.
  unread_speech: Size? = none,
}

pub fn Transcript.new() -> Transcript { Transcript {} }

// Reads the tokens of some whole lines, and counts the lines. It calls `report` with each finding,
// and the index of its line.
pub inline fn Transcript.read(edit self, said: [Token], report: fn(Size, Finding)) -> Size {
  require said.is_empty() or said.last() == tokens.line_end
  proved require tokens.are_tokens(said), @is_between_reads()
  claim @is_between_reads()

  // Nothing is carried past a blank line.
  claim if said == [tokens.line_end] or said.ends_with([tokens.line_end, tokens.line_end]) {
    @exchange.latest_full is none and @exchange.instructed is none
  }

  var cursor = suspects.Cursor.new(said), next_line = 0, exchange_start = 0
  var suspect = cursor.next(said)
  loop {
    invariant exchange_start < max(said.size, 1) and @can_read_others(said)
    invariant is_latest(suspect, cursor, said)
      and suspects.has_no_suspect(said, suspect.line_start, suspect.at)

    if suspect.exchange_start != exchange_start { @end_exchange() }
    if suspect.at == said.size { break }
    speaker = @speaker(said, suspect.line_start)
    if speaker.is_controller {
      @begin_controller_line(speaker.speech_start)
    } else {
      @pass_lines(said, next_line, suspect)
    }

    (next_line, exchange_start) = (suspect.line + 1, suspect.exchange_start)
    @read_line(said, speaker, edit cursor, edit suspect, report)
  }

  @pass_lines(said, next_line, suspect)
  @read_other_numbers(said)
  suspect.line
}

pub spec fn Transcript.is_between_reads(self) -> Bool { @unread_speech is none }

spec fn Transcript.can_read_others(self, said: [Token]) -> Bool {
  if @unread_speech is some(from) { numbers.is_speech_start(said, from) }
}

spec fn is_latest(suspect: Suspect, cursor: suspects.Cursor, said: [Token]) -> Bool {
  suspect.is_place_in(said)
    and (suspect.at == said.size
      or (suspects.is_suspect(said, suspect.at)
        and cursor.is_in(said)
        and cursor.from == suspect.at + 1))
}

// Reads the line whose first suspect this is, and moves on to the first of a later line.
inline fn Transcript.read_line(
  edit self,
  said: [Token],
  speaker: Speaker,
  edit cursor: suspects.Cursor,
  edit suspect: Suspect,
  report: fn(Size, Finding),
) {
  spec start = (old suspect).line_start
  spec end = lines.end_of_line(said, start)
  proved require lines.are_lines(said),
    @can_read_others(said),
    is_latest(suspect, cursor, said),
    suspect.at < said.size
  proved require suspects.has_no_suspect(said, start, suspect.at)
  proved require numbers.is_speech_start(said, speaker.speech_start),
    start <= speaker.speech_start <= end
  claim @can_read_others(said) and is_latest(suspect, cursor, said)
  claim end < suspect.line_start and suspects.has_no_suspect(said, end, suspect.at)

  line = suspect.line
  var reader = numbers.Reader.new(speaker.speech_start)
  proof lines.counts_lines(said, start, suspect.at)
  while suspect.line == line {
    invariant @can_read_others(said) and is_latest(suspect, cursor, said) and start <= suspect.at
    invariant (suspect.line == line) == (suspect.at <= end)
    invariant reader.is_in(said)
      and start <= reader.at <= end
      and suspects.has_no_suspect(said, reader.at, suspect.at)

    // A suspect may be in the label, or in the number that was just read.
    if suspect.at >= reader.at {
      number = reader.number_at(said, suspect.at)
      finding = if speaker.is_controller {
        @hear_controller(number)
      } else {
        @hear_pilot(number, said)
      }

      if finding is some(heard) { report(line, heard) }
    }

    suspect = cursor.next(said)
    proof lines.counts_lines(said, start, suspect.at)
  }
}

// Takes account of the lines from `first_line` up to the suspect's. They have no frequencies, so
// all that matters is which of them the controller spoke last.
inline fn Transcript.pass_lines(edit self, said: [Token], first_line: Size, to: Suspect) {
  proved require lines.are_lines(said), @can_read_others(said), to.is_place_in(said)
  claim @can_read_others(said) and @exchange == old @exchange

  var start = to.line_start
  for _ in first_line..to.line {
    invariant lines.is_line_start(said, start)

    if start == to.exchange_start { return }
    start = if said[..start - 1].find_last(tokens.line_end) is some(end) { end + 1 } else { 0 }
    speaker = @speaker(said, start)
    if speaker.is_controller { return @begin_controller_line(speaker.speech_start) }
  }
}

fn Transcript.end_exchange(edit self) {
  // Nothing is carried from one exchange to the next.
  claim @exchange.latest_full is none and @exchange.instructed is none

  @exchange = Exchange.new()
  @other_numbers.clear()
  @unread_speech = none
}

fn Transcript.begin_controller_line(edit self, speech_start: Size) {
  @other_numbers.clear()
  @unread_speech = speech_start
}

// Adds the numbers that were passed over in the controller's latest line to the others.
fn Transcript.read_other_numbers(edit self, said: [Token]) {
  proved require tokens.are_tokens(said), @can_read_others(said)
  claim @unread_speech is none and @exchange == old @exchange

  var reader = numbers.Reader.new(@unread_speech.take() else return)
  while reader.next(said) is some(number) {
    invariant reader.is_in(said)

    if number.is_bare() and number.lead is :other | :measure {
      if mentions.as_frequency(number, :controller) is none { @other_numbers.add(number.whole) }
    }
  }
}

data Speaker { is_controller: Bool, speech_start: Size }

// Most labels are short, and are read with no loop, whose end would be hard to predict.
inline fn Transcript.speaker(self, said: [Token], line_start: Size) -> Speaker {
  proved require lines.are_lines(said),
    lines.is_line_start(said, line_start),
    line_start < said.size
  claim numbers.is_speech_start(said, result.speech_start)
    and line_start <= result.speech_start <= lines.end_of_line(said, line_start)

  if said.slice(line_start, line_start + 16) is some(first) and is_word(first[0]) {
    ends = masks.bitmask_x16(k => (first[k] == tokens.colon) | (first[k] == tokens.line_end))
    size = ends.trailing_zeros()
    if size < 16 and first[size] == tokens.colon {
      stations = masks.bitmask_x16(k => first[k] == tokens.station)
      is_controller = stations.trailing_zeros() < size
      return Speaker { is_controller, speech_start: line_start + size + 1 }
    }
  }

  @any_speaker(said, line_start)
}

fn is_word(token: Token) -> Bool { tokens.is_known_word(token) | (token == tokens.unknown_word) }

// A label ends with a colon. A time may come before it, so one doesn't count before the first word.
fn Transcript.any_speaker(self, said: [Token], line_start: Size) -> Speaker {
  proved require lines.are_lines(said),
    lines.is_line_start(said, line_start),
    line_start < said.size
  claim numbers.is_speech_start(said, result.speech_start)
    and line_start <= result.speech_start <= lines.end_of_line(said, line_start)

  var has_word = false, has_station = false, has_handoff = false
  for offset, token in said[line_start..] {
    if token == tokens.line_end { break }
    if token == tokens.colon and has_word {
      return Speaker { is_controller: has_station, speech_start: line_start + offset + 1 }
    }

    has_word |= is_word(token)
    has_station |= token == tokens.station
    has_handoff |= token == tokens.handoff
  }

  Speaker { is_controller: has_handoff and not @exchange.awaits_readback, speech_start: line_start }
}

fn Transcript.hear_controller(edit self, number: Number) -> Finding? {
  // A correction stands alone, and sounds like the readback that it asks for.
  if number.lead is :nothing and mentions.as_frequency(number, :pilot) is some(:shortened(short)) {
    if @exchange.repeat_instruction(short) is some(finding) { return finding }
  }

  if mentions.as_frequency(number, :controller) is some(spoken) {
    return @exchange.instruct(spoken)
  }

  if number.is_bare() { @other_numbers.add(number.whole) }
  none
}

fn Transcript.hear_pilot(edit self, number: Number, said: [Token]) -> Finding? {
  proved require tokens.are_tokens(said), @can_read_others(said)
  claim @can_read_others(said)

  voice: Voice = if @exchange.awaits_readback { :pilot_reading_back } else { :pilot }
  spoken = try mentions.as_frequency(number, voice)
  if number.is_bare() { @read_other_numbers(said) }
  if not (number.is_bare() and @other_numbers.has(number.whole)) {
    return @exchange.read_back(spoken)
  }

  // The pilot repeated one of the other numbers. If that also fits the instruction, there's no
  // telling which was meant.
  if @exchange.fits_instruction(spoken) { @exchange.read_back(:garbled) } else { none }
}
