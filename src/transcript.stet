// Follows a transcript line by line, and finds its instructions and readbacks.
import ./digits { Digits }
import ./exchange { Exchange, Finding }
import ./mentions { Voice }
import ./numbers { Number }
import ./tokens { Token }

pub type Transcript {
  exchange: Exchange = Exchange.new(),
  // The call sign, heading and so on in the controller's latest line, which a pilot may repeat with
  // nothing to say what they are.
  other_numbers: Set<Digits> = Set(),
}

pub fn Transcript.new() -> Transcript { Transcript {} }

// A finding, and the index of its line among those that were read with it.
pub data Found { line: Size, finding: Finding }

// Reads the tokens of some whole lines, adds what it finds to `found`, and counts the lines.
pub fn Transcript.read(edit self, said: [Token], edit found: List<Found>) -> Size {
  var start = 0, line = 0
  while said[start..].find(tokens.line_end) is some(size) {
    @read_line(said[start..=start + size], line, edit found)
    start += size + 1
    line += 1
  }

  line
}

fn Transcript.read_line(edit self, line: [Token], index: Size, edit found: List<Found>) {
  // Nothing is carried from one exchange to the next.
  claim if line[0] == tokens.line_end {
    @exchange.latest_full is none and @exchange.instructed is none
  }

  if line[0] == tokens.line_end {
    @exchange = Exchange.new()
    @other_numbers.clear()
    return
  }

  from = label_end(line) else 0
  is_controller = if from > 0 {
    line[..from].has(tokens.station)
  } else {
    not @exchange.awaits_readback and line.has(tokens.handoff)
  }

  if is_controller { @other_numbers.clear() }
  numbers.each_number(line, from, number => {
    finding = if is_controller { @hear_controller(number) } else { @hear_pilot(number) }
    if finding is some(heard) { found.push(Found { line: index, finding: heard }) }
  })
}

fn Transcript.hear_controller(edit self, number: Number) -> Finding? {
  // A correction stands alone, and sounds like the readback that it asks for.
  if number.lead is :nothing and mentions.as_frequency(number, :pilot) is some(:shortened(short)) {
    if @exchange.repeat_instruction(short) is some(finding) { return finding }
  }

  if mentions.as_frequency(number, :controller) is some(spoken) {
    return @exchange.instruct(spoken)
  }

  if number.is_bare() { @other_numbers.add(number.whole) }
  none
}

fn Transcript.hear_pilot(edit self, number: Number) -> Finding? {
  voice: Voice = if @exchange.awaits_readback { :pilot_reading_back } else { :pilot }
  spoken = try mentions.as_frequency(number, voice)
  if not (number.is_bare() and @other_numbers.has(number.whole)) {
    return @exchange.read_back(spoken)
  }

  // The pilot repeated one of the other numbers. If that also fits the instruction, there's no
  // telling which was meant.
  if @exchange.fits_instruction(spoken) { @exchange.read_back(:garbled) } else { none }
}

// Returns the position just past the colon of the speaker's label. A time may come before the
// label, so a colon doesn't count before the first word.
fn label_end(line: [Token]) -> Size? {
  first = try line.find_where(token => tokens.is_known_word(token) or token == tokens.unknown_word)
  first + (try line[first..].find(tokens.colon)) + 1
}
