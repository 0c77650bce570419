// Follows a transcript line by line, and finds its instructions and readbacks.
import ./digits { Digits }
import ./exchange { Exchange, Finding }
import ./mentions { Voice }
import ./numbers { Number }
import ./words { Token }

pub type Transcript {
  exchange: Exchange = Exchange.new(),
  // The call sign, heading and so on in the controller's latest line, which a pilot may repeat with
  // nothing to say what they are.
  other_numbers: Set<Digits> = Set(),
}

pub fn Transcript.new() -> Transcript { Transcript {} }

// Reads the next line, whose tokens are `tokens`, and adds what it finds to `findings`.
pub fn Transcript.read_line(edit self, line: [u8], tokens: [Token], edit findings: List<Finding>) {
  // Nothing is carried from one exchange to the next.
  claim if line.trim().is_empty() {
    @exchange.latest_full is none and @exchange.instructed is none
  }

  if line.trim().is_empty() {
    @exchange = Exchange.new()
    @other_numbers.clear()
    return
  }

  from = label_end(line) else 0
  first = tokens.find_where(token => token.start >= from) else tokens.size
  is_controller = if from > 0 {
    tokens[..first].any(token => token.kind is :station)
  } else {
    not @exchange.awaits_readback and tokens.any(token => token.kind is :handoff)
  }

  if is_controller { @other_numbers.clear() }
  numbers.each_number(line, from, tokens[first..], number => {
    finding = if is_controller { @hear_controller(number) } else { @hear_pilot(number) }
    if finding is some(found) { findings.push(found) }
  })
}

fn Transcript.hear_controller(edit self, number: Number) -> Finding? {
  // A correction stands alone, and sounds like the readback that it asks for.
  if number.lead is :nothing and mentions.as_frequency(number, :pilot) is some(:shortened(short)) {
    if @exchange.repeat_instruction(short) is some(finding) { return finding }
  }

  if mentions.as_frequency(number, :controller) is some(spoken) {
    return @exchange.instruct(spoken)
  }

  if number.is_bare() { @other_numbers.add(number.whole) }
  none
}

fn Transcript.hear_pilot(edit self, number: Number) -> Finding? {
  voice: Voice = if @exchange.awaits_readback { :pilot_reading_back } else { :pilot }
  spoken = try mentions.as_frequency(number, voice)
  if not (number.is_bare() and @other_numbers.has(number.whole)) {
    return @exchange.read_back(spoken)
  }

  // The pilot repeated one of the other numbers. If that also fits the instruction, there's no
  // telling which was meant.
  if @exchange.fits_instruction(spoken) { @exchange.read_back(:garbled) } else { none }
}

// Returns the offset just past the colon of the speaker's label. A time may come before the label,
// so a colon doesn't count before the first letter, or if a numeral follows it.
fn label_end(line: [u8]) -> Size? {
  var at = try line.find_where(byte => byte.is_letter())
  loop {
    at += (try line[at..].find(':')) + 1
    if not (line.get(at) is some(next) and next.is_digit()) { return at }
  }
}
