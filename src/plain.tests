// The plain version of the list command, which the fast one is compared with. It reads every number
// of every line, and looks at the bytes between the words. Don't share its code with the program.
import ./channels { Channel }
import ./digits { Digits }
import ./exchange { Exchange, Finding }
import ./mentions { Voice }
import ./neighbors { Neighbor }
import ./numbers { Figure, Lead, Number }
import ./words { Kind, vocabulary }

// Returns the rows for a whole transcript, without the header.
pub fn rows_of(text: [u8]) -> Text {
  var rows = ""
  for index, line in lines_of(text) {
    for finding in line.findings { rows.add(row(index + 1, finding)) }
  }

  rows
}

pub data Line {
  findings: List<Finding> = [],
  is_blank: Bool = false,
  leaves_two_channels: Bool = false,
}

pub fn lines_of(text: [u8]) -> List<Line> {
  var transcript = Transcript {}, lines = List<Line>()
  for line in text.lines() { lines.push(transcript.read_line(line, known_words(line))) }
  lines
}

pub fn row(line_number: Int, finding: Finding) -> Text {
  match finding {
    :instruction(channel) => "{line_number}\tinstruction\t{columns(channel)}\t-\n"
    :readback(channel, verdict) => "{line_number}\treadback\t{columns(channel)}\t{verdict.name}\n"
  }
}

pub fn columns(channel: Channel?) -> Text {
  known = channel else return "unresolved\t-"
  "{known.khz}\t{if known.khz % 25 == 0 { "25" } else { "8.33" }}"
}

// A known word, and its byte offsets in the line.
data Token { kind: Kind, start: Size, end: Size }

// Whether a frequency in numerals starts here.
fn is_typed_at(line: [u8], at: Size) -> Bool {
  [a, b, c, '.', d, ..] = line[at..] else return false
  [a, b, c, d].all(byte => byte.is_digit()) and not (at > 0 and line[at - 1].is_digit())
}

fn known_words(line: [u8]) -> List<Token> {
  var tokens = List<Token>(), start = 0
  for end in 0..=line.size {
    if end < line.size and line[end].is_letter() { continue }
    spelling = line[start..end].lower_ascii()
    if vocabulary.first_where(word => word.spelling.bytes == spelling) is some(word) {
      tokens.push(Token { kind: word.kind, start, end })
    }

    start = end + 1
  }

  tokens
}

type Transcript {
  exchange: Exchange = Exchange.new(),
  // The call sign, heading and so on in the controller's latest line that had any, which a pilot
  // may repeat with nothing to say what they are.
  other_numbers: List<Figure> = [],
}

fn Transcript.is_repeat(self, figure: Figure) -> Bool {
  @other_numbers.any(other => {
    has_point = figure.fraction is not none or other.fraction is not none
    is_ending = figure.whole.count >= 2 and spelled(other.whole).ends_with(spelled(figure.whole))
    figure == other or (is_ending and not has_point)
  })
}

fn spelled(run: Digits) -> Text {
  if run.count == 0 { "" } else { run.value.zero_pad(run.count) }
}

// Reads the next line, whose tokens are `tokens`.
fn Transcript.read_line(edit self, line: [u8], tokens: [Token]) -> Line {
  if not line.any(byte => byte.is_letter() or byte.is_digit()) {
    @exchange = Exchange.new()
    @other_numbers.clear()
    return Line { is_blank: true }
  }

  from = label_end(line) else 0
  first = tokens.find_where(token => token.start >= from) else tokens.size
  is_controller = if from > 0 {
    speaker_end = tokens[..first].find_where(token => token.kind is :link) else first
    tokens[..speaker_end].any(token => token.kind is :station | :ground)
  } else {
    not @exchange.awaits_readback and tokens.any(token => token.kind is :handoff)
  }

  var numbers = List<(Size, Number?)>(), given = List<Given>(), corrected = List<Figure>()
  each_number(line, from, tokens[first..], is_controller, (number, start) => {
    is_ground = is_controller and is_ground_phrase(line[from..start], number)
    whole = if is_ground { Digits { value: 121, count: 3 } } else { number.whole }
    spoken_digits = number.neighbor.spoken_digits
    neighbor = Neighbor { ..neighbor_at_end(line[from..start]), spoken_digits }
    numbers.push((start, Number { ..number, whole, neighbor }))
  })

  for start in from..line.size {
    if is_typed_at(line, start) { numbers.push((start, none)) }
  }

  var findings = List<Finding>(), others = List<Figure>(), has_other = false

  // A number of none is a frequency in numerals.
  for (start, spoken) in numbers.sorted_by(each => each.0) {
    finding: Finding? = if spoken is some(number) {
      is_correction = ends_with_correction(line[from..start])
      if is_controller {
        @hear_controller(number, is_correction)
      } else {
        @hear_pilot(number, is_ground_phrase(line[from..start], number))
      }
    } else {
      if is_controller { @exchange.instruct(:garbled) } else { @exchange.read_back(:garbled) }
    }

    if finding is some(found) { findings.push(found) }
    if is_controller and finding is none and spoken is some(number) {
      has_other |= number.is_garbled
        or number.figure() != Figure { whole: Digits {}, fraction: Digits {} }
      if not number.is_garbled {
        others.push(number.figure())
      } else if number.fraction is none and number.ending.count >= 2 {
        others.push(Figure { whole: number.ending })
      }
    }

    // A number that only "correction" made an instruction is another number if a later one follows.
    if finding is some(:instruction(channel)) {
      others.extend(corrected)
      if channel is none
          and spoken is some(number)
          and ends_with_correction(line[from..start])
          and not number.is_garbled
          and mentions.as_frequency(number, :controller) is none {
        corrected.push(number.figure())
      }
    }

    if finding is some(:instruction(some(channel))) { given.push(Given { channel, start }) }
  }

  if has_other { @other_numbers.clear() }
  @other_numbers.extend(others)
  has_two = leaves_two_channels(line, given)
  if has_two { _ = @exchange.instruct(:garbled) }
  Line { findings, leaves_two_channels: has_two }
}

// A controller's channel, and its byte offset in the line.
data Given { channel: Channel, start: Size }

fn leaves_two_channels(line: [u8], given: [Given]) -> Bool {
  last = given.last() else return false
  given.any(earlier => {
    between = known_words(line[earlier.start..last.start])
    earlier.channel != last.channel and not between.any(token => token.kind is :correction)
  })
}

// Whether the number is just a point and one to three digits, and `speech` before it ends with
// "ground", but for pauses, marks and words such as "on" or "uh".
fn is_ground_phrase(speech: [u8], number: Number) -> Bool {
  fraction = number.fraction else return false
  if number.whole.count > 0 or number.is_garbled or number.has_unit { return false }
  last =
    known_words(speech).last_where(token => token.kind is not :link | :hesitation) else return false
  1 <= fraction.count <= 3
    and speech[last.start..last.end].equals_no_case_ascii("ground")
    and has_only_known_words(speech[last.end..])
}

// Whether "correction" is the last word but for hesitations, and no numeral follows it.
fn ends_with_correction(speech: [u8]) -> Bool {
  last = known_words(speech).last_where(token => token.kind is not :hesitation) else return false
  last.kind is :correction and has_only_known_words(speech[last.end..])
}

fn has_only_known_words(speech: [u8]) -> Bool {
  known_size = known_words(speech).sum(token => token.end - token.start)
  speech.count(byte => byte.is_letter() or byte.is_digit()) == known_size
}

fn Transcript.hear_controller(edit self, number: Number, is_correction: Bool) -> Finding? {
  // The instruction may be said again in short, as in "negative, seven two five".
  if number.lead is :nothing and mentions.as_frequency(number, :pilot) is some(:shortened(short)) {
    is_cut = mentions.drops_first_digits(number, :shortened(short), @exchange)
      or mentions.drops_megahertz(number, :shortened(short), @exchange)
    if is_cut and @exchange.fits_instruction(:shortened(short)) {
      return @exchange.instruct(:garbled)
    }

    if @exchange.repeat_instruction(short) is some(finding) { return finding }
  }

  if mentions.as_frequency(number, :controller) is some(spoken) {
    return @exchange.instruct(spoken)
  }

  if is_correction and not number.has_unit and @exchange.instructed is not none {
    return @exchange.instruct(:garbled)
  }

  none
}

fn Transcript.hear_pilot(edit self, number: Number, is_ground: Bool) -> Finding? {
  voice: Voice = if @exchange.awaits_readback { :pilot_reading_back } else { :pilot }
  spoken = try mentions.as_frequency(number, voice)
  if number.is_garbled or not @is_repeat(number.figure()) {
    // Digits before a pause are taken for a call sign if the controller said them too.
    is_cut = mentions.drops_first_digits(number, spoken, @exchange)
      and not @is_repeat(Figure { whole: number.neighbor.spoken_digits })
    is_call_sign =
      not number.neighbor.has_group and @is_repeat(Figure { whole: number.neighbor.last_digits })
    drops_megahertz = mentions.drops_megahertz(number, spoken, @exchange) and not is_call_sign
    lacks_121 = is_ground and @exchange.latest_full?.mhz != 121
    return @exchange.read_back(
      if is_cut or drops_megahertz or lacks_121 { :garbled } else { spoken }
    )
  }

  // The pilot repeated one of the other numbers. If that also fits the instruction, there's no
  // telling which was meant.
  if @exchange.fits_instruction(spoken) { @exchange.read_back(:garbled) } else { none }
}

// Returns the offset just past the colon of the speaker's label. A time may come before the label,
// so a colon doesn't count before the first letter, or if a numeral follows it.
fn label_end(line: [u8]) -> Size? {
  var at = try line.find_where(byte => byte.is_letter())
  loop {
    at += (try line[at..].find(':')) + 1
    if not (line.get(at) is some(next) and next.is_digit()) { return at }
  }
}

// What separates two tokens. Spaces and hyphens don't count.
type Gap = nothing | pause | unknown_word

fn gap_of_byte(byte: u8) -> Gap {
  match byte {
    'a'..='z' | 'A'..='Z' | '0'..='9' => :unknown_word
    ',' | '.' | ';' | ':' | '!' | '?' => :pause
    else => :nothing
  }
}

table after_gap(lead: Lead, gap: Gap) -> Lead {
  _                             | :nothing      => lead
  :handoff or :name or :station | :pause        => :station
  _                             | :pause        => :nothing
  :handoff or :name             | :unknown_word => :name
  _                             | :unknown_word => :other
}

fn after_token(lead: Lead, kind: Kind) -> Lead {
  match kind {
    :handoff => :handoff
    :station | :ground => :station
    :measure => :measure
    :acknowledgment => :nothing
    :link | :hesitation => lead
    :correction => after_gap(lead, :unknown_word)
    :digit(_) | :decimal | :group | :unit => :other
  }
}

// Calls `handle` with each number in `line[from..]`, whose tokens are `tokens`, and its offset.
fn each_number(
  line: [u8],
  from: Size,
  tokens: [Token],
  is_controller: Bool,
  handle: fn(Number, Size),
) {
  var lead = Lead.nothing, end = from, at = 0
  while at < tokens.size {
    for byte in line[end..tokens[at].start] { lead = after_gap(lead, gap_of_byte(byte)) }
    kind = tokens[at].kind
    if kind is :digit(_) | :decimal | :group {
      start = tokens[at].start
      handle(read_number(line, tokens, edit at, lead), start)
    } else {
      at += 1
    }

    lead = after_token(lead, kind)
    if kind is :correction and not is_controller { lead = after_gap(lead, :pause) }
    end = tokens[at - 1].end
  }
}

// Reads the number that starts at `tokens[at]`, and moves `at` past it.
fn read_number(line: [u8], tokens: [Token], edit at: Int, lead: Lead) -> Number {
  first = at
  neighbor = Neighbor { spoken_digits: digits_before(line, tokens[..=at]) }
  var number = Number { lead, neighbor }
  add(edit number, tokens[at].kind)
  at += 1
  while at < tokens.size {
    previous = tokens[at - 1]
    next = tokens[at]
    is_joined = match gap_between(line[previous.end..next.start]) {
      :nothing => true
      :pause => continues_after_pause(number, previous.kind, next.kind)
      :unknown_word => false
    }

    if not is_joined { break }
    if next.kind is not :digit(_) | :decimal | :group | :hesitation {
      number.has_unit = next.kind is :unit
      break
    }

    add(edit number, next.kind)
    at += 1
  }

  // "decimal seven 25" goes on in numerals, so the words alone would be the wrong number.
  rest = line[tokens[at - 1].end..].trim_start()
  if rest.first() is some(byte) and byte.is_digit() { return Number { ..number, is_garbled: true } }
  if number.is_garbled { number.ending = last_digits(tokens[first..at]) }
  number
}

// Up to six digits that end these words, with only hesitations among them.
fn last_digits(tokens: [Token]) -> Digits {
  var said = ""
  for token in tokens {
    if token.kind is :digit(digit) {
      said.add("{digit}")
    } else if token.kind is not :hesitation {
      said.clear()
    }
  }

  last = said.last_bytes(6)
  Digits { value: last.to_int() else 0, count: last.size }
}

// The digits before the pause that precedes the last token, unless they follow a word such as
// "heading" or are the end of a longer number.
fn digits_before(line: [u8], tokens: [Token]) -> Digits {
  var spelled = ""
  for at in reverse 0..tokens.size - 1 {
    bytes = line[tokens[at].end..tokens[at + 1].start]
    gap = gap_between(bytes)
    if gap is :unknown_word or bytes.has(':') or (gap is :pause and spelled != "") { break }
    match tokens[at].kind {
      :digit(digit) if spelled.size < 6 => spelled = "{digit}{spelled}"
      :digit(_) | :group | :decimal | :measure => return Digits {}
      :hesitation => {}
      :link if spelled != "" => {}
      else => break
    }
  }

  Digits { value: spelled.to_int() else 0, count: spelled.size }
}

// Spells out some speech with a character for each word, numeral and pause. A digit is itself, "g"
// is a word such as "twenty", "p" a point, "l" a link, "m" a measure and "x" any other word.
fn outline(speech: [u8]) -> Text {
  known = known_words(speech)
  var text = ""
  for at, byte in speech {
    if known.first_where(token => token.start <= at < token.end) is some(word) {
      if at > word.start { continue }
      text.add(match word.kind {
        :digit(digit) => "{digit}"
        :group => "g"
        :decimal => "p"
        :link => "l"
        :measure => "m"
        :hesitation => ""
        else => "x"
      })
    } else if byte.is_digit() {
      text.push(byte)
    } else if at >= 3 and is_typed_at(speech, at - 3) {
      text.add("p")
    } else {
      text.add(match gap_of_byte(byte) {
        :nothing => ""
        :pause => ","
        :unknown_word => "x"
      })
    }
  }

  text
}

const in_neighbor = ascii_set("0123456789g")

// The number before the pauses that end the speech.
fn neighbor_at_end(speech: [u8]) -> Neighbor {
  var rest = outline(speech), said = ""
  if not rest.ends_with(",") { return Neighbor {} }
  while rest.ends_with(",") { _ = rest.pop() }
  while rest.bytes.last() is some(last) and in_neighbor.has(last) {
    said = "{Char(last)}{said}"
    _ = rest.pop()
  }

  if rest.ends_with("p") or rest.replace("l", "").ends_with("m") { return Neighbor {} }
  digits = said.replace("g", "")
  last = digits.last_bytes(6)
  Neighbor {
    last_digits: Digits { value: last.to_int() else 0, count: last.size },
    has_group: said.has('g'),
  }
}

fn gap_between(bytes: [u8]) -> Gap {
  var gap = Gap.nothing
  for byte in bytes {
    match gap_of_byte(byte) {
      :unknown_word => return :unknown_word
      :pause => gap = :pause
      :nothing => {}
    }
  }

  gap
}

// A pause usually ends a number. These are the places where that would cut a frequency in two, and
// leave a piece that looks like another frequency.
fn continues_after_pause(number: Number, previous: Kind, next: Kind) -> Bool {
  fraction = number.fraction else {
    // "one two one, decimal seven", unless those digits belong to a call sign or a heading.
    return next is :decimal
      and number.whole.value / 100 == 1
      and number.lead is not :other | :measure
  }

  // "one two one decimal, seven"
  if fraction.count == 0 { return number.whole.count > 0 }

  // "decimal seven, uh, two five"
  fraction.count < 3 and (previous is :hesitation or next is :hesitation)
}

fn add(edit number: Number, kind: Kind) {
  if kind is :digit(digit) {
    fits = if edit number.fraction is some(fraction) {
      fraction.push(digit)
    } else {
      number.whole.push(digit)
    }

    if not fits { number.is_garbled = true }
  } else if kind is :decimal and number.fraction is none {
    number.fraction = Digits {}
  } else if kind is not :hesitation {
    number.is_garbled = true
  }
}
