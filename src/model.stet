// What a transcript's findings have to be. This reads every number of every line, in order, and the
// program is proved to agree with it. It's never compiled, so keep it plain.
import ./channels { Channel }
import ./digits { Digits }
import ./exchange { Exchange, Finding }
import ./lines
import ./mentions { Voice }
import ./numbers { Figure, Number }
import ./tokens { Token }

part proofs/model, proofs/events

// All that's carried from one line to the next. `others` has the numbers that weren't frequencies,
// from the controller's latest line that had any.
pub spec data Memory { exchange: Exchange, others: List<Figure> }

pub spec fn Memory.is_repeat(self, figure: Figure) -> Bool {
  any other in @others { figure.repeats(other) }
}

pub spec fn no_memory() -> Memory { Memory { exchange: Exchange.new(), others: [] } }

// `line` counts from 0.
pub spec data Found { line: Int, finding: Finding }

// A readback, or the one frequency that a controller's line gave.
pub spec data Event { line: Int, opens_exchange: Bool, finding: Finding }

pub spec data Reading { memory: Memory, line_count: Int, found: List<Found>, events: List<Event> }

// Reads some whole lines.
pub spec fn read(memory: Memory, said: [Token]) -> Reading { read_up_to(memory, said, said.size) }

// Reads the lines before `said[end]`.
pub spec fn read_up_to(memory: Memory, said: [Token], end: Int) -> Reading {
  opaque

  decreases end

  if not (0 < end <= said.size) {
    return Reading { memory, line_count: 0, found: [], events: [] }
  }

  start = lines.line_start(said, end - 1)
  before = read_up_to(memory, said, start)
  heard = read_line(before.memory, said[start..end - 1])
  Reading {
    memory: heard.memory,
    line_count: before.line_count + 1,
    found: before.found + on_line(heard.findings, before.line_count),
    events: before.events + events_of(heard, before.line_count, before.memory),
  }
}

// One reading and then another, whose lines are counted on from the first's.
pub spec fn Reading.then(self, later: Reading) -> Reading {
  Reading {
    memory: later.memory,
    line_count: @line_count + later.line_count,
    found: @found + later.found.map(each => Found { ..each, line: @line_count + each.line }),
    events: @events + moved_down(later.events, @line_count),
  }
}

pub spec fn moved_down(events: [Event], line_count: Int) -> [Event] {
  events.map(each => Event { ..each, line: line_count + each.line })
}

// Lines can be read a few at a time.
pub proof fn readings_join(memory: Memory, first: [Token], second: [Token]) {
  require lines.is_line_start(first, first.size)

  spec earlier = read(memory, first)
  claim read(memory, first + second) == earlier.then(read(earlier.memory, second))

  reads_on(memory, first, second, second.size)
}

// Wherever a blank line is, what follows it is read as if the transcript began there.
pub proof fn nothing_crosses_a_blank_line(memory: Memory, first: [Token], second: [Token]) {
  require lines.is_line_start(first, first.size), lines.starts_blank_line(second, 0)
  claim read(memory, first + second) == read(memory, first).then(read(no_memory(), second))

  // The blank line itself gets no row, and leaves nothing behind.
  spec after = read_up_to(memory, first + second, first.size + lines.end_of_line(second, 0) + 1)
  claim after.memory == no_memory() and after.found == read(memory, first).found

  reads_on(memory, first, second, lines.end_of_line(second, 0) + 1)
  readings_join(memory, first, second)
  starts_afresh(read(memory, first).memory, second, second.size)
}

// In each exchange, a readback is matched if it's the channel of the latest instruction that's
// listed, and only then. It's unchecked if either is unresolved, or if that line left two channels.
pub proof fn matches_latest_instruction(exchange: [Token]) {
  require lines.is_line_start(exchange, exchange.size)
  require every at in lines.end_of_line(exchange, 0) + 1..exchange.size {
    not lines.is_blank_line(exchange, at)
  }

  claim has_right_verdicts(as_followed(exchange, exchange.size))

  follows_instructions(exchange, exchange.size)
}

// Whatever else it says, a line with two different channels and no "correction" leaves nothing to
// check a readback against, or to borrow from.
pub proof fn two_channels_leave_none(memory: Memory, line: [Token], a: Channel, b: Channel) {
  spec heard = read_line(memory, line)

  require a != b, heard.findings.has(:instruction(a)), heard.findings.has(:instruction(b))
  require not line.has(tokens.correction)

  claim heard.memory.exchange.instructed is none and heard.memory.exchange.latest_full is none

  speaker = speaker_of(line, memory.exchange.awaits_readback)
  numbers.finds_no_correction(
    line, speaker.label_size, speaker.label_size, :nothing, speaker.is_controller,
  )
  spoken = numbers.numbers_of(line, speaker.label_size, speaker.is_controller)
  keeps_given(before_speech(memory, spoken, speaker.is_controller), spoken, speaker.is_controller)
}

// Wherever it is in the speech, a frequency in numerals gets an unresolved row.
pub proof fn numerals_get_a_row(memory: Memory, line: [Token], at: Int) {
  spec speaker = speaker_of(line, memory.exchange.awaits_readback)

  require not line.has(tokens.line_end),
    at >= speaker.label_size,
    line.get(at) == tokens.typed_point

  claim read_line(memory, line).findings.has(unresolved(speaker.is_controller))

  numbers.finds_typed_point(
    line, speaker.label_size, speaker.label_size, :nothing, at, speaker.is_controller,
  )
  spoken = numbers.numbers_of(line, speaker.label_size, speaker.is_controller)
  hears_numerals(
    before_speech(memory, spoken, speaker.is_controller),
    spoken,
    speaker.is_controller,
  )
}

// That's its only row, and no instruction that came before a controller's is left to be matched.
pub proof fn numerals_end_instruction(so_far: Heard, number: Number, is_controller: Bool) {
  spec after = hear(so_far, number, is_controller)

  require number.is_typed, number.is_garbled

  claim after.findings == so_far.findings + [unresolved(is_controller)]
  claim after.memory.exchange.latest_full is none
  claim if is_controller { after.memory.exchange.instructed is none }
}

spec fn unresolved(is_controller: Bool) -> Finding {
  if is_controller { :instruction(none) } else { :readback(none, :unchecked) }
}

// Whatever came before it, a controller's "ground point seven" gets the row that it would with "one
// two one", and leaves the same behind for the rest of the line and the exchange.
pub proof fn ground_stands_for_121(so_far: Heard, number: Number) {
  spec in_full = Number { ..number, whole: Digits { value: 121, count: 3 } }

  require mentions.is_ground_phrase(number)

  claim hear(so_far, number, true) == hear(so_far, in_full, true)
}

// Any other number after "ground" is heard as if it followed "tower". So is a pilot's phrase, if
// the most recent full frequency starts with 121.
pub proof fn ground_is_otherwise_a_station(so_far: Heard, number: Number, is_controller: Bool) {
  require number.lead is :ground
  require not mentions.is_ground_phrase(number)
    or (not is_controller and so_far.memory.exchange.latest_full?.mhz == 121)
  claim hear(so_far, number, is_controller)
    == hear(so_far, Number { ..number, lead: :station }, is_controller)
}

// No number is the phrase unless "ground" is in its line's speech. One in the label doesn't count.
pub proof fn phrase_needs_ground(line: [Token], label_size: Int, is_controller: Bool) {
  require every at in label_size..line.size { line.get(at) != tokens.ground }
  claim every number in numbers.numbers_of(line, label_size, is_controller) {
    not mentions.is_ground_phrase(number)
  }

  numbers.finds_no_ground(line, label_size, label_size, :nothing, is_controller)
}

// Whatever came before it, a pilot's "ground point seven" is no channel that doesn't start
// with 121.
pub proof fn ground_is_only_121(so_far: Heard, number: Number) {
  require mentions.is_ground_phrase(number)
  claim if channel_of(so_far, number, false) is some(channel) { channel.khz / 1000 == 121 }
}

// A shortened frequency, from either speaker, never gets other megahertz than were said just before
// it, unless those are a pilot's repeat. After a word such as "twenty", it gets none.
pub proof fn megahertz_are_kept(so_far: Heard, number: Number, is_controller: Bool) {
  spec said = number.neighbor.last_digits

  require mentions.as_frequency(number, :pilot_reading_back) is some(:shortened(_))
  require not mentions.is_ground_phrase(number)

  claim if channel_of(so_far, number, is_controller) is some(channel) {
    not number.neighbor.has_group
      and (not (118 <= said.value % 1000 <= 136)
        or channel.khz / 1000 == said.value % 1000
        or (not is_controller and so_far.memory.is_repeat(Figure { whole: said })))
  }
}

// The channel in the number's row, if it gets one that's resolved.
spec fn channel_of(so_far: Heard, number: Number, is_controller: Bool) -> Channel? {
  match try hear(so_far, number, is_controller).findings.get(so_far.findings.size) {
    :instruction(channel) | :readback(channel, _) => channel
  }
}

// If a controller's number got no row, a pilot who repeats it, or its last two or more digits,
// hasn't read back a channel. `rest` is the rest of the controller's line, `later` is the lines
// since, and `reply` is the pilot's line so far.
pub proof fn repeat_is_no_channel(
  so_far: Heard,
  said: Number,
  rest: [Number],
  later: [List<Token>],
  reply: [Number],
  repeated: Number,
) {
  spec told = hear(so_far, said, true)
  spec given = after_speech(hear_all(told, rest, true)).memory
  spec memory = after_lines(given, later)
  spec before = hear_all(before_speech(memory, reply + [repeated], false), reply, false)
  spec after = hear(before, repeated, false)

  require told.findings == so_far.findings and not said.is_garbled
  require have_no_other(given, later)
  require repeated.fraction == said.fraction
  require repeated.whole == said.whole
    or (said.fraction is none and any count in 2..7 { repeated.whole == said.whole.last(count) })

  claim after.findings == before.findings
    or after.findings == before.findings + [:readback(none, :unchecked)]

  // The number is remembered through the controller's line, the later ones, and then the reply.
  keeps_other(told, rest, true, said.figure())
  lines_keep_other(given, later, said.figure())
  keeps_other(Heard { memory }, reply, false, said.figure())
}

spec fn after_lines(memory: Memory, later: [List<Token>]) -> Memory {
  decreases later.size

  if later.is_empty() {
    memory
  } else {
    after_lines(read_line(memory, later[0]).memory, later[1..])
  }
}

// Whether no line is blank, and each is a pilot's or has a row for every one of its numbers.
spec fn have_no_other(memory: Memory, later: [List<Token>]) -> Bool {
  decreases later.size

  line = later.first() else return true
  speaker = speaker_of(line, memory.exchange.awaits_readback)
  heard = read_line(memory, line)
  not lines.is_blank(line, 0, line.size)
    and (not speaker.is_controller
      or heard.findings.size == numbers.numbers_of(line, speaker.label_size, true).size)
    and have_no_other(heard.memory, later[1..])
}

// A pilot's line has the same rows with a comma after "correction", and leaves the same behind.
pub proof fn correction_needs_no_comma(memory: Memory, line: [Token], at: Int) {
  spec speaker = speaker_of(line, memory.exchange.awaits_readback)

  require line.get(at) == tokens.correction, not speaker.is_controller

  spec paused = line[..at + 1] + [tokens.pause] + line[at + 1..]
  claim read_line(memory, paused) == read_line(memory, line)

  comma_keeps_speaker(line, paused, at, memory.exchange.awaits_readback)
  numbers.comma_keeps_numbers(line, paused, at, speaker.label_size, speaker.label_size, :nothing)
}

// The findings of the lines before `said[end]`, with an unresolved instruction added after each
// line that left two channels.
spec fn as_followed(said: [Token], end: Int) -> [Finding] {
  decreases end

  if not (0 < end <= said.size) { return [] }
  start = lines.line_start(said, end - 1)
  heard = read_line(read_up_to(no_memory(), said, start).memory, said[start..end - 1])
  listed = as_followed(said, start) + heard.findings
  if heard.leaves_two_channels() { listed + [:instruction(none)] } else { listed }
}

spec fn has_right_verdicts(findings: [Finding]) -> Bool {
  every at in 0..findings.size {
    if findings[at] is :readback(channel, verdict) {
      instructed = latest_instruction(findings[..at])
      (verdict is :matched) == (channel is not none and channel == instructed)
        and (verdict is :unchecked) == (channel is none or instructed is none)
    }
  }
}

spec fn latest_instruction(findings: [Finding]) -> Channel? {
  last = findings.last() else return none
  if last is :instruction(channel) {
    channel
  } else {
    latest_instruction(findings[..findings.size - 1])
  }
}

pub spec fn on_line(findings: [Finding], line: Int) -> [Found] {
  findings.map(finding => Found { line, finding })
}

// A controller's line gives its last instruction, or an unresolved one if it left two channels.
pub spec fn events_of(heard: Heard, line: Int, before: Memory) -> [Event] {
  if heard.findings.last() is some(:instruction(last)) {
    as_events([:instruction(if heard.leaves_two_channels() { none } else { last })], line, before)
  } else {
    as_events(heard.findings, line, before)
  }
}

pub spec fn as_events(findings: [Finding], line: Int, before: Memory) -> [Event] {
  range_list(0, findings.size).map(at => Event {
    line,
    opens_exchange: at == 0 and not before.exchange.has_finding,
    finding: findings[at],
  })
}

// A line, or as much of it as has been heard. `corrections` counts the numbers that followed one.
pub spec data Heard {
  memory: Memory,
  findings: List<Finding> = [],
  corrections: Int = 0,
  given: List<Given> = [],
  corrected: Figure? = none,  // The line's latest instruction, if only "correction" made it one.
}

// A channel that the controller gave, and how many corrections had come before it in the line.
pub spec data Given { channel: Channel, corrections: Int }

// Whether a different channel came before the last one, with no "correction" between the two.
pub spec fn Heard.leaves_two_channels(self) -> Bool {
  @given.last() is some(last) and any earlier in @given {
    earlier.channel != last.channel and earlier.corrections == last.corrections
  }
}

// A blank line ends the exchange.
pub spec fn read_line(memory: Memory, line: [Token]) -> Heard {
  opaque

  if lines.is_blank(line, 0, line.size) { return Heard { memory: no_memory() } }
  speaker = speaker_of(line, memory.exchange.awaits_readback)
  spoken = numbers.numbers_of(line, speaker.label_size, speaker.is_controller)
  after_speech(
    hear_all(before_speech(memory, spoken, speaker.is_controller), spoken, speaker.is_controller)
  )
}

// What follows a line that left two channels is read as after an unresolved instruction.
pub spec fn after_speech(heard: Heard) -> Heard {
  var exchange = heard.memory.exchange
  if heard.leaves_two_channels() { _ = exchange.instruct(:garbled) }
  Heard { ..heard, memory: Memory { ..heard.memory, exchange } }
}

pub spec fn before_speech(memory: Memory, spoken: [Number], is_controller: Bool) -> Heard {
  has_new_others = is_controller and has_other_number(memory.exchange, spoken)
  Heard { memory: if has_new_others { Memory { ..memory, others: [] } } else { memory } }
}

// Whether any of a controller's numbers gets no row.
pub spec fn has_other_number(before: Exchange, spoken: [Number]) -> Bool {
  decreases spoken.size

  number = spoken.first() else return false
  (exchange, finding) = hear_controller(before, number)
  (finding is none and not number.is_only_a_point()) or has_other_number(exchange, spoken[1..])
}

pub spec data Speaker { is_controller: Bool, label_size: Int }

// A label ends at the first colon that has a word somewhere before it.
pub spec fn speaker_of(line: [Token], awaits_readback: Bool) -> Speaker {
  opaque

  claim 0 <= result.label_size <= line.size
  claim result.label_size == 0 or line[result.label_size - 1] == tokens.colon

  colon = range_list(0, line.size).find_where(at => may_end_label(line, at)) else return Speaker {
    is_controller: line.has(tokens.handoff) and not awaits_readback,
    label_size: 0,
  }

  Speaker { is_controller: names_controller(line, 0, colon), label_size: colon + 1 }
}

// Whether a label has a word such as "tower", with no word such as "to" before it.
pub spec fn names_controller(said: [Token], start: Int, end: Int) -> Bool {
  any at in start..end {
    said.get(at) is some(tokens.station | tokens.ground)
      and every i in start..at { said.get(i) != tokens.link }
  }
}

pub spec fn may_end_label(line: [Token], at: Int) -> Bool {
  line.get(at) == tokens.colon and any i in 0..at {
    tokens.is_known_word(line[i]) or line[i] == tokens.unknown_word
  }
}

pub spec fn hear_all(so_far: Heard, spoken: [Number], is_controller: Bool) -> Heard {
  decreases spoken.size

  if spoken.is_empty() { return so_far }
  hear_all(hear(so_far, spoken[0], is_controller), spoken[1..], is_controller)
}

pub spec fn hear(so_far: Heard, number: Number, is_controller: Bool) -> Heard {
  opaque

  others = so_far.memory.others
  (exchange, finding) = if is_controller {
    hear_controller(so_far.memory.exchange, number)
  } else {
    hear_pilot(so_far.memory, number)
  }

  is_other = is_controller and finding is none
  is_instruction = finding is some(:instruction(_))
  is_corrected = finding is some(:instruction(none)) and mentions.is_only_a_correction(number)

  // Once another instruction follows it, a corrected number was a heading or the like after all.
  other: Figure? = if is_other {
    number.known_figure()
  } else if is_instruction {
    so_far.corrected
  } else {
    none
  }

  corrections = so_far.corrections + Int(number.correction is not :absent)
  Heard {
    memory: Memory {
      exchange,
      others: if other is some(figure) { others + [figure] } else { others },
    },
    findings: if finding is some(found) { so_far.findings + [found] } else { so_far.findings },
    corrections,
    given: if finding is some(:instruction(some(channel))) {
      so_far.given + [Given { channel, corrections }]
    } else {
      so_far.given
    },
    corrected: if is_corrected {
      number.figure()
    } else if is_instruction {
      none
    } else {
      so_far.corrected
    },
  }
}

pub spec fn hear_controller(before: Exchange, number: Number) -> (Exchange, Finding?) {
  var exchange = before
  if number.lead is :nothing and mentions.as_frequency(number, :pilot) is some(:shortened(short)) {
    is_cut = mentions.drops_first_digits(number, :shortened(short), before)
      or mentions.drops_megahertz(number, :shortened(short), before)
    if is_cut and before.fits_instruction(:shortened(short)) {
      unresolved = exchange.instruct(:garbled)
      return (exchange, unresolved)
    }

    repeated = exchange.repeat_instruction(short)
    if repeated is not none { return (exchange, repeated) }
  }

  spoken = mentions.as_frequency(number, :controller)
  corrects_channel =
    before.instructed is not none and number.correction is :just_before and not number.has_unit
  if spoken is none and not corrects_channel { return (before, none) }
  finding = exchange.instruct(spoken else :garbled)
  (exchange, finding)
}

pub spec fn hear_pilot(memory: Memory, number: Number) -> (Exchange, Finding?) {
  before = memory.exchange
  voice: Voice = if before.awaits_readback { :pilot_reading_back } else { :pilot }
  spoken = mentions.as_frequency(number, voice) else return (before, none)
  is_repeat = not number.is_garbled and memory.is_repeat(number.figure())
  if is_repeat and not before.fits_instruction(spoken) { return (before, none) }

  // A neighbor's digits cut nothing off if they repeat another number, such as the call sign.
  neighbor = number.neighbor
  drops_first_digits = mentions.drops_first_digits(number, spoken, before)
    and not memory.is_repeat(Figure { whole: neighbor.spoken_digits })
  drops_megahertz = mentions.drops_megahertz(number, spoken, before)
    and (neighbor.has_group or not memory.is_repeat(Figure { whole: neighbor.last_digits }))
  lacks_121 = mentions.is_ground_phrase(number) and before.latest_full?.mhz != 121
  is_unreadable = is_repeat or drops_first_digits or drops_megahertz or lacks_121

  var exchange = before
  finding = exchange.read_back(if is_unreadable { :garbled } else { spoken })
  (exchange, finding)
}
