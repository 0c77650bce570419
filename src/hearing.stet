// Hears the numbers in one line's speech, and decides which are instructions or readbacks.
import ./channels { Channel }
import ./exchange { Exchange, Finding, Spoken }
import ./lines
import ./mentions { Voice }
import ./model { Heard, Memory }
import ./numbers { Figure, Number }
import ./other_numbers { OtherNumbers, has_unheard, is_repeat_of }
import ./speakers { Speaker, speech_of }
import ./suspects
import ./tokens { Token }

part proofs/hearing

// One line's speech, as far as it has been heard.
pub type Speech {
  pub readonly reader: numbers.Reader,
  standing: Standing = Standing {},
  // The line's latest instruction, if only "correction" made it one. Once another instruction
  // follows, it counts as a heading or the like, which a pilot may repeat.
  corrected: Figure? = none,
  pub readonly heard: ProofOnly<Heard>,  // What the model has made of it.
}

// What the model makes of all of it.
pub spec fn Speech.whole(self, said: [Token]) -> Heard {
  model.hear_all(@heard, @reader.rest(said), @reader.is_controller)
}

// Whether it has been heard so far as the model does.
pub spec fn Speech.is_heard(self, exchange: Exchange, others: OtherNumbers, said: [Token]) -> Bool {
  @reader.is_in(said)
    and @agrees_with(@heard)
    and remembers(exchange, others, said, @heard.memory, @reader.rest(said), @reader.is_controller)
}

spec fn Speech.agrees_with(self, heard: Heard) -> Bool {
  is_standing(@standing, heard) and @corrected == heard.corrected
}

// Whether these are what the model remembers partway through a line, of which `rest` is still to be
// heard. They may already have the other numbers that will be passed over.
pub spec fn remembers(
  exchange: Exchange,
  others: OtherNumbers,
  said: [Token],
  memory: Memory,
  rest: [Number],
  is_controller: Bool,
) -> Bool {
  others.are_in(said) and exchange == memory.exchange and every other: Figure {
    others.has(said, other)
      == (memory.is_repeat(other) or (is_controller and has_unheard(rest, other)))
  }
}

pub inline fn Speech.new(
  speaker: Speaker,
  memory: ProofOnly<Memory>,
  said: ProofOnly<[Token]>,
) -> Speech {
  spec heard = model.before_speech(memory, speech_of(speaker, said), speaker.is_controller)
  claim result.heard == heard and result.agrees_with(heard)
  claim result.reader == numbers.Reader.new(speaker.speech_start, speaker.is_controller)

  reader = numbers.Reader.new(speaker.speech_start, speaker.is_controller)
  Speech { reader, heard: proof_only(heard) }
}

// Hears the number that the next suspect is part of, and passes over any before it.
pub inline fn Speech.hear_at(
  edit self,
  edit exchange: Exchange,
  edit others: OtherNumbers,
  said: [Token],
  suspect: Size,
) -> Finding? {
  proved require tokens.are_tokens(said), @is_heard(exchange, others, said)
  proved require @reader.at <= suspect < said.size, tokens.is_in_number(said[suspect])
  proved require numbers.has_no_line_end(said, @reader.at, suspect),
    suspects.has_no_suspect(said, @reader.at, suspect)
  claim @reader.at > suspect and numbers.has_no_line_end(said, suspect, @reader.at)
  claim @is_heard(exchange, others, said) and @whole(said) == (old self).whole(said)
  claim @heard.findings == with_finding((old @heard).findings, result)

  spec (all, is_controller) = (@reader.rest(said), @reader.is_controller)
  number = @reader.number_at(said, suspect)
  spec rest = @reader.rest(said)
  proof skipping_finds_nothing(@heard, all, [number] + rest, is_controller)
  @heard = proof_only(after_skipping(@heard, all, [number] + rest, is_controller))
  @hear(edit exchange, edit others, said, number)
}

inline fn Speech.hear(
  edit self,
  edit exchange: Exchange,
  edit others: OtherNumbers,
  said: [Token],
  number: Number,
) -> Finding? {
  spec heard = old @heard
  spec rest = (old @reader).rest(said)
  proved require tokens.are_tokens(said), @reader.is_in(said), @agrees_with(heard)
  proved require remembers(
    exchange,
    others,
    said,
    heard.memory,
    [number] + rest,
    @reader.is_controller,
  )
  claim @reader == old @reader and @heard == model.hear(heard, number, @reader.is_controller)
  claim @is_heard(exchange, others, said)
    and @heard.findings == with_finding(heard.findings, result)

  is_controller = @reader.is_controller
  finding = if is_controller {
    hear_controller(edit exchange, number)
  } else {
    hear_pilot(edit exchange, edit others, said, number, proof_only(heard.memory))
  }

  // The other numbers gain a corrected number that an instruction follows, or one with no row.
  if finding is some(:instruction(channel)) {
    if @corrected.take() is some(other) { others.add(other) }
    if channel is none and mentions.is_only_a_correction(number) { @corrected = number.figure() }
  } else if is_controller and number.known_figure() is some(other) {
    others.add(other)
  }

  proof hears_number(
    old others,
    others,
    exchange,
    said,
    heard,
    number,
    rest,
    is_controller,
    finding,
  )
  proof keeps_standing(@standing, heard, number, is_controller, finding)
  @standing.add(number.correction is not :absent, finding)
  @heard = proof_only(model.hear(heard, number, is_controller))
  finding
}

// If the line left two channels, the words don't say which of them the pilot has to read back.
pub inline fn Speech.end(self, edit exchange: Exchange) {
  proved require @agrees_with(@heard), exchange == @heard.memory.exchange
  claim exchange == model.after_speech(@heard).memory.exchange

  if @standing.has_rival { _ = exchange.instruct(:garbled) }
}

// The channels that a controller has given so far in one line.
data Standing {
  latest: Channel? = none,  // This is none once "correction" has been said.
  has_rival: Bool = false,  // A different channel came before the last, with no correction between.
}

fn Standing.add(edit self, follows_correction: Bool, finding: Finding?) {
  if follows_correction { @latest = none }
  if finding is some(:instruction(some(channel))) {
    @has_rival = @latest is some(earlier) and (@has_rival or earlier != channel)
    @latest = channel
  }
}

fn hear_controller(edit exchange: Exchange, number: Number) -> Finding? {
  claim (exchange, result) == model.hear_controller(old exchange, number)

  // A controller may say the instruction again in short, as a pilot would: "negative, seven two
  // five".
  if number.lead is :nothing and mentions.as_frequency(number, :pilot) is some(:shortened(short)) {
    is_cut = mentions.drops_first_digits(number, :shortened(short), exchange)
      or mentions.drops_megahertz(number, :shortened(short), exchange)
    if is_cut and exchange.fits_instruction(:shortened(short)) {
      return exchange.instruct(:garbled)
    }

    if exchange.repeat_instruction(short) is some(finding) { return finding }
  }

  if mentions.as_frequency(number, :controller) is some(spoken) { return exchange.instruct(spoken) }

  // This may take the channel back, or it may correct a heading, say.
  if number.correction is :just_before and not number.has_unit and exchange.instructed is not none {
    return exchange.instruct(:garbled)
  }

  none
}

fn hear_pilot(
  edit exchange: Exchange,
  edit others: OtherNumbers,
  said: [Token],
  number: Number,
  memory: ProofOnly<Memory>,
) -> Finding? {
  proved require tokens.are_tokens(said), remembers(exchange, others, said, memory, [], false)
  claim (exchange, result) == model.hear_pilot(memory, number)
  claim others.are_in(said) and others.are_same(old others, said)

  voice: Voice = if exchange.awaits_readback { :pilot_reading_back } else { :pilot }
  spoken = try mentions.as_frequency(number, voice)

  // A repeat of a call sign or a heading isn't a readback. If it also fits the instruction, there's
  // no telling which was meant.
  if not number.is_garbled and others.is_repeat(said, number.figure()) {
    return if exchange.fits_instruction(spoken) { exchange.read_back(:garbled) } else { none }
  }

  is_unreadable = is_cut_off(number, spoken, exchange, edit others, said)
    or mentions.lacks_ground_mhz(number, spoken, exchange)
  exchange.read_back(if is_unreadable { :garbled } else { spoken })
}

// Whether a pause may have cut the start off a pilot's frequency. Digits before the pause are taken
// for a call sign instead, if they repeat one of the other numbers.
inline fn is_cut_off(
  number: Number,
  spoken: Spoken,
  exchange: Exchange,
  edit others: OtherNumbers,
  said: [Token],
) -> Bool {
  proved require tokens.are_tokens(said), others.are_in(said)

  neighbor = number.neighbor
  if mentions.drops_first_digits(number, spoken, exchange) {
    is_call_sign = others.is_repeat(said, Figure { whole: neighbor.spoken_digits })
    if not is_call_sign { return true }
  }

  if mentions.drops_megahertz(number, spoken, exchange) {
    is_call_sign =
      not neighbor.has_group and others.is_repeat(said, Figure { whole: neighbor.last_digits })
    if not is_call_sign { return true }
  }

  false
}

// Whether the line that's next is a controller's, and has a number that will get no row. If so, its
// other numbers replace the old ones. Its first suspect, or else its end, is at `quiet_end`.
pub inline fn gives_other_number(
  exchange: Exchange,
  said: [Token],
  speaker: Speaker,
  quiet_end: Size,
) -> Bool {
  proved require tokens.are_tokens(said), numbers.is_speech_start(said, speaker.speech_start)
  proved require suspects.has_no_suspect(said, speaker.speech_start, quiet_end),
    numbers.has_no_line_end(said, speaker.speech_start, quiet_end)
  spec expected = model.has_other_number(exchange, speech_of(speaker, said))
  claim result == (speaker.is_controller and expected)

  if not speaker.is_controller { return false }
  if numbers.opens_with_passed_over(said, speaker.speech_start, quiet_end) { return true }

  // Whether a number gets a row can depend on the line's earlier ones, as in "ground point seven,
  // correction, two five". So they're heard in order, on a copy, since the exchange mustn't change
  // until the line is really read.
  var reader = numbers.Reader.new(speaker.speech_start, speaker.is_controller), trial = exchange
  loop {
    invariant reader.is_in(said) and model.has_other_number(trial, reader.rest(said)) == expected

    number = reader.next(said) else return false
    if hear_controller(edit trial, number) is none and not number.is_only_a_point() { return true }
  }
}
