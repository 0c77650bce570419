// Why hearing a number, or passing over some, does what the model does.
part of hearing

pub spec fn with_finding(findings: [Finding], finding: Finding?) -> [Finding] {
  if finding is some(known) { findings + [known] } else { findings }
}

proof fn hears_number(
  before: OtherNumbers,
  after: OtherNumbers,
  exchange: Exchange,
  said: [Token],
  heard: Heard,
  number: Number,
  rest: [Number],
  is_controller: Bool,
  finding: Finding?,
) {
  spec next = model.hear(heard, number, is_controller)

  require remembers(
    heard.memory.exchange,
    before,
    said,
    heard.memory,
    [number] + rest,
    is_controller,
  ),
    after.are_in(said)
  require (exchange, finding)
    == if is_controller {
      model.hear_controller(heard.memory.exchange, number)
    } else {
      model.hear_pilot(heard.memory, number)
    }

  require every other: Figure {
    after.has(said, other)
      == (before.has(said, other)
        or (is_controller and finding is none and is_repeat_of(other, number.known_figure()))
        or (finding is some(:instruction(_)) and is_repeat_of(other, heard.corrected)))
  }

  claim remembers(exchange, after, said, next.memory, rest, is_controller)
  claim next.findings == with_finding(heard.findings, finding)
}

// Whether it says of the line so far what the model does.
spec fn is_standing(standing: Standing, heard: Heard) -> Bool {
  opaque

  standing.has_rival == heard.leaves_two_channels()
    and (every given in heard.given { given.corrections <= heard.corrections })
    and if heard.given.last() is some(last) and last.corrections == heard.corrections {
      standing.latest == last.channel
    } else {
      standing.latest is none
        and every given in heard.given { given.corrections < heard.corrections }
    }
}

proof fn keeps_standing(
  before: Standing,
  heard: Heard,
  number: Number,
  is_controller: Bool,
  finding: Finding?,
) {
  spec next = model.hear(heard, number, is_controller)

  require is_standing(before, heard)
  require next.findings == with_finding(heard.findings, finding)

  claim is_standing(standing_after(before, number, finding), next)
}

spec fn standing_after(before: Standing, number: Number, finding: Finding?) -> Standing {
  var after = before
  after.add(number.correction is not :absent, finding)
  after
}

// What the model has heard once it's past those of `all` that come before `rest`.
pub spec fn after_skipping(
  heard: Heard,
  all: [Number],
  rest: [Number],
  is_controller: Bool,
) -> Heard {
  decreases all.size

  if all.size <= rest.size { return heard }
  after_skipping(model.hear(heard, all[0], is_controller), all[1..], rest, is_controller)
}

pub proof fn skipping_finds_nothing(
  heard: Heard,
  all: [Number],
  rest: [Number],
  is_controller: Bool,
) {
  spec after = after_skipping(heard, all, rest, is_controller)

  require numbers.skips_to(all, rest)
  decreases all.size

  claim all.size >= rest.size
    and model.hear_all(after, rest, is_controller) == model.hear_all(heard, all, is_controller)
  claim after.findings == heard.findings and after.memory.exchange == heard.memory.exchange
  claim after.given == heard.given
    and after.corrections == heard.corrections
    and after.corrected == heard.corrected
  claim is_controller or after == heard
  claim every other: Figure {
    not is_controller
      or (after.memory.is_repeat(other) or has_unheard(rest, other))
        == (heard.memory.is_repeat(other) or has_unheard(all, other))
  }

  if all != rest {
    skipping_finds_nothing(model.hear(heard, all[0], is_controller), all[1..], rest, is_controller)
  }
}

// Once a line has no more suspects, the rest of it adds nothing but other numbers.
pub proof fn passes_rest(speech: Speech, exchange: Exchange, others: OtherNumbers, said: [Token]) {
  spec whole = speech.whole(said)
  spec end = lines.end_of_line(said, speech.reader.at)

  require tokens.are_tokens(said), speech.is_heard(exchange, others, said)
  require suspects.has_no_suspect(said, speech.reader.at, end)

  claim whole.findings == speech.heard.findings and whole.given == speech.heard.given
  claim remembers(exchange, others, said, whole.memory, [], false)

  numbers.passes_rest_of_line(said, speech.reader, end)
  skipping_finds_nothing(speech.heard, speech.reader.rest(said), [], speech.reader.is_controller)
}
