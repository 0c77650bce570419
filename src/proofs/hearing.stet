// Why hearing a number does what the model does.
part of hearing

proof fn hears_number(
  before: OtherNumbers,
  after: OtherNumbers,
  exchange: Exchange,
  said: [Token],
  heard: Heard,
  number: Number,
  rest: [Number],
  is_controller: Bool,
  finding: Finding?,
) {
  spec next = model.hear(heard, number, is_controller)

  require remembers(
    heard.memory.exchange,
    before,
    said,
    heard.memory,
    [number] + rest,
    is_controller,
  ),
    after.are_in(said)
  require (exchange, finding)
    == if is_controller {
      model.hear_controller(heard.memory.exchange, number)
    } else {
      model.hear_pilot(heard.memory, number)
    }

  require every other: Figure {
    after.has(said, other)
      == (before.has(said, other)
        or (is_controller and finding is none and is_repeat_of(other, number.known_figure()))
        or (finding is some(:instruction(_)) and is_repeat_of(other, heard.corrected)))
  }

  claim remembers(exchange, after, said, next.memory, rest, is_controller)
  claim next.findings
    == if finding is some(known) { heard.findings + [known] } else { heard.findings }
}

// Whether it says of the line so far what the model does.
spec fn is_standing(standing: Standing, heard: Heard) -> Bool {
  opaque

  standing.has_rival == heard.leaves_two_channels()
    and (every given in heard.given { given.corrections <= heard.corrections })
    and if heard.given.last() is some(last) and last.corrections == heard.corrections {
      standing.latest == last.channel
    } else {
      standing.latest is none
        and every given in heard.given { given.corrections < heard.corrections }
    }
}

proof fn keeps_standing(
  before: Standing,
  heard: Heard,
  number: Number,
  is_controller: Bool,
  finding: Finding?,
) {
  spec next = model.hear(heard, number, is_controller)

  require is_standing(before, heard)
  require next.findings
    == if finding is some(known) { heard.findings + [known] } else { heard.findings }

  claim is_standing(with_finding(before, number, finding), next)
}

spec fn with_finding(before: Standing, number: Number, finding: Finding?) -> Standing {
  var after = before
  after.add(number.correction is not :absent, finding)
  after
}
