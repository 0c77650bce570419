// Why going from suspect to suspect finds what the model does.
part of transcript

spec fn is_latest(suspect: Suspect, cursor: Cursor, said: [Token]) -> Bool {
  suspect.is_place_in(said)
    and (suspect.at == said.size
      or (suspects.is_suspect(said, suspect.at)
        and cursor.is_in(said)
        and cursor.from == suspect.at + 1))
}

// Whether there's no suspect from the line that starts at `from` up to this one.
spec fn is_quiet(said: [Token], from: Int, to: Suspect) -> Bool {
  lines.are_lines(said)
    and to.is_place_in(said)
    and lines.is_line_start(said, from)
    and from <= to.line_start
    and suspects.has_no_suspect(said, from, to.at)
}

// A number that's passed over gets no row.
proof fn unheard_is_other(exchange: Exchange, spoken: [Number]) {
  require not model.has_other_number(exchange, spoken)
  decreases spoken.size
  claim every number in spoken { not other_numbers.is_unheard(number) }

  if spoken.is_empty() { return }
  unheard_is_other(model.hear_controller(exchange, spoken[0]).0, spoken[1..])
}

// Whether it agrees with the model partway through a line, of which `rest` is still to be heard.
spec fn Transcript.is_hearing(
  self,
  said: [Token],
  memory: Memory,
  rest: [Number],
  is_controller: Bool,
) -> Bool {
  hearing.remembers(@exchange, @others, said, memory, rest, is_controller)
}

spec fn Transcript.has_read(self, said: [Token], end: Int) -> Bool {
  @is_hearing(said, model.read_up_to(@memory, said, end).memory, [], false)
}

spec fn Transcript.is_at_speech(self, said: [Token], start: Int, speaker: Speaker) -> Bool {
  before = model.read_up_to(@memory, said, start).memory
  is_speaker(speaker, said, start, before.exchange.awaits_readback)
    and @is_hearing(
      said,
      model.before_speech(before, speech_of(speaker, said), speaker.is_controller).memory,
      speech_of(speaker, said),
      speaker.is_controller,
    )
}

proof fn starts_reading(transcript: Transcript, said: [Token]) {
  require transcript.is_between_reads()
  claim transcript.has_read(said, 0) and model.read_up_to(transcript.memory, said, 0).found == []
  claim model.read_up_to(transcript.memory, said, 0).events == []
}

proof fn ends_reading(before: Transcript, after: Transcript, said: [Token]) {
  spec reading = model.read(before.memory, said)

  require lines.are_lines(said),
    before.has_read(said, said.size),
    after.others.are_same(before.others, said),
    after.others.are_all_read()

  claim every other: Figure {
    after.others.has_read(other) == reading.memory.is_repeat(other)
  }

  claim reading.line_count == lines.count_before(said, said.size)
  claim if said.size > 0 and lines.is_blank_line(said, said.size - 1) {
    reading.memory == model.no_memory()
  }

  model.counts_lines(before.memory, said, said.size)
}

proof fn ends_line(said: [Token], suspect: Suspect) {
  spec end = lines.end_of_line(said, suspect.line_start)

  require lines.are_lines(said), suspect.is_place_in(said), suspects.is_suspect(said, suspect.at)

  claim lines.count_before(said, end + 1) == suspect.line + 1
    and lines.exchange_start(said, end + 1) == suspect.exchange_start
}

// What the model makes of a line that isn't blank.
proof fn reads_line(memory: Memory, said: [Token], start: Int, speaker: Speaker) {
  spec end = lines.end_of_line(said, start)
  spec before = model.read_up_to(memory, said, start)
  spec after = model.read_up_to(memory, said, end + 1)
  spec heard = model.hear_all(
    model.before_speech(before.memory, speech_of(speaker, said), speaker.is_controller),
    speech_of(speaker, said),
    speaker.is_controller,
  )

  require lines.are_lines(said),
    lines.is_line_start(said, start),
    not lines.is_blank(said, start, end)
  require is_speaker(speaker, said, start, before.memory.exchange.awaits_readback)

  claim after.memory == model.after_speech(heard).memory
  claim after.found == before.found + model.on_line(heard.findings, lines.count_before(said, start))
  claim after.events
    == before.events + model.events_of(heard, lines.count_before(said, start), before.memory)

  line = line_at(said, start)
  speech = speaker.speech_start - start
  numbers.numbers_stay_in_line(said, start, line, speech, speech, :nothing, speaker.is_controller)
  model.counts_lines(memory, said, start)
}

// What the model has heard once it's past those of `all` that come before `rest`.
spec fn after_skipping(heard: Heard, all: [Number], rest: [Number], is_controller: Bool) -> Heard {
  decreases all.size

  if all.size <= rest.size { return heard }
  after_skipping(model.hear(heard, all[0], is_controller), all[1..], rest, is_controller)
}

proof fn skipping_finds_nothing(heard: Heard, all: [Number], rest: [Number], is_controller: Bool) {
  spec after = after_skipping(heard, all, rest, is_controller)

  require numbers.skips_to(all, rest)
  decreases all.size

  claim all.size >= rest.size
    and model.hear_all(after, rest, is_controller) == model.hear_all(heard, all, is_controller)
  claim after.findings == heard.findings and after.memory.exchange == heard.memory.exchange
  claim after.given == heard.given
    and after.corrections == heard.corrections
    and after.corrected == heard.corrected
  claim is_controller or after == heard
  claim every other: Figure {
    not is_controller
      or (after.memory.is_repeat(other) or has_unheard(rest, other))
        == (heard.memory.is_repeat(other) or has_unheard(all, other))
  }

  if all != rest {
    skipping_finds_nothing(model.hear(heard, all[0], is_controller), all[1..], rest, is_controller)
  }
}

proof fn skips_numbers(
  transcript: Transcript,
  said: [Token],
  heard: Heard,
  all: [Number],
  rest: [Number],
  is_controller: Bool,
) {
  spec after = after_skipping(heard, all, rest, is_controller)

  require numbers.skips_to(all, rest), transcript.is_hearing(said, heard.memory, all, is_controller)

  claim transcript.is_hearing(said, after.memory, rest, is_controller)
    and after.findings == heard.findings
  claim after.given == heard.given
    and after.corrections == heard.corrections
    and after.corrected == heard.corrected
  claim model.hear_all(after, rest, is_controller) == model.hear_all(heard, all, is_controller)

  skipping_finds_nothing(heard, all, rest, is_controller)
}

proof fn has_heard_all(transcript: Transcript, said: [Token], memory: Memory, is_controller: Bool) {
  require transcript.is_hearing(said, memory, [], is_controller)
  claim transcript.is_hearing(said, memory, [], false)
}

// A line with no suspect has no finding, and changes only the other numbers.
proof fn passes_speech(memory: Memory, said: [Token], start: Int, next: Int, speaker: Speaker) {
  spec before = model.read_up_to(memory, said, start)
  spec after = model.read_up_to(memory, said, next)

  require lines.are_lines(said),
    lines.is_line_start(said, next),
    start == lines.line_start(said, next - 1),
    not lines.is_blank_line(said, next - 1)
  require suspects.has_no_suspect(said, start, next),
    is_speaker(speaker, said, start, before.memory.exchange.awaits_readback)

  claim after.events == before.events
  claim after.found == before.found and after.memory.exchange == before.memory.exchange
  claim lines.count_before(said, next) == lines.count_before(said, start) + 1
  claim if speaker.is_controller
      and model.has_other_number(before.memory.exchange, speech_of(speaker, said)) {
    every other: Figure {
      after.memory.is_repeat(other) == has_unheard(speech_of(speaker, said), other)
    }
  } else {
    after.memory == before.memory
  }

  lines.counts_lines(said, start, next - 1)
  reads_line(memory, said, start, speaker)
  numbers.passes_rest_of_line(
    said,
    numbers.Reader.new(speaker.speech_start, speaker.is_controller),
    next - 1,
  )
  skipping_finds_nothing(
    model.before_speech(before.memory, speech_of(speaker, said), speaker.is_controller),
    speech_of(speaker, said),
    [],
    speaker.is_controller,
  )
}

proof fn passes_quiet_lines(memory: Memory, said: [Token], from: Int, to: Int) {
  spec before = model.read_up_to(memory, said, from)
  spec after = model.read_up_to(memory, said, to)

  require lines.are_lines(said),
    said.size <= Size.max_items(),
    lines.is_line_start(said, from),
    lines.is_line_start(said, to),
    from <= to
  require suspects.has_no_suspect(said, from, to)
  decreases to

  claim after.found == before.found and after.events == before.events
  claim if lines.exchange_start(said, to) <= from {
    after.memory.exchange == before.memory.exchange
  }

  if from == to { return }
  start = lines.line_start(said, to - 1)
  passes_quiet_lines(memory, said, from, start)
  if not lines.is_blank_line(said, to - 1) {
    awaits_readback = model.read_up_to(memory, said, start).memory.exchange.awaits_readback
    label = model.speaker_of(line_at(said, start), awaits_readback)
    passes_speech(memory, said, start, to, Speaker {
      is_controller: label.is_controller,
      speech_start: start + label.label_size,
    })
  }
}

proof fn keeps_exchange(transcript: Transcript, said: [Token], from: Int, to: Int) {
  require lines.are_lines(said),
    said.size <= Size.max_items(),
    lines.is_line_start(said, from),
    lines.is_line_start(said, to),
    from <= to
  require suspects.has_no_suspect(said, from, to),
    every at in from..to { not lines.is_blank_line(said, at) }
  require transcript.has_read(said, from)
  claim transcript.exchange == model.read_up_to(transcript.memory, said, to).memory.exchange

  passes_quiet_lines(transcript.memory, said, from, to)
}

// Partway through a line, a pilot's events have been kept, and a controller's is still to come.
spec fn has_events_so_far(
  kept: List<Event>?,
  earlier: model.Reading,
  heard: Heard,
  line: Int,
  is_controller: Bool,
) -> Bool {
  opaque

  so_far = model.as_events(if is_controller { [] } else { heard.findings }, line, earlier.memory)
  model.is_one_speakers(heard, is_controller, earlier.memory.exchange)
    and are_events(kept, earlier.events + so_far)
}

spec fn is_pushed(
  before: List<Event>?,
  after: List<Event>?,
  line: Int,
  opens_exchange: Bool,
  finding: Finding,
) -> Bool {
  if after is some(events) {
    before is some(earlier)
      and unpacked_events(events)
        == unpacked_events(earlier) + [model.Event { line, opens_exchange, finding }]
  }
}

proof fn starts_events(
  kept: List<Event>?,
  earlier: model.Reading,
  spoken: [Number],
  line: Int,
  is_controller: Bool,
) {
  require are_events(kept, earlier.events)
  claim has_events_so_far(
    kept,
    earlier,
    model.before_speech(earlier.memory, spoken, is_controller),
    line,
    is_controller,
  )
}

proof fn skips_no_event(
  kept: List<Event>?,
  earlier: model.Reading,
  heard: Heard,
  after: Heard,
  line: Int,
  is_controller: Bool,
) {
  require has_events_so_far(kept, earlier, heard, line, is_controller)
  require after.findings == heard.findings,
    after.given == heard.given,
    after.memory.exchange == heard.memory.exchange
  claim has_events_so_far(kept, earlier, after, line, is_controller)
}

proof fn adds_event(
  before: List<Event>?,
  after: List<Event>?,
  earlier: model.Reading,
  heard: Heard,
  number: Number,
  line: Int,
  is_controller: Bool,
  finding: Finding?,
) {
  spec next = model.hear(heard, number, is_controller)

  require has_events_so_far(before, earlier, heard, line, is_controller)
  require next.findings
    == if finding is some(known) { heard.findings + [known] } else { heard.findings }
  require if finding is some(known) and not is_controller {
    is_pushed(before, after, line, not heard.memory.exchange.has_finding, known)
  } else {
    after == before
  }

  claim has_events_so_far(after, earlier, next, line, is_controller)

  // The line's findings are still all instructions, or all readbacks.
  model.keeps_speaker(heard, number, is_controller, earlier.memory.exchange)
}

proof fn ends_events(
  before: List<Event>?,
  after: List<Event>?,
  earlier: model.Reading,
  heard: Heard,
  line: Int,
  is_controller: Bool,
) {
  require has_events_so_far(before, earlier, heard, line, is_controller)
  require if is_controller and heard.findings.size > 0 {
    is_pushed(
      before,
      after,
      line,
      not earlier.memory.exchange.has_finding,
      :instruction(model.after_speech(heard).memory.exchange.instructed),
    )
  } else {
    after == before
  }

  claim are_events(after, earlier.events + model.events_of(heard, line, earlier.memory))
}
