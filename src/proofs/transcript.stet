// Why going from suspect to suspect finds what the model does.
part of transcript

spec fn is_latest(suspect: Suspect, cursor: Cursor, said: [Token]) -> Bool {
  suspect.is_place_in(said)
    and (suspect.at == said.size
      or (suspects.is_suspect(said, suspect.at)
        and cursor.is_in(said)
        and cursor.from == suspect.at + 1))
}

// Whether there's no suspect from the line that starts at `from` up to this one.
spec fn is_quiet(said: [Token], from: Int, to: Suspect) -> Bool {
  lines.are_lines(said)
    and to.is_place_in(said)
    and lines.is_line_start(said, from)
    and from <= to.line_start
    and suspects.has_no_suspect(said, from, to.at)
}

// A number that's passed over gets no row.
proof fn unheard_is_other(exchange: Exchange, spoken: [Number]) {
  require not model.has_other_number(exchange, spoken)
  decreases spoken.size
  claim every number in spoken { not other_numbers.is_unheard(number) }

  if spoken.is_empty() { return }
  unheard_is_other(model.hear_controller(exchange, spoken[0]).0, spoken[1..])
}

// Whether it agrees with the model partway through a line, of which `rest` is still to be heard.
spec fn Transcript.is_hearing(
  self,
  said: [Token],
  memory: Memory,
  rest: [Number],
  is_controller: Bool,
) -> Bool {
  hearing.remembers(@exchange, @others, said, memory, rest, is_controller)
}

spec fn Transcript.has_read(self, said: [Token], end: Int) -> Bool {
  @is_hearing(said, model.read_up_to(@memory, said, end).memory, [], false)
}

spec fn Transcript.is_at_speech(self, said: [Token], start: Int, speaker: Speaker) -> Bool {
  before = model.read_up_to(@memory, said, start).memory
  is_speaker(speaker, said, start, before.exchange.awaits_readback)
    and @is_hearing(
      said,
      model.before_speech(before, speech_of(speaker, said), speaker.is_controller).memory,
      speech_of(speaker, said),
      speaker.is_controller,
    )
}

proof fn ends_reading(before: Transcript, after: Transcript, said: [Token]) {
  spec reading = model.read(before.memory, said)

  require lines.are_lines(said),
    before.has_read(said, said.size),
    after.others.are_same(before.others, said),
    after.others.are_all_read()

  claim every other: Figure {
    after.others.has_read(other) == reading.memory.is_repeat(other)
  }

  claim reading.line_count == lines.count_before(said, said.size)
  claim if said.size > 0 and lines.is_blank_line(said, said.size - 1) {
    reading.memory == model.no_memory()
  }

  model.counts_lines(before.memory, said, said.size)
}

proof fn ends_line(said: [Token], suspect: Suspect) {
  spec end = lines.end_of_line(said, suspect.line_start)

  require lines.are_lines(said), suspect.is_place_in(said), suspects.is_suspect(said, suspect.at)

  claim lines.count_before(said, end + 1) == suspect.line + 1
    and lines.exchange_start(said, end + 1) == suspect.exchange_start
}

// What the model makes of a line that isn't blank.
proof fn reads_line(memory: Memory, said: [Token], start: Int, speaker: Speaker) {
  spec end = lines.end_of_line(said, start)
  spec before = model.read_up_to(memory, said, start)
  spec after = model.read_up_to(memory, said, end + 1)
  spec heard = model.hear_all(
    model.before_speech(before.memory, speech_of(speaker, said), speaker.is_controller),
    speech_of(speaker, said),
    speaker.is_controller,
  )

  require lines.are_lines(said),
    lines.is_line_start(said, start),
    not lines.is_blank(said, start, end)
  require is_speaker(speaker, said, start, before.memory.exchange.awaits_readback)

  claim after.memory == model.after_speech(heard).memory
  claim after.found == before.found + model.on_line(heard.findings, lines.count_before(said, start))
  claim after.events
    == before.events + model.events_of(heard, lines.count_before(said, start), before.memory)

  line = line_at(said, start)
  speech = speaker.speech_start - start
  numbers.numbers_stay_in_line(said, start, line, speech, speech, :nothing, speaker.is_controller)
  model.counts_lines(memory, said, start)
}

// A line with no suspect has no finding, and changes only the other numbers.
proof fn passes_speech(memory: Memory, said: [Token], start: Int, next: Int, speaker: Speaker) {
  spec before = model.read_up_to(memory, said, start)
  spec after = model.read_up_to(memory, said, next)

  require lines.are_lines(said),
    lines.is_line_start(said, next),
    start == lines.line_start(said, next - 1),
    not lines.is_blank_line(said, next - 1)
  require suspects.has_no_suspect(said, start, next),
    is_speaker(speaker, said, start, before.memory.exchange.awaits_readback)

  claim after.events == before.events
  claim after.found == before.found and after.memory.exchange == before.memory.exchange
  claim lines.count_before(said, next) == lines.count_before(said, start) + 1
  claim if speaker.is_controller
      and model.has_other_number(before.memory.exchange, speech_of(speaker, said)) {
    every other: Figure {
      after.memory.is_repeat(other) == has_unheard(speech_of(speaker, said), other)
    }
  } else {
    after.memory == before.memory
  }

  lines.counts_lines(said, start, next - 1)
  reads_line(memory, said, start, speaker)
  numbers.passes_rest_of_line(
    said,
    numbers.Reader.new(speaker.speech_start, speaker.is_controller),
    next - 1,
  )
  hearing.skipping_finds_nothing(
    model.before_speech(before.memory, speech_of(speaker, said), speaker.is_controller),
    speech_of(speaker, said),
    [],
    speaker.is_controller,
  )
}

proof fn passes_quiet_lines(memory: Memory, said: [Token], from: Int, to: Int) {
  spec before = model.read_up_to(memory, said, from)
  spec after = model.read_up_to(memory, said, to)

  require lines.are_lines(said),
    said.size <= Size.max_items(),
    lines.is_line_start(said, from),
    lines.is_line_start(said, to),
    from <= to
  require suspects.has_no_suspect(said, from, to)
  decreases to

  claim after.found == before.found and after.events == before.events
  claim if lines.exchange_start(said, to) <= from {
    after.memory.exchange == before.memory.exchange
  }

  if from == to { return }
  start = lines.line_start(said, to - 1)
  passes_quiet_lines(memory, said, from, start)
  if not lines.is_blank_line(said, to - 1) {
    awaits_readback = model.read_up_to(memory, said, start).memory.exchange.awaits_readback
    label = model.speaker_of(line_at(said, start), awaits_readback)
    passes_speech(memory, said, start, to, Speaker {
      is_controller: label.is_controller,
      speech_start: start + label.label_size,
    })
  }
}

proof fn keeps_exchange(transcript: Transcript, said: [Token], from: Int, to: Int) {
  require lines.are_lines(said),
    said.size <= Size.max_items(),
    lines.is_line_start(said, from),
    lines.is_line_start(said, to),
    from <= to
  require suspects.has_no_suspect(said, from, to),
    every at in from..to { not lines.is_blank_line(said, at) }
  require transcript.has_read(said, from)
  claim transcript.exchange == model.read_up_to(transcript.memory, said, to).memory.exchange

  passes_quiet_lines(transcript.memory, said, from, to)
}
