// How the events follow the findings.
part of model

// What's true of any part of a line that's been heard, if `before` is what came before the line.
pub spec fn is_one_speakers(heard: Heard, is_controller: Bool, before: Exchange) -> Bool {
  opaque

  after = heard.memory.exchange
  after.has_finding == (before.has_finding or heard.findings.size > 0)
    and (heard.given.is_empty() or (is_controller and heard.findings.size > 0))
    and if is_controller and heard.findings.last() is some(last) {
      last == :instruction(after.instructed)
        and every each in heard.findings { each is :instruction(_) }
    } else {
      after.instructed == before.instructed
        and every each in heard.findings { is_readback_of(each, before.instructed) }
    }
}

pub spec fn is_readback_of(finding: Finding, instructed: Channel?) -> Bool {
  finding is :readback(channel, verdict)
    and (verdict is :matched) == (channel is not none and channel == instructed)
    and (verdict is :unchecked) == (channel is none or instructed is none)
}

pub proof fn keeps_speaker(heard: Heard, number: Number, is_controller: Bool, before: Exchange) {
  require is_one_speakers(heard, is_controller, before)
  claim is_one_speakers(hear(heard, number, is_controller), is_controller, before)
}

proof fn has_one_speaker(heard: Heard, spoken: [Number], is_controller: Bool, before: Exchange) {
  require is_one_speakers(heard, is_controller, before)
  decreases spoken.size
  claim is_one_speakers(hear_all(heard, spoken, is_controller), is_controller, before)

  if spoken.is_empty() { return }
  keeps_speaker(heard, spoken[0], is_controller, before)
  has_one_speaker(hear(heard, spoken[0], is_controller), spoken[1..], is_controller, before)
}

// What a line does to the exchange, in terms of its findings and its events.
proof fn line_has_one_speaker(memory: Memory, line: [Token], index: Int) {
  spec heard = read_line(memory, line)
  spec events = events_of(heard, index, memory)
  spec (before, after) = (memory.exchange, heard.memory.exchange)

  claim events.is_empty() == heard.findings.is_empty()
  claim if lines.is_blank(line, 0, line.size) {
    events.is_empty() and heard.memory == no_memory()
  } else {
    after.has_finding == (before.has_finding or events.size > 0)
      and if heard.findings.last() is some(:instruction(_)) {
        events == as_events([:instruction(after.instructed)], index, memory)
          and every each in heard.findings { each is :instruction(_) }
      } else {
        after.instructed == before.instructed
          and every each in heard.findings { is_readback_of(each, before.instructed) }
      }
  }

  speaker = speaker_of(line, before.awaits_readback)
  spoken = numbers.numbers_of(line, speaker.label_size)
  has_one_speaker(
    before_speech(memory, speaker.is_controller),
    spoken,
    speaker.is_controller,
    before,
  )
}

// Whether an exchange that's had no finding is opened by the next event.
pub spec fn opens_rightly(memory: Memory, reading: Reading) -> Bool {
  memory.exchange.has_finding
    or if reading.events.first() is some(first) {
      first.opens_exchange
    } else {
      not reading.memory.exchange.has_finding
    }
}

pub proof fn first_event_opens(memory: Memory, said: [Token], end: Int) {
  decreases end
  claim opens_rightly(memory, read_up_to(memory, said, end))

  if not (0 < end <= said.size) { return }
  start = lines.line_start(said, end - 1)
  before = read_up_to(memory, said, start)
  first_event_opens(memory, said, start)
  line_has_one_speaker(before.memory, said[start..end - 1], before.line_count)
}
