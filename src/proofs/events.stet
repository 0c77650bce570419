// How the events follow the findings.
part of model

// What's true of any part of a line that's been heard, if `before` is what came before the line.
pub spec fn is_one_speakers(heard: Heard, is_controller: Bool, before: Exchange) -> Bool {
  opaque

  after = heard.memory.exchange
  after.has_finding == (before.has_finding or heard.findings.size > 0)
    and (heard.given.is_empty() or (is_controller and heard.findings.size > 0))
    and if is_controller and heard.findings.last() is some(last) {
      last == :instruction(after.instructed)
        and every each in heard.findings { each is :instruction(_) }
    } else {
      after.instructed == before.instructed
        and every each in heard.findings { is_readback_of(each, before.instructed) }
    }
}

pub spec fn is_readback_of(finding: Finding, instructed: Channel?) -> Bool {
  finding is :readback(channel, verdict)
    and (verdict is :matched) == (channel is not none and channel == instructed)
    and (verdict is :unchecked) == (channel is none or instructed is none)
}

proof fn has_one_speaker(heard: Heard, spoken: [Number], is_controller: Bool, before: Exchange) {
  require is_one_speakers(heard, is_controller, before)
  decreases spoken.size
  claim is_one_speakers(hear_all(heard, spoken, is_controller), is_controller, before)

  if spoken.is_empty() { return }
  has_one_speaker(hear(heard, spoken[0], is_controller), spoken[1..], is_controller, before)
}

pub proof fn speech_has_one_speaker(memory: Memory, spoken: [Number], is_controller: Bool) {
  spec start = before_speech(memory, spoken, is_controller)
  claim is_one_speakers(hear_all(start, spoken, is_controller), is_controller, memory.exchange)

  has_one_speaker(start, spoken, is_controller, memory.exchange)
}

// What a line does to the exchange, in terms of its findings and its events.
proof fn line_has_one_speaker(memory: Memory, line: [Token], index: Int) {
  spec heard = read_line(memory, line)
  spec events = events_of(heard, index, memory)
  spec (before, after) = (memory.exchange, heard.memory.exchange)

  claim events.is_empty() == heard.findings.is_empty()
  claim if lines.is_blank(line, 0, line.size) {
    events.is_empty() and heard.memory == no_memory()
  } else {
    after.has_finding == (before.has_finding or events.size > 0)
      and if heard.findings.last() is some(:instruction(_)) {
        events == as_events([:instruction(after.instructed)], index, memory)
          and every each in heard.findings { each is :instruction(_) }
      } else {
        after.instructed == before.instructed
          and every each in heard.findings { is_readback_of(each, before.instructed) }
      }
  }

  speaker = speaker_of(line, before.awaits_readback)
  spoken = numbers.numbers_of(line, speaker.label_size, speaker.is_controller)
  speech_has_one_speaker(memory, spoken, speaker.is_controller)
}

// Whether an exchange that's had no finding is opened by the next event.
pub spec fn opens_rightly(memory: Memory, reading: Reading) -> Bool {
  memory.exchange.has_finding
    or if reading.events.first() is some(first) {
      first.opens_exchange
    } else {
      not reading.memory.exchange.has_finding
    }
}

pub proof fn first_event_opens(memory: Memory, said: [Token], end: Int) {
  decreases end
  claim opens_rightly(memory, read_up_to(memory, said, end))

  if not (0 < end <= said.size) { return }
  start = lines.line_start(said, end - 1)
  before = read_up_to(memory, said, start)
  first_event_opens(memory, said, start)
  line_has_one_speaker(before.memory, said[start..end - 1], before.line_count)
}

// Whether they're in the order of their lines, and only readbacks share a line.
pub spec fn are_in_order(events: [Event]) -> Bool {
  every later in 0..events.size {
    every earlier in 0..later {
      events[earlier].line < events[later].line
        or (events[earlier].line == events[later].line
          and events[later].finding is :readback(_, _)
          and not events[later].opens_exchange)
    }
  }
}

// Whether the row's line has an event, which is the row's own if that's a readback.
pub spec fn has_event(events: [Event], row: Found) -> Bool {
  any at in 0..events.size {
    events[at].line == row.line
      and (row.finding is :instruction(_) or events[at].finding == row.finding)
  }
}

// Whether a readback that's the last event of its line is the last row of that line too.
pub spec fn ends_rows_too(events: [Event], at: Int, found: [Found]) -> Bool {
  opaque

  if not (0 <= at < events.size) { return true }
  event = events[at]
  event.finding is :instruction(_)
    or (at + 1 < events.size and events[at + 1].line == event.line)
    or any last in 0..found.size {
      found[last] == Found { line: event.line, finding: event.finding }
        and every later in last + 1..found.size { found[later].line > event.line }
    }
}

pub spec fn follow_rows(events: [Event], found: [Found]) -> Bool {
  are_in_order(events)
    and (every row in found { has_event(events, row) })
    and every at in 0..events.size { ends_rows_too(events, at, found) }
}

spec fn are_lines_events(added: [Event], findings: [Finding], line: Int) -> Bool {
  (every at in 0..added.size {
    added[at].line == line and (at == 0 or not added[at].opens_exchange)
  })
    and if findings.last() is some(:instruction(_)) {
      added.size == 1
        and added[0].finding is :instruction(_)
        and every each in findings { each is :instruction(_) }
    } else {
      added.size == findings.size and every at in 0..added.size {
        added[at].finding == findings[at] and findings[at] is :readback(_, _)
      }
    }
}

pub proof fn events_follow_rows(said: [Token], end: Int) {
  spec reading = read_up_to(no_memory(), said, end)

  decreases end

  claim follow_rows(reading.events, reading.found)
  claim every event in reading.events { event.line < reading.line_count }

  if not (0 < end <= said.size) { return }
  start = lines.line_start(said, end - 1)
  before = read_up_to(no_memory(), said, start)
  heard = read_line(before.memory, said[start..end - 1])
  events_follow_rows(said, start)
  line_has_one_speaker(before.memory, said[start..end - 1], before.line_count)
  line_follows_rows(
    before.events,
    before.found,
    events_of(heard, before.line_count, before.memory),
    heard.findings,
    before.line_count,
  )
}

proof fn line_follows_rows(
  events: [Event],
  found: [Found],
  added: [Event],
  findings: [Finding],
  line: Int,
) {
  spec (all, rows) = (events + added, found + on_line(findings, line))

  require follow_rows(events, found), are_lines_events(added, findings, line)
  require every event in events { event.line < line }

  claim follow_rows(all, rows)
}

// The frequency that a readback would be checked against, if it came next in the same exchange.
pub spec fn instructed_after(events: [Event]) -> Channel? {
  last = events.last() else return none
  if last.finding is :instruction(channel) { return channel }
  if last.opens_exchange { none } else { instructed_after(events[..events.size - 1]) }
}

pub spec fn have_right_verdicts(events: [Event]) -> Bool {
  every at in 0..events.size {
    events[at].finding is :instruction(_)
      or is_readback_of(events[at].finding, instructed_after(events[..at + 1]))
  }
}

pub proof fn verdicts_follow_events(said: [Token], end: Int) {
  spec reading = read_up_to(no_memory(), said, end)
  spec exchange = reading.memory.exchange

  decreases end

  claim have_right_verdicts(reading.events)
  claim exchange.instructed
    == if exchange.has_finding { instructed_after(reading.events) } else { none }

  if not (0 < end <= said.size) { return }
  start = lines.line_start(said, end - 1)
  before = read_up_to(no_memory(), said, start)
  heard = read_line(before.memory, said[start..end - 1])
  verdicts_follow_events(said, start)
  line_has_one_speaker(before.memory, said[start..end - 1], before.line_count)
  if heard.findings.last() is not some(:instruction(_)) {
    readbacks_follow_events(before.events, heard.findings, before.line_count, before.memory)
  }
}

proof fn readbacks_follow_events(events: [Event], findings: [Finding], line: Int, memory: Memory) {
  spec all = events + as_events(findings, line, memory)
  spec instructed = memory.exchange.instructed

  require have_right_verdicts(events), every each in findings { is_readback_of(each, instructed) }
  require instructed == if memory.exchange.has_finding { instructed_after(events) } else { none }
  decreases findings.size

  claim have_right_verdicts(all) and (findings.is_empty() or instructed_after(all) == instructed)

  if findings.is_empty() { return }
  readbacks_follow_events(events, findings[..findings.size - 1], line, memory)
  prove all[..all.size - 1] == events + as_events(findings[..findings.size - 1], line, memory)
}

// Whether no event is on this line, and the first after it opens an exchange.
pub spec fn are_parted_at(events: [Event], line: Int) -> Bool {
  every at in 0..events.size {
    events[at].line < line
      or (events[at].line > line
        and (events[at].opens_exchange or (at > 0 and events[at - 1].line > line)))
  }
}

pub proof fn blank_line_parts_events(said: [Token], at: Int, end: Int) {
  spec reading = read_up_to(no_memory(), said, end)
  spec line = lines.count_before(said, at)

  require 0 <= at < end, lines.is_blank_line(said, at), lines.is_line_start(said, end)
  decreases end

  claim are_parted_at(reading.events, line) and reading.line_count > line
  claim if reading.memory.exchange.has_finding {
    reading.events.last() is some(last) and last.line > line
  }

  start = lines.line_start(said, end - 1)
  before = read_up_to(no_memory(), said, start)
  line_has_one_speaker(before.memory, said[start..end - 1], before.line_count)
  if at < start {
    blank_line_parts_events(said, at, start)
  } else {
    events_follow_rows(said, start)
    counts_lines(no_memory(), said, start)
  }
}
