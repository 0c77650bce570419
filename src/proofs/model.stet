part of model

pub proof fn counts_lines(memory: Memory, said: [Token], end: Int) {
  require lines.is_line_start(said, end)
  decreases end
  claim read_up_to(memory, said, end).line_count == lines.count_before(said, end)

  if end > 0 {
    counts_lines(memory, said, lines.line_start(said, end - 1))
    lines.counts_lines(said, lines.line_start(said, end - 1), end - 1)
  }
}

proof fn ignores_later_lines(memory: Memory, first: [Token], second: [Token], end: Int) {
  require end <= first.size
  decreases end
  claim read_up_to(memory, first + second, end) == read_up_to(memory, first, end)

  if end > 0 {
    start = lines.line_start(first, end - 1)
    ignores_later_lines(memory, first, second, start)
  }
}

proof fn reads_on(memory: Memory, first: [Token], second: [Token], end: Int) {
  spec earlier = read(memory, first)

  require lines.is_line_start(first, first.size), 0 <= end <= second.size
  decreases end

  claim read_up_to(memory, first + second, first.size + end)
    == earlier.then(read_up_to(earlier.memory, second, end))

  unfold read_up_to(earlier.memory, second, end)
  if end == 0 {
    ignores_later_lines(memory, first, second, first.size)
    return
  }

  start = lines.line_start(second, end - 1)
  prove lines.line_start(first + second, first.size + end - 1) == first.size + start
  reads_on(memory, first, second, start)
  prove (first + second)[first.size + start..first.size + end - 1] == second[start..end - 1]
  unfold read_up_to(memory, first + second, first.size + end)
}

proof fn starts_afresh(memory: Memory, said: [Token], end: Int) {
  require lines.starts_blank_line(said, 0), lines.end_of_line(said, 0) < end <= said.size
  decreases end
  claim read_up_to(memory, said, end) == read_up_to(no_memory(), said, end)

  start = lines.line_start(said, end - 1)
  if start > 0 { starts_afresh(memory, said, start) }
}

// Whether the verdicts are right, and the exchange knows which instruction was the latest.
spec fn is_in_step(exchange: Exchange, findings: [Finding]) -> Bool {
  has_right_verdicts(findings) and exchange.instructed == latest_instruction(findings)
}

proof fn follows_instructions(said: [Token], end: Int) {
  spec reading = read_up_to(no_memory(), said, end)

  require lines.is_line_start(said, end),
    every at in lines.end_of_line(said, 0) + 1..end { not lines.is_blank_line(said, at) }
  decreases end

  claim is_in_step(reading.memory.exchange, as_followed(said, end))

  if end == 0 { return }
  start = lines.line_start(said, end - 1)
  follows_instructions(said, start)
  before = read_up_to(no_memory(), said, start)
  earlier = as_followed(said, start)
  line = said[start..end - 1]
  if not lines.is_blank(line, 0, line.size) {
    speaker = speaker_of(line, before.memory.exchange.awaits_readback)
    spoken = numbers.numbers_of(line, speaker.label_size, speaker.is_controller)
    stays_in_step(
      earlier,
      before_speech(before.memory, spoken, speaker.is_controller),
      spoken,
      speaker.is_controller,
    )
  }
}

proof fn stays_in_step(earlier: [Finding], heard: Heard, spoken: [Number], is_controller: Bool) {
  spec after = hear_all(heard, spoken, is_controller)

  require is_in_step(heard.memory.exchange, earlier + heard.findings)
  decreases spoken.size

  claim is_in_step(after.memory.exchange, earlier + after.findings)

  if spoken.is_empty() { return }
  next = hear(heard, spoken[0], is_controller)

  stays_in_step(earlier, next, spoken[1..], is_controller)
}

proof fn keeps_other(heard: Heard, spoken: [Number], is_controller: Bool, other: Figure) {
  require heard.memory.others.has(other)
  decreases spoken.size
  claim hear_all(heard, spoken, is_controller).memory.others.has(other)

  if spoken.is_empty() { return }
  keeps_other(hear(heard, spoken[0], is_controller), spoken[1..], is_controller, other)
}

proof fn lines_keep_other(memory: Memory, later: [List<Token>], other: Figure) {
  require memory.others.has(other), have_no_other(memory, later)
  decreases later.size
  claim after_lines(memory, later).others.has(other)

  if later.is_empty() { return }
  speaker = speaker_of(later[0], memory.exchange.awaits_readback)
  spoken = numbers.numbers_of(later[0], speaker.label_size, speaker.is_controller)
  start = before_speech(memory, spoken, speaker.is_controller)
  other_has_no_row(start, spoken)
  keeps_other(start, spoken, speaker.is_controller, other)
  lines_keep_other(read_line(memory, later[0]).memory, later[1..], other)
}

proof fn other_has_no_row(heard: Heard, spoken: [Number]) {
  decreases spoken.size
  claim hear_all(heard, spoken, true).findings.size
    <= heard.findings.size + spoken.size - Int(has_other_number(heard.memory.exchange, spoken))

  if spoken.is_empty() { return }
  other_has_no_row(hear(heard, spoken[0], true), spoken[1..])
}

proof fn comma_keeps_speaker(line: [Token], paused: [Token], word: Int, awaits_readback: Bool) {
  spec speaker = speaker_of(line, awaits_readback)

  require numbers.adds_comma(line, paused, word)

  claim speaker_of(paused, awaits_readback)
    == Speaker { ..speaker, label_size: numbers.moved(speaker.label_size, word) }

  prove every at in 0..line.size { paused[numbers.moved(at, word)] == line[at] }
  prove every at in 0..line.size {
    may_end_label(paused, numbers.moved(at, word)) == may_end_label(line, at)
  }

  if speaker.label_size > 0 {
    colon = numbers.moved(speaker.label_size - 1, word)
    find_at(range_list(0, paused.size), at => may_end_label(paused, at), colon)
  }
}

// Whether there's been no correction, and every channel that's listed counts as given.
spec fn has_all_given(heard: Heard) -> Bool {
  heard.corrections == 0
    and (every given in heard.given { given.corrections == 0 })
    and every finding in heard.findings {
      if finding is :instruction(some(channel)) {
        heard.given.has(Given { channel, corrections: 0 })
      }
    }
}

proof fn keeps_given(heard: Heard, spoken: [Number], is_controller: Bool) {
  require has_all_given(heard), every number in spoken { number.correction is :absent }
  decreases spoken.size
  claim has_all_given(hear_all(heard, spoken, is_controller))

  if spoken.is_empty() { return }
  keeps_given(hear(heard, spoken[0], is_controller), spoken[1..], is_controller)
}

proof fn hears_numerals(heard: Heard, spoken: [Number], is_controller: Bool) {
  require heard.findings.has(unresolved(is_controller))
    or any number in spoken { number.is_typed and number.is_garbled }
  decreases spoken.size
  claim hear_all(heard, spoken, is_controller).findings.has(unresolved(is_controller))

  if spoken.is_empty() { return }
  hears_numerals(hear(heard, spoken[0], is_controller), spoken[1..], is_controller)
}
