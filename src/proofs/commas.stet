// Why a comma after a pilot's "correction" changes no number. `word` is where the "correction" is.
part of numbers

pub spec fn adds_comma(line: [Token], paused: [Token], word: Int) -> Bool {
  token_in(line, word) == tokens.correction
    and paused.size == line.size + 1
    and token_in(paused, word + 1) == tokens.pause
    and (every at in 0..word + 1 { paused[at] == line[at] })
    and every at in word + 1..line.size { paused[at + 1] == line[at] }
}

// Where a token is once the comma has been added.
pub spec fn moved(at: Int, word: Int) -> Int {
  if at <= word { at } else { at + 1 }
}

pub proof fn comma_keeps_numbers(
  line: [Token],
  paused: [Token],
  word: Int,
  speech: Int,
  at: Int,
  lead: Lead,
) {
  require adds_comma(line, paused, word), 0 <= speech <= at, speech != word + 1
  decreases line.size - at
  claim numbers_from(paused, moved(speech, word), moved(at, word), lead, false)
    == numbers_from(line, speech, at, lead, false)

  token = token_in(line, at)
  if token == tokens.line_end { return }
  if tokens.is_in_number(token) {
    comma_keeps_number(line, paused, word, at, Number { lead })
    neighbors.ignores_comma(line, paused, word, speech, at)
    comma_keeps_correction(line, paused, word, speech, at, :just_before)
    comma_keeps_numbers(
      line,
      paused,
      word,
      speech,
      number_from(line, at, Number { lead }).1,
      :other,
    )
  } else {
    comma_keeps_numbers(line, paused, word, speech, at + 1, lead_after(lead, token, false))
  }
}

proof fn comma_keeps_number(line: [Token], paused: [Token], word: Int, at: Int, so_far: Number) {
  spec read = number_from(line, at, so_far)

  require adds_comma(line, paused, word), at != word
  decreases line.size - at

  claim number_from(paused, moved(at, word), so_far) == (read.0, moved(read.1, word))

  comma_keeps_gap(line, paused, word, at + 1)
  next_at = gap_end(line, at + 1)
  prove every i in [at, at + 1, next_at] { token_in(paused, moved(i, word)) == token_in(line, i) }
  if next_at < line.size and next_at != word {
    comma_keeps_number(line, paused, word, next_at, with_token(so_far, token_in(line, at)))
  }
}

proof fn comma_keeps_gap(line: [Token], paused: [Token], word: Int, at: Int) {
  spec end = gap_end(line, at)

  require adds_comma(line, paused, word)
  decreases line.size - at

  claim gap_end(paused, moved(at, word)) == moved(end, word)
  claim has_pause_in(paused, moved(at, word), moved(end, word)) == has_pause_in(line, at, end)

  if is_punctuation(token_in(line, at)) { comma_keeps_gap(line, paused, word, at + 1) }
}

proof fn comma_keeps_correction(
  line: [Token],
  paused: [Token],
  word: Int,
  speech: Int,
  at: Int,
  nearness: Correction,
) {
  require adds_comma(line, paused, word), speech != word + 1
  decreases at - speech
  claim correction_before(paused, moved(speech, word), moved(at, word), nearness)
    == correction_before(line, speech, at, nearness)

  if at > speech and at != word + 1 {
    comma_keeps_correction(line, paused, word, speech, at - 1, nearness)
    comma_keeps_correction(line, paused, word, speech, at - 1, :earlier)
  }
}
