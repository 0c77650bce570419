// When a neighbor is empty, and why it depends neither on other lines nor on an added comma.
part of neighbors

import ../numbers

// There's none if the gap from `end` to `at` follows no number.
proof fn finds_none(said: [Token], speech: Int, end: Int, at: Int, so_far: Walk) {
  require end <= at, every i in end..at { is_in_gap(token_in(said, i)) }
  require end <= speech
    or not (is_in_gap(token_in(said, end - 1)) or is_part(token_in(said, end - 1)))
  require so_far.neighbor == Neighbor {}, so_far.stage is :before_pause | :after_pause
  decreases at - end
  claim walk_back(said, speech, at, so_far) == Neighbor {}

  if at > end {
    finds_none(said, speech, end, at - 1, so_far.past(token_in(said, at - 1)))
  }
}

pub proof fn stays_in_line(said: [Token], start: Int, line: [Token], speech: Int, at: Int) {
  require numbers.is_line_at(said, start, line), 0 <= speech, at <= line.size
  claim neighbor_of(said, start + speech, start + at) == neighbor_of(line, speech, at)

  walk_stays_in_line(said, start, line, speech, at, Walk {})
}

proof fn walk_stays_in_line(
  said: [Token],
  start: Int,
  line: [Token],
  speech: Int,
  at: Int,
  so_far: Walk,
) {
  require numbers.is_line_at(said, start, line), 0 <= speech, at <= line.size
  decreases at
  claim walk_back(said, start + speech, start + at, so_far) == walk_back(line, speech, at, so_far)

  walk = so_far.past(token_in(line, at - 1))
  if at > speech { walk_stays_in_line(said, start, line, speech, at - 1, walk) }
}

pub proof fn ignores_comma(line: [Token], paused: [Token], word: Int, speech: Int, at: Int) {
  require numbers.adds_comma(line, paused, word), speech != word + 1
  claim neighbor_of(paused, numbers.moved(speech, word), numbers.moved(at, word))
    == neighbor_of(line, speech, at)

  walk_ignores_comma(line, paused, word, speech, at, Walk {})
}

proof fn walk_ignores_comma(
  line: [Token],
  paused: [Token],
  word: Int,
  speech: Int,
  at: Int,
  so_far: Walk,
) {
  require numbers.adds_comma(line, paused, word), speech != word + 1
  decreases at - speech
  claim walk_back(paused, numbers.moved(speech, word), numbers.moved(at, word), so_far)
    == walk_back(line, speech, at, so_far)

  if at > speech and at != word + 1 {
    walk_ignores_comma(line, paused, word, speech, at - 1, so_far.past(token_in(line, at - 1)))
  }
}
