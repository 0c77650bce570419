// Why a Reader finds the numbers that `numbers_from` does.
part of numbers

pub spec fn has_no_line_end(said: [Token], from: Int, to: Int) -> Bool {
  every at in from..to { token_in(said, at) != tokens.line_end }
}

spec fn has_no_number(said: [Token], from: Int, to: Int) -> Bool {
  every at in from..to { not tokens.is_in_number(token_in(said, at)) }
}

// Whether `all` is some numbers that may be passed over, and then `rest`.
pub spec fn skips_to(all: [Number], rest: [Number]) -> Bool {
  opaque

  decreases all.size

  all == rest or (all.size > 0 and is_passed_over(all[0]) and skips_to(all[1..], rest))
}

spec fn lead_over(said: [Token], from: Int, to: Int, lead: Lead, is_controller: Bool) -> Lead {
  decreases to - from

  if to <= from {
    lead
  } else {
    lead_after(
      lead_over(said, from, to - 1, lead, is_controller),
      token_in(said, to - 1),
      is_controller,
    )
  }
}

spec fn is_between_numbers(said: [Token], at: Int, lead: Lead) -> Bool {
  at >= 0
    and not (suspects.is_in_number(said, at - 1) and suspects.is_in_number(said, at))
    and (lead is :other | :measure or not suspects.is_dismissing(said, at - 1))
    and (lead is not :handoff | :name or suspects.is_announcing(said, at - 1))
}

proof fn guess_is_right(guess: Guess, lead: Lead, token: Token, is_controller: Bool) {
  spec next = leads_after[Int(is_controller)][guess][token]
  claim if guess == unsure or guess == Int(lead) {
    next == unsure or next == Int(lead_after(lead, token, is_controller))
  }
}

proof fn passes_words(
  said: [Token],
  speech: Int,
  from: Int,
  lead: Lead,
  to: Int,
  is_controller: Bool,
) {
  require from <= to, has_no_number(said, from, to), has_no_line_end(said, from, to)
  decreases to - from
  claim numbers_from(said, speech, from, lead, is_controller)
    == numbers_from(said, speech, to, lead_over(said, from, to, lead, is_controller), is_controller)

  if from < to {
    passes_words(said, speech, from, lead, to - 1, is_controller)
  }
}

proof fn leads_join(
  said: [Token],
  from: Int,
  middle: Int,
  to: Int,
  lead: Lead,
  is_controller: Bool,
) {
  require from <= middle <= to
  decreases to - middle
  claim lead_over(said, from, to, lead, is_controller) == lead_over(
    said,
    middle,
    to,
    lead_over(said, from, middle, lead, is_controller),
    is_controller,
  )

  if middle < to { leads_join(said, from, middle, to - 1, lead, is_controller) }
}

// With no pause, a number takes in each later word of a number. It stays within its line.
proof fn number_is_whole(said: [Token], at: Int, so_far: Number, inside: Int) {
  spec end = number_from(said, at, so_far).1

  require token_in(said, at) != tokens.line_end
  require inside <= at or tokens.is_in_number(token_in(said, inside))
  require every i in at..inside { may_be_in_number(token_in(said, i)) }
  decreases said.size - at

  claim end > inside and has_no_line_end(said, at, end) and not suspects.is_in_number(said, end)

  next_at = gap_end(said, at + 1)
  next = token_in(said, next_at)
  if tokens.is_in_number(next) or next == tokens.hesitation {
    number_is_whole(said, next_at, with_token(so_far, token_in(said, at)), inside)
  }
}

spec fn with_token(number: Number, token: Token) -> Number {
  var longer = number
  longer.add(token)
  longer
}

// A number with no suspect ends by `stop`, and may be passed over. `run` is how many of its words
// came just before `at`.
proof fn unsuspected_number(
  said: [Token],
  at: Int,
  so_far: Number,
  run: Int,
  stop: Int,
  is_controller: Bool,
) {
  spec number = number_from(said, at, so_far).0
  spec end = number_from(said, at, so_far).1
  spec token = token_in(said, at)

  require 0 <= at < stop, has_no_suspect(said, at, stop), not may_be_in_number(token_in(said, stop))
  require tokens.is_in_number(token) or token == tokens.hesitation
  require is_passed_over(so_far), 0 <= run <= 5
  require token == tokens.hesitation
    or (so_far.whole.count <= run and every i in at - run..at { suspects.is_in_number(said, i) })
  require suspects.is_in_number(said, at - 1) == false or token == tokens.hesitation or run > 0
  decreases stop - at

  claim is_passed_over(number) and end <= stop and has_no_line_end(said, at, end)
  claim not suspects.is_in_number(said, end)
  claim every lead: Lead {
    if lead is :other or tokens.is_in_number(token) {
      lead_over(said, at, end, lead, is_controller) is :other
    }
  }

  longer = with_token(so_far, token)
  next_at = gap_end(said, at + 1)
  next = token_in(said, next_at)
  if not has_pause_in(said, at + 1, next_at)
      and (tokens.is_in_number(next) or next == tokens.hesitation) {
    unsuspected_number(
      said,
      next_at,
      longer,
      if next == tokens.hesitation { 0 } else { run + 1 },
      stop,
      is_controller,
    )
    marks_keep_lead(said, at + 1, next_at, :other, is_controller)
    prove every lead: Lead {
      if lead is :other or tokens.is_in_number(token) {
        lead_over(said, at, end, lead, is_controller) is :other
      }
    } by {
      leads_join(said, at, at + 1, next_at, lead, is_controller)
      leads_join(said, at, next_at, end, lead, is_controller)
    }
  }
}

proof fn marks_keep_lead(said: [Token], from: Int, to: Int, lead: Lead, is_controller: Bool) {
  require not has_pause_in(said, from, to)
  decreases to - from
  claim lead_over(said, from, to, lead, is_controller) == lead

  if from < to { marks_keep_lead(said, from, to - 1, lead, is_controller) }
}

proof fn corrects_nothing(said: [Token], speech: Int, at: Int, nearness: Correction) {
  require not suspects.is_correcting(said, at - 1), at <= said.size
  decreases at - speech
  claim correction_before(said, speech, at, nearness) is :absent

  if at > speech and not suspects.is_in_number(said, at - 1) {
    corrects_nothing(said, speech, at - 1, nearness)
    corrects_nothing(said, speech, at - 1, :earlier)
  }
}

// All the numbers before `stop`, which is in none of them, may be passed over.
proof fn passes_numbers(
  said: [Token],
  speech: Int,
  at: Int,
  lead: Lead,
  stop: Int,
  is_controller: Bool,
) {
  require is_between_numbers(said, at, lead), at <= stop, are_tokens(said)
  require has_no_suspect(said, at, stop),
    has_no_line_end(said, at, stop),
    not may_be_in_number(token_in(said, stop))
  decreases stop - at
  claim skips_to(
    numbers_from(said, speech, at, lead, is_controller),
    numbers_from(said, speech, stop, lead_over(said, at, stop, lead, is_controller), is_controller),
  )

  if at == stop { return }
  token = token_in(said, at)
  if tokens.is_in_number(token) {
    unsuspected_number(said, at, Number { lead }, 0, stop, is_controller)
    corrects_nothing(said, speech, at, :just_before)
    end = number_from(said, at, Number { lead }).1
    passes_numbers(said, speech, end, :other, stop, is_controller)
    leads_join(said, at, end, stop, lead, is_controller)
  } else {
    passes_numbers(
      said,
      speech,
      at + 1,
      lead_after(lead, token, is_controller),
      stop,
      is_controller,
    )
    leads_join(said, at, at + 1, stop, lead, is_controller)
  }
}

// So may the first, if there's one at `inside`.
proof fn passes_first_number(said: [Token], speech: Int, at: Int, lead: Lead, inside: Int) {
  require is_between_numbers(said, at, lead), at <= inside, are_tokens(said)
  require has_no_suspect(said, at, inside + 1), has_no_line_end(said, at, inside + 1)
  require tokens.is_in_number(token_in(said, inside)),
    not may_be_in_number(token_in(said, inside + 1))
  decreases inside - at
  claim numbers_from(said, speech, at, lead, true).first() is some(first) and is_passed_over(first)

  token = token_in(said, at)
  if tokens.is_in_number(token) {
    unsuspected_number(said, at, Number { lead }, 0, inside + 1, true)
    corrects_nothing(said, speech, at, :just_before)
  } else {
    passes_first_number(said, speech, at + 1, lead_after(lead, token, true), inside)
  }
}

// `start` is the first word of a number in the run of tokens that begins at `run_start`.
proof fn reaches_number(
  said: [Token],
  speech: Int,
  at: Int,
  lead: Lead,
  run_start: Int,
  start: Int,
  is_controller: Bool,
) {
  spec rest = numbers_from(
    said,
    speech,
    start,
    lead_over(said, at, start, lead, is_controller),
    is_controller,
  )

  require is_between_numbers(said, at, lead), at <= run_start <= start, are_tokens(said)
  require has_no_suspect(said, at, start) or has_no_number(said, at, start)
  require has_no_line_end(said, at, start), has_no_number(said, run_start, start)
  require run_start == at or not may_be_in_number(token_in(said, run_start - 1))

  claim skips_to(numbers_from(said, speech, at, lead, is_controller), rest)
  claim if has_no_number(said, at, start) {
    numbers_from(said, speech, at, lead, is_controller) == rest
  }

  if has_no_number(said, at, start) {} else {
    stop = run_start - 1
    passes_numbers(said, speech, at, lead, stop, is_controller)
    passes_words(
      said,
      speech,
      stop,
      lead_over(said, at, stop, lead, is_controller),
      start,
      is_controller,
    )
  }
}

// If the rest of a line has no suspect, it has no frequency.
pub proof fn passes_rest_of_line(said: [Token], reader: Reader, end: Int) {
  require reader.is_in(said),
    reader.at <= end,
    are_tokens(said),
    token_in(said, end) == tokens.line_end
  require has_no_suspect(said, reader.at, end), has_no_line_end(said, reader.at, end)
  claim skips_to(reader.rest(said), [])

  passes_numbers(said, reader.speech_start, reader.at, reader.lead, end, reader.is_controller)
}

spec fn value_of(said: [Token], at: Int, count: Int) -> Int {
  if count <= 0 {
    0
  } else {
    10 * value_of(said, at, count - 1) + token_in(said, at + count - 1)
  }
}

spec fn are_digits(said: [Token], at: Int, run: Digits) -> Bool {
  run.value == value_of(said, at, run.count)
    and every i in at..at + run.count { tokens.is_digit(token_in(said, i)) }
}

spec fn is_plain_ending(first: Token, second: Token) -> Bool {
  first is tokens.line_end | tokens.unknown_word | tokens.measure | tokens.handoff | tokens.station
      | tokens.ground | tokens.acknowledgment | tokens.link
    or (first is tokens.pause | tokens.colon
      and not is_punctuation(second)
      and second is not tokens.decimal | tokens.hesitation)
}

spec fn joined_digits(eight: u64, count: Int) -> u64 {
  require 0 <= count <= 6

  ones = eight <<% 8 <<% (56 - 8 * count)
  twos = ((ones *% (10 * 0x100 + 1)) >> 8) & 0x00ff_00ff_00ff_00ff
  fours = ((twos *% (100 * 0x1_0000 + 1)) >> 16) & 0x0000_ffff_0000_ffff
  (fours *% (10_000 * 0x1_0000_0000 + 1)) >> 32
}

proof fn digits_are_joined(eight: u64, count: Int, said: [Token], at: Int) {
  require are_tokens(said), every k in 0..8 { byte_of(eight, k) == token_in(said, at + k) }
  require count == ((eight +% 0x7676_7676_7676_7676) & 0x8080_8080_8080_8080).trailing_zeros() / 8,
    0 <= count <= 6
  claim every i in at..at + count { tokens.is_digit(token_in(said, i)) }
  claim joined_digits(eight, count) == value_of(said, at, count)

  finds_digits(eight)

  joins_digits(eight, count)
  prove joined_digits(eight, count) == value_of(said, at, count) by {
    unfold value_of(said, at, count) 7
  }
}

proof fn finds_digits(eight: u64) {
  spec count = ((eight +% 0x7676_7676_7676_7676) & 0x8080_8080_8080_8080).trailing_zeros() / 8

  require every k in 0..8 { byte_of(eight, k) <= tokens.unknown_word }

  claim every k in 0..8 { k >= count or byte_of(eight, k) <= 9 } by bits
}

spec fn digit_from_end(eight: u64, count: Int, back: Int) -> Int {
  if 0 <= count - back < 8 { byte_of(eight, count - back) } else { 0 }
}

proof fn joins_digits(eight: u64, count: Int) {
  require 0 <= count <= 6, every k in 0..8 { k >= count or byte_of(eight, k) <= 9 }
  claim joined_digits(eight, count)
    == digit_from_end(eight, count, 1)
      + 10 * digit_from_end(eight, count, 2)
      + 100 * digit_from_end(eight, count, 3)
      + 1000 * digit_from_end(eight, count, 4)
      + 10_000 * digit_from_end(eight, count, 5)
      + 100_000 * digit_from_end(eight, count, 6)
}

// Digits in a row are added to the whole part, or after a point to the fraction.
proof fn reads_digits(said: [Token], at: Int, start: Number, run: Digits) {
  require are_digits(said, at, run), run.count > 0, (start.fraction else start.whole) == Digits {}
  require not start.is_garbled

  spec last = at + run.count - 1
  spec fewer = Digits { value: run.value / 10, count: run.count - 1 }

  decreases run.count

  claim number_from(said, at, start) == number_from(said, last, with_digits(start, fewer))
  claim with_token(with_digits(start, fewer), token_in(said, last)) == with_digits(start, run)

  if run.count > 1 { reads_digits(said, at, start, fewer) }
}

spec fn with_digits(number: Number, run: Digits) -> Number {
  if number.fraction is none {
    Number { ..number, whole: run }
  } else {
    Number { ..number, fraction: run }
  }
}

proof fn usual_number_is_right(said: [Token], at: Int, number: Number) {
  spec point = at + number.whole.count
  spec end = if number.fraction is some(fraction) { point + 1 + fraction.count } else { point }

  require tokens.is_in_number(token_in(said, at)), not number.is_garbled, not number.has_unit
  require number.neighbor == Neighbor {},
    number.ending == Digits {},
    not number.is_typed,
    number.correction is :absent,
    are_digits(said, at, number.whole),
    is_plain_ending(token_in(said, end), token_in(said, end + 1))
  require if number.fraction is some(fraction) {
    token_in(said, point) == tokens.decimal
      and fraction.count > 0
      and are_digits(said, point + 1, fraction)
  }

  claim number_from(said, at, Number { lead: number.lead }) == (number, end)

  empty = Number { lead: number.lead }
  if number.whole.count > 0 { reads_digits(said, at, empty, number.whole) }

  if number.fraction is some(fraction) {
    whole = with_digits(empty, number.whole)
    pointed = Number { ..whole, fraction: Digits {} }
    prove number_from(said, point, whole) == number_from(said, point + 1, pointed)

    reads_digits(said, point + 1, pointed, fraction)
  }
}

pub spec fn is_line_at(said: [Token], start: Int, line: [Token]) -> Bool {
  start >= 0 and every at in start - 1..start + line.size + 1 {
    token_in(said, at) == token_in(line, at - start)
  }
}

// A line's numbers don't depend on the lines around it.
pub proof fn numbers_stay_in_line(
  said: [Token],
  start: Int,
  line: [Token],
  speech: Int,
  at: Int,
  lead: Lead,
  is_controller: Bool,
) {
  require is_line_at(said, start, line), 0 <= speech <= at <= line.size
  decreases line.size - at
  claim numbers_from(said, start + speech, start + at, lead, is_controller)
    == numbers_from(line, speech, at, lead, is_controller)

  token = token_in(line, at)
  if token == tokens.line_end { return }
  if tokens.is_in_number(token) {
    number_stays_in_line(said, start, line, at, Number { lead })
    neighbors.stays_in_line(said, start, line, speech, at)
    correction_stays_in_line(said, start, line, speech, at, :just_before)
    numbers_stay_in_line(
      said,
      start,
      line,
      speech,
      number_from(line, at, Number { lead }).1,
      :other,
      is_controller,
    )
  } else {
    numbers_stay_in_line(
      said,
      start,
      line,
      speech,
      at + 1,
      lead_after(lead, token, is_controller),
      is_controller,
    )
  }
}

proof fn number_stays_in_line(said: [Token], start: Int, line: [Token], at: Int, so_far: Number) {
  spec read = number_from(line, at, so_far)

  require is_line_at(said, start, line), 0 <= at < line.size
  decreases line.size - at

  claim number_from(said, start + at, so_far) == (read.0, start + read.1) and read.1 <= line.size

  gap_stays_in_line(said, start, line, at + 1)
  next_at = gap_end(line, at + 1)
  if next_at < line.size {
    number_stays_in_line(said, start, line, next_at, with_token(so_far, token_in(line, at)))
  }
}

proof fn correction_stays_in_line(
  said: [Token],
  start: Int,
  line: [Token],
  speech: Int,
  at: Int,
  nearness: Correction,
) {
  require is_line_at(said, start, line), 0 <= speech, at <= line.size
  decreases at
  claim correction_before(said, start + speech, start + at, nearness)
    == correction_before(line, speech, at, nearness)

  if at > speech {
    correction_stays_in_line(said, start, line, speech, at - 1, nearness)
    correction_stays_in_line(said, start, line, speech, at - 1, :earlier)
  }
}

proof fn gap_stays_in_line(said: [Token], start: Int, line: [Token], at: Int) {
  spec end = gap_end(line, at)

  require is_line_at(said, start, line), 0 <= at <= line.size
  decreases line.size - at

  claim gap_end(said, start + at) == start + end and end <= line.size
  claim has_pause_in(said, start + at, start + end) == has_pause_in(line, at, end)

  if is_punctuation(token_in(line, at)) { gap_stays_in_line(said, start, line, at + 1) }
}

pub proof fn finds_no_correction(
  said: [Token],
  speech: Int,
  at: Int,
  lead: Lead,
  is_controller: Bool,
) {
  require not said.has(tokens.correction)
  decreases said.size - at
  claim every number in numbers_from(said, speech, at, lead, is_controller) {
    number.correction is :absent
  }

  token = token_in(said, at)
  if token == tokens.line_end { return }
  if tokens.is_in_number(token) {
    has_no_correction(said, speech, at, :just_before)
    finds_no_correction(
      said,
      speech,
      number_from(said, at, Number { lead }).1,
      :other,
      is_controller,
    )
  } else {
    finds_no_correction(said, speech, at + 1, lead_after(lead, token, is_controller), is_controller)
  }
}

proof fn has_no_correction(said: [Token], speech: Int, at: Int, nearness: Correction) {
  require not said.has(tokens.correction)
  decreases at - speech
  claim correction_before(said, speech, at, nearness) is :absent

  if at > speech {
    has_no_correction(said, speech, at - 1, nearness)
    has_no_correction(said, speech, at - 1, :earlier)
  }
}

pub proof fn finds_no_ground(said: [Token], speech: Int, at: Int, lead: Lead, is_controller: Bool) {
  require lead is not :ground, every i in at..said.size { said.get(i) != tokens.ground }
  decreases said.size - at
  claim every number in numbers_from(said, speech, at, lead, is_controller) {
    number.lead is not :ground
  }

  token = token_in(said, at)
  if token == tokens.line_end { return }
  if tokens.is_in_number(token) {
    finds_no_ground(said, speech, number_from(said, at, Number { lead }).1, :other, is_controller)
  } else {
    finds_no_ground(said, speech, at + 1, lead_after(lead, token, is_controller), is_controller)
  }
}

pub proof fn finds_typed_point(
  said: [Token],
  speech: Int,
  at: Int,
  lead: Lead,
  point: Int,
  is_controller: Bool,
) {
  require at <= point, has_no_line_end(said, at, point), token_in(said, point) == tokens.typed_point
  decreases point - at
  claim any number in numbers_from(said, speech, at, lead, is_controller) {
    number.is_typed and number.is_garbled
  }

  token = token_in(said, at)
  if tokens.is_in_number(token) {
    takes_typed_point(said, at, Number { lead }, point)
    end = number_from(said, at, Number { lead }).1
    if end <= point {
      finds_typed_point(said, speech, end, :other, point, is_controller)
    }
  } else {
    finds_typed_point(
      said,
      speech,
      at + 1,
      lead_after(lead, token, is_controller),
      point,
      is_controller,
    )
  }
}

proof fn takes_typed_point(said: [Token], at: Int, so_far: Number, point: Int) {
  spec read = number_from(said, at, so_far)

  require token_in(said, point) == tokens.typed_point
  require at <= point or (so_far.is_typed and so_far.is_garbled)
  decreases said.size - at

  claim read.1 <= point or (read.0.is_typed and read.0.is_garbled)

  next_at = gap_end(said, at + 1)
  if token_in(said, next_at) != tokens.line_end {
    takes_typed_point(said, next_at, with_token(so_far, token_in(said, at)), point)
  }
}
