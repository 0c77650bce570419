part of tokens

pub proof fn ranges_join(text: [u8], from: Int, middle: Int, to: Int) {
  require from <= middle <= to
  decreases middle - from
  claim tokens_between(text, from, to)
    == tokens_between(text, from, middle) + tokens_between(text, middle, to)

  if from < middle { ranges_join(text, from + 1, middle, to) }
}

pub proof fn no_tokens_start(text: [u8], from: Int, to: Int) {
  require every at in from..to { not starts_token(text, at) }
  decreases to - from
  claim tokens_between(text, from, to) == []

  if from < to { no_tokens_start(text, from + 1, to) }
}

proof fn tokens_of_word(text: [u8], start: Int, end: Int) {
  require 0 <= start <= end <= text.size <= Size.max_items()
  require not is_letter_at(text, start - 1), not is_letter_at(text, end)
  require every at in start..end { is_letter_at(text, at) }
  claim if start < end {
    tokens_between(text, start, text.size)
      == [of_word(text[start..end].lower_ascii())] + tokens_between(text, end, text.size)
  }

  if start == end { return }
  words.words_are_short_and_lower_case()
  ranges_join(text, start + 1, end, text.size)
  no_tokens_start(text, start + 1, end)
  spelling = text[start..end].lower_ascii()
  prove every word in vocabulary {
    is_word_at(text, start, word.spelling.bytes) == (word.spelling.bytes == spelling)
  }

  prove token_at(text, start) == of_word(spelling)
}

// A strip's tokens end at `end`, which is `limit` unless the text ends first.
pub proof fn strip_is_added(text: [u8], from: Int, end: Int, limit: Int) {
  require 0 <= from <= end <= limit, end == limit or text.size <= end
  claim tokens_between(text, 0, limit)
    == tokens_between(text, 0, from) + tokens_between(text, from, end)

  ranges_join(text, 0, from, end)
  ranges_join(text, 0, end, limit)
  no_tokens_start(text, end, limit)
}

// Whether a line ends or starts where these two meet.
spec fn meet_at_line_end(first: [u8], second: [u8]) -> Bool {
  first.is_empty() or first.last() == '\n' or second.first() == '\n'
}

// A line's tokens don't depend on the lines around it.
pub proof fn texts_join(first: [u8], second: [u8]) {
  require meet_at_line_end(first, second)
  claim tokens_of(first + second) == tokens_of(first) + tokens_of(second)

  whole = first + second
  ranges_join(whole, 0, first.size, whole.size)
  prove every at in 0..first.size { has_same_token(whole, at, first, at) } by {
    keeps_first_token(first, second, at)
  }

  prove every at in 0..second.size { has_same_token(whole, first.size + at, second, at) } by {
    keeps_second_token(first, second, at)
  }

  has_same_tokens(whole, first.size, second, 0)
}

spec fn has_same_token(a: [u8], i: Int, b: [u8], j: Int) -> Bool {
  starts_token(a, i) == starts_token(b, j) and token_at(a, i) == token_at(b, j)
}

proof fn has_same_tokens(whole: [u8], offset: Int, text: [u8], from: Int) {
  require every at in from..text.size { has_same_token(whole, offset + at, text, at) }
  decreases text.size - from
  claim tokens_between(whole, offset + from, offset + text.size)
    == tokens_between(text, from, text.size)

  if from < text.size { has_same_tokens(whole, offset, text, from + 1) }
}

proof fn keeps_first_token(first: [u8], second: [u8], at: Int) {
  require meet_at_line_end(first, second), 0 <= at < first.size
  claim has_same_token(first + second, at, first, at)

  words.words_are_short_and_lower_case()
  if is_letter_at(first, at) {
    prove every word in vocabulary {
      is_word_at(first + second, at, word.spelling.bytes)
        == is_word_at(first, at, word.spelling.bytes)
    }
  }

  unfold token_at(first + second, at)
  unfold token_at(first, at)
}

proof fn keeps_second_token(first: [u8], second: [u8], at: Int) {
  require meet_at_line_end(first, second), 0 <= at < second.size
  claim has_same_token(first + second, first.size + at, second, at)

  prove every word in vocabulary {
    is_word_at(first + second, first.size + at, word.spelling.bytes)
      == is_word_at(second, at, word.spelling.bytes)
  }

  unfold token_at(first + second, first.size + at)
  unfold token_at(second, at)
}

pub proof fn ends_with_line_end(text: [u8]) {
  require text.last() == '\n'
  claim tokens_of(text) == tokens_of(text[..text.size - 1]) + [line_end]

  texts_join(text[..text.size - 1], "\n")
}

// A line's tokens are all punctuation exactly when it has no ASCII letter or numeral.
pub proof fn blank_has_no_letter_or_numeral(line: [u8]) {
  require not line.has('\n')
  claim (every token in tokens_of(line) { is_punctuation(token) })
    == every byte in line { not (byte.is_letter() or byte.is_digit()) }

  is_blank_from(line, 0)
}

proof fn is_blank_from(line: [u8], from: Int) {
  require not line.has('\n'),
    from >= 0,
    not is_letter_at(line, from - 1),
    not is_numeral_at(line, from - 1)
  decreases line.size - from
  claim (every token in tokens_between(line, from, line.size) { is_punctuation(token) })
    == every at in from..line.size { not (is_letter_at(line, at) or is_numeral_at(line, at)) }

  if from >= line.size { return }
  if not (is_letter_at(line, from) or is_numeral_at(line, from)) { is_blank_from(line, from + 1) }
}
