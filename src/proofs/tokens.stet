part of tokens

pub proof fn ranges_join(text: [u8], from: Int, middle: Int, to: Int) {
  require from <= middle <= to
  decreases middle - from
  claim tokens_between(text, from, to)
    == tokens_between(text, from, middle) + tokens_between(text, middle, to)

  if from < middle { ranges_join(text, from + 1, middle, to) }
}

pub proof fn no_tokens_start(text: [u8], from: Int, to: Int) {
  require every at in from..to { not starts_token(text, at) }
  decreases to - from
  claim tokens_between(text, from, to) == []

  if from < to { no_tokens_start(text, from + 1, to) }
}

proof fn tokens_of_word(text: [u8], start: Int, end: Int) {
  require 0 <= start <= end <= text.size <= Size.max_items()
  require not is_letter_at(text, start - 1), not is_letter_at(text, end)
  require every at in start..end { is_letter_at(text, at) }
  claim if start < end {
    tokens_between(text, start, text.size)
      == [of_word(text[start..end].lower_ascii())] + tokens_between(text, end, text.size)
  }

  if start == end { return }
  words.words_are_short_and_lower_case()
  ranges_join(text, start + 1, end, text.size)
  no_tokens_start(text, start + 1, end)
  spelling = text[start..end].lower_ascii()
  prove every word in vocabulary {
    is_word_at(text, start, word.spelling.bytes) == (word.spelling.bytes == spelling)
  } by {
    prove words.is_spelling(word.spelling.bytes)
    if word.spelling.size > end - start { prove word.spelling.bytes[end - start].is_letter() }
  }

  prove token_at(text, start) == of_word(spelling) by { unfold token_at(text, start) }
}

// A strip's tokens end at `end`, which is `limit` unless the text ends first.
pub proof fn strip_is_added(text: [u8], from: Int, end: Int, limit: Int) {
  require 0 <= from <= end <= limit, end == limit or text.size <= end
  claim tokens_between(text, 0, limit)
    == tokens_between(text, 0, from) + tokens_between(text, from, end)

  ranges_join(text, 0, from, end)
  ranges_join(text, 0, end, limit)
  no_tokens_start(text, end, limit)
}
