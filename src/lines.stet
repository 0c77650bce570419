// Where a transcript's lines and exchanges start, for claims. `at` is a place between two tokens.
import ./tokens { Token, line_end, token_in }

pub spec fn count_before(said: [Token], at: Int) -> Int {
  claim 0 <= result <= max(at, 0)

  if at <= 0 {
    0
  } else {
    count_before(said, at - 1) + Int(token_in(said, at - 1) == line_end)
  }
}

pub spec fn is_line_start(said: [Token], at: Int) -> Bool {
  0 <= at <= said.size and token_in(said, at - 1) == line_end
}

pub spec fn line_start(said: [Token], at: Int) -> Int {
  claim 0 <= result <= max(at, 0) and token_in(said, result - 1) == line_end
  claim every i in result..at { token_in(said, i) != line_end }

  if at <= 0 { return 0 }
  if token_in(said, at - 1) == line_end { at } else { line_start(said, at - 1) }
}

// Just past the latest blank line, or 0 if there's none.
pub spec fn exchange_start(said: [Token], at: Int) -> Int {
  claim 0 <= result <= max(at, 0) and (result == 0 or is_blank_line(said, result - 1))
  claim every i in result..at { not is_blank_line(said, i) }

  if at <= 0 { return 0 }
  if is_blank_line(said, at - 1) { at } else { exchange_start(said, at - 1) }
}

// Whether `said[at]` ends a blank line, which is any with no letter or numeral.
pub spec fn is_blank_line(said: [Token], at: Int) -> Bool {
  token_in(said, at) == line_end and is_blank(said, line_start(said, at), at)
}

pub spec fn is_blank(said: [Token], from: Int, to: Int) -> Bool {
  every at in from..to { tokens.is_punctuation(token_in(said, at)) }
}

pub spec fn starts_blank_line(said: [Token], at: Int) -> Bool {
  is_line_start(said, at)
    and end_of_line(said, at) < said.size
    and is_blank(said, at, end_of_line(said, at))
}

// Whether every token is one, and the last ends a line.
pub spec fn are_lines(said: [Token]) -> Bool {
  tokens.are_tokens(said) and is_line_start(said, said.size)
}

// Where the token is that ends the line.
pub spec fn end_of_line(said: [Token], at: Int) -> Int {
  decreases said.size - at
  claim at <= result <= max(at, said.size) and token_in(said, result) == line_end
  claim every i in at..result { token_in(said, i) != line_end }

  if token_in(said, at) == line_end { at } else { end_of_line(said, at + 1) }
}

// A place is on a later line if there's a line end before it.
pub proof fn counts_lines(said: [Token], from: Int, to: Int) {
  require 0 <= from <= to
  decreases to - from
  claim count_before(said, from) <= count_before(said, to)
  claim (count_before(said, from) == count_before(said, to)) == (to <= end_of_line(said, from))

  if from < to { counts_lines(said, from, to - 1) }
}
