// What both tokenizers make of a text: a token for each word, and for each other byte but a space.
//
// The tokens have all that later stages need, so those never look at the text. Each is one byte, so
// that 64 of them can be tested at once.
import ./words { Kind, vocabulary }

part proofs/tokens

// The order of the tokens matters. Each class of them is a run of values, so that one comparison
// tests for it, and only the functions just below know where the runs start and end. So to add a
// token, put it in its run and renumber the later ones. A new kind of word that's no part of a
// number goes between `unit` and `correction`. src/tokens.tests lists what each run has to hold.
//
// A spoken digit's token is its value. The last token has to be `unknown_word`, and below 64, since
// a set of tokens is kept in a u64, and src/search.stet keeps a token in six bits.
pub type Token = u8

// The parts of a number, which come straight after the digits.
pub const group: Token = 10
pub const decimal: Token = 11
pub const typed_point: Token = 12  // The full stop of a frequency in numerals, such as 118.7.

// The other known words.
pub const unit: Token = 13
pub const measure: Token = 14
pub const handoff: Token = 15
pub const station: Token = 16
pub const ground: Token = 17
pub const acknowledgment: Token = 18
pub const link: Token = 19
pub const hesitation: Token = 20
pub const correction: Token = 21

// The bytes that aren't letters, in the order of `nonletters`.
pub const line_end: Token = 22
pub const colon: Token = 23  // One that may end a label. In a time such as 9:30, it's a pause.
pub const pause: Token = 24
pub const mark: Token = 25           // Any other byte, such as a hyphen.
pub const first_numeral: Token = 26  // A numeral's token is this plus its value.

pub const unknown_word: Token = 36

pub const nonletters: List<Token> =
  [line_end, colon, pause, mark] + List.filled_by(10, value => of_numeral(u8(value)))

// Where the token is in `nonletters`.
pub fn nonletter_index(token: Token) -> Int { Int(token) - line_end }

pub fn of_numeral(value: u8) -> Token { first_numeral + value }

// The value of a spoken digit or a numeral.
pub fn value_of(token: Token) -> u8 {
  if is_digit(token) { token } else { token - first_numeral }
}

pub fn is_digit(token: Token) -> Bool { token <= 9 }

pub fn is_digit_or_group(token: Token) -> Bool { token <= group }

pub fn is_in_number(token: Token) -> Bool { token <= typed_point }

pub fn is_known_word(token: Token) -> Bool { (token <= correction) & (token != typed_point) }

pub fn is_station(token: Token) -> Bool { (token == station) | (token == ground) }

// Any other token in a line comes from a letter or a numeral, or stands between two numerals.
pub fn is_punctuation(token: Token) -> Bool { colon <= token <= mark }

pub fn is_numeral(token: Token) -> Bool { first_numeral <= token < unknown_word }

// Before a number, the two are alike: either may be part of a call sign or a station's name.
pub fn is_numeral_or_unknown(token: Token) -> Bool { token >= first_numeral }

// Speech seldom has more tokens than this, so it's how much room to reserve.
pub fn usual_count(text: [u8]) -> Size { text.size / 4 }

pub fn of_kind(kind: Kind) -> Token {
  claim if kind is :digit(value) { result == value } else { not is_digit(result) }
  claim is_in_number(result) == (kind is :digit(_) | :group | :decimal) and is_known_word(result)

  match kind {
    :digit(value) => u8(value)
    :group => group
    :decimal => decimal
    :unit => unit
    :measure => measure
    :handoff => handoff
    :station => station
    :ground => ground
    :acknowledgment => acknowledgment
    :link => link
    :hesitation => hesitation
    :correction => correction
  }
}

// Returns the token for a byte that isn't a letter or a typed point, or none for a space.
pub fn of_nonletter(byte: u8, next: u8) -> Token? {
  match byte {
    '\n' => line_end
    ':' => if next.is_digit() { pause } else { colon }
    ',' | '.' | ';' | '!' | '?' => pause
    '0'..='9' => of_numeral(byte - '0')
    else => if byte.is_space() { none } else { mark }
  }
}

// What a tokenizer has to return.
pub spec fn tokens_of(text: [u8]) -> [Token] { tokens_between(text, 0, text.size) }

// The tokens that start in a range of the text.
pub spec fn tokens_between(text: [u8], from: Int, to: Int) -> [Token] {
  decreases to - from
  claim are_tokens(result)

  if from >= to { return [] }
  rest = tokens_between(text, from + 1, to)
  if starts_token(text, from) { [token_at(text, from)] + rest } else { rest }
}

pub spec fn starts_token(text: [u8], at: Int) -> Bool {
  if is_letter_at(text, at) {
    not is_letter_at(text, at - 1)
  } else {
    nonletter_at(text, at) is not none
  }
}

pub spec fn token_at(text: [u8], at: Int) -> Token {
  opaque

  claim result <= unknown_word

  if not is_letter_at(text, at) { return nonletter_at(text, at) else unknown_word }
  index = vocabulary.find_where(word => is_word_at(text, at, word.spelling.bytes))
    else return unknown_word
  of_kind(vocabulary[index].kind)
}

pub spec fn is_word_at(text: [u8], at: Int, spelling: [u8]) -> Bool {
  not is_letter_at(text, at + spelling.size)
    and every k in 0..spelling.size { byte_at(text, at + k).lower_ascii() == spelling[k] }
}

pub spec fn nonletter_at(text: [u8], at: Int) -> Token? {
  if is_typed_point_at(text, at) { return typed_point }
  of_nonletter(byte_at(text, at), byte_at(text, at + 1))
}

// Whether this is a full stop with a run of exactly three numerals before it, and one after it.
pub spec fn is_typed_point_at(text: [u8], at: Int) -> Bool {
  byte_at(text, at) == '.'
    and not is_numeral_at(text, at - 4)
    and is_numeral_at(text, at - 3)
    and is_numeral_at(text, at - 2)
    and is_numeral_at(text, at - 1)
    and is_numeral_at(text, at + 1)
}

pub spec fn is_numeral_at(text: [u8], at: Int) -> Bool { byte_at(text, at).is_digit() }

pub spec fn is_letter_at(text: [u8], at: Int) -> Bool { byte_at(text, at).is_letter() }

// A text is taken to have spaces on both sides.
pub spec fn byte_at(text: [u8], at: Int) -> u8 {
  if 0 <= at < text.size { text[at] } else { ' ' }
}

pub spec fn are_tokens(said: [Token]) -> Bool {
  every token in said { token <= unknown_word }
}

// Tokens are taken to have line ends on both sides.
pub spec fn token_in(said: [Token], at: Int) -> Token {
  if 0 <= at < said.size { said[at] } else { line_end }
}

// The same tokens for the tests, worked out in the slow and obvious way.
pub fn plain_tokens(text: [u8]) -> List<Token> {
  claim result == tokens_of(text)

  var found = List<Token>(), start = 0
  for end in 0..text.size + 1 {
    invariant 0 <= start <= end and not is_letter_at(text, start - 1)
    invariant every at in start..end { is_letter_at(text, at) }
    invariant found + tokens_between(text, start, text.size) == tokens_of(text)

    if end < text.size and text[end].is_letter() { continue }
    proof tokens_of_word(text, start, end)
    if start < end { found.push(of_word(text[start..end].lower_ascii())) }
    if end < text.size and plain_nonletter(text, end) is some(token) { found.push(token) }
    start = end + 1
  }

  found
}

fn plain_nonletter(text: [u8], at: Size) -> Token? {
  require at < text.size
  claim result == nonletter_at(text, at)

  next = text.get(at + 1) else ' '
  var run_start = at
  while run_start > 0 and text[run_start - 1].is_digit() and text[at] == '.' { run_start -= 1 }
  if at - run_start == 3 and next.is_digit() { typed_point } else { of_nonletter(text[at], next) }
}

pub fn of_word(spelling: [u8]) -> Token {
  word = vocabulary.first_where(known => known.spelling.bytes == spelling) else return unknown_word
  of_kind(word.kind)
}

expect plain_tokens("9:30 ATC: Delta NINER-two,\r\n")
  == [35, pause, 29, 26, station, colon, unknown_word, 9, mark, 2, pause, line_end]

expect plain_tokens("118.7. 5") == [27, 27, 34, typed_point, 33, pause, 31]
