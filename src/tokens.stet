// What both tokenizers make of a text: a token for each word, and for each other byte but a space.
//
// The tokens have all that later stages need, so those never look at the text. Each is one byte, so
// that 64 of them can be tested at once.
import ./words { Kind, vocabulary }

// A spoken digit's token is its value.
pub type Token = u8

pub const group: Token = 10
pub const decimal: Token = 11
pub const unit: Token = 12
pub const measure: Token = 13
pub const handoff: Token = 14
pub const station: Token = 15
pub const acknowledgment: Token = 16
pub const link: Token = 17
pub const hesitation: Token = 18

pub const line_end: Token = 19
pub const colon: Token = 20  // One that may end a label. In a time such as 9:30, it's a pause.
pub const pause: Token = 21
pub const mark: Token = 22  // Any other byte, such as a hyphen.
pub const numeral: Token = 23
pub const unknown_word: Token = 24

pub fn is_digit(token: Token) -> Bool { token <= 9 }

pub fn is_in_number(token: Token) -> Bool { token <= decimal }

pub fn is_known_word(token: Token) -> Bool { token <= hesitation }

// Speech seldom has more tokens than this, so it's how much room to reserve.
pub fn usual_count(text: [u8]) -> Size { text.size / 4 }

pub fn of_kind(kind: Kind) -> Token {
  match kind {
    :digit(value) => u8(value)
    :group => group
    :decimal => decimal
    :unit => unit
    :measure => measure
    :handoff => handoff
    :station => station
    :acknowledgment => acknowledgment
    :link => link
    :hesitation => hesitation
  }
}

// Returns the token for a byte that isn't a letter, or none for a space.
fn of_nonletter(text: [u8], at: Size) -> Token? {
  match text[at] {
    '\n' => line_end
    ':' => if text.get(at + 1) is some(next) and next.is_digit() { pause } else { colon }
    ',' | '.' | ';' | '!' | '?' => pause
    '0'..='9' => numeral
    else => if text[at].is_space() { none } else { mark }
  }
}

// What a tokenizer has to return, worked out in the slow and obvious way.
pub fn plain_tokens(text: [u8]) -> List<Token> {
  var found = List<Token>(), start = 0
  for end in 0..=text.size {
    if end < text.size and text[end].is_letter() { continue }
    if start < end { found.push(of_word(text[start..end].lower_ascii())) }
    if end < text.size and of_nonletter(text, end) is some(token) { found.push(token) }
    start = end + 1
  }

  found
}

fn of_word(spelling: [u8]) -> Token {
  word = vocabulary.first_where(known => known.spelling.bytes == spelling) else return unknown_word
  of_kind(word.kind)
}

expect plain_tokens("9:30 ATC: Delta NINER-two,\r\n")
  == [numeral, pause, numeral, numeral, station, colon, unknown_word, 9, mark, 2, pause, line_end]
