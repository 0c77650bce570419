// Groups a line's tokens into numbers, and notes what came before and after each one. It doesn't
// decide which of them are frequencies.
import ./digits { Digits }
import ./tokens { Token }

// What came just before a number.
pub type Lead =
  | nothing  // The start of the speech, a pause, or "roger".
  | handoff  // "contact"
  | name     // "contact London"
  | station  // "tower", or "contact London,"
  | measure  // "heading"
  | other    // Any other word, such as the airline in a call sign.

pub data Number {
  lead: Lead,
  whole: Digits = Digits {},
  fraction: Digits? = none,  // This is none unless "decimal" or "point" was said.
  is_garbled: Bool = false,  // It has too many digits or points, "twenty", or a numeral.
  has_unit: Bool = false,
}

// Whether the number is nothing but the digits in `whole`.
pub fn Number.is_bare(self) -> Bool { @fraction is none and not @is_garbled }

// The lead after each token, for each lead before it. They're numbered, and the last is `unsure`.
const unsure: u8 = 6
type Guess = u8 where it <= unsure
const leads_after: [[Guess; 256]; 7] = fill_leads_after()

fn fill_leads_after() -> [[Guess; 256]; 7] {
  var filled: [[Guess; 256]; 7] = [[unsure; 256]; 7]
  for token in 0..256 {
    after = Lead.all.map(lead => u8(Int(lead_after(lead, u8(token)))))
    for before, guess in after { filled[before][token] = guess }
    if after.all(guess => guess == after[0]) { filled[unsure][token] = after[0] }
  }

  filled
}

fn lead_after(lead: Lead, token: Token) -> Lead {
  match token {
    tokens.handoff => :handoff
    tokens.station => :station
    tokens.measure => :measure
    tokens.acknowledgment => :nothing
    tokens.link | tokens.hesitation | tokens.mark => lead
    tokens.pause | tokens.colon => if lead is :handoff | :name | :station {
      :station
    } else {
      :nothing
    }
    tokens.unknown_word | tokens.numeral => if lead is :handoff | :name { :name } else { :other }
    else => :other
  }
}

// Reads the numbers in a line's speech, or as many of them as are wanted.
pub type Reader { pub readonly at: Size, lead: Lead = :nothing }

pub fn Reader.new(speech_start: Size) -> Reader { Reader { at: speech_start } }

// Reads the number that `said[inside]` is part of, and passes over any before it. Those mustn't
// have a point, or a lead other than `other` or `measure`, so that no pause is inside them.
pub inline fn Reader.number_at(edit self, said: [Token], inside: Size) -> Number {
  var start = inside, at = inside
  while at > @at and may_be_in_number(said[at - 1]) {
    at -= 1
    if tokens.is_in_number(said[at]) { start = at }
  }

  lead = @lead_at(said, start)
  number = read_usual_number(said, edit start, lead) else read_number(said, edit start, lead)
  self = Reader { at: start, lead: :other }
  number
}

// Most tokens set the lead whatever it was, so the last four usually settle it.
inline fn Reader.lead_at(self, said: [Token], start: Size) -> Lead {
  if start >= 4 {
    distance = start - @at
    var guess = if distance <= 4 { u8(Int(@lead)) } else { unsure }
    for back in reverse 1..=4 {
      next = leads_after[guess][said[start - back]]
      guess = if back <= distance { next } else { guess }
    }

    if guess != unsure { return Lead.all[guess] }
  }

  var lead = @lead
  for token in said[@at..start] { lead = lead_after(lead, token) }
  lead
}

// Reads digits, perhaps with a point among them, with no loop. Returns none for any other number.
inline fn read_usual_number(said: [Token], edit at: Size, lead: Lead) -> Number? {
  window = try said.slice(at, at + 16)
  whole = try leading_digits(window.load_le64(0))
  var number = Number { lead, whole }, size: Size = whole.count
  if window[size] == tokens.decimal {
    fraction = try leading_digits(window.load_le64(size + 1))
    if fraction.count == 0 { return none }
    number.fraction = fraction
    size += 1 + fraction.count
  }

  if not ends_plainly(window[size], window[size + 1]) { return none }
  at += size
  number
}

// These sets of tokens have a bit for each. The first are those that end a number outright.
const ending_at_once: u32 = bits_for([
  tokens.line_end,
  tokens.unknown_word,
  tokens.measure,
  tokens.handoff,
  tokens.station,
  tokens.acknowledgment,
  tokens.link,
])

const pauses: u32 = bits_for([tokens.pause, tokens.colon])

// A number may go on after a pause if one of these comes next.
const bridging: u32 = pauses | bits_for([tokens.decimal, tokens.hesitation, tokens.mark])

fn bits_for(some_tokens: [Token]) -> u32 { u32(some_tokens.sum(token => 1 << token)) }

// Whether a digit that's followed by these two tokens is sure to end its number, with no unit.
inline fn ends_plainly(first: Token, second: Token) -> Bool {
  (((ending_at_once >> first) | ((pauses >> first) & ~(bridging >> second))) & 1) == 1
}

// Returns the digits at the start of eight tokens, or none if there are more than six.
inline fn leading_digits(eight: u64) -> Digits? {
  // Adding 118 sets the top bit of any token over 9.
  nondigits = (eight +% 0x7676_7676_7676_7676) & 0x8080_8080_8080_8080
  count = try digits.Count.of(nondigits.trailing_zeros() / 8)

  // Line the digits up at the end, and then join them in twos, fours and eights.
  ones = eight <<% 8 <<% (56 - 8 * count)
  twos = ((ones *% (10 * 0x100 + 1)) >> 8) & 0x00ff_00ff_00ff_00ff
  fours = ((twos *% (100 * 0x1_0000 + 1)) >> 16) & 0x0000_ffff_0000_ffff
  Digits { value: Int((fours *% (10_000 * 0x1_0000_0000 + 1)) >> 32), count }
}

fn may_be_in_number(token: Token) -> Bool {
  tokens.is_in_number(token) or token is tokens.hesitation | tokens.mark
}

// Calls `handle` with each number from `said[from]` to the end of its line.
pub fn each_number(said: [Token], from: Size, handle: fn(Number)) {
  var reader = Reader.new(from), at = from
  while said[at] != tokens.line_end {
    if tokens.is_in_number(said[at]) {
      handle(reader.number_at(said, at))
      at = reader.at
    } else {
      at += 1
    }
  }
}

// Reads the number that starts at `said[at]`, and moves `at` past it.
fn read_number(said: [Token], edit at: Size, lead: Lead) -> Number {
  var number = Number { lead }
  loop {
    previous = said[at]
    number.add(previous)
    at += 1

    var next_at = at, has_pause = false
    while said[next_at] is tokens.pause | tokens.colon | tokens.mark {
      has_pause = has_pause or said[next_at] != tokens.mark
      next_at += 1
    }

    next = said[next_at]
    if has_pause and not number.continues_after_pause(previous, next) { break }
    if not (tokens.is_in_number(next) or next == tokens.hesitation) {
      number.has_unit = next == tokens.unit
      break
    }

    at = next_at
  }

  // "decimal seven 25" goes on in numerals, so the words alone would be the wrong number.
  if said[at] == tokens.numeral { number.is_garbled = true }
  number
}

// A pause usually ends a number. These are the places where that would cut a frequency in two, and
// leave a piece that looks like another frequency.
fn Number.continues_after_pause(self, previous: Token, next: Token) -> Bool {
  fraction = @fraction else {
    // "one two one, decimal seven", unless those digits belong to a call sign or a heading.
    return next == tokens.decimal and @whole.value / 100 == 1 and @lead is not :other | :measure
  }

  // "one two one decimal, seven"
  if fraction.count == 0 { return @whole.count > 0 }

  // "decimal seven, uh, two five"
  fraction.count < 3 and (previous == tokens.hesitation or next == tokens.hesitation)
}

fn Number.add(edit self, token: Token) {
  if tokens.is_digit(token) {
    fits = if edit @fraction is some(fraction) { fraction.push(token) } else { @whole.push(token) }
    if not fits { @is_garbled = true }
  } else if token == tokens.decimal and @fraction is none {
    @fraction = Digits {}
  } else if token != tokens.hesitation {
    @is_garbled = true
  }
}
