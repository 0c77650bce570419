// Groups a line's tokens into numbers, and notes what came before and after each one. It doesn't
// decide which of them are frequencies.
import ./digits { Digits }
import ./tokens { Token }

// What came just before a number.
pub type Lead =
  | nothing  // The start of the speech, a pause, or "roger".
  | handoff  // "contact"
  | name     // "contact London"
  | station  // "tower", or "contact London,"
  | measure  // "heading"
  | other    // Any other word, such as the airline in a call sign.

pub data Number {
  lead: Lead,
  whole: Digits = Digits {},
  fraction: Digits? = none,  // This is none unless "decimal" or "point" was said.
  is_garbled: Bool = false,  // It has too many digits or points, "twenty", or a numeral.
  has_unit: Bool = false,
}

// Whether the number is nothing but the digits in `whole`.
pub fn Number.is_bare(self) -> Bool { @fraction is none and not @is_garbled }

// The lead after each token, for each lead before it. Looking it up takes no branch.
const leads_after: [[Lead; 256]; 6] = fill_leads_after()

fn fill_leads_after() -> [[Lead; 256]; 6] {
  var filled = [[Lead.other; 256]; 6]
  for lead in Lead.all {
    for token in 0..256 { filled[Int(lead)][token] = lead_after(lead, u8(token)) }
  }

  filled
}

fn lead_after(lead: Lead, token: Token) -> Lead {
  match token {
    tokens.handoff => :handoff
    tokens.station => :station
    tokens.measure => :measure
    tokens.acknowledgment => :nothing
    tokens.link | tokens.hesitation | tokens.mark => lead
    tokens.pause | tokens.colon => if lead is :handoff | :name | :station {
      :station
    } else {
      :nothing
    }
    tokens.unknown_word | tokens.numeral => if lead is :handoff | :name { :name } else { :other }
    else => :other
  }
}

// Reads the numbers in a line's speech, or as many of them as are wanted.
pub type Reader { pub readonly at: Size, lead: Lead = :nothing }

pub fn Reader.new(speech_start: Size) -> Reader { Reader { at: speech_start } }

// Reads the number that `said[inside]` is part of, and passes over any before it. Those mustn't
// have a point, or a lead other than `other` or `measure`, so that no pause is inside them.
pub inline fn Reader.number_at(edit self, said: [Token], inside: Size) -> Number {
  var start = inside, at = inside
  while at > @at and may_be_in_number(said[at - 1]) {
    at -= 1
    if tokens.is_in_number(said[at]) { start = at }
  }

  var lead = @lead
  for token in said[@at..start] { lead = leads_after[Int(lead)][token] }
  number = read_number(said, edit start, lead)
  self = Reader { at: start, lead: :other }
  number
}

fn may_be_in_number(token: Token) -> Bool {
  tokens.is_in_number(token) or token is tokens.hesitation | tokens.mark
}

// Calls `handle` with each number from `said[from]` to the end of its line.
pub fn each_number(said: [Token], from: Size, handle: fn(Number)) {
  var reader = Reader.new(from), at = from
  while said[at] != tokens.line_end {
    if tokens.is_in_number(said[at]) {
      handle(reader.number_at(said, at))
      at = reader.at
    } else {
      at += 1
    }
  }
}

// Reads the number that starts at `said[at]`, and moves `at` past it.
fn read_number(said: [Token], edit at: Size, lead: Lead) -> Number {
  var number = Number { lead }
  loop {
    previous = said[at]
    number.add(previous)
    at += 1

    var next_at = at, has_pause = false
    while said[next_at] is tokens.pause | tokens.colon | tokens.mark {
      has_pause = has_pause or said[next_at] != tokens.mark
      next_at += 1
    }

    next = said[next_at]
    if has_pause and not number.continues_after_pause(previous, next) { break }
    if not (tokens.is_in_number(next) or next == tokens.hesitation) {
      number.has_unit = next == tokens.unit
      break
    }

    at = next_at
  }

  // "decimal seven 25" goes on in numerals, so the words alone would be the wrong number.
  if said[at] == tokens.numeral { number.is_garbled = true }
  number
}

// A pause usually ends a number. These are the places where that would cut a frequency in two, and
// leave a piece that looks like another frequency.
fn Number.continues_after_pause(self, previous: Token, next: Token) -> Bool {
  fraction = @fraction else {
    // "one two one, decimal seven", unless those digits belong to a call sign or a heading.
    return next == tokens.decimal and @whole.value / 100 == 1 and @lead is not :other | :measure
  }

  // "one two one decimal, seven"
  if fraction.count == 0 { return @whole.count > 0 }

  // "decimal seven, uh, two five"
  fraction.count < 3 and (previous == tokens.hesitation or next == tokens.hesitation)
}

fn Number.add(edit self, token: Token) {
  if tokens.is_digit(token) {
    fits = if edit @fraction is some(fraction) { fraction.push(token) } else { @whole.push(token) }
    if not fits { @is_garbled = true }
  } else if token == tokens.decimal and @fraction is none {
    @fraction = Digits {}
  } else if token != tokens.hesitation {
    @is_garbled = true
  }
}
