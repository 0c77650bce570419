// Groups a line's tokens into numbers, and notes what came before and after each one. It doesn't
// decide which of them are frequencies.
import ./digits { Digits }
import ./words { Kind, Token }

// What came just before a number.
pub type Lead =
  | nothing  // The start of the speech, a pause, or "roger".
  | handoff  // "contact"
  | name     // "contact London"
  | station  // "tower", or "contact London,"
  | measure  // "heading"
  | other    // Any other word, such as the airline in a call sign.

pub data Number {
  lead: Lead,
  whole: Digits = Digits {},
  fraction: Digits? = none,  // This is none unless "decimal" or "point" was said.
  is_garbled: Bool = false,  // It has too many digits or points, "twenty", or a numeral.
  has_unit: Bool = false,
}

// Whether the number is nothing but the digits in `whole`.
pub fn Number.is_bare(self) -> Bool { @fraction is none and not @is_garbled }

// What separates two tokens. Spaces and hyphens don't count.
type Gap = nothing | pause | unknown_word

fn gap_of_byte(byte: u8) -> Gap {
  match byte {
    'a'..='z' | 'A'..='Z' | '0'..='9' => :unknown_word
    ',' | '.' | ';' | ':' | '!' | '?' => :pause
    else => :nothing
  }
}

table after_gap(lead: Lead, gap: Gap) -> Lead {
  _                             | :nothing      => lead
  :handoff or :name or :station | :pause        => :station
  _                             | :pause        => :nothing
  :handoff or :name             | :unknown_word => :name
  _                             | :unknown_word => :other
}

fn after_token(lead: Lead, kind: Kind) -> Lead {
  match kind {
    :handoff => :handoff
    :station => :station
    :measure => :measure
    :acknowledgment => :nothing
    :link | :hesitation => lead
    :digit(_) | :decimal | :group | :unit => :other
  }
}

// Calls `handle` with each number in `line[from..]`, whose tokens are `tokens`.
pub fn each_number(line: [u8], from: Size, tokens: [Token], handle: fn(Number)) {
  var lead = Lead.nothing, end = from, at = 0
  while at < tokens.size {
    for byte in line[end..tokens[at].start] { lead = after_gap(lead, gap_of_byte(byte)) }
    kind = tokens[at].kind
    if kind is :digit(_) | :decimal | :group {
      handle(read_number(line, tokens, edit at, lead))
    } else {
      at += 1
    }

    lead = after_token(lead, kind)
    end = tokens[at - 1].end
  }
}

// Reads the number that starts at `tokens[at]`, and moves `at` past it.
fn read_number(line: [u8], tokens: [Token], edit at: Int, lead: Lead) -> Number {
  var number = Number { lead }
  number.add(tokens[at].kind)
  at += 1
  while at < tokens.size {
    previous = tokens[at - 1]
    next = tokens[at]
    is_joined = match gap_between(line[previous.end..next.start]) {
      :nothing => true
      :pause => number.continues_after_pause(previous.kind, next.kind)
      :unknown_word => false
    }

    if not is_joined { break }
    if next.kind is not :digit(_) | :decimal | :group | :hesitation {
      number.has_unit = next.kind is :unit
      break
    }

    number.add(next.kind)
    at += 1
  }

  // "decimal seven 25" goes on in numerals, so the words alone would be the wrong number.
  rest = line[tokens[at - 1].end..].trim_start()
  if rest.first() is some(byte) and byte.is_digit() { number.is_garbled = true }
  number
}

fn gap_between(bytes: [u8]) -> Gap {
  var gap = Gap.nothing
  for byte in bytes {
    match gap_of_byte(byte) {
      :unknown_word => return :unknown_word
      :pause => gap = :pause
      :nothing => {}
    }
  }

  gap
}

// A pause usually ends a number. These are the places where that would cut a frequency in two, and
// leave a piece that looks like another frequency.
fn Number.continues_after_pause(self, previous: Kind, next: Kind) -> Bool {
  fraction = @fraction else {
    // "one two one, decimal seven", unless those digits belong to a call sign or a heading.
    return next is :decimal and @whole.value / 100 == 1 and @lead is not :other | :measure
  }

  // "one two one decimal, seven"
  if fraction.count == 0 { return @whole.count > 0 }

  // "decimal seven, uh, two five"
  fraction.count < 3 and (previous is :hesitation or next is :hesitation)
}

fn Number.add(edit self, kind: Kind) {
  if kind is :digit(digit) {
    fits = if edit @fraction is some(fraction) { fraction.push(digit) } else { @whole.push(digit) }
    if not fits { @is_garbled = true }
  } else if kind is :decimal and @fraction is none {
    @fraction = Digits {}
  } else if kind is not :hesitation {
    @is_garbled = true
  }
}
