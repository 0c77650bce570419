// Groups a line's tokens into numbers, and notes what came before and after each one. It doesn't
// decide which of them are frequencies.
import masks
import ./digits { Digits, power_of_ten }
import ./neighbors { Neighbor }
import ./suspects { has_no_suspect }
import ./tokens { Token, are_tokens, is_punctuation, token_in }

part proofs/numbers, proofs/commas

// What came just before a number.
pub type Lead =
  | nothing  // The start of the speech, a pause, "roger", or a pilot's "correction".
  | handoff  // "contact"
  | name     // "contact London"
  | station  // "tower", or "contact London,"
  | ground   // "ground", or "ground, uh, on"
  | measure  // "heading"
  | other    // Any other word, such as the airline in a call sign.

// Whether "correction" was said between a number and the one before it in the same speech.
pub type Correction =
  | absent
  | earlier      // "correction, heading"
  | just_before  // "correction, uh"

pub data Number {
  lead: Lead,
  whole: Digits = Digits {},
  fraction: Digits? = none,  // This is none unless "decimal" or "point" was said.
  is_garbled: Bool = false,  // It has too many digits or points, "twenty", or a numeral.
  is_typed: Bool = false,    // It's a frequency in numerals, which is garbled too.
  has_unit: Bool = false,
  ending: Digits = Digits {},  // Its last six digits or fewer, if it's garbled and has no point.
  neighbor: Neighbor = Neighbor {},
  correction: Correction = :absent,
}

// As in "holding point", which no listener would take for a number.
pub fn Number.is_only_a_point(self) -> Bool {
  @whole.count == 0 and @fraction == Digits {} and not @is_garbled
}

// A number's digits and its point, by which a repeat of it is known.
pub data Figure { whole: Digits, fraction: Digits? = none }

pub fn Number.figure(self) -> Figure { Figure { whole: @whole, fraction: @fraction } }

// As much of the number as is known well enough to be repeated.
pub fn Number.known_figure(self) -> Figure? {
  if not @is_garbled { return @figure() }
  if @fraction is none and @ending.count >= 2 { Figure { whole: @ending } } else { none }
}

// Whether it's all of `other`, or if neither has a point, its last two or more digits.
pub spec fn Figure.repeats(self, other: Figure) -> Bool {
  opaque

  self == other
    or (@fraction is none
      and other.fraction is none
      and 2 <= @whole.count <= other.whole.count
      and @whole.value == other.whole.value % power_of_ten(@whole.count))
}

// Every number in the speech that starts at `said[speech]`.
pub spec fn numbers_of(said: [Token], speech: Int, is_controller: Bool) -> [Number] {
  numbers_from(said, speech, speech, :nothing, is_controller)
}

// Those from `said[at]` to the end of the line, read a token at a time.
spec fn numbers_from(
  said: [Token],
  speech: Int,
  at: Int,
  lead: Lead,
  is_controller: Bool,
) -> [Number] {
  decreases said.size - at

  token = token_in(said, at)
  if token == tokens.line_end { return [] }
  if not tokens.is_in_number(token) {
    return numbers_from(said, speech, at + 1, lead_after(lead, token, is_controller), is_controller)
  }

  (number, end) = number_from(said, at, Number { lead })
  neighbor = neighbors.neighbor_of(said, speech, at)
  correction = correction_before(said, speech, at, :just_before)
  [Number { ..number, neighbor, correction }]
    + numbers_from(said, speech, end, :other, is_controller)
}

// `nearness` is what a correction at `said[at - 1]` would be.
spec fn correction_before(said: [Token], speech: Int, at: Int, nearness: Correction) -> Correction {
  decreases at - speech

  token = token_in(said, at - 1)
  if at <= speech or tokens.is_in_number(token) { return :absent }
  if token == tokens.correction { return nearness }
  is_filler = is_punctuation(token) or token == tokens.hesitation
  correction_before(said, speech, at - 1, if is_filler { nearness } else { :earlier })
}

// The whole of a number that goes on with `said[at]`, and where it ends.
spec fn number_from(said: [Token], at: Int, so_far: Number) -> (Number, Int) {
  opaque

  decreases said.size - at
  claim result.1 > at and result.0.lead == so_far.lead

  var number = so_far
  number.add(token_in(said, at))
  next_at = gap_end(said, at + 1)
  next = token_in(said, next_at)
  is_joined = not has_pause_in(said, at + 1, next_at)
    or number.continues_after_pause(token_in(said, at), next)
  if is_joined and (tokens.is_in_number(next) or next == tokens.hesitation) {
    return number_from(said, next_at, number)
  }

  if tokens.is_numeral(token_in(said, at + 1)) { number.garble() }
  (Number { ..number, has_unit: is_joined and next == tokens.unit }, at + 1)
}

// Where the punctuation that starts at `said[at]` ends.
spec fn gap_end(said: [Token], at: Int) -> Int {
  decreases said.size - at
  claim result >= at and not is_punctuation(token_in(said, result))
  claim every i in at..result { is_punctuation(token_in(said, i)) }

  if is_punctuation(token_in(said, at)) { gap_end(said, at + 1) } else { at }
}

spec fn has_pause_in(said: [Token], from: Int, to: Int) -> Bool {
  any at in from..to { token_in(said, at) != tokens.mark }
}

// Such a number corrects nothing, and `mentions.as_frequency` is proved never to take it for a
// frequency.
pub spec fn is_passed_over(number: Number) -> Bool {
  number.fraction is none
    and not number.is_typed
    and number.whole.count < 6
    and number.lead is :other | :measure
    and number.correction is :absent
}

// The lead after each token, for each lead before it. They're numbered, and the last is `unsure`.
// The first table is a pilot's, and the second a controller's.
const unsure: u8 = 7
type Guess = u8 where it <= unsure
const leads_after: [[[Guess; 256]; 8]; 2] = [fill_leads_after(false), fill_leads_after(true)]

fn fill_leads_after(is_controller: Bool) -> [[Guess; 256]; 8] {
  var filled: [[Guess; 256]; 8] = [[unsure; 256]; 8]
  for token in 0..256 {
    after = Lead.all.map(lead => u8(Int(lead_after(lead, u8(token), is_controller))))
    for before, guess in after { filled[before][token] = guess }
    if after.all(guess => guess == after[0]) { filled[unsure][token] = after[0] }
  }

  filled
}

fn lead_after(lead: Lead, token: Token, is_controller: Bool) -> Lead {
  match token {
    tokens.handoff => :handoff
    tokens.station => :station
    tokens.ground => :ground
    tokens.measure => :measure
    tokens.acknowledgment => :nothing
    tokens.link | tokens.hesitation | tokens.mark => lead
    tokens.pause | tokens.colon => match lead {
      :handoff | :name | :station => :station
      :ground => :ground
      :nothing | :measure | :other => :nothing
    }
    // A pilot's is read as if a comma followed it.
    tokens.correction if not is_controller => if lead is :handoff | :name {
      :station
    } else {
      :nothing
    }
    else => {
      is_like_name = token == tokens.correction or tokens.is_numeral_or_unknown(token)
      if is_like_name and lead is :handoff | :name { :name } else { :other }
    }
  }
}

// Reads the numbers in a line's speech, or as many of them as are wanted.
pub type Reader {
  pub readonly speech_start: Size,
  pub readonly is_controller: Bool,
  pub readonly at: Size,
  lead: Lead = :nothing,
}

// The numbers that it has yet to read.
pub spec fn Reader.rest(self, said: [Token]) -> [Number] {
  numbers_from(said, @speech_start, @at, @lead, @is_controller)
}

// Whether it's between two numbers, with a lead that agrees with the masks.
pub spec fn Reader.is_in(self, said: [Token]) -> Bool { is_between_numbers(said, @at, @lead) }

pub spec fn is_speech_start(said: [Token], at: Int) -> Bool {
  0 <= at < said.size and token_in(said, at - 1) is tokens.line_end | tokens.colon
}

pub fn Reader.new(speech_start: Size, is_controller: Bool) -> Reader {
  Reader { speech_start, is_controller, at: speech_start }
}

// Reads the number that `said[inside]` is part of, and passes over any before it. Those mustn't
// have a point, or a lead other than `other` or `measure`, so that no pause is inside them.
pub inline fn Reader.number_at(edit self, said: [Token], inside: Size) -> Number {
  spec before = (old self).rest(said)
  proved require are_tokens(said), @at <= inside < said.size, tokens.is_in_number(said[inside])
  proved require has_no_line_end(said, @at, inside),
    @is_in(said),
    has_no_suspect(said, @at, inside) or has_no_number(said, @at, inside)
  claim @at > inside and has_no_line_end(said, inside, @at) and @is_in(said)

  // Nothing is passed over that could be a frequency.
  claim skips_to(before, [result] + @rest(said))
  claim if has_no_number(said, old @at, inside) { before == [result] + @rest(said) }

  var start = inside, at = inside
  while at > @at and may_be_in_number(said[at - 1]) {
    invariant @at <= at <= start <= inside
      and tokens.is_in_number(said[start])
      and has_no_number(said, at, start)

    at -= 1
    if tokens.is_in_number(said[at]) { start = at }
  }

  lead = @lead_at(said, start)
  proof reaches_number(said, @speech_start, @at, @lead, at, start, @is_controller)
  proof number_is_whole(said, start, Number { lead }, inside)
  neighbor = neighbors.read(said, @speech_start, start)
  correction = read_correction_before(said, @speech_start, start)
  number = read_usual_number(said, edit start, lead) else read_number(said, edit start, lead)
  self = Reader { ..self, at: start, lead: :other }
  Number { ..number, neighbor, correction }
}

inline fn read_correction_before(said: [Token], speech: Size, start: Size) -> Correction {
  proved require start <= said.size
  claim result == correction_before(said, speech, start, :just_before)

  var nearness = Correction.just_before
  for at in reverse speech..start {
    if tokens.is_in_number(said[at]) { break }
    if said[at] == tokens.correction { return nearness }
    if not (is_punctuation(said[at]) or said[at] == tokens.hesitation) { nearness = :earlier }
  }

  :absent
}

// Most tokens set the lead whatever it was, so the last four usually settle it.
inline fn Reader.lead_at(self, said: [Token], start: Size) -> Lead {
  proved require @at <= start <= said.size
  claim result == lead_over(said, @at, start, @lead, @is_controller)

  if start >= 4 {
    distance = start - @at
    var guess = if distance <= 4 { u8(Int(@lead)) } else { unsure }
    for back in reverse 1..5 {
      invariant guess == unsure
        or guess == Int(lead_over(said, @at, start - back + 1, @lead, @is_controller))

      proof guess_is_right(
        guess,
        lead_over(said, @at, start - back, @lead, @is_controller),
        said[start - back],
        @is_controller,
      )
      next = leads_after[Int(@is_controller)][guess][said[start - back]]
      guess = if back <= distance { next } else { guess }
    }

    if guess != unsure { return Lead.all[guess] }
  }

  var lead = @lead
  for at in @at..start { lead = lead_after(lead, said[at], @is_controller) }
  lead
}

// Reads digits, perhaps with a point among them, with no loop. Returns none for any other number.
inline fn read_usual_number(said: [Token], edit at: Size, lead: Lead) -> Number? {
  proved require are_tokens(said), tokens.is_in_number(token_in(said, at))
  claim if result is some(number) {
    (number, at) == number_from(said, old at, Number { lead })
  } else {
    at == old at
  }

  window = try said.slice(at, at + 16)
  whole = try leading_digits(window.load_le64(0), proof_only(said), at)
  var number = Number { lead, whole }, size: Size = whole.count
  if window[size] == tokens.decimal {
    fraction = try leading_digits(window.load_le64(size + 1), proof_only(said), at + size + 1)
    if fraction.count == 0 { return none }
    number.fraction = fraction
    size += 1 + fraction.count
  }

  if not ends_plainly(window[size], window[size + 1]) { return none }
  proof usual_number_is_right(said, at, number)
  at += size
  number
}

// These sets of tokens have a bit for each. The first are those that end a number outright.
const ending_at_once: u64 = bits_for([
  tokens.line_end,
  tokens.unknown_word,
  tokens.measure,
  tokens.handoff,
  tokens.station,
  tokens.ground,
  tokens.acknowledgment,
  tokens.link,
])

const pauses: u64 = bits_for([tokens.pause, tokens.colon])

// A number may go on after a pause if one of these comes next.
const bridging: u64 = pauses | bits_for([tokens.decimal, tokens.hesitation, tokens.mark])

fn bits_for(some_tokens: [Token]) -> u64 { u64(some_tokens.sum(token => 1 << token)) }

// Whether a digit that's followed by these two tokens is sure to end its number, with no unit.
inline fn ends_plainly(first: Token, second: Token) -> Bool {
  claim if result { is_plain_ending(first, second) }

  (((ending_at_once >> first) | ((pauses >> first) & ~(bridging >> second))) & 1) == 1
}

// Returns the digits at the start of eight tokens, or none if there are more than six.
inline fn leading_digits(eight: u64, said: ProofOnly<[Token]>, at: Size) -> Digits? {
  proved require are_tokens(said), every k in 0..8 { byte_of(eight, k) == token_in(said, at + k) }
  claim if result is some(run) { are_digits(said, at, run) }

  // Adding 118 sets the top bit of any token over 9.
  nondigits = (eight +% 0x7676_7676_7676_7676) & 0x8080_8080_8080_8080
  count = try digits.Count.of(nondigits.trailing_zeros() / 8)

  // Line the digits up at the end, and then join them in twos, fours and eights.
  ones = eight <<% 8 <<% (56 - 8 * count)
  twos = ((ones *% (10 * 0x100 + 1)) >> 8) & 0x00ff_00ff_00ff_00ff
  fours = ((twos *% (100 * 0x1_0000 + 1)) >> 16) & 0x0000_ffff_0000_ffff
  proof digits_are_joined(eight, count, said, at)
  Digits { value: Int((fours *% (10_000 * 0x1_0000_0000 + 1)) >> 32), count }
}

fn may_be_in_number(token: Token) -> Bool {
  tokens.is_in_number(token) | (token == tokens.hesitation) | (token == tokens.mark)
}

// A quick test for the call sign that opens most of a controller's lines. It's true if a number
// ends early in the speech, before any suspect.
pub inline fn opens_with_passed_over(said: [Token], speech: Size, quiet_end: Size) -> Bool {
  proved require are_tokens(said), is_speech_start(said, speech)
  proved require has_no_suspect(said, speech, quiet_end), has_no_line_end(said, speech, quiet_end)
  claim if result {
    numbers_of(said, speech, true).first() is some(first) and is_passed_over(first)
  }

  window = said.slice(speech, speech + 17) else return false
  ends =
    masks.bitmask_x16(k => tokens.is_in_number(window[k]) & (not may_be_in_number(window[k + 1])))
  last = speech + ends.trailing_zeros()
  if ends == 0 or last >= quiet_end { return false }
  proof passes_first_number(said, speech, speech, :nothing, last)
  true
}

// Reads the line's next number, if it has one.
pub fn Reader.next(edit self, said: [Token]) -> Number? {
  proved require are_tokens(said), @is_in(said)
  claim @is_in(said)
  claim (old self).rest(said) == if result is some(number) { [number] + @rest(said) } else { [] }

  var at = @at
  while not tokens.is_in_number(said[at]) {
    if said[at] == tokens.line_end {
      proof passes_words(said, @speech_start, @at, @lead, at, @is_controller)
      return none
    }

    at += 1
  }

  @number_at(said, at)
}

// Reads the number that starts at `said[at]`, and moves `at` past it.
fn read_number(said: [Token], edit at: Size, lead: Lead) -> Number {
  claim (result, at) == number_from(said, old at, Number { lead })

  var number = Number { lead }
  loop {
    invariant not number.has_unit
      and number_from(said, at, number) == number_from(said, old at, Number { lead })

    previous = said[at]
    number.add(previous)
    at += 1

    var next_at = at, has_pause = false
    while said[next_at] is tokens.pause | tokens.colon | tokens.mark {
      invariant at <= next_at and gap_end(said, next_at) == gap_end(said, at)
      invariant has_pause == has_pause_in(said, at, next_at)

      has_pause = has_pause or said[next_at] != tokens.mark
      next_at += 1
    }

    next = said[next_at]
    if has_pause and not number.continues_after_pause(previous, next) { break }
    if not (tokens.is_in_number(next) or next == tokens.hesitation) {
      number.has_unit = next == tokens.unit
      break
    }

    at = next_at
  }

  // "decimal seven 25" goes on in numerals, so the words alone would be the wrong number.
  if tokens.is_numeral(said[at]) { number.garble() }
  number
}

// A pause usually ends a number. These are the places where that would cut a frequency in two, and
// leave a piece that looks like another frequency.
fn Number.continues_after_pause(self, previous: Token, next: Token) -> Bool {
  fraction = @fraction else {
    // "one two one, decimal seven", unless those digits belong to a call sign or a heading.
    return next == tokens.decimal and @whole.value / 100 == 1 and @lead is not :other | :measure
  }

  // "one two one decimal, seven"
  if fraction.count == 0 { return @whole.count > 0 }

  // "decimal seven, uh, two five"
  fraction.count < 3 and (previous == tokens.hesitation or next == tokens.hesitation)
}

fn Number.add(edit self, token: Token) {
  // Unless the number is garbled, each word but a hesitation is added at its end.
  spec before = old self
  claim if not @is_garbled {
    not before.is_garbled and match token {
      0..=9 => (@fraction is none) == (before.fraction is none)
        and (@fraction is none or @whole == before.whole)
        and (@fraction else @whole).is_after(before.fraction else before.whole, token)
      tokens.decimal => before.fraction is none and self == Number { ..before, fraction: Digits {} }
      else => token == tokens.hesitation and self == before
    }
  }

  if tokens.is_digit(token) {
    so_far = if @is_garbled { @ending } else { @whole }
    fits = if edit @fraction is some(fraction) { fraction.push(token) } else { @whole.push(token) }
    if not fits { @is_garbled = true }
    if @is_garbled {
      @ending = so_far.last(5)
      _ = @ending.push(token)
    }
  } else if token == tokens.decimal and @fraction is none {
    @fraction = Digits {}
  } else if token != tokens.hesitation {
    @garble()
    @is_typed |= token == tokens.typed_point
  }
}

// Adds something whose digits aren't known.
fn Number.garble(edit self) {
  @is_garbled = true
  @ending = Digits {}
}
