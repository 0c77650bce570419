// Decides which numbers are said as frequencies, and which are call signs, headings and the like.
import ./channels { Decimals, Frequency, snap }
import ./digits { Digits, power_of_ten }
import ./exchange { Exchange, Spoken }
import ./numbers { Number }

// Who is speaking. A pilot who owes a readback is expected to say a frequency.
pub type Voice = controller | pilot | pilot_reading_back

// What American controllers leave off a ground frequency.
const ground_mhz = 121

// Returns none if the number isn't a frequency at all.
pub fn as_frequency(number: Number, voice: Voice) -> Spoken? {
  // src/suspects.stet counts on this to pass over such numbers.
  claim if number.fraction is none and number.whole.count < 6 and number.lead is :other | :measure {
    result is none or number.is_typed
  }

  // A frequency in numerals is never dropped, and never given a value.
  claim if number.is_typed { result is some(:garbled) }

  // Nothing is guessed: a frequency has just the digits that were said, and all of them. But a
  // controller's "ground point seven" is always a full frequency, which starts with 121.
  claim if voice is :controller and is_ground_phrase(number) {
    result is some(:full(said)) and said.mhz == 121 and number.fraction == digits_of(said.decimals)
  } else if result is some(spoken) and spoken is not :garbled {
    not number.is_garbled and not number.has_unit and has_digits_of(spoken, number)
  }

  // Whoever says three digits, a point and up to three more is heard, whatever came before.
  claim if number.whole.count == 3 and number.fraction is some(fraction) {
    is_clear = 1 <= fraction.count <= 3 and not number.is_garbled and not number.has_unit
    result is some(spoken) and (spoken is :full(_)) == (is_clear and not number.is_typed)
  }

  if number.is_typed { return :garbled }
  if number.fraction is some(fraction) { return with_point(number, fraction, voice) }
  without_point(number, voice)
}

// The next two functions are the two ways in which a pause may have cut the start off a number
// that's heard as `spoken`. Either one leaves it unresolved.

// Whether its neighbor's digits could be its first, and make it another frequency, as in "two, one
// decimal seven". That can happen to a full frequency too.
pub inline fn drops_first_digits(number: Number, spoken: Spoken, exchange: Exchange) -> Bool {
  if number.neighbor.spoken_digits.count == 0 { return false }
  match joined(number.neighbor.spoken_digits, number) {
    some(:full(said)) => said.mhz / 100 == 1 and snap(said) != exchange.resolve(spoken)
    some(:shortened(_)) => true
    else => false
  }
}

// Whether it would borrow megahertz, though its neighbor could be megahertz that aren't known to be
// the same, as in "Delta 122, decimal seven". That only happens to a shortened frequency.
pub inline fn drops_megahertz(number: Number, spoken: Spoken, exchange: Exchange) -> Bool {
  if spoken is not :shortened(_) { return false }
  if number.neighbor.has_group { return true }
  mhz = number.neighbor.last_digits.last(3)
  if not channels.is_airband_mhz(mhz.value) { return false }
  some(:full(said)) = joined(mhz, number) else return true
  exchange.latest_full?.mhz != said.mhz or snap(said) != exchange.resolve(spoken)
}

// Whether it's a pilot's "ground point seven", with no 121 to borrow.
pub fn lacks_ground_mhz(number: Number, spoken: Spoken, exchange: Exchange) -> Bool {
  number.lead is :ground
    and number.whole.count == 0
    and spoken is :shortened(_)
    and exchange.latest_full?.mhz != ground_mhz
}

// What the number would be, if it began with these digits.
fn joined(start: Digits, number: Number) -> Spoken? {
  count = try digits.Count.of(start.count + number.whole.count)
  value = start.value * power_of_ten(number.whole.count) + number.whole.value
  as_frequency(Number { ..number, lead: :nothing, whole: Digits { value, count } }, :pilot)
}

// Whether a controller's number would be a heading or the like, but for the "correction" before it.
pub fn is_only_a_correction(number: Number) -> Bool {
  number.correction is :just_before
    and not number.is_garbled
    and as_frequency(number, :controller) is none
}

// Whether it's "ground", a point and one to three digits, and runs into nothing.
pub spec fn is_ground_phrase(number: Number) -> Bool {
  number.lead is :ground
    and number.whole.count == 0
    and number.fraction is some(fraction)
    and 1 <= fraction.count <= 3
    and not (number.is_garbled or number.is_typed or number.has_unit)
}

spec fn has_digits_of(spoken: Spoken, number: Number) -> Bool {
  whole = number.whole
  match (spoken, number.fraction) {
    (:full(said), some(fraction)) =>
      whole == Digits { value: said.mhz, count: 3 } and fraction == digits_of(said.decimals)
    (:full(said), none) => whole.count == 3 + digits_of(said.decimals).count
      and whole.value == said.mhz * power_of_ten(whole.count - 3) + digits_of(said.decimals).value
    (:shortened(:with_point(mhz, decimals)), some(fraction)) =>
      whole == mhz and fraction == digits_of(decimals)
    (:shortened(:bare(heard)), none) => whole == heard
    else => false
  }
}

spec fn digits_of(decimals: Decimals) -> Digits {
  match decimals {
    :tenths(value) => Digits { value, count: 1 }
    :hundredths(value) => Digits { value, count: 2 }
    :thousandths(value) => Digits { value, count: 3 }
  }
}

fn with_point(number: Number, fraction: Digits, voice: Voice) -> Spoken? {
  whole = number.whole
  if whole.count == 0 and fraction.count == 0 { return none }  // "at some point"

  // A frequency may run on from a measure's point, as in "holding point one one eight decimal one".
  runs_on = number.is_garbled and fraction.count > 3
  if whole.count < 3 and (number.lead is :measure or number.has_unit) and not runs_on {
    return none
  }

  decimals = decimals_of(fraction) else return :garbled
  if number.is_garbled or number.has_unit or whole.count > 3 { return :garbled }
  if whole.count == 3 { return :full(Frequency { mhz: whole.value, decimals }) }

  // From a pilot, "ground point seven" is a shortened readback, so it has to borrow its 121.
  if whole.count == 0 and number.lead is :ground and voice is :controller {
    return :full(Frequency { mhz: ground_mhz, decimals })
  }

  // An unknown word just before the digits may be a digit that was misheard, and borrowing in its
  // place could hide a wrong readback.
  if number.lead is :name | :other { return :garbled }
  :shortened(:with_point(whole, decimals))
}

// Bare digits are usually something else, so they need a reason to count as a frequency.
fn without_point(number: Number, voice: Voice) -> Spoken? {
  if number.has_unit or number.lead is :measure { return none }
  digits = number.whole
  is_announced = number.lead is :handoff | :station | :ground
  is_expected = is_announced or (number.lead is :nothing and voice is not :controller)

  if number.is_garbled {
    return if is_announced or (is_expected and voice is :pilot_reading_back) {
      :garbled
    } else {
      none
    }
  }

  if full_frequency(digits) is some(said) {
    // No call sign has six digits.
    is_frequency = is_expected or number.lead is :name or digits.count == 6
    return if is_frequency { :full(said) } else { none }
  }

  fewest_digits = if voice is :pilot_reading_back { 2 } else { 3 }
  if is_expected and digits.count >= fewest_digits { :shortened(:bare(digits)) } else { none }
}

// Digits with no point are a full frequency if there are six, or if they start with the megahertz
// of a channel. So "one two seven five" is 127.5, and never the end of 121.275.
fn full_frequency(digits: Digits) -> Frequency? {
  if digits.count < 4 { return none }
  places = digits.count - 3
  mhz = digits.value / power_of_ten(places)
  if digits.count < 6 and not channels.is_airband_mhz(mhz) { return none }
  fraction = Digits { value: digits.value % power_of_ten(places), count: places }
  Frequency { mhz, decimals: try decimals_of(fraction) }
}

fn decimals_of(fraction: Digits) -> Decimals? {
  match fraction.count {
    1 => :tenths(fraction.value)
    2 => :hundredths(fraction.value)
    3 => :thousandths(fraction.value)
    else => none
  }
}
