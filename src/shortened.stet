// Fills in the leading digits of a shortened readback.
must not panic

import ./channels { Channel, Decimals, Frequency, last_place, snap }
import ./digits { Digits, power_of_ten }

// Digits that leave off the start of the megahertz.
pub type FewDigits = Digits where it.count <= 2

pub type Shortened =
  | with_point(mhz: FewDigits, decimals: Decimals)  // "two one decimal seven"
  | bare(Digits)                                    // "two seven five"

// Whether `number` ends with `heard`, and before that has the digits of `source`.
spec fn is_spliced(number: Int, source: Int, heard: Digits) -> Bool {
  size = power_of_ten(heard.count)
  number % size == heard.value and number / size == source / size
}

// Whether `khz` has the digits that were heard, and takes every digit before them from `full`.
pub spec fn is_made_from(khz: Int, short: Shortened, full: Frequency) -> Bool {
  match short {
    :with_point(mhz, decimals) =>
      is_spliced(khz / 1000, full.mhz, mhz) and channels.has_decimals(khz, decimals)
    :bare(heard) => is_spliced(khz, full.khz(), heard)
      or is_spliced(khz / last_place(full), full.khz() / last_place(full), heard)
  }
}

// Returns the channel that a shortened readback names, given the full frequency before it.
pub fn complete(short: Shortened, full: Frequency) -> Channel? {
  claim if result is some(channel) { is_made_from(channel.khz, short, full) }

  // A shortened readback that's the end of the channel's name is always that channel.
  claim if snap(full) is some(given) and short is :bare(heard) {
    if given.khz % power_of_ten(heard.count) == heard.value { result == given }
  }

  match short {
    :with_point(mhz, decimals) => snap(Frequency { mhz: splice(full.mhz, mhz), decimals })
    :bare(heard) => complete_bare(heard, full)
  }
}

// With no point to line the digits up by, they can be read in two ways. After 127.5, "two seven
// five" may end those four digits, or the six of 127.500.
fn complete_bare(heard: Digits, full: Frequency) -> Channel? {
  as_said = match full.decimals {
    :tenths(n) => channel_of(splice(10 * full.mhz + n, heard), 1)
    :hundredths(n) => channel_of(splice(100 * full.mhz + n, heard), 2)
    :thousandths(_) => none
  }

  as_six_digits = channel_of(splice(full.khz(), heard), 3)
  choose(as_said, as_six_digits, snap(full))
}

// Picks the reading that repeats the full frequency, or else the only one that's a channel.
fn choose(first: Channel?, second: Channel?, full: Channel?) -> Channel? {
  // It never guesses between two other channels.
  claim if first is some(a) and second is some(b) and a != b { result is none or result == full }

  if first is none { return second }
  if second is none or first == second { return first }
  if first == full or second == full { full } else { none }
}

type Places = Int where 1 <= it <= 3

// Returns the channel with these digits, of which the last `places` come after the point.
fn channel_of(number: Size, places: Places) -> Channel? {
  mhz = try channels.UpTo999.of(number / power_of_ten(places))
  decimals: Decimals = match places {
    1 => :tenths(number % 10)
    2 => :hundredths(number % 100)
    3 => :thousandths(number % 1000)
  }

  snap(Frequency { mhz, decimals })
}

// Replaces the last digits of `source` with those that were heard.
fn splice(source: Size, heard: Digits) -> Int {
  require source < 1_000_000

  source - source % power_of_ten(heard.count) + heard.value
}
