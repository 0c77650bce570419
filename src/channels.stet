// The airband's voice channels, and the snapping of a spoken frequency to one of them.
must not panic

const lowest_khz = 118_000
const highest_khz = 136_990

// A channel, known by the name that's spoken and dialed. An 8.33 kHz channel's name is a few
// kilohertz away from its carrier.
pub type Channel { pub readonly khz: Int }
  claim is_channel(@khz)

pub Channel is Equal

// The channel plan. Each 25 kHz channel is followed by the names of the three 8.33 kHz channels
// that it was split into.
pub spec fn is_channel(khz: Int) -> Bool {
  118_000 <= khz < 137_000
    and khz % 100 is 0 | 5 | 10 | 15 | 25 | 30 | 35 | 40 | 50 | 55 | 60 | 65 | 75 | 80 | 85 | 90
}

pub fn is_airband_mhz(mhz: Int) -> Bool { lowest_khz / 1000 <= mhz <= highest_khz / 1000 }

pub fn Channel.is_25_khz(self) -> Bool { @khz % 25 == 0 }

pub type UpTo9 = Int where 0 <= it <= 9
pub type UpTo99 = Int where 0 <= it <= 99
pub type UpTo999 = Int where 0 <= it <= 999

// The one, two or three digits after the decimal point.
pub type Decimals = tenths(UpTo9) | hundredths(UpTo99) | thousandths(UpTo999)

// A frequency with all of its leading digits, as it was said. It may not be a channel.
pub data Frequency { mhz: UpTo999, decimals: Decimals }

pub fn Frequency.khz(self) -> Int {
  // It's the digits that were said, followed by zeros.
  claim result / 1000 == @mhz and has_decimals(result, @decimals)
  claim result % last_place(self) == 0

  1000 * @mhz + match @decimals {
    :tenths(n) => 100 * n
    :hundredths(n) => 10 * n
    :thousandths(n) => n
  }
}

// The kilohertz that the last spoken digit of a frequency stands for.
pub spec fn last_place(said: Frequency) -> Int {
  match said.decimals {
    :tenths(_) => 100
    :hundredths(_) => 10
    :thousandths(_) => 1
  }
}

// Whether the digits after the point in `khz` begin with those that were said.
pub spec fn has_decimals(khz: Int, said: Decimals) -> Bool {
  match said {
    :tenths(n) => khz % 1000 / 100 == n
    :hundredths(n) => khz % 1000 / 10 == n
    :thousandths(n) => khz % 1000 == n
  }
}

// Returns the channel that a frequency names. Speech drops trailing zeros, and the final 5 of a
// 25 kHz channel such as 121.725, so those are put back. Nothing is rounded.
pub fn snap(said: Frequency) -> Channel? {
  // No digit that was said is changed.
  claim if result is some(channel) {
    channel.khz / 1000 == said.mhz and has_decimals(channel.khz, said.decimals)
  }

  // A channel's own name is always accepted, and so is a 25 kHz channel without its final 5.
  claim if is_channel(said.khz()) {
    result is some(channel) and channel.khz == said.khz()
  } else if said.decimals is :hundredths(n) and n % 10 is 2 | 7 and 118 <= said.mhz <= 136 {
    result is some(channel) and channel.khz == said.khz() + 5
  } else {
    result is none
  }

  var khz = said.khz()
  if said.decimals is :hundredths(_) and khz % 25 == 20 { khz += 5 }
  if not (lowest_khz <= khz <= highest_khz) or khz % 5 != 0 or khz % 25 == 20 { return none }
  Channel { khz }
}
