// Phrases, and ways to say numbers, that the tests of several rules share.
import sim

pub const handoff = "ATC: Speedbird four one five, contact tower one two one decimal seven two five"
pub const some_channels: List<Text> = ["121.725", "121.275", "132.010"]

const digit_words: List<Text> = [
  "zero", "one", "two", "tree", "four", "five", "six", "seven", "eight", "niner",
]

// The word for each character of a number such as "121.725".
pub fn words_for(number: Str) -> List<Text> {
  number.bytes.map(byte => if byte == '.' { "decimal" } else { digit_words[Int(byte - '0')] })
}

pub fn spoken(number: Str) -> Text { words_for(number).join(" ") }

pub fn khz_of(channel: Str) -> Text { channel.replace(".", "") }

pub fn any_decimals() -> Text { (25 * Sim.below(40) + 5 * Sim.below(4)).zero_pad(3) }
