// The known words.
//
// A word is a whole run of ASCII letters, in either case.
import ./channels { UpTo9 }

pub type Kind =
  | digit(UpTo9)
  | decimal
  | group           // Part of a number that isn't said digit by digit.
  | unit            // The number before it isn't a frequency.
  | measure         // The number after it isn't a frequency.
  | handoff         // Announces a frequency, perhaps after a station's name.
  | station         // A controller's position.
  | ground          // The station whose frequency may be said without its "one two one".
  | acknowledgment  // Opens a readback.
  | link            // Stands between a word and its number, or after the speaker in a label.
  | hesitation      // May come anywhere, even inside a number.
  | correction      // Takes back what came before. It leads a number as an unknown word does,
                    // but a pilot's has a pause after it.

pub data Word { spelling: Text, kind: Kind }

// The tokenizers look no further than this from the start of a word.
pub const longest_word = 10

pub const vocabulary: List<Word> = spelled(:digit(0), "zero oh")
  + spelled(:digit(1), "one wun")
  + spelled(:digit(2), "two")
  + spelled(:digit(3), "three tree")
  + spelled(:digit(4), "four fower")
  + spelled(:digit(5), "five fife")
  + spelled(:digit(6), "six")
  + spelled(:digit(7), "seven")
  + spelled(:digit(8), "eight ait")
  + spelled(:digit(9), "nine niner")
  + spelled(:decimal, "decimal point")
  + spelled(:group, "ten eleven twelve thirteen fourteen fifteen sixteen seventeen eighteen")
  + spelled(:group, "nineteen twenty thirty forty fifty sixty seventy eighty ninety")
  + spelled(:group, "hundred double triple")
  + spelled(:unit, "thousand feet knots degrees mile miles meters metres minutes dme")
  + spelled(:measure, "heading level altitude climb descend maintain speed mach squawk runway")
  + spelled(:measure, "holding wind visibility altimeter qnh")
  + spelled(:handoff, "contact contacting monitor monitoring switch switching frequency")
  + spelled(:station, "atc controller tower approach departure arrival director center")
  + spelled(:station, "centre control radar radio delivery clearance apron ramp")
  + spelled(:station, "atco twr gnd app dep ctr")
  + spelled(:ground, "ground")
  + spelled(:acknowledgment, "roger wilco copy okay ok over")
  + spelled(:link, "to on is now")
  + spelled(:hesitation, "uh um er ah")
  + spelled(:correction, "correction")

pub fn is_spelling(spelling: [u8]) -> Bool {
  1 <= spelling.size <= longest_word and spelling.all(byte => byte is 'a'..='z')
}

pub proof fn words_are_short_and_lower_case() {
  claim every word in vocabulary { is_spelling(word.spelling.bytes) }
}

fn spelled(kind: Kind, spellings: Str) -> List<Word> {
  spellings.words().map(spelling => Word { spelling, kind })
}

test "each word is in lower-case letters, isn't too long, and is listed once" {
  for word in vocabulary {
    expect word.spelling.bytes.all(byte => byte is 'a'..='z')
    expect word.spelling.size <= longest_word
    expect vocabulary.count(other => other.spelling == word.spelling) == 1
  }
}
