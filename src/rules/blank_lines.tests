// Which lines end an exchange, and that nothing is carried past one.
import server/scenarios
import ../findings { found_in }
import ../listing { Tokenizer, listed, listed_in_pieces, without_line_numbers }
import ../main { expect_changes, expect_rows }
import ../sample_speech { handoff }

// Digits are most of the cases, so that generated lines often hold something like a frequency.
table Phrase | text: Str {
  channel    | "one two one decimal seven"
  megahertz  | "one tree six"
  one        | "one"
  two        | "two"
  five       | "five"
  seven      | "seven"
  niner      | "niner"
  point      | "point"
  twenty     | "twenty"
  comma      | ","
  hesitation | "uh"
  contact    | "contact"
  airline    | "Delta"
  knots      | "knots"
  controller | "\nATC:"
  pilot      | "\nPILOT:"
  unlabeled  | "\n"
}

fn lines_of(phrases: [Phrase]) -> List<List<u8>> {
  phrases.map(phrase => phrase.text).join(" ").lines().map(line => copy line.bytes)
}

test "a blank line ends the exchange" {
  expect found_in([handoff, each("", " \t", "-", "\u{a0}"), "PILOT: seven two five"])
    == "give 121725, unchecked ?"
  expect found_in([handoff, "", "PILOT: one two one decimal seven two five"])
    == "give 121725, unchecked 121725"
}

test "a line with a letter or a numeral isn't blank" {
  expect found_in([handoff, each("- 2 -", "x-", "{"-".repeat(70)}uh"), "PILOT: seven two five"])
    == "give 121725, matched 121725"
}

test "a line with no letter or numeral ends the exchange" with scenarios {
  expect_rows(
    [
      "ATC: Delta niner, contact London one two one decimal seven two five",
      "-----",
      "PILOT: seven two five",
      "ATC: Delta niner, contact London one two one decimal seven two five",
      "\u{a0}",
      "PILOT: one two one decimal seven two five, Delta niner",
      "ATC: Delta niner, contact London one two one decimal seven two five",
      "- 2 -",
      "PILOT: seven two five, Delta niner",
    ],
    [
      "1 instruction 121725 25 -",
      "3 readback unresolved - unchecked",
      "4 instruction 121725 25 -",
      "6 readback 121725 25 unchecked",
      "7 instruction 121725 25 -",
      "9 readback 121725 25 matched",
    ],
  )
}

test "an exchange's rows don't depend on the exchange before it" (
  earlier: List<Phrase>,
  later: List<Phrase>,
) {
  first = lines_of([Phrase.controller, Phrase.channel] + earlier)
  second = lines_of([Phrase.pilot] + later)
  together = listed(:scanner, first + [List<u8>()] + second)
  expect without_line_numbers(together)
    == without_line_numbers(listed(:scanner, first) + listed(:scanner, second))
}

test "any line with no letter or numeral lists as an empty one does" (
  earlier: List<Phrase>,
  bytes: List<u8>,
  later: List<Phrase>,
) {
  first = lines_of([Phrase.controller, Phrase.channel] + earlier)
  second = lines_of([Phrase.channel] + later)
  marks = bytes.filter(byte => not (byte.is_letter() or byte.is_digit() or byte == '\n'))
  separator = marks.repeat(each(1, 70))
  expected = listed(:scanner, first + [List<u8>()] + second)
  expect listed(each(Tokenizer.all), first + [separator] + second) == expected
  expect listed_in_pieces(:scanner, (first + [separator] + second).map(line => line + "\n"))
    == expected
}

test "no change reaches past a blank line" with scenarios {
  expect_changes(
    [
      "ATC: Delta niner, contact tower one one eight point three",
      "* * *",
      "PILOT: one one eight point three, Delta niner",
      "PILOT: I say again, one one eight point three",
      "ATC: Delta niner, contact tower one one eight point three",
      "PILOT: one one eight point three, Delta niner",
      "",
      "ATC: United eight, contact tower one one eight point three",
      "",
      "ATC: United eight, contact tower one one eight point three",
    ],
    [
      "1 1 118300 25 1 0 - unanswered",
      "3 4 unresolved - 0 2 - unprompted",
      "5 6 118300 25 1 1 - confirmed",
      "8 8 118300 25 1 0 - unanswered",
      "10 10 118300 25 1 0 - unanswered",
    ],
  )
}
