// Which numbers are frequencies, and which channel each one names.
import sim
import server/scenarios
import ../findings { found_in }
import ../main { expect_rows }
import ../sample_speech { handoff, spoken }

const neighbors: List<Text> = [
  "mach", "holding", "point", "two", "twenty", "miles", "Delta", "contact", "uh", ",", "25",
]

fn any_neighbors() -> Text {
  List.filled_by(Sim.below(5), _ => sim.one_of(neighbors)).join(" ")
}

test "the spec's phrases" {
  expect found_in([handoff, "PILOT: seven two five"]) == "give 121725, matched 121725"
  expect found_in([handoff, "PILOT: two seven five"]) == "give 121725, mismatched 121275"
  expect found_in(["ATC: one one niner point tree", "PILOT: one one nine decimal three zero zero"])
    == "give 119300, matched 119300"
}

test "the airband has two ends, and a number is never moved to the nearest channel" with scenarios {
  expect_rows(
    [
      "ATC: contact London wun two wun decimal seven two",
      "PILOT: one two one decimal seven tree zero",
      "PILOT: one two one decimal seven two zero",
      "",
      "ATC: contact London one one seven decimal niner seven fife",
      "ATC: contact London one one ait decimal oh",
      "ATC: contact London one tree six decimal niner niner",
      "ATC: contact London one tree seven decimal zero",
      "ATC: contact London one two fower decimal zero zero fife",
      "PILOT: one two four decimal zero",
    ],
    [
      "1 instruction 121725 25 -",
      "2 readback 121730 8.33 mismatched",
      "3 readback unresolved - unchecked",
      "5 instruction unresolved - -",
      "6 instruction 118000 25 -",
      "7 instruction 136990 8.33 -",
      "8 instruction unresolved - -",
      "9 instruction 124005 8.33 -",
      "10 readback 124000 25 mismatched",
    ],
  )
}

test "digits with two readings are read one way, or else are unresolved" with scenarios {
  expect_rows(
    [
      "ATC: contact London one two seven decimal five",
      "PILOT: two seven five",
      "PILOT: five zero zero",
      "",
      "ATC: contact London one two one decimal seven",
      "PILOT: two seven five",
      "PILOT: two four five",
      "",
      "ATC: contact London one two one decimal two seven five",
      "PILOT: one two seven five",
      "PILOT: two seven five",
    ],
    [
      "1 instruction 127500 25 -",
      "2 readback 127500 25 matched",
      "3 readback 127500 25 matched",
      "5 instruction 121700 25 -",
      "6 readback unresolved - unchecked",
      "7 readback 124500 25 mismatched",
      "9 instruction 121275 25 -",
      "10 readback 127500 25 mismatched",
      "11 readback 127500 25 mismatched",
    ],
  )
}

test "a controller's new frequency borrows no digits" {
  expect found_in([
    "ATC: contact tower one one eight point seven",
    "ATC: contact {each("apron", "ground control")} point seven",
    "PILOT: point seven",
  ]) == "give 118700, give ?, unchecked ?"
}

test "a frequency that runs on from another point is unresolved, and isn't dropped" {
  opening = each("maintain mach point eight two", "at the holding point")
  expect found_in([handoff, "ATC: {opening} one one eight decimal seven", "PILOT: seven two five"])
    == "give 121725, give ?, unchecked ?"
}

test "three digits, a point and a digit get a row, whatever is around them" (mhz: u8) {
  frequency = spoken("{100 + Int(mhz)}.{Sim.below(10)}")
  line = "{each("ATC", "PILOT")}: {any_neighbors()} {frequency} {any_neighbors()}"
  trace(line)
  expect found_in([line]) != ""
}
