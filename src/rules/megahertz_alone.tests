// A pilot's three digits from 118 to 136 may be only the start of a frequency.
import sim
import server/scenarios
import ../findings { found_after }
import ../main { expect_rows }
import ../sample_speech { any_decimals, khz_of, spoken }

test "megahertz said by themselves are unresolved" with scenarios {
  expect_rows(
    [
      "ATC: Delta niner, contact departure one two four point three five",
      "PILOT: one two four, three five, Delta niner",
      "",
      "ATC: Delta niner, contact departure one two five point zero",
      "PILOT: one two five",
      "",
      "ATC: Delta niner, contact departure one three zero decimal three five zero",
      "PILOT: one three zero, three five zero",
      "",
      "ATC: Delta niner, contact departure one two five point one two",
      "PILOT: one two five, five two",
      "",
      "ATC: Delta niner, contact departure one two one decimal one two five",
      "PILOT: one two five, Delta niner",
      "",
      "ATC: Cessna one two three, contact departure one two four point three five",
      "PILOT: point three five, one two three",
    ],
    [
      "1 instruction 124350 25 -",
      "2 readback unresolved - unchecked",
      "4 instruction 125000 25 -",
      "5 readback unresolved - unchecked",
      "7 instruction 130350 25 -",
      "8 readback unresolved - unchecked",
      "8 readback 130350 25 matched",
      "10 instruction 125125 25 -",
      "11 readback unresolved - unchecked",
      "13 instruction 121125 25 -",
      "14 readback 121125 25 matched",
      "16 instruction 124350 25 -",
      "17 readback 124350 25 matched",
    ],
  )
}

test "what could be megahertz is a channel only as the end of the instruction" (seed: u8) {
  mhz = sim.one_of([118 + Int(seed % 19), 121, 125])
  decimals = sim.one_of([any_decimals(), "125", "130", "250"])
  given = sim.one_of(["{mhz}.{decimals}", "{mhz}.{decimals}".trim_suffix("0")])
  instruction = "ATC: contact tower {spoken(given)}"
  opening = sim.one_of(["", "roger ", "tower ", "Delta, "])
  trace((instruction, opening))
  matched = "matched {mhz}{decimals}"
  for heard in 118..=136 {
    is_ending = decimals == "{heard}" or khz_of(given).ends_with("{heard}")
    first = if is_ending and heard != mhz { matched } else { "unchecked ?" }

    // The instruction can still be borrowed from.
    reply = "PILOT: {opening}{spoken("{heard}")}\nPILOT: {spoken(".{decimals}")}"
    expect found_after([instruction], reply) == "{first}, {matched}"
  }
}

test "digits that can't be a pilot's megahertz are still a shortened frequency" {
  given = "ATC: contact tower {spoken("125.125")}"
  expect found_after([given], "PILOT: {each("two five", "point one two five")}") == "matched 125125"
  expect found_after([given], "PILOT: one one five") == "mismatched 125115"
  expect found_after([given], "PILOT: one four zero") == "mismatched 125140"
  expect found_after([given], "ATC: negative, one two five") == "give 125125"
}
