// How a controller or a pilot takes back what was said, with or without the word "correction".
import sim
import server/scenarios
import ../findings { found_in }
import ../listing { rows_in }
import ../main { expect_changes, expect_rows }
import ../sample_speech { handoff, khz_of, some_channels, spoken }
import ../sample_transcripts { any_lines, any_speech }

const correction_gaps: List<Text> = [" ", ", ", ": ", "... ", " - ", " uh ", ", uh, ", " um er "]

test "a correction is followed" {
  expect found_in([
    handoff,
    "BAW415: one two one decimal two seven five",
    "ATC: negative, seven two five",
    "BAW415: seven two five",
  ]) == "give 121725, mismatched 121275, give 121725, matched 121725"
}

test "a correction with no point is an unresolved instruction" with scenarios {
  expect_rows(
    [
      "ATC: Delta niner, contact tower one one eight point three",
      "ATC: correction, one one eight seven",
      "PILOT: one one eight point three, Delta niner",
      "",
      "ATC: Delta niner, contact London one two one decimal seven two five, "
        + "correction uh two seven five",
      "PILOT: seven two five, Delta niner",
      "",
      "ATC: Delta niner, heading two seven zero, correction, two eight zero",
      "ATC: Delta niner, contact London one two one decimal seven two five",
      "ATC: descend four thousand feet, correction, five thousand feet",
      "ATC: correction, seven two five",
      "PILOT: seven two five, Delta niner",
    ],
    [
      "1 instruction 118300 25 -",
      "2 instruction unresolved - -",
      "3 readback 118300 25 unchecked",
      "5 instruction 121725 25 -",
      "5 instruction unresolved - -",
      "6 readback unresolved - unchecked",
      "9 instruction 121725 25 -",
      "11 instruction 121725 25 -",
      "12 readback 121725 25 matched",
    ],
  )
}

test "other corrections leave the instruction alone" {
  line = each(
    "ATC: correction, heading two eight zero",
    "ATC: correction to one one eight seven",
    "ATC: correction, two five zero knots",
    "ATC correction: one one eight seven",
  )
  expect found_in([handoff, line, "PILOT: seven two five"]) == "give 121725, matched 121725"
  expect found_in([handoff, "PILOT: correction one one eight seven", "PILOT: {spoken("121.725")}"])
    == "give 121725, mismatched 118700, matched 121725"
}

test "a correction gets no row unless the latest instruction is a channel" {
  correction = "ATC: correction, one one eight seven"
  two = "{handoff}, backup one one eight point five"
  expect found_in([correction]) == ""
  expect found_in([handoff, correction, correction]) == "give 121725, give ?"
  expect found_in([two, correction]) == "give 121725, give 118500"
}

test "a correction that gets a row isn't taken for a call sign when it's read back" {
  expect found_in([handoff, "ATC: correction one one eight seven", "PILOT: one one eight seven"])
    == "give 121725, give ?, unchecked 118700"
}

test "a corrected heading isn't read back as the channel that follows it" (heading: u8) {
  turn = spoken("{100 + Int(heading)}")
  channel = sim.one_of(some_channels + ["121.{100 + Int(heading) / 25 * 25}"])
  line = "ATC: heading two seven zero, correction{each(" ", ", ")}{turn}, radar {spoken(channel)}"
  found = found_in([handoff, line, "PILOT: {turn}"])
  given = "give 121725, give ?, give {khz_of(channel)}"
  fits_both = channel.ends_with("{100 + Int(heading)}")
  expect found == if fits_both { "{given}, unchecked ?" } else { given }
}

test "digits that fit both a corrected heading and a later channel are unresolved" {
  expect found_in([
    handoff,
    "ATC: heading two seven zero, correction, two seven five, radar {spoken("121.275")}",
    "PILOT: two seven five",
  ]) == "give 121725, give ?, give 121275, unchecked ?"
}

test "no number straight after a correction leaves the old channel to be matched" (value: u32) {
  number = "{value}".first_bytes(1 + Sim.below(7))
  said = sim.one_of([spoken(number), spoken(".{number}"), "{spoken(number)} twenty"])
  opening = sim.one_of(["", "Delta niner ", "contact London ", "heading ", "say ".repeat(60)])
  line = "ATC: {opening}correction{sim.one_of(correction_gaps)}{said}"
  trace(line)

  // Only the channel itself, said again, can be the instruction after this.
  found = found_in([handoff, line, "PILOT: {spoken("121.725")}"])
  expect found.count("give") == 2
  expect found == "give 121725, give 121725, matched 121725" or not found.contains(" matched")
}

test "a pilot's correction needs no comma" with scenarios {
  expect_changes(
    [
      "ATC: Delta niner, contact tower one one eight point three",
      "PILOT: one one eight point three, correction one one eight five",
      "",
      "ATC: Delta niner, contact London one two one decimal seven two five",
      "PILOT: seven two five - correction - two seven five, Delta niner",
      "",
      "ATC: Delta niner, contact London one two one decimal seven two five",
      "PILOT: two seven five, CORRECTION uh seven two five, Delta niner",
      "",
      "ATC: Delta niner, heading two eight zero, contact London one two one decimal seven two five",
      "PILOT: seven two five, heading two seven zero correction two eight zero, Delta niner",
    ],
    [
      "1 2 118300 25 1 2 118500 uncorrected",
      "4 5 121725 25 1 2 121275 uncorrected",
      "7 8 121725 25 1 2 121275 corrected",
      "10 11 121725 25 1 1 - confirmed",
    ],
  )
}

test "a pilot's line has the same rows with or without a comma after \"correction\"" (size: u8) {
  earlier = any_lines(size % 6)
  gap = sim.one_of([" ", " ", "-", " - ", " uh ", " to "])
  line = "PILOT: {any_speech()} correction{gap}{any_speech()}"
  trace((earlier, line))
  paused = line.replace("correction", "correction,")
  later = "PILOT: point seven"
  expect rows_in("{earlier}\n{line}\n{later}") == rows_in("{earlier}\n{paused}\n{later}")
}
