// Who is speaking, with or without a label.
import sim
import server/scenarios
import ../findings { found_in }
import ../main { expect_changes, expect_rows }
import ../sample_speech { handoff }

const controllers: List<Text> = [
  "ATC", "ATCO", "atco 2", "London Control", "EGLL_TWR", "JFK Ground",
]

const pilots: List<Text> = ["PILOT", "DAL9", "Speedbird four one two", "LONDON", "Toronto 1"]

test "a label says who is speaking, and isn't speech" {
  label = each("TWR:", "London Control :", "12:03:05 EGLL_APP:", "[12:03]: atc:", "Jan 7 9:30 ATC:")
  expect found_in(["{label} one one eight point five"]) == "give 118500"
  expect found_in([handoff, "four one two: tower, good day"]) == "give 121725"
}

test "a label's speaker is named before any \"to\", and ATCO is a controller" with scenarios {
  expect_rows(
    [
      "ATCO: Delta niner, contact tower one one eight point three",
      "PILOT (to tower): one one eight point seven, Delta niner",
      "TOWER (to pilot): negative, one one eight point three",
      "DAL9 on ground: one one eight point three, Delta niner",
      "",
      "LONDON: Delta niner, contact Scottish one two niner decimal two two five",
    ],
    [
      "1 instruction 118300 25 -",
      "2 readback 118700 25 mismatched",
      "3 instruction 118300 25 -",
      "4 readback 118300 25 matched",
      "6 readback 129225 25 unchecked",
    ],
  )
}

// A long time stamp takes the label past what's read with no loop.
test "whoever is spoken to, a label's speaker is the one it names first" (stamp_size: u8) {
  (speakers, row) = each((controllers, "give 118500"), (pilots, "unchecked 118500"))
  link = sim.one_of(["to", "TO", "on", "is", "now on"])
  other = sim.one_of(controllers + pilots)
  rest = sim.one_of(["", " {link} {other}", " ({link} {other})", ", {link} the {other} to ATC"])
  stamp = "{sim.one_of(["", "Jan "])}{"1".repeat(stamp_size % 20)}"
  label = "{stamp} {sim.one_of(speakers)}{rest}"
  trace(label)
  expect found_in(["{label}: one one eight point five, Delta one two, good day to you"]) == row
}

test "without labels, a handoff is an instruction unless one awaits its readback" {
  line = "contact tower one one eight point five"
  expect found_in([line, line, line, "point five"])
    == "give 118500, matched 118500, give 118500, matched 118500"
}

test "time stamps and lines with no label, in a file with CR LF" with scenarios {
  expect_changes(
    [
      "[12:03:05] EGLL_TWR: DELTA NINER, CONTACT DEPARTURE ONE-TWO-FOUR POINT THREE\r",
      "[12:03:09] DAL9: POINT FIVE, DELTA NINER\r",
      "\r",
      "contact tower one one eight point five\r",
      "contact tower one one eight point seven\r",
      "\r",
      "point five",
    ],
    [
      "1 2 124300 25 1 1 124500 uncorrected",
      "4 5 118500 25 1 1 118700 uncorrected",
      "7 7 unresolved - 0 1 - unprompted",
    ],
  )
}
