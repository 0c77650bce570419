// Which instructions and readbacks make one change, and how it ended.
import server/scenarios
import ../main { expect_changes }

test "a repeat joins its change until that's matched" with scenarios {
  expect_changes(
    [
      "ATC: Delta niner, contact departure one two four point three",
      "PILOT: say again, Delta niner",
      "ATC: Delta niner, departure one two four point three, I say again, one two four point three",
      "PILOT: one two four point three, Delta niner",
      "ATC: United eight, contact departure one two four point three",
      "PILOT: so long, United eight",
      "",
      "ATC: Delta niner, contact tower one one eight point three",
      "PILOT: one one eight point five, Delta niner",
      "ATC: negative, one one eight point three",
      "PILOT: one one niner point three, Delta niner",
      "ATC: negative, one one eight point three",
      "",
      "ATC: Delta niner, contact tower one one eight point three",
      "ATC: Delta niner, disregard, contact tower one two zero point five",
      "PILOT: one two zero point five, Delta niner",
    ],
    [
      "1 4 124300 25 2 1 - confirmed",
      "5 5 124300 25 1 0 - unanswered",
      "8 12 118300 25 3 2 119300 unanswered",
      "14 14 118300 25 1 0 - unanswered",
      "15 16 120500 25 1 1 - confirmed",
    ],
  )
}

test "a change is unchecked if an unresolved one may have repeated it" with scenarios {
  expect_changes(
    [
      "ATC: Speedbird four one two, contact London one two one decimal seven two five",
      "PILOT: one two one decimal two seven five, Speedbird four one two",
      "ATC: negative, one two one decimal seven two five, not one two one decimal two seven five",
      "PILOT: one two one decimal seven two five, Speedbird four one two",
      "",
      "ATC: Delta niner, contact tower one one eight point three",
      "ATC: make that 118.7",
      "ATC: I say again, 118.7",
      "PILOT: 118.7, Delta niner",
      "",
      "ATC: Delta niner, contact tower one one eight point three",
      "PILOT: one one eight point three, Delta niner",
      "ATC: United eight, contact tower 118.7",
      "",
      "ATC: Delta niner, contact tower one one eight point three",
      "PILOT: one one eight point five, Delta niner",
      "-----",
      "ATC: United eight, contact tower 118.7",
    ],
    [
      "1 2 121725 25 1 1 121275 unchecked",
      "3 4 unresolved - 1 1 - unchecked",
      "6 6 118300 25 1 0 - unchecked",
      "7 7 unresolved - 1 0 - unchecked",
      "8 9 unresolved - 1 1 - unchecked",
      "11 12 118300 25 1 1 - confirmed",
      "13 13 unresolved - 1 0 - unchecked",
      "15 16 118300 25 1 1 118500 uncorrected",
      "18 18 unresolved - 1 0 - unchecked",
    ],
  )
}

test "the last readback decides" with scenarios {
  expect_changes(
    [
      "ATC: Delta niner, contact London one two one decimal seven, correction, one two seven decimal one",
      "PILOT: one two one decimal seven, correction, one two seven decimal one, Delta niner",
      "",
      "ATC: Delta niner, contact London one two seven decimal one",
      "PILOT: one two seven decimal one, Delta niner",
      "PILOT: sorry, one two one decimal seven, Delta niner",
      "",
      "ATC: Delta niner, contact London one two seven decimal one",
      "PILOT: one two one decimal seven, Delta niner",
      "PILOT: twenty seven point one, Delta niner",
      "",
      "ATC: Delta niner, contact London one two seven decimal one",
      "PILOT: twenty seven one, Delta niner",
      "ATC: Delta niner, confirm one two seven decimal one",
      "PILOT: one two seven decimal one, Delta niner",
    ],
    [
      "1 2 127100 25 1 2 121700 corrected",
      "4 6 127100 25 1 2 121700 uncorrected",
      "8 10 127100 25 1 2 121700 unchecked",
      "12 15 127100 25 2 2 - confirmed",
    ],
  )
}
