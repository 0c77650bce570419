// Transcripts in which several rules meet.
import server/scenarios
import ../main { expect_changes, expect_rows }

test "labels, two channels, a separator, numerals and corrections together" with scenarios {
  expect_rows(
    [
      "atco: Ryanair six two, contact Scottish one three two decimal zero one zero, "
        + "not one three two decimal one",
      "RYR62 to Control: one three two decimal one, Ryanair six two",
      "* * *",
      "ATCO: Ryanair six two, contact Scottish 132.010, CORRECTION, "
        + "one three two decimal zero one five",
      "RYR62 to Control: decimal zero one five, Ryanair six two",
      "ATCO: Correction, one three two two",
      "RYR62 to Control: one three two decimal zero one five, Ryanair six two",
    ],
    [
      "1 instruction 132010 8.33 -",
      "1 instruction 132100 25 -",
      "2 readback 132100 25 unchecked",
      "4 instruction unresolved - -",
      "4 instruction 132015 8.33 -",
      "5 readback 132015 8.33 matched",
      "6 instruction unresolved - -",
      "7 readback 132015 8.33 unchecked",
    ],
  )
}

test "--problems has the wrong and the doubtful readbacks, and no right one" with scenarios {
  expect_changes(
    [
      "TOWER: Cessna one two three four five, contact departure one two four point three",
      "PILOT: four five, one two four point three",
      "",
      "TOWER: Cessna four five two one seven, contact ground point seven",
      "PILOT: say again, two one seven",
      "",
      "ATC: Delta niner, contact tower one one eight point three",
      "PILOT: point three, correction point five, Delta niner",
      "",
      "ATC: Delta niner, contact departure one two four point three five",
      "PILOT: one two five, three five zero, Delta niner",
      "",
      "ATC: Delta niner, contact departure one two four point three five",
      "PILOT: one two four, three five zero, Delta niner",
    ],
    [
      "4 5 121700 25 1 1 - unchecked",
      "7 8 118300 25 1 2 118500 uncorrected",
      "10 11 124350 25 1 2 - unchecked",
    ],
    "--problems",
  )
}
