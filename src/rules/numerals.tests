// A frequency in numerals, such as 118.7, is unresolved.
import sim
import server/scenarios
import ../findings { found_in }
import ../main { expect_rows }
import ../sample_speech { handoff, spoken }

const numeral_runs: List<Text> = ["", "7", "29", "118", "118", "412", "1013"]
const numeral_gaps: List<Text> = [".", ".", ".", ". ", " .", "..", ",", ":", "-", " ", "x"]

test "a frequency in numerals is unresolved, and other numerals are ignored" with scenarios {
  expect_rows(
    [
      "ATC: Delta niner, contact tower one one eight point three",
      "ATC: Delta niner, make that 118.7",
      "PILOT: one one eight point three, Delta niner",
      "",
      "ATC: Speedbird 412, contact London one two one decimal seven two five",
      "PILOT: Speedbird 412 121.725",
      "PILOT: seven two five, Speedbird 412",
      "",
      "[123.45] ATC: Speedbird 412, contact London one two one decimal seven two five",
      "ATC: Speedbird 412, QNH 1013.2, altimeter 29.92, traffic for 412. 5 miles ahead",
      "PILOT: seven two five, Speedbird 412",
    ],
    [
      "1 instruction 118300 25 -",
      "2 instruction unresolved - -",
      "3 readback 118300 25 unchecked",
      "5 instruction 121725 25 -",
      "6 readback unresolved - unchecked",
      "7 readback unresolved - unchecked",
      "9 instruction 121725 25 -",
      "11 readback 121725 25 matched",
    ],
  )
}

test "numerals get a row for each run of three with a full stop and a numeral" (indent: u8) {
  runs = List.filled_by(2 + Sim.below(3), _ => sim.one_of(numeral_runs))
  var typed = copy runs[0], count = 0
  for at in 1..runs.size {
    gap = sim.one_of(numeral_gaps)
    typed.add("{gap}{runs[at]}")
    if runs[at - 1].size == 3 and gap == "." and runs[at] != "" { count += 1 }
  }

  opening = sim.one_of(["", "make that ", "heading ", "contact London ", "FL", "Delta one two, "])
  speech = "{" ".repeat(Int(indent))}{opening}{typed}{sim.one_of(["", ".", " miles", "MHz"])}"
  trace(speech)
  (label, row) = each(("ATC", "give ?"), ("PILOT", "unchecked ?"))
  verdict = if count > 0 and label == "ATC" { "unchecked" } else { "matched" }
  expect found_in([handoff, "[123.45] {label}: {speech}", "PILOT: {spoken("121.725")}"])
    == "give 121725, {"{row}, ".repeat(count)}{verdict} 121725"
}
