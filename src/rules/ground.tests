// "Ground point seven", which leaves off its "one two one".
import sim
import server/scenarios { CommandResult, run_command }
import ../findings { found_in }
import ../listing { change_rows_in, rows_in, without_line_numbers }
import ../main { expect_changes, expect_rows, tabbed, totals_header, with_tool }
import ../sample_transcripts { any_lines, any_speech }

const taxiing: List<Str> = [
  "TOWER: Delta niner, turn left at bravo, contact ground point seven",
  "PILOT: point niner, Delta niner",
  "TOWER: negative, ground point seven",
  "PILOT: ground point seven, Delta niner",
  "",
  "TOWER: Cessna three four five, contact ground point eight",
  "PILOT: ground point niner, three four five",
  "",
  "TOWER: United five, monitor ground point six five",
  "PILOT: good day, United five",
]

const ground_gaps: List<Text> = [" ", ", ", "-", ": ", " on ", ", uh, ", "... is now (", " uh "]
const decimal_words: List<Text> = ["zero", "one", "two", "five", "seven", "niner"]

fn last_row(text: Str) -> Text {
  without_line_numbers(rows_in(text)).last() else panic("it has a row")
}

test "\"ground point seven\" is 121.700, and its readbacks are checked" with scenarios {
  expect_rows(
    [
      "TOWER: Delta niner, turn left at bravo, contact ground point seven",
      "PILOT: point seven, Delta niner",
      "",
      "TOWER: United five, contact ground point seven",
      "PILOT: ground point seven, United five",
      "",
      "TOWER: Cessna three four five, contact ground point seven",
      "PILOT: point niner, three four five",
      "",
      "TOWER: Delta niner, contact ground point seven",
      "PILOT: one two one point seven, Delta niner",
    ],
    [
      "1 instruction 121700 25 -",
      "2 readback 121700 25 matched",
      "4 instruction 121700 25 -",
      "5 readback 121700 25 matched",
      "7 instruction 121700 25 -",
      "8 readback 121900 25 mismatched",
      "10 instruction 121700 25 -",
      "11 readback 121700 25 matched",
    ],
  )
}

test "the ground phrase needs no \"contact\", and may have pauses and fillers" with scenarios {
  expect_rows(
    [
      "TOWER: Delta niner, monitor Ground, point niner",
      "",
      "TOWER: Delta niner, contact ground on decimal seven five",
      "",
      "TOWER: Delta niner, cross runway two seven, GROUND, uh, point six two",
      "",
      "contact ground - point eight zero five",
    ],
    [
      "1 instruction 121900 25 -",
      "3 instruction 121750 25 -",
      "5 instruction 121625 25 -",
      "7 instruction 121805 8.33 -",
    ],
  )
}

test "what only resembles the ground phrase is read as any other number" with scenarios {
  expect_rows(
    [
      "TOWER: Delta niner, contact tower point seven",
      "",
      "TOWER: Delta niner, contact GND point seven",
      "",
      "TOWER: Delta niner, contact ground control point seven",
      "",
      "GROUND: point seven",
      "",
      "TOWER: Delta niner, contact ground one point seven",
      "",
      "TOWER: Delta niner, contact ground point seven twenty",
      "",
      "TOWER: Delta niner, fog on the ground, point five miles",
      "",
      "TOWER: Delta niner, contact ground one two four point seven",
    ],
    [
      "1 instruction unresolved - -",
      "3 instruction unresolved - -",
      "5 instruction unresolved - -",
      "7 instruction unresolved - -",
      "9 instruction unresolved - -",
      "11 instruction unresolved - -",
      "15 instruction 124700 25 -",
    ],
  )
}

test "the ground phrase takes nothing from the frequency before it" with scenarios {
  expect_changes(
    [
      "APPROACH: Delta niner, contact tower one one eight point seven",
      "PILOT: one one eight point seven, Delta niner",
      "TOWER: Delta niner, turn right at charlie, contact ground point seven",
      "PILOT: one two one point seven, Delta niner",
    ],
    ["1 2 118700 25 1 1 - confirmed", "3 4 121700 25 1 1 - confirmed"],
  )
}

test "an instruction reads the same with \"one two one\" after \"ground\"" (size: u8) {
  (earlier, later) = (any_lines(size % 6), any_lines(size % 7))
  opening =
    "{earlier}\nATC: {any_speech()} {sim.one_of(["ground", "GROUND"])}" + sim.one_of(ground_gaps)
  decimals = List
    .filled_by(1 + Sim.below(3), _ => sim.one_of(decimal_words))
    .join(sim.one_of([" ", "-", " uh ", ", uh, "]))
  ending = sim.one_of(["", ".", ", two five", " Delta {any_speech()}"])
  rest = "{sim.one_of(["point", "decimal"])} {decimals}{ending}\n{later}"
  (short, full) = ("{opening}{rest}", "{opening}one two one {rest}")
  trace(short)
  expect rows_in(short) == rows_in(full)
  expect change_rows_in(short) == change_rows_in(full)
}

test "changes to ground frequencies are judged" with scenarios {
  expect_changes(taxiing, [
    "1 4 121700 25 2 2 121900 corrected",
    "6 7 121800 25 1 1 121900 uncorrected",
    "9 9 121650 25 1 0 - unanswered",
  ])
}

test "changes to ground frequencies are counted" with scenarios {
  with_tool(() => {
    expect run_command("totals -", input: taxiing.join("\n") + "\n")
      == CommandResult { stdout: tabbed([totals_header, "- 3 0 1 1 1 0 0", "all 3 0 1 1 1 0 0"]) }
  })
}

test "a pilot's \"ground point seven\" borrows only 121, from the most recent full frequency" {
  reply = "PILOT: ground point seven"
  expect found_in([reply]) == "unchecked ?"
  expect found_in(["ATC: contact ground point seven", "", reply]) == "give 121700, unchecked ?"
  expect found_in(["ATC: contact ground 121.7", reply]) == "give ?, unchecked ?"
  expect found_in(["ATC: contact ground one two four point seven", reply])
    == "give 124700, unchecked ?"
}

test "a pilot's \"ground point seven\" takes no other station's megahertz" with scenarios {
  expect_rows(
    [
      "APPROACH: Delta niner, contact tower one one eight point seven",
      "PILOT: ground point seven, Delta niner",
      "PILOT: point seven, Delta niner",
      "",
      "TOWER: Delta niner, contact ground point seven",
      "PILOT: one two four point seven, Delta niner",
      "PILOT: sorry, ground point seven",
      "",
      "TOWER: Delta niner, contact ground one two one point niner",
      "PILOT: ground point seven, Delta niner",
      "PILOT: sorry, ground point niner",
      "",
      "TOWER: Delta niner, contact ground one two four point seven",
      "PILOT: point seven, Delta niner",
      "PILOT: ground point seven, Delta niner",
    ],
    [
      "1 instruction 118700 25 -",
      "2 readback unresolved - unchecked",
      "3 readback unresolved - unchecked",
      "5 instruction 121700 25 -",
      "6 readback 124700 25 mismatched",
      "7 readback unresolved - unchecked",
      "9 instruction 121900 25 -",
      "10 readback 121700 25 mismatched",
      "11 readback 121900 25 matched",
      "13 instruction 124700 25 -",
      "14 readback 124700 25 matched",
      "15 readback unresolved - unchecked",
    ],
  )
}

test "a pilot's ground phrase is a 121 channel or unresolved, whatever came before" (size: u8) {
  earlier = any_lines(size % 6)
  mhz = sim.one_of(["one two one", "one one eight", "one two four", "one four one"])
  latest = "{sim.one_of(["ATC", "PILOT"])}: Delta niner, tower {mhz} point seven"
  decimals = List.filled_by(1 + Sim.below(3), _ => sim.one_of(decimal_words)).join(" ")
  phrase = "{sim.one_of(ground_gaps)}{sim.one_of(["point", "decimal"])} {decimals}"
  trace((earlier, latest, phrase))

  row = last_row("{latest}\n{earlier}\nATC: Delta niner\nPILOT: ground{phrase}")
  expect row.starts_with("readback\t121") or row == "readback\tunresolved\t-\tunchecked"

  // After 121 it's any shortened readback, and otherwise a frequency that couldn't be read.
  opening = "{earlier}\nATC: Delta niner\n{latest}\nPILOT:"
  same = if mhz == "one two one" { "tower{phrase}" } else { "121.7" }
  expect rows_in("{opening} ground{phrase}\nPILOT: point seven")
    == rows_in("{opening} {same}\nPILOT: point seven")
}
