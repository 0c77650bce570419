// A pilot who repeats a controller's call sign or heading isn't reading back.
import sim
import server/scenarios
import ../findings { found_after, found_in }
import ../main { expect_rows }
import ../sample_speech { handoff, some_channels, spoken }

// None of these has a spoken number that gets no row.
const asides_with_no_other: List<Text> = [
  "ATC: good day",
  "ATC: Cessna 345, taxi to the holding point",
  "ATC: make that 118.7",
  "ATC: negative, ground point seven",
  "ATC: contact tower one one eight point one, correction one one eight two, ground point seven",
  "PILOT: say again, Delta niner",
]

fn any_digits(count: Int) -> Text { List.filled_by(count, _ => "{Sim.below(10)}").join("") }

test "a repeated call sign or heading isn't a readback" {
  expect found_in([handoff, "PILOT: seven two five, four one five"])
    == "give 121725, matched 121725"
  expect found_in(["ATC: fly heading two seven five", "PILOT: two seven five"]) == ""
}

test "a repeated Mach number or altimeter setting isn't a readback" {
  centre = "contact centre one tree two decimal eight"
  expect found_in(["ATC: {centre}, maintain mach point eight zero", "PILOT: point eight zero"])
    == "give 132800, unchecked ?"
  expect found_in([
    "ATC: altimeter two niner point niner two, {centre}",
    "PILOT: two niner point niner two, decimal eight",
  ]) == "give 132800, matched 132800"
}

test "digits that fit both a heading and the instruction are unresolved" {
  expect found_in([
    "ATC: heading two seven five, contact radar one two one decimal two seven five",
    "PILOT: two seven five",
  ]) == "give 121275, unchecked ?"
}

test "a call sign isn't a readback, even if it's shortened or from an earlier line" with scenarios {
  expect_rows(
    [
      "TOWER: Cessna three four five, contact ground point eight",
      "PILOT: ground point niner, three four five",
      "TOWER: negative, ground point eight",
      "PILOT: ground point eight, three four five",
      "",
      "TOWER: Cessna one two three four five, contact ground point seven",
      "PILOT: ground point seven, three four five",
      "TOWER: good day",
      "PILOT: good day, three four five",
      "",
      "TOWER: Cessna four five two one seven, contact ground point seven",
      "PILOT: point niner, two one seven",
      "",
      "ATC: Cessna two seven five, stand by",
      "ATC: Delta niner, contact London one two one decimal seven two five",
      "PILOT: two seven five, Delta niner",
      "",
      "ATC: Cessna two seven five, stand by",
      "",
      "ATC: contact London one two one decimal seven two five",
      "PILOT: two seven five",
    ],
    [
      "1 instruction 121800 25 -",
      "2 readback 121900 25 mismatched",
      "3 instruction 121800 25 -",
      "4 readback 121800 25 matched",
      "6 instruction 121700 25 -",
      "7 readback 121700 25 matched",
      "11 instruction 121700 25 -",
      "12 readback 121900 25 mismatched",
      "12 readback unresolved - unchecked",
      "15 instruction 121725 25 -",
      "16 readback 121275 25 mismatched",
      "20 instruction 121725 25 -",
      "21 readback 121275 25 mismatched",
    ],
  )
}

test "only two or more last digits are a repeat, and only with no point" {
  given = "ATC: Cessna one two three four five, mach point eight two five, ground point seven"
  expect found_after([given], "PILOT: two three four") == "mismatched 123400"
  expect found_after([given], "PILOT: point four five") == "mismatched 121450"
  expect found_after([given], "PILOT: point two five") == "mismatched 121250"
  expect found_after([given], "PILOT: Cessna five, point seven") == "unchecked ?"
}

test "the controller's latest line with a number counts, even if it has no frequency" {
  heading = "fly heading two seven five"
  expect found_in(["ATC: {heading}", "PILOT: wilco", "- 2 -", "PILOT: two seven five"]) == ""
  expect found_in(["contact, {heading}", "PILOT: two seven five"]) == ""
  expect found_in(["ATC: {heading}", "ATC: roger", "PILOT: two seven five"]) == ""
  expect found_in(["ATC: {heading}", each("ATC: roger, Delta niner", ""), "PILOT: two seven five"])
    == "unchecked ?"
}

test "which lines replace the other numbers" with scenarios {
  expect_rows(
    [
      "TOWER: Cessna one two three four five, contact ground point seven",
      "TOWER: Cessna 345, taxi to the holding point",
      "PILOT: three four five",
      "TOWER: United twenty two, stand by",
      "PILOT: three four five",
      "",
      "TOWER: Cessna 345, contact ground point seven",
      "PILOT: ground point seven, three four five",
      "",
      "ATC: contact tower one one eight point one",
      "ATC: heading two seven zero, correction, two eight zero, contact radar one two one decimal seven two five",
      "PILOT: two eight zero, seven two five",
    ],
    [
      "1 instruction 121700 25 -",
      "5 readback 134500 25 mismatched",
      "7 instruction 121700 25 -",
      "8 readback 121700 25 matched",
      "8 readback 134500 25 mismatched",
      "10 instruction 118100 25 -",
      "11 instruction unresolved - -",
      "11 instruction 121725 25 -",
      "12 readback 121725 25 matched",
    ],
  )
}

test "the end of a controller's other number is no channel, until another is said" (size: u8) {
  // Six digits would be a frequency, wherever they came.
  number = any_digits(sim.one_of([2, 3, 4, 5, 7, 8]))
  ending = number.last_bytes(2 + size % 5)
  other = sim.one_of(["Cessna ", "heading ", "Delta twelve "]) + spoken(number)
  channel = sim.one_of(some_channels + ["121.{ending.last_bytes(3).pad_start(3, '7')}"])
  given = "contact tower {spoken(channel)}"
  opening = sim.one_of(["{other}, {given}", "{given}, {other}", "{other}\nATC: {given}"])
  between = List.filled_by(Sim.below(4), _ => sim.one_of(asides_with_no_other))
  reply = "PILOT: {sim.one_of(["", "roger ", "good day, ", "tower, "])}{spoken(ending)}"
  trace((opening, between, reply))

  (earlier, without) = (["ATC: {opening}"] + between, ["ATC: {given}"] + between)
  expect found_after(earlier, reply)
    == if found_after(without, reply).starts_with("matched") { "unchecked ?" } else { "" }

  later = sim.one_of(["ATC: Delta niner, good day", "ATC: United twenty", "ATC: mach point eight"])
  expect found_after(earlier + [later], reply) == found_after(without + [later], reply)
}
