// A frequency is unresolved if a pause may have cut off its first digits or its megahertz.
import sim
import server/scenarios
import ../findings { found_after, found_in }
import ../main { expect_rows }
import ../sample_speech { any_decimals, handoff, spoken, words_for }

const pauses: List<Text> = [", ", "... ", ": ", "; ", ", uh, ", " uh, ", ", um ", " - , "]
const grouped: List<Text> = ["one twenty two", "twenty two", "one eighteen", "one double two"]

// Some of the digits are spoken, and the rest are in numerals.
fn spoken_or_typed(number: Str) -> Text {
  cut = sim.one_of([0, number.size, Sim.below(number.size)])
  (start, end) = (number.bytes[..cut].utf8_lossy(), number.bytes[cut..].utf8_lossy())
  if Sim.below(2) == 0 { "{spoken(start)} {end}" } else { "{start} {spoken(end)}" }
}

test "which numbers before a pause leave a frequency unresolved" with scenarios {
  expect_rows(
    [
      "ATC: Cessna niner one two two, contact London one two one decimal seven two five",
      "PILOT: 121, decimal seven two five",
      "PILOT: Cessna 9122, decimal seven two five",
      "DAL123: decimal seven two five",
      "PILOT: Delta four: decimal seven two five",
      "PILOT: Delta 137, decimal seven two five",
      "PILOT: Delta four, two one decimal seven two five",
      "PILOT: Delta two, one decimal seven two five",
      "",
      "ATC: Cessna niner one two two, contact London one two one decimal seven two five",
      "PILOT: Delta one two three: decimal seven two five",
      "PILOT: decimal seven two five",
      "",
      "ATC: Cessna niner one two two, contact London one two one decimal seven two five",
      "PILOT: eight, uh, two five",
    ],
    [
      "1 instruction 121725 25 -",
      "2 readback 121725 25 matched",
      "3 readback 121725 25 matched",
      "4 readback 121725 25 matched",
      "5 readback 121725 25 matched",
      "6 readback 121725 25 matched",
      "7 readback 121725 25 matched",
      "8 readback unresolved - unchecked",
      "10 instruction 121725 25 -",
      "11 readback unresolved - unchecked",
      "12 readback unresolved - unchecked",
      "14 instruction 121725 25 -",
      "15 readback unresolved - unchecked",
    ],
  )
}

test "digits that a pause cut off aren't replaced by borrowed ones" {
  expect found_in([handoff, "PILOT: London one two two, decimal seven two five"])
    == "give 121725, unchecked ?"
  expect found_in([handoff, "PILOT: eight, uh, two five"]) == "give 121725, unchecked ?"
  expect found_in([
    handoff,
    "PILOT: {each("one two two, seven two five", "one tree, one one eight zero")}",
  ]) == "give 121725, unchecked ?, unchecked ?"
  expect found_in([handoff, "ATC: contact London one two two, seven two five"])
    == "give 121725, give ?"
}

test "a call sign or a level may come before a shortened readback" {
  opening = each(
    "Delta one-two-two",
    "Delta four one five",
    "descend to one two zero",
    "London one two one",
  )
  expect found_in([
    "ATC: Delta one two two, contact tower one two one decimal seven two five",
    "PILOT: {opening}, {each("", "decimal ")}seven two five",
  ]) == "give 121725, matched 121725"
}

// The pauses come before the decimals, among the digits that a shortened frequency borrows.
test "wherever a speaker pauses, one frequency isn't listed as another" (seed: u8) {
  decimals = any_decimals()
  given = 118 + seed % 19
  mhz = 118 + Sim.below(19)
  point = sim.one_of([".", ""])
  var speech: Text = sim.one_of(["", "London ", "contact London ", "tower ", "roger, "])
  for index, word in words_for("{mhz}{point}{decimals}") {
    gap = if index < 3 { sim.one_of([" ", " ", "-", " uh ", ", ", "... ", ", uh, "]) } else { " " }
    speech.add("{word}{gap}")
  }

  trace(speech)
  instruction = "ATC: contact tower {spoken("{given}.{decimals}")}"
  found = found_in([instruction, "{each("PILOT", "ATC")}: {speech}"])
  if found.cut_last(',').1 is some(last) {
    expect last.ends_with(" ?") or last.ends_with(" {mhz}{decimals}")
  }
}

test "wrong megahertz before a comma aren't replaced by borrowed ones" with scenarios {
  expect_rows(
    [
      "ATC: Delta niner, contact London one two one decimal seven two five",
      "PILOT: London one twenty two, decimal seven two five",
      "",
      "ATC: Delta niner, contact London one two one decimal seven two five",
      "PILOT: Delta niner one two two, decimal seven two five",
      "",
      "ATC: Delta niner, contact London one two one decimal seven two five",
      "PILOT: 122, decimal seven two five",
      "",
      "ATC: Delta niner, contact London one two one decimal seven two five",
      "PILOT: London one twenty two, uh, seven two five",
      "",
      "ATC: Delta niner, contact London one two one decimal seven two five",
      "ATC: Delta niner, make that one twenty two, decimal seven two five",
      "PILOT: one two one decimal seven two five, Delta niner",
      "",
      "ATC: Delta niner, contact London one two one decimal seven two five",
      "PILOT: Delta niner, decimal seven two five",
      "PILOT: heading one two zero, decimal seven two five",
      "PILOT: speed two fifty, decimal seven two five",
      "PILOT: Delta 9, decimal seven two five",
      "PILOT: London one two one, decimal seven two five",
    ],
    [
      "1 instruction 121725 25 -",
      "2 readback unresolved - unchecked",
      "4 instruction 121725 25 -",
      "5 readback unresolved - unchecked",
      "7 instruction 121725 25 -",
      "8 readback unresolved - unchecked",
      "10 instruction 121725 25 -",
      "11 readback unresolved - unchecked",
      "13 instruction 121725 25 -",
      "14 instruction unresolved - -",
      "15 readback 121725 25 unchecked",
      "17 instruction 121725 25 -",
      "18 readback 121725 25 matched",
      "19 readback 121725 25 matched",
      "20 readback 121725 25 matched",
      "21 readback 121725 25 matched",
      "22 readback 121725 25 matched",
    ],
  )
}

test "a number that can't be megahertz, or is known not to be, leaves a readback alone" {
  opening = each(
    "PILOT: Delta {each("117", "137", "22", "1220", "niner two two two")}",
    "PILOT: {each("heading", "speed is", "climb to uh")} {each("122", "one twenty", "1 two two")}",
    "PILOT: Cessna {each("niner one two two", "one two two", "9122", "122")}",
    "PILOT: Delta 123, roger",
    "PILOT: mach point eight twenty",
    "DAL123:",
    "United twenty:",
  )
  instruction = "ATC: Cessna niner one two two, contact tower {spoken("121.725")}"
  expect found_after([instruction], "{opening}, decimal seven two five") == "matched 121725"
}

test "megahertz before a pause leave nothing to borrow, unless they're the same" {
  (mhz, later) = each(("122", "unchecked ?"), ("121", "matched 121725"))
  reply = "PILOT: {mhz}, decimal seven two zero, correction, decimal seven two five"
  expect found_after([handoff], reply) == "unchecked ?, {later}"
}

test "nothing is borrowed in place of megahertz, however they're said or typed" (seed: u8) {
  (given, decimals) = (118 + seed % 19, any_decimals())
  mhz = sim.one_of([Int(given), 118 + Sim.below(19)])
  in_digits = spoken_or_typed("{sim.one_of(["", "9", "44", "90210"])}{mhz}")
  (said, is_same) = sim.one_of([(in_digits, mhz == given), (sim.one_of(grouped), false)])
  rest = "{sim.one_of(pauses)}{sim.one_of(["decimal ", ""])}{spoken(decimals)}"
  instruction = "ATC: contact tower {spoken("{given}.{decimals}")}"
  opening = sim.one_of(["", "Delta ", "contact London ", "roger, ", "heading one, "])
  line = "{each("PILOT", "ATC")}: {opening}{said}{rest}"
  trace((instruction, line))

  found = found_after([instruction], line)
  expect found.ends_with(" ?") or (found.ends_with(" {mhz}{decimals}") and said == in_digits)

  // After numerals, six spoken digits are a frequency of their own. One or two could be the start
  // of a shortened one, but that rule doesn't look past a colon.
  after_numerals = if said.bytes[0].is_digit() { said.words().count() - 1 } else { 0 }
  is_cut = after_numerals is 1 | 2 and not rest.starts_with(":")

  // With no point, the decimals of 135.135 could be its megahertz said again.
  is_doubled = decimals == "{given}" and not rest.contains("decimal")
  expect found_after([instruction], "PILOT: Delta {said}{rest}")
    == if after_numerals == 6 {
      "unchecked ?, unchecked ?"
    } else if is_same and not (is_cut or is_doubled) {
      "matched {given}{decimals}"
    } else {
      "unchecked ?"
    }
}
