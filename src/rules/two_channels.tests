// A controller's line that leaves two channels standing has none to check a readback against.
import sim
import server/scenarios
import ../findings { found_in }
import ../main { expect_rows }
import ../sample_speech { handoff, khz_of, some_channels, spoken }

const asides: List<Text> = [
  "not",
  "if no contact",
  "Delta four one two",
  "heading two seven zero",
  "localizer one one zero decimal three,",
  "say ".repeat(60),
]

test "a line that gives two channels leaves its readbacks unchecked" with scenarios {
  expect_rows(
    [
      "ATC: Speedbird four one two, contact London one two one decimal seven two five",
      "PILOT: one two one decimal two seven five, Speedbird four one two",
      "ATC: negative, one two one decimal seven two five, not one two one decimal two seven five",
      "PILOT: one two one decimal two seven five, Speedbird four one two",
      "ATC: Speedbird four one two, I say again one two one decimal seven two five",
      "PILOT: seven two five, Speedbird four one two",
      "",
      "ATC: Delta niner, contact London one two seven decimal one, "
        + "if no contact one three two decimal six",
      "PILOT: decimal one, Delta niner",
      "PILOT: one two seven decimal one, Delta niner",
    ],
    [
      "1 instruction 121725 25 -",
      "2 readback 121275 25 mismatched",
      "3 instruction 121725 25 -",
      "3 instruction 121275 25 -",
      "4 readback 121275 25 unchecked",
      "5 instruction 121725 25 -",
      "6 readback 121725 25 matched",
      "8 instruction 127100 25 -",
      "8 instruction 132600 25 -",
      "9 readback unresolved - unchecked",
      "10 readback 127100 25 unchecked",
    ],
  )
}

test "a line's last channel stands if it repeats or corrects the others" with scenarios {
  expect_rows(
    [
      "ATC: Delta niner, contact London one two one decimal seven, correction, "
        + "contact London one two seven decimal one",
      "PILOT: one two one decimal seven, Delta niner",
      "PILOT: one two seven decimal one, Delta niner",
      "",
      "ATC: Delta niner, contact tower one one eight point three, "
        + "I say again one one eight point three",
      "PILOT: point three, Delta niner",
      "",
      "ATC: Delta niner, localizer one one zero decimal three, "
        + "contact tower one one eight decimal three",
      "PILOT: one one eight decimal three, Delta niner",
      "",
      "ATC: Delta niner, contact London one two seven decimal one, "
        + "backup one three two decimal six, squawk four four one two, "
        + "correction, squawk four four two one",
      "PILOT: one three two decimal six, Delta niner",
    ],
    [
      "1 instruction 121700 25 -",
      "1 instruction 127100 25 -",
      "2 readback 121700 25 mismatched",
      "3 readback 127100 25 matched",
      "5 instruction 118300 25 -",
      "5 instruction 118300 25 -",
      "6 readback 118300 25 matched",
      "8 instruction unresolved - -",
      "8 instruction 118300 25 -",
      "9 readback 118300 25 matched",
      "11 instruction 127100 25 -",
      "11 instruction 132600 25 -",
      "12 readback 132600 25 unchecked",
    ],
  )
}

test "what follows two channels is read as after an unresolved instruction" {
  two = "ATC: negative, seven two five, not one two one decimal two seven five"
  before = "give 121725, give 121725, give 121275"
  expect found_in([handoff, two, "ATC: negative, two seven five", "PILOT: two seven five"])
    == before
  expect found_in([handoff, two, "PILOT: one two one decimal seven, point seven"])
    == "{before}, unchecked 121700, unchecked 121700"
  expect found_in([handoff, "{two}, or one four one decimal five", "PILOT: two one decimal five"])
    == "{before}, give ?, unchecked ?"
}

test "a readback is checked only if its instruction's line left one channel" (count: u8) {
  var line = "ATC:", standing = Set<Text>(), last = ""
  for _ in 0..=count % 5 {
    if Sim.below(3) == 0 {
      line.add(" correction{sim.one_of(["", ",", ", uh"])}")
      standing.clear()
    }

    for _ in 0..Sim.below(3) { line.add(" {sim.one_of(asides)},") }
    last = sim.one_of(some_channels)
    line.add(" {spoken(last)},")
    standing.add(last)
  }

  line.add(sim.one_of(["", " correction", " correction, squawk four four two one"]))
  trace(line)
  heard = sim.one_of(some_channels)
  verdict = if standing.size > 1 {
    "unchecked"
  } else if heard == last {
    "matched"
  } else {
    "mismatched"
  }

  between = sim.one_of(["ATC: good day", "PILOT: say again"])
  found = found_in([handoff, line, between, "PILOT: {spoken(heard)}"])
  expect found.ends_with(", {verdict} {khz_of(heard)}")
}
