import sim
import ./findings { described, found_after, found_in }
import ./rows { Row }
import ./sample_speech { any_decimals, handoff, khz_of, some_channels, spoken, words_for }

test "a blank line may be read apart from the lines around it" {
  var transcript = Transcript.new(), found = List<Row>()
  for text in ["{handoff}\n", each("\n", "-\n", "x\n\n"), "PILOT: seven two five\n"] {
    found.append(transcript.read(tokens.plain_tokens(text)).found)
  }

  expect described(found) == "give 121725, unchecked ?"
}

test "what could be megahertz is a channel only as the end of the instruction" (seed: u8) {
  mhz = sim.one_of([118 + Int(seed % 19), 121, 125])
  decimals = sim.one_of([any_decimals(), "125", "130", "250"])
  given = sim.one_of(["{mhz}.{decimals}", "{mhz}.{decimals}".trim_suffix("0")])
  instruction = "ATC: contact tower {spoken(given)}"
  opening = sim.one_of(["", "roger ", "tower ", "Delta, "])
  trace((instruction, opening))
  matched = "matched {mhz}{decimals}"
  for heard in 118..=136 {
    is_ending = decimals == "{heard}" or khz_of(given).ends_with("{heard}")
    first = if is_ending and heard != mhz { matched } else { "unchecked ?" }

    // The instruction can still be borrowed from.
    reply = "PILOT: {opening}{spoken("{heard}")}\nPILOT: {spoken(".{decimals}")}"
    expect found_after([instruction], reply) == "{first}, {matched}"
  }
}

test "digits that can't be a pilot's megahertz are still a shortened frequency" {
  given = "ATC: contact tower {spoken("125.125")}"
  expect found_after([given], "PILOT: {each("two five", "point one two five")}") == "matched 125125"
  expect found_after([given], "PILOT: one one five") == "mismatched 125115"
  expect found_after([given], "PILOT: one four zero") == "mismatched 125140"
  expect found_after([given], "ATC: negative, one two five") == "give 125125"
}

// Describes each event as its line's index and its finding. A bar comes before one that opens an
// exchange. The lines are read `at_once` at a time.
fn events_in(all_lines: [Str], at_once: Size) -> Text {
  var transcript = Transcript.new(), events = List<Text>(), first_line = 0
  for some_lines in all_lines.chunks(at_once) {
    said = tokens.plain_tokens(some_lines.map(line => "{line}\n").join(""))
    for event in transcript.read(said, keeps_events: true).events else panic("they were kept") {
      bar = if event.opens_exchange { "| " } else { "" }
      events.push("{bar}{first_line + event.line} {described([Row.of(0, event.finding)])}")
    }

    first_line += some_lines.size
  }

  events.join(", ")
}

test "a controller's line is one event, and so is each readback" {
  script = [
    "{handoff}, correction, one one eight point five",
    "PILOT: point seven, sorry, point five",
    "ATC: good day",
    "{handoff}, backup one one eight point five",
    "{handoff}, or 118.5",
    "ATC: 118.5, I mean one one eight point five",
  ]

  expect events_in(script, each(1, 6))
    == "| 0 give 118500, 1 mismatched 118700, 1 matched 118500, 3 give ?, 4 give ?, 5 give 118500"
}

test "an exchange's first event opens it, wherever the lines are cut" {
  script = ["PILOT: 118.7, 118.7", handoff, "", "-", "ATC: hello", handoff, handoff, "", "x 118.7"]
  expect events_in(script, each(1..=9))
    == "| 0 unchecked ?, 0 unchecked ?, 1 give 121725, | 5 give 121725, 6 give 121725, "
      + "| 8 unchecked ?"
}
