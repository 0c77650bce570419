import ./findings { described }
import ./rows { Row }
import ./sample_speech { handoff }

test "a blank line may be read apart from the lines around it" {
  var transcript = Transcript.new(), found = List<Row>()
  for text in ["{handoff}\n", each("\n", "-\n", "x\n\n"), "PILOT: seven two five\n"] {
    found.append(transcript.read(tokens.plain_tokens(text)).found)
  }

  expect described(found) == "give 121725, unchecked ?"
}

// Describes each event as its line's index and its finding. A bar comes before one that opens an
// exchange. The lines are read `at_once` at a time.
fn events_in(all_lines: [Str], at_once: Size) -> Text {
  var transcript = Transcript.new(), events = List<Text>(), first_line = 0
  for some_lines in all_lines.chunks(at_once) {
    said = tokens.plain_tokens(some_lines.map(line => "{line}\n").join(""))
    for event in transcript.read(said, keeps_events: true).events else panic("they were kept") {
      bar = if event.opens_exchange { "| " } else { "" }
      events.push("{bar}{first_line + event.line} {described([Row.of(0, event.finding)])}")
    }

    first_line += some_lines.size
  }

  events.join(", ")
}

test "a controller's line is one event, and so is each readback" {
  script = [
    "{handoff}, correction, one one eight point five",
    "PILOT: point seven, sorry, point five",
    "ATC: good day",
    "{handoff}, backup one one eight point five",
    "{handoff}, or 118.5",
    "ATC: 118.5, I mean one one eight point five",
  ]

  expect events_in(script, each(1, 6))
    == "| 0 give 118500, 1 mismatched 118700, 1 matched 118500, 3 give ?, 4 give ?, 5 give 118500"
}

test "an exchange's first event opens it, wherever the lines are cut" {
  script = ["PILOT: 118.7, 118.7", handoff, "", "-", "ATC: hello", handoff, handoff, "", "x 118.7"]
  expect events_in(script, each(1..=9))
    == "| 0 unchecked ?, 0 unchecked ?, 1 give 121725, | 5 give 121725, 6 give 121725, "
      + "| 8 unchecked ?"
}
