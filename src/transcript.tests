import sim
import ./findings { described, found_after, found_in }
import ./rows { Row }
import ./sample_speech { any_decimals, handoff, khz_of, some_channels, spoken, words_for }

test "a blank line may be read apart from the lines around it" {
  var transcript = Transcript.new(), found = List<Row>()
  for text in ["{handoff}\n", each("\n", "-\n", "x\n\n"), "PILOT: seven two five\n"] {
    found.append(transcript.read(tokens.plain_tokens(text)).found)
  }

  expect described(found) == "give 121725, unchecked ?"
}

test "a repeated call sign or heading isn't a readback" {
  expect found_in([handoff, "PILOT: seven two five, four one five"])
    == "give 121725, matched 121725"
  expect found_in(["ATC: fly heading two seven five", "PILOT: two seven five"]) == ""
}

test "digits that fit both a heading and the instruction are unresolved" {
  expect found_in([
    "ATC: heading two seven five, contact radar one two one decimal two seven five",
    "PILOT: two seven five",
  ]) == "give 121275, unchecked ?"
}

test "the controller's latest line with a number counts, even if it has no frequency" {
  heading = "fly heading two seven five"
  expect found_in(["ATC: {heading}", "PILOT: wilco", "- 2 -", "PILOT: two seven five"]) == ""
  expect found_in(["contact, {heading}", "PILOT: two seven five"]) == ""
  expect found_in(["ATC: {heading}", "ATC: roger", "PILOT: two seven five"]) == ""
  expect found_in(["ATC: {heading}", each("ATC: roger, Delta niner", ""), "PILOT: two seven five"])
    == "unchecked ?"
}

// None of these has a spoken number that gets no row.
const asides_with_no_other: List<Text> = [
  "ATC: good day",
  "ATC: Cessna 345, taxi to the holding point",
  "ATC: make that 118.7",
  "ATC: negative, ground point seven",
  "ATC: contact tower one one eight point one, correction one one eight two, ground point seven",
  "PILOT: say again, Delta niner",
]

fn any_digits(count: Int) -> Text { List.filled_by(count, _ => "{Sim.below(10)}").join("") }

test "the end of a controller's other number is no channel, until another is said" (size: u8) {
  // Six digits would be a frequency, wherever they came.
  number = any_digits(sim.one_of([2, 3, 4, 5, 7, 8]))
  ending = number.last_bytes(2 + size % 5)
  other = sim.one_of(["Cessna ", "heading ", "Delta twelve "]) + spoken(number)
  channel = sim.one_of(some_channels + ["121.{ending.last_bytes(3).pad_start(3, '7')}"])
  given = "contact tower {spoken(channel)}"
  opening = sim.one_of(["{other}, {given}", "{given}, {other}", "{other}\nATC: {given}"])
  between = List.filled_by(Sim.below(4), _ => sim.one_of(asides_with_no_other))
  reply = "PILOT: {sim.one_of(["", "roger ", "good day, ", "tower, "])}{spoken(ending)}"
  trace((opening, between, reply))

  (earlier, without) = (["ATC: {opening}"] + between, ["ATC: {given}"] + between)
  expect found_after(earlier, reply)
    == if found_after(without, reply).starts_with("matched") { "unchecked ?" } else { "" }

  later = sim.one_of(["ATC: Delta niner, good day", "ATC: United twenty", "ATC: mach point eight"])
  expect found_after(earlier + [later], reply) == found_after(without + [later], reply)
}

test "only two or more last digits are a repeat, and only with no point" {
  given = "ATC: Cessna one two three four five, mach point eight two five, ground point seven"
  expect found_after([given], "PILOT: two three four") == "mismatched 123400"
  expect found_after([given], "PILOT: point four five") == "mismatched 121450"
  expect found_after([given], "PILOT: point two five") == "mismatched 121250"
  expect found_after([given], "PILOT: Cessna five, point seven") == "unchecked ?"
}

test "digits that a pause cut off aren't replaced by borrowed ones" {
  expect found_in([handoff, "PILOT: London one two two, decimal seven two five"])
    == "give 121725, unchecked ?"
  expect found_in([handoff, "PILOT: eight, uh, two five"]) == "give 121725, unchecked ?"
  expect found_in([
    handoff,
    "PILOT: {each("one two two, seven two five", "one tree, one one eight zero")}",
  ]) == "give 121725, unchecked ?, unchecked ?"
  expect found_in([handoff, "ATC: contact London one two two, seven two five"])
    == "give 121725, give ?"
}

test "a call sign or a level may come before a shortened readback" {
  opening = each(
    "Delta one-two-two",
    "Delta four one five",
    "descend to one two zero",
    "London one two one",
  )
  expect found_in([
    "ATC: Delta one two two, contact tower one two one decimal seven two five",
    "PILOT: {opening}, {each("", "decimal ")}seven two five",
  ]) == "give 121725, matched 121725"
}

// The pauses come before the decimals, among the digits that a shortened frequency borrows.
test "wherever a speaker pauses, one frequency isn't listed as another" (seed: u8) {
  decimals = any_decimals()
  given = 118 + seed % 19
  mhz = 118 + Sim.below(19)
  point = sim.one_of([".", ""])
  var speech: Text = sim.one_of(["", "London ", "contact London ", "tower ", "roger, "])
  for index, word in words_for("{mhz}{point}{decimals}") {
    gap = if index < 3 { sim.one_of([" ", " ", "-", " uh ", ", ", "... ", ", uh, "]) } else { " " }
    speech.add("{word}{gap}")
  }

  trace(speech)
  instruction = "ATC: contact tower {spoken("{given}.{decimals}")}"
  found = found_in([instruction, "{each("PILOT", "ATC")}: {speech}"])
  if found.cut_last(',').1 is some(last) {
    expect last.ends_with(" ?") or last.ends_with(" {mhz}{decimals}")
  }
}

// Some of the digits are spoken, and the rest are in numerals.
fn spoken_or_typed(number: Str) -> Text {
  cut = sim.one_of([0, number.size, Sim.below(number.size)])
  (start, end) = (number.bytes[..cut].utf8_lossy(), number.bytes[cut..].utf8_lossy())
  if Sim.below(2) == 0 { "{spoken(start)} {end}" } else { "{start} {spoken(end)}" }
}

const pauses: List<Text> = [", ", "... ", ": ", "; ", ", uh, ", " uh, ", ", um ", " - , "]
const grouped: List<Text> = ["one twenty two", "twenty two", "one eighteen", "one double two"]

test "nothing is borrowed in place of megahertz, however they're said or typed" (seed: u8) {
  (given, decimals) = (118 + seed % 19, any_decimals())
  mhz = sim.one_of([Int(given), 118 + Sim.below(19)])
  in_digits = spoken_or_typed("{sim.one_of(["", "9", "44", "90210"])}{mhz}")
  (said, is_same) = sim.one_of([(in_digits, mhz == given), (sim.one_of(grouped), false)])
  rest = "{sim.one_of(pauses)}{sim.one_of(["decimal ", ""])}{spoken(decimals)}"
  instruction = "ATC: contact tower {spoken("{given}.{decimals}")}"
  opening = sim.one_of(["", "Delta ", "contact London ", "roger, ", "heading one, "])
  line = "{each("PILOT", "ATC")}: {opening}{said}{rest}"
  trace((instruction, line))

  found = found_after([instruction], line)
  expect found.ends_with(" ?") or (found.ends_with(" {mhz}{decimals}") and said == in_digits)

  // After numerals, six spoken digits are a frequency of their own. One or two could be the start
  // of a shortened one, but that rule doesn't look past a colon.
  after_numerals = if said.bytes[0].is_digit() { said.words().count() - 1 } else { 0 }
  is_cut = after_numerals is 1 | 2 and not rest.starts_with(":")

  // With no point, the decimals of 135.135 could be its megahertz said again.
  is_doubled = decimals == "{given}" and not rest.contains("decimal")
  expect found_after([instruction], "PILOT: Delta {said}{rest}")
    == if after_numerals == 6 {
      "unchecked ?, unchecked ?"
    } else if is_same and not (is_cut or is_doubled) {
      "matched {given}{decimals}"
    } else {
      "unchecked ?"
    }
}

test "a number that can't be megahertz, or is known not to be, leaves a readback alone" {
  opening = each(
    "PILOT: Delta {each("117", "137", "22", "1220", "niner two two two")}",
    "PILOT: {each("heading", "speed is", "climb to uh")} {each("122", "one twenty", "1 two two")}",
    "PILOT: Cessna {each("niner one two two", "one two two", "9122", "122")}",
    "PILOT: Delta 123, roger",
    "PILOT: mach point eight twenty",
    "DAL123:",
    "United twenty:",
  )
  instruction = "ATC: Cessna niner one two two, contact tower {spoken("121.725")}"
  expect found_after([instruction], "{opening}, decimal seven two five") == "matched 121725"
}

test "megahertz before a pause leave nothing to borrow, unless they're the same" {
  (mhz, later) = each(("122", "unchecked ?"), ("121", "matched 121725"))
  reply = "PILOT: {mhz}, decimal seven two zero, correction, decimal seven two five"
  expect found_after([handoff], reply) == "unchecked ?, {later}"
}

test "what could be megahertz is a channel only as the end of the instruction" (seed: u8) {
  mhz = sim.one_of([118 + Int(seed % 19), 121, 125])
  decimals = sim.one_of([any_decimals(), "125", "130", "250"])
  given = sim.one_of(["{mhz}.{decimals}", "{mhz}.{decimals}".trim_suffix("0")])
  instruction = "ATC: contact tower {spoken(given)}"
  opening = sim.one_of(["", "roger ", "tower ", "Delta, "])
  trace((instruction, opening))
  matched = "matched {mhz}{decimals}"
  for heard in 118..=136 {
    is_ending = decimals == "{heard}" or khz_of(given).ends_with("{heard}")
    first = if is_ending and heard != mhz { matched } else { "unchecked ?" }

    // The instruction can still be borrowed from.
    reply = "PILOT: {opening}{spoken("{heard}")}\nPILOT: {spoken(".{decimals}")}"
    expect found_after([instruction], reply) == "{first}, {matched}"
  }
}

test "digits that can't be a pilot's megahertz are still a shortened frequency" {
  given = "ATC: contact tower {spoken("125.125")}"
  expect found_after([given], "PILOT: {each("two five", "point one two five")}") == "matched 125125"
  expect found_after([given], "PILOT: one one five") == "mismatched 125115"
  expect found_after([given], "PILOT: one four zero") == "mismatched 125140"
  expect found_after([given], "ATC: negative, one two five") == "give 125125"
}

test "a repeated Mach number or altimeter setting isn't a readback" {
  centre = "contact centre one tree two decimal eight"
  expect found_in(["ATC: {centre}, maintain mach point eight zero", "PILOT: point eight zero"])
    == "give 132800, unchecked ?"
  expect found_in([
    "ATC: altimeter two niner point niner two, {centre}",
    "PILOT: two niner point niner two, decimal eight",
  ]) == "give 132800, matched 132800"
}

// Describes each event as its line's index and its finding. A bar comes before one that opens an
// exchange. The lines are read `at_once` at a time.
fn events_in(all_lines: [Str], at_once: Size) -> Text {
  var transcript = Transcript.new(), events = List<Text>(), first_line = 0
  for some_lines in all_lines.chunks(at_once) {
    said = tokens.plain_tokens(some_lines.map(line => "{line}\n").join(""))
    for event in transcript.read(said, keeps_events: true).events else panic("they were kept") {
      bar = if event.opens_exchange { "| " } else { "" }
      events.push("{bar}{first_line + event.line} {described([Row.of(0, event.finding)])}")
    }

    first_line += some_lines.size
  }

  events.join(", ")
}

test "a controller's line is one event, and so is each readback" {
  script = [
    "{handoff}, correction, one one eight point five",
    "PILOT: point seven, sorry, point five",
    "ATC: good day",
    "{handoff}, backup one one eight point five",
    "{handoff}, or 118.5",
    "ATC: 118.5, I mean one one eight point five",
  ]

  expect events_in(script, each(1, 6))
    == "| 0 give 118500, 1 mismatched 118700, 1 matched 118500, 3 give ?, 4 give ?, 5 give 118500"
}

test "an exchange's first event opens it, wherever the lines are cut" {
  script = ["PILOT: 118.7, 118.7", handoff, "", "-", "ATC: hello", handoff, handoff, "", "x 118.7"]
  expect events_in(script, each(1..=9))
    == "| 0 unchecked ?, 0 unchecked ?, 1 give 121725, | 5 give 121725, 6 give 121725, "
      + "| 8 unchecked ?"
}
