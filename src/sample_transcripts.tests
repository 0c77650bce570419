// Generated transcripts, which favor the oddities that real ones seldom have.
import sim

const labels: List<Text> = [
  "ATC: ",
  "ATC: ",
  "ATC: ",
  "PILOT: ",
  "PILOT: ",
  "BAW415:",
  "",
  "",
  "12:03: London Control : ",
  "contact one two: ",
  "ATC:9 ",
  "PILOT (to tower): ",
  "ATCO to pilot: ",
  "ATC correction: ",
  "[123.45]: ATC: ",
  "GROUND: ",
  "PILOT to ground: ",
]

// The same few numbers come up often, so that a pilot repeats what a controller said.
const numbers: List<Text> = [
  "seven two five",
  "seven two five",
  "two five",
  "one two one",
  "one two one seven",
  "one two one seven two five",
  "one two one decimal seven two five",
  "one two one point seven",
  "two one decimal seven",
  "point seven three",
  "mach point seven three",
  "ground point seven",
  "ground on decimal seven two five",
  "one two tree four five six seven eight nine",
]

const other_words: List<Text> = [
  "Delta",
  "Delta",
  "contact",
  "contact",
  "tower",
  "ground",
  "ground",
  "heading",
  "roger",
  "correction",
  "correction",
  "to",
  "uh",
  "knots",
  "twenty",
  "decimal",
  "one",
  "25",
  "122",
  "121,",
  "twenty,",
  "118.7",
  "118.",
  "é",
]

const gaps: List<Text> = [", ", ", ", "-", " uh ", ", uh, ", ": ", " - ", "\t", ":7"]

const line_ends: List<Text> = [
  "\n", "\n", "\n", "\n", "\n", "\r\n", "\n\n", "\n \r\n", "\n-\n", "\n*:.é\n", "\n- 2 -\n",
]

// The last line may have no ending.
pub fn any_transcript(line_count: Int) -> Text {
  var text = ""
  for _ in 0..line_count { text.add("{any_line()}{sim.one_of(line_ends)}") }
  text + any_line()
}

fn any_line() -> Text { sim.one_of(labels) + any_speech() }

pub fn any_speech() -> Text {
  var line = ""
  for _ in 0..Sim.below(7) {
    phrase = if Sim.below(5) < 2 { sim.one_of(numbers) } else { sim.one_of(other_words) }
    for word in phrase.words() { line.add("{word}{any_gap(one_in: 20)}") }
    line.add(any_gap(one_in: 4))
  }

  line
}

fn any_gap(one_in: Int) -> Text {
  if Sim.below(one_in) == 0 { sim.one_of(gaps) } else { " " }
}

// With so few frequencies, changes are often repeated, corrected and read back.
const exchange_lines: List<Text> = [
  "ATC: contact tower one one eight point one",
  "ATC: negative, one one eight point one",
  "ATC: contact tower one one eight point one zero five",
  "ATC: one one eight point two, correction, one one eight point one",
  "ATC: one one eight point two, backup one one eight point one",
  "ATC: make that 118.1",
  "ATC: contact ground point one",
  "ATC: good day",
  "PILOT: one one eight point one",
  "PILOT: point one",
  "PILOT: ground point one",
  "PILOT: point one zero five",
  "PILOT: one one eight point three, sorry, one one eight point one",
  "PILOT: one one eight point four",
  "PILOT: 118.1",
  "",
  "---",
]

pub fn any_exchanges(line_count: Int) -> Text {
  List.filled_by(line_count, _ => sim.one_of(exchange_lines)).join("\n")
}

// A test that calls this tries both kinds of transcript.
pub fn any_lines(line_count: Int) -> Text {
  if each(false, true) { any_transcript(line_count) } else { any_exchanges(line_count) }
}
