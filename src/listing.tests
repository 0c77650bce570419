import sim
import ./plain
import ./plain_changes
import ./reports
import ./sample_lines { Piece, line_of }
import ./sample_transcripts { any_lines, any_speech, any_transcript }

pub fn listed_in_pieces(tokenizer: Tokenizer, pieces: [List<u8>]) -> Text {
  var lister = Listing.new(), text = ""
  for piece in pieces {
    lister.add(Part.of(piece, tokenizer))
    text.add(lister.latest_rows().utf8_lossy())
  }

  text
}

pub fn listed(tokenizer: Tokenizer, lines: [List<u8>]) -> Text {
  listed_in_pieces(tokenizer, [lines.join("\n")])
}

pub fn rows_in(text: Str) -> Text { listed(:scanner, [copy text.bytes]) }

pub fn without_line_numbers(text: Str) -> List<Text> {
  text.lines().map(row => "{row.cut('\t').1 else panic("a row has columns")}")
}

// The rows of `changes`, with the text cut at random lines.
pub fn change_rows_in(text: Str) -> List<u8> {
  tokenizer = sim.one_of(Tokenizer.all)
  var lister = ChangeListing.new(), ended = List<Change>()
  for some_lines in text.bytes.split_inclusive('\n').chunks(1 + Sim.below(20)) {
    lister.add(Part.of(concat(some_lines), tokenizer, keeps_events: true))
    ended.extend(lister.latest_changes())
  }

  ended.extend(lister.finish())
  var writer = reports.Writer.new(only_problems: false)
  writer.write(ended)
  copy writer.text()
}

test "any bytes give the same rows with either tokenizer" (lines: List<List<Piece>>) {
  text = lines.map(pieces => line_of(pieces))
  expect listed(:scanner, text) == listed(:search, text)
}

test "generated transcripts give the plain version's rows, however they're cut" (line_count: u8) {
  text = any_transcript(line_count % 40)
  trace(text)
  lines = text.bytes.split_inclusive('\n')
  pieces = lines.chunks(1 + Sim.below(40)).map(some_lines => concat(some_lines))
  expect listed_in_pieces(each(Tokenizer.all), pieces) == plain.rows_of(text)
}

test "generated transcripts give the plain version's changes, however they're cut" (size: u8) {
  text = any_lines(size % 60)
  trace(text)
  expect change_rows_in(text) == plain_changes.rows_of(text).bytes
}

const ground_gaps: List<Text> = [" ", ", ", "-", ": ", " on ", ", uh, ", "... is now (", " uh "]
const decimal_words: List<Text> = ["zero", "one", "two", "five", "seven", "niner"]

test "an instruction reads the same with \"one two one\" after \"ground\"" (size: u8) {
  (earlier, later) = (any_lines(size % 6), any_lines(size % 7))
  opening =
    "{earlier}\nATC: {any_speech()} {sim.one_of(["ground", "GROUND"])}" + sim.one_of(ground_gaps)
  decimals = List
    .filled_by(1 + Sim.below(3), _ => sim.one_of(decimal_words))
    .join(sim.one_of([" ", "-", " uh ", ", uh, "]))
  ending = sim.one_of(["", ".", ", two five", " Delta {any_speech()}"])
  rest = "{sim.one_of(["point", "decimal"])} {decimals}{ending}\n{later}"
  (short, full) = ("{opening}{rest}", "{opening}one two one {rest}")
  trace(short)
  expect rows_in(short) == rows_in(full)
  expect change_rows_in(short) == change_rows_in(full)
}

test "a pilot's line has the same rows with or without a comma after \"correction\"" (size: u8) {
  earlier = any_lines(size % 6)
  gap = sim.one_of([" ", " ", "-", " - ", " uh ", " to "])
  line = "PILOT: {any_speech()} correction{gap}{any_speech()}"
  trace((earlier, line))
  paused = line.replace("correction", "correction,")
  later = "PILOT: point seven"
  expect rows_in("{earlier}\n{line}\n{later}") == rows_in("{earlier}\n{paused}\n{later}")
}

fn last_row(text: Str) -> Text {
  without_line_numbers(rows_in(text)).last() else panic("it has a row")
}

test "a pilot's ground phrase is a 121 channel or unresolved, whatever came before" (size: u8) {
  earlier = any_lines(size % 6)
  mhz = sim.one_of(["one two one", "one one eight", "one two four", "one four one"])
  latest = "{sim.one_of(["ATC", "PILOT"])}: Delta niner, tower {mhz} point seven"
  decimals = List.filled_by(1 + Sim.below(3), _ => sim.one_of(decimal_words)).join(" ")
  phrase = "{sim.one_of(ground_gaps)}{sim.one_of(["point", "decimal"])} {decimals}"
  trace((earlier, latest, phrase))

  row = last_row("{latest}\n{earlier}\nATC: Delta niner\nPILOT: ground{phrase}")
  expect row.starts_with("readback\t121") or row == "readback\tunresolved\t-\tunchecked"

  // After 121 it's any shortened readback, and otherwise a frequency that couldn't be read.
  opening = "{earlier}\nATC: Delta niner\n{latest}\nPILOT:"
  same = if mhz == "one two one" { "tower{phrase}" } else { "121.7" }
  expect rows_in("{opening} ground{phrase}\nPILOT: point seven")
    == rows_in("{opening} {same}\nPILOT: point seven")
}
