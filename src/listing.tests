import sim
import ./plain
import ./plain_changes
import ./reports
import ./sample_lines { Piece, line_of }
import ./sample_transcripts { any_lines, any_transcript }

pub fn listed_in_pieces(tokenizer: Tokenizer, pieces: [List<u8>]) -> Text {
  var lister = Listing.new(), text = ""
  for piece in pieces {
    lister.add(Part.of(piece, tokenizer))
    text.add(lister.latest_rows().utf8_lossy())
  }

  text
}

pub fn listed(tokenizer: Tokenizer, lines: [List<u8>]) -> Text {
  listed_in_pieces(tokenizer, [lines.join("\n")])
}

pub fn rows_in(text: Str) -> Text { listed(:scanner, [copy text.bytes]) }

pub fn without_line_numbers(text: Str) -> List<Text> {
  text.lines().map(row => "{row.cut('\t').1 else panic("a row has columns")}")
}

// The rows of `changes`, with the text cut at random lines.
pub fn change_rows_in(text: Str) -> List<u8> {
  tokenizer = sim.one_of(Tokenizer.all)
  var lister = ChangeListing.new(), ended = List<Change>()
  for some_lines in text.bytes.split_inclusive('\n').chunks(1 + Sim.below(20)) {
    lister.add(Part.of(concat(some_lines), tokenizer, keeps_events: true))
    ended.extend(lister.latest_changes())
  }

  ended.extend(lister.finish())
  var writer = reports.Writer.new(only_problems: false)
  writer.write(ended)
  copy writer.text()
}

test "any bytes give the same rows with either tokenizer" (lines: List<List<Piece>>) {
  text = lines.map(pieces => line_of(pieces))
  expect listed(:scanner, text) == listed(:search, text)
}

test "generated transcripts give the plain version's rows, however they're cut" (line_count: u8) {
  text = any_transcript(line_count % 40)
  trace(text)
  lines = text.bytes.split_inclusive('\n')
  pieces = lines.chunks(1 + Sim.below(40)).map(some_lines => concat(some_lines))
  expect listed_in_pieces(each(Tokenizer.all), pieces) == plain.rows_of(text)
}

test "generated transcripts give the plain version's changes, however they're cut" (size: u8) {
  text = any_lines(size % 60)
  trace(text)
  expect change_rows_in(text) == plain_changes.rows_of(text).bytes
}
