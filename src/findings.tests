// Spells out what's found in some lines, more briefly than `list` does.
import ./rows { Row }
import ./scanner
import ./tokens { Token }
import ./transcript { Transcript }

// Describes each instruction as "give" and its kilohertz, and each readback by its verdict and
// its kilohertz. A "?" stands for those of an unresolved one.
pub fn described(found: [Row]) -> Text {
  var writer = rows.Writer.new()
  writer.add(found, first_line: 1)
  writer.text()
    .utf8_lossy()
    .lines()
    .map(row => {
      [_, kind, khz, _, verdict] = row.split('\t').list() else panic("a row has five columns")
      "{if kind == "instruction" { "give" } else { verdict }} {khz.replace("unresolved", "?")}"
    })
    .join(", ")
}

pub fn found_in(lines: [Str]) -> Text {
  var transcript = Transcript.new(), said = List<Token>()
  scanner.tokenize(lines.map(line => "{line}\n").join(""), edit said)
  described(transcript.read(said).found)
}

// What the line's speech gets when it's heard after the others.
pub fn found_after(earlier: [Text], line: Str) -> Text {
  found_in(earlier + ["{line}"]).trim_prefix(found_in(earlier)).trim_prefix(", ")
}
