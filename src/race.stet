// Times the two tokenizers against each other.
import extra/timing
import ./scanner
import ./search { Search }
import ./tokens { Token, is_known_word }

// A transcript held in memory and already cut into lines, so that only tokenizing is timed.
pub type Lines { text: List<u8> = [], ends: List<Size> = [] }

pub fn Lines.new() -> Lines { Lines {} }

pub fn Lines.add(edit self, line: [u8]) {
  @text.extend(line)
  @ends.push(@text.size)
}

fn Lines.line(self, index: Int) -> [u8] {
  @text[(if index == 0 { 0 } else { @ends[index - 1] })..@ends[index]]
}

// The tokenizers gave different tokens for this line, which is a bug in one of them.
pub data Disagreement { line_number: Int }

// Checks that the tokenizers agree on each line, and then times them. Returns the report.
pub fn run(lines: Lines) -> Text {
  search = Search.new()
  token_count = count_agreed_tokens(lines, search)
  summary = "{lines.ends.size.with_noun("line", "lines")}, "
    + "{token_count.with_noun("token", "tokens")}, the same from both tokenizers\n"
  if lines.text.is_empty() { return summary + "There's nothing to time.\n" }

  // One call tokenizes the whole transcript. Its input is a count of lines, as the lines themselves
  // are too large to copy.
  whole = timing.inputs_with_size([lines.ends.size], "B", _ => lines.text.size)
  report = timing.run((edit bench) => {
    bench.time("scanner", whole, count => checksum(lines, count, scanner.tokenize))
    bench.time("search", whole, count => {
      checksum(lines, count, (line, edit found) => search.tokenize(line, edit found))
    })
  })

  "{summary}{report.comparison_text("search")}\n"
}

fn count_agreed_tokens(lines: Lines, search: Search) -> Int {
  var scanned = List<Token>(), searched = List<Token>(), count = 0
  for index in 0..lines.ends.size {
    scanner.tokenize(lines.line(index), edit scanned)
    search.tokenize(lines.line(index), edit searched)
    if scanned != searched { fail Disagreement { line_number: index + 1 } }
    count += scanned.count(is_known_word)
  }

  count
}

// Tokenizes the first `count` lines into one reused list, as the list command does. The result
// depends on the tokens, so that the compiler can't skip making them.
fn checksum(lines: Lines, count: Int, tokenize: fn([u8], edit List<Token>)) -> Int {
  var found = List<Token>(), sum = 0
  for index in 0..count {
    tokenize(lines.line(index), edit found)
    for token in found { sum += token }
  }

  sum
}
