// Turns a transcript's lines into tab-separated rows, one for each instruction and readback.
import ./channels { Channel }
import ./exchange { Finding }
import ./scanner
import ./search { Search }
import ./tokens { Token }
import ./transcript { Transcript }

pub const header = "line\tkind\tkhz\tspacing\treadback\n"

pub type Tokenizer = scanner | search

pub type Listing {
  search: Search?,  // This is none if the scanner was chosen.
  transcript: Transcript = Transcript.new(),
  line_number: Int = 0,
  // These are kept from line to line only so that their memory is reused.
  tokens: List<Token> = [],
  findings: List<Finding> = [],
}

pub fn Listing.new(tokenizer: Tokenizer) -> Listing {
  Listing { search: if tokenizer is :search { Search.new() } else { none } }
}

// Reads the next line, and adds its rows to `rows`.
pub fn Listing.add_line(edit self, line: [u8], edit rows: Text) {
  @line_number += 1
  match @search {
    some(chosen) => chosen.tokenize(line, edit @tokens)
    none => scanner.tokenize(line, edit @tokens)
  }

  @tokens.push(tokens.line_end)
  @findings.clear()
  @transcript.read_line(@tokens, edit @findings)
  for finding in @findings {
    match finding {
      :instruction(channel) => add_row(edit rows, @line_number, "instruction", channel, "-")
      :readback(channel, verdict) => {
        add_row(edit rows, @line_number, "readback", channel, verdict.name)
      }
    }
  }
}

fn add_row(edit rows: Text, line_number: Int, kind: Str, channel: Channel?, verdict: Str) {
  rows.add("{line_number}\t{kind}\t")
  match channel {
    some(known) => rows.add("{known.khz}\t{if known.is_25_khz() { "25" } else { "8.33" }}")
    none => rows.add("unresolved\t-")
  }

  rows.add("\t{verdict}\n")
}
