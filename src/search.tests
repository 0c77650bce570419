import ./sample_lines { Piece, line_of }
import ./scanner
import ./tokens { unknown_word }

fn expect_agreement(line: [u8]) {
  var searched = List<Token>(), scanned = List<Token>()
  tokenize(line, edit searched)
  scanner.tokenize(line, edit scanned)
  expect searched == scanned
  expect searched == tokens.plain_tokens(line)
}

test "the longest word wins, and a word inside another doesn't count" {
  var found = List<Token>()
  tokenize("Niner someone sixteens oneone CONTROLLER", edit found)
  expect found == [9, unknown_word, unknown_word, unknown_word, tokens.station]
}

test "both tokenizers agree on each known word, with any byte beside it" {
  for word in vocabulary { expect_agreement("{word.spelling} x{word.spelling}") }
  for byte in 0..256 {
    expect_agreement(concat([[u8(byte)], "one two", [u8(byte)]]))
  }
}

test "a word may cross the edge of a lane or of a strip" {
  edge = each(lane_size, strip_size)
  for start in edge - 12..edge + 2 {
    var found = List<Token>()
    tokenize(" ".repeat(start) + "controller", edit found)
    expect found == [tokens.station]
    for longer in ["controllers", "xcontroller", "controllerone"] {
      tokenize(" ".repeat(start) + longer, edit found)
      expect found == [unknown_word]
    }
  }
}

test "numerals may cross the edge of a block, a lane or a strip" {
  edge = each(6, block_size, lane_size, strip_size)
  for start in edge - 6..edge + 2 {
    for numerals in ["118.7", "1118.7", "18.7", "118.", "118.725.1", "0123456789"] {
      expect_agreement(" ".repeat(start) + numerals)
    }
  }
}

test "both tokenizers agree on a text of several strips" (line: List<Piece>) {
  piece = concat([line_of(line), " one, "])
  text = piece.repeat(1 + 2 * strip_size / piece.size)
  var searched = List<Token>(), scanned = List<Token>()
  tokenize(text, edit searched)
  scanner.tokenize(text, edit scanned)
  expect searched == scanned
  expect searched == tokens.plain_tokens(piece).repeat(text.size / piece.size)
}

test "both tokenizers agree on generated lines" (lines: List<List<Piece>>) {
  for pieces in lines { expect_agreement(line_of(pieces)) }
}
