import ./sample_lines { Piece, line_of }
import ./scanner

fn expect_agreement(search: Search, line: [u8]) {
  var searched = List<Token>(), scanned = List<Token>()
  search.tokenize(line, edit searched)
  scanner.tokenize(line, edit scanned)
  expect searched == scanned
  expect searched == tokens.plain_tokens(line)
}

test "the longest word wins, and a word inside another doesn't count" {
  var found = List<Token>()
  Search.new().tokenize("Niner someone sixteens oneone CONTROLLER", edit found)
  expect found == [9, unknown_word, unknown_word, unknown_word, tokens.station]
}

test "both tokenizers agree on each known word, with any byte beside it" {
  search = Search.new()
  for word in vocabulary { expect_agreement(search, "{word.spelling} x{word.spelling}") }
  for byte in 0..256 {
    expect_agreement(search, concat([[u8(byte)], "one two", [u8(byte)]]))
  }
}

test "both tokenizers agree on generated lines" (lines: List<List<Piece>>) {
  search = Search.new()
  for pieces in lines { expect_agreement(search, line_of(pieces)) }
}
