import ./sample_lines { Piece, line_of }

fn scanned(line: [u8]) -> List<Token> {
  var found: List<Token> = [tokens.link]  // This has to be dropped.
  tokenize(line, edit found)
  found
}

test "only whole words count, in any case" {
  expect scanned("NINER-Point someone, ones tree")
    == [9, tokens.mark, tokens.decimal, tokens.unknown_word, tokens.pause, tokens.unknown_word, 3]
}

test "each numeral has a token of its own" {
  expect scanned("0123456789") == List.filled_by(10, value => tokens.first_numeral + u8(value))
}

test "each known word is found, and isn't with any letter changed" {
  for word in vocabulary {
    size = word.spelling.size
    expect scanned(word.spelling) == [tokens.of_kind(word.kind)]
    for at in 0..size {
      var changed = copy word.spelling.bytes
      changed[at] = 'z' - u8(changed[at] == 'z')
      expect scanned(changed) == [tokens.unknown_word]
    }

    expect scanned("{word.spelling}z") == [tokens.unknown_word]
  }
}

test "a word may cross a block's edge, or end at it" {
  for start in 0..140 {
    line = " ".repeat(start) + "controller"
    expect scanned(line) == [tokens.station]
  }
}

test "a word may cross a strip's edge, or end at it" {
  for start in strip_size - 12..strip_size + 2 {
    text = " ".repeat(start) + "controller controllers xcontroller"
    expect scanned(text) == [tokens.station, tokens.unknown_word, tokens.unknown_word]
    expect scanned(" ".repeat(start) + ":1") == [tokens.pause, tokens.first_numeral + 1]
  }
}

test "a strip may be full of tokens, or of long words" {
  expect scanned(",".repeat(2 * strip_size)) == List.filled(2 * strip_size, tokens.pause)
  expect scanned("departure ".repeat(1000)) == List.filled(1000, tokens.station)
}

test "it agrees with the plain tokenizer" (pieces: List<Piece>) {
  line = line_of(pieces)
  expect scanned(line) == tokens.plain_tokens(line)
}
