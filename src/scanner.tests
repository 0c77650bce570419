import ./sample_lines { Piece, line_of }

fn scanned(line: [u8]) -> List<Token> {
  var tokens = [Token { kind: :link, start: 0, end: 0 }] + List<Token>()  // This has to be dropped.
  tokenize(line, edit tokens)
  tokens
}

test "only whole words count, in any case" {
  expect scanned("NINER-Point someone, ones tree") == [
    Token { kind: :digit(9), start: 0, end: 5 },
    Token { kind: :decimal, start: 6, end: 11 },
    Token { kind: :digit(3), start: 26, end: 30 },
  ]
}

test "each known word is found, and isn't with any letter changed" {
  for word in vocabulary {
    size = word.spelling.size
    expect scanned(word.spelling) == [Token { kind: word.kind, start: 0, end: size }]
    for at in 0..size {
      var changed = copy word.spelling.bytes
      changed[at] = 'z' - u8(changed[at] == 'z')
      expect scanned(changed).is_empty()
    }
  }
}

test "a word may cross a block's edge, or end at it" {
  for start in 0..140 {
    line = " ".repeat(start) + "controller"
    expect scanned(line) == [Token { kind: :station, start, end: start + 10 }]
  }
}

test "it agrees with the plain tokenizer" (pieces: List<Piece>) {
  line = line_of(pieces)
  expect scanned(line) == words.plain_tokens(line)
}
