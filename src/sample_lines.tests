// Lines that try a tokenizer harder than random bytes do.
import ./words { vocabulary }

// Pieces are joined with nothing between them, so known words often touch other letters.
pub type Piece =
  | word(u8)
  | upper_case(u8)
  | misspelled(u8, at: u8, byte: u8)
  | cut_short(u8)
  | spaces(u8)
  | space
  | byte(u8)

pub fn line_of(pieces: [Piece]) -> List<u8> {
  pieces.flat_map(piece => match piece {
    :word(n) => spelling(n)
    :upper_case(n) => spelling(n).upper_ascii()
    :misspelled(n, at, byte) => {
      var letters = spelling(n)
      letters[Int(at) % letters.size] = byte
      letters
    }
    :cut_short(n) => copy spelling(n)[..spelling(n).size - 1]
    :spaces(count) => List.filled(Int(count) % 70, u8(' '))
    :space => copy " ".bytes
    :byte(byte) => [byte]
  })
}

fn spelling(n: u8) -> List<u8> { copy vocabulary[Int(n) % vocabulary.size].spelling.bytes }
