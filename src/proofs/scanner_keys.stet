// Why looking up a token's key gives that token.
part of scanner

// The key of the token that starts at `text[at]`.
spec fn key_at(text: [u8], at: Int) -> u64 {
  opaque

  claim every k in 0..8 { byte_of(result, k) == key_byte(text, at, k) }

  packed(
    key_byte(text, at, 0),
    key_byte(text, at, 1),
    key_byte(text, at, 2),
    key_byte(text, at, 3),
    key_byte(text, at, 4),
    key_byte(text, at, 5),
    key_byte(text, at, 6),
    key_byte(text, at, 7),
  )
}

spec fn packed(a: u8, b: u8, c: u8, d: u8, e: u8, f: u8, g: u8, h: u8) -> u64 {
  opaque

  claim byte_of(result, 0) == a, byte_of(result, 1) == b, byte_of(result, 2) == c
  claim byte_of(result, 3) == d, byte_of(result, 4) == e, byte_of(result, 5) == f
  claim byte_of(result, 6) == g, byte_of(result, 7) == h

  u64(a)
    | (u64(b) << 8)
    | (u64(c) << 16)
    | (u64(d) << 24)
    | (u64(e) << 32)
    | (u64(f) << 40)
    | (u64(g) << 48)
    | (u64(h) << 56)
}

spec fn key_byte(text: [u8], at: Int, k: Int) -> u8 {
  require 0 <= k < 8

  key_code(text, at, k) | spare_bits(key_code(text, at, 8 + k / 4), k % 4)
}

spec fn spare_bits(code: u8, pair: Int) -> u8 {
  require 0 <= pair < 4

  ((code >> (2 * pair)) & 3) << 5
}

proof fn same_bytes_are_equal(a: u64, b: u64) {
  require every k in 0..8 { byte_of(a, k) == byte_of(b, k) }
  claim a == b by bits
}

proof fn bytes_up_to_last(codes: u64) {
  claim every k in 0..8 {
    byte_of(up_to_last(codes), k)
      == if every j in 0..7 { j >= k or byte_of(codes, j) < last_flag } {
        byte_of(codes, k)
      } else {
        0
      }
  } by bits
}

proof fn bytes_with_tail(head: u64, tail: u64) {
  claim every k in 0..8 {
    byte_of(with_tail(head, tail), k) == byte_of(head, k) | spare_bits(byte_of(tail, k / 4), k % 4)
  }
}

// The token's codes, followed by zeros.
spec fn key_code(text: [u8], at: Int, k: Int) -> u8 {
  opaque

  claim if k > 0 or tokens.is_letter_at(text, at + k) { result & 0x60 == 0 }

  if is_in_token(text, at, k) { strips.code_in(text, at + k, last_flag) } else { 0 }
}

// Whether the token that starts at `text[at]` goes on to `text[at + k]`.
spec fn is_in_token(text: [u8], at: Int, k: Int) -> Bool {
  decreases k

  k <= 0
    or (is_in_token(text, at, k - 1)
      and tokens.is_letter_at(text, at + k - 1)
      and tokens.is_letter_at(text, at + k))
}

fn token_of_key(key: u64) -> Token { token_in(slots, key *% multiplier) }

fn token_in(table: Table, hash: u64) -> Token {
  u8(min(table[slot_of(hash)] ^ (hash <<% slot_bits), u64(tokens.unknown_word)))
}

fn nonletter_key(token: Token) -> u64 {
  if token == tokens.typed_point { return 128 }
  128 + u64(strips.first_nonletter_code + tokens.nonletter_index(token))
}

const nonletters: List<Token> = tokens.nonletters[..] + [tokens.typed_point]

// How the table is made isn't proved. The compiler checks all of it, and the proofs need it to
// pass.
const check: Check = Check { has_passed: is_right(slots) }

type Check { has_passed: Bool }
  claim if @has_passed { is_right(slots) }

// Whether each key has its token, and no slot has any other key.
fn is_right(table: Table) -> Bool {
  vocabulary.all(
    word => words.is_spelling(word.spelling)
      and token_in(table, key_of(word.spelling) *% multiplier) == tokens.of_kind(word.kind)
  )
    and nonletters.all(token => token_in(table, nonletter_key(token) *% multiplier) == token)
    and every slot in 0..table.size { is_empty_or_known(slot, table[slot]) }
}

fn is_empty_or_known(slot: Int, entry: u64) -> Bool {
  entry & 1023 == u64(tokens.unknown_word)
    or is_known_key(((u64.wrap(slot) <<% 54) | (entry >> 10)) *% inverse)
}

fn is_known_key(key: u64) -> Bool {
  vocabulary.any(word => words.is_spelling(word.spelling) and key_of(word.spelling) == key)
    or nonletters.any(token => nonletter_key(token) == key)
}

// Each step doubles the bits that are right.
const inverse: u64 = find_inverse()

fn find_inverse() -> u64 {
  var guess = multiplier
  for _ in 0..5 { guess *%= 2 -% multiplier *% guess }
  guess
}

proof fn hash_gives_key_back(key: u64) {
  claim key *% multiplier *% inverse == key

  modulus = 1 << 64
  hash = key *% multiplier
  carried = key * multiplier / modulus
  whole = key * (multiplier * inverse / modulus) - carried * inverse
  division_is_unique(hash * inverse, modulus, whole, key)
  prove hash *% inverse == hash * inverse % modulus
}

proof fn only_known_hashes_match(hash: u64) {
  require token_in(slots, hash) != tokens.unknown_word
  claim is_known_key(hash *% inverse)

  prove check.has_passed

  slot = slot_of(hash)
  prove is_empty_or_known(slot, slots[slot])
  prove every entry: u64 {
    if (entry ^ (hash <<% slot_bits)) < u64(tokens.unknown_word) {
      entry & 1023 != u64(tokens.unknown_word) and (u64.wrap(slot) <<% 54) | (entry >> 10) == hash
    }
  }
}

proof fn keys_keep_their_codes(a: [u8], i: Int, b: [u8], j: Int) {
  require tokens.is_letter_at(a, i), tokens.is_letter_at(b, j)
  claim (key_at(a, i) == key_at(b, j))
    == every k in 0..longest_word { key_code(a, i, k) == key_code(b, j, k) }

  if key_at(a, i) == key_at(b, j) {
    prove every k in 0..8 {
      key_code(a, i, k) == key_code(b, j, k)
        and spare_bits(key_code(a, i, 8 + k / 4), k % 4)
          == spare_bits(key_code(b, j, 8 + k / 4), k % 4)
    }
  }
}

proof fn same_key_is_same_word(text: [u8], at: Int, spelling: [u8]) {
  require words.is_spelling(spelling), tokens.is_letter_at(text, at)
  claim (key_at(text, at) == key_at(spelling, 0)) == tokens.is_word_at(text, at, spelling)

  keys_keep_their_codes(text, at, spelling, 0)
  if tokens.is_word_at(text, at, spelling) {
    prove every k in 0..longest_word + 1 {
      is_in_token(text, at, k) == (k < spelling.size)
        and is_in_token(spelling, 0, k) == (k < spelling.size)
    }

    prove every k in 0..longest_word { key_code(text, at, k) == key_code(spelling, 0, k) } by {
      code_of_letter(spelling, 0, k)
    }
  }

  if key_at(text, at) == key_at(spelling, 0) {
    prove every k in 0..spelling.size { is_in_token(spelling, 0, k) }
    prove every k in 0..spelling.size {
      tokens.byte_at(text, at + k).lower_ascii() == spelling[k]
        and tokens.is_letter_at(text, at + k + 1) == (k + 1 < spelling.size)
    } by {
      code_of_letter(text, at, k)
      code_of_letter(spelling, 0, k)
    }
  }
}

proof fn code_of_letter(text: [u8], at: Int, k: Int) {
  spec byte = tokens.byte_at(text, at + k)

  require tokens.is_letter_at(text, at), k >= 0

  claim if is_in_token(text, at, k) {
    byte.is_letter()
      and key_code(text, at, k)
        == byte.lower_ascii() - 96 + if tokens.is_letter_at(text, at + k + 1) { 0 } else { 128 }
  } else {
    key_code(text, at, k) == 0
  }
}

proof fn key_gives_token(text: [u8], at: Int) {
  spec key = key_at(text, at)

  require tokens.starts_token(text, at)

  claim token_of_key(key) == tokens.token_at(text, at)

  unfold tokens.token_at(text, at)
  if tokens.is_letter_at(text, at) {
    words.words_are_short_and_lower_case()
    prove check.has_passed
    prove every word in vocabulary {
      (key == key_of(word.spelling)) == tokens.is_word_at(text, at, word.spelling.bytes)
    } by {
      same_key_is_same_word(text, at, word.spelling.bytes)
    }

    if vocabulary.find_where(word => tokens.is_word_at(text, at, word.spelling.bytes))
        is some(index) {
      prove key == key_of(vocabulary[index].spelling)
      prove token_of_key(key) == tokens.of_kind(vocabulary[index].kind)
    } else if token_of_key(key) != tokens.unknown_word {
      only_known_hashes_match(key *% multiplier)
      hash_gives_key_back(key)
      code_of_letter(text, at, 0)
      first_code_is_low_byte(text, at)
      prove every token in nonletters { nonletter_key(token) != key }
    }
  } else {
    key_of_nonletter(text, at)
  }
}

proof fn first_code_is_low_byte(text: [u8], at: Int) {
  require tokens.is_letter_at(text, at)
  claim key_at(text, at) & 0x9f == key_code(text, at, 0)
}

proof fn key_of_nonletter(text: [u8], at: Int) {
  require not tokens.is_letter_at(text, at)
  claim if tokens.nonletter_at(text, at) is some(token) { token_of_key(key_at(text, at)) == token }

  prove key_at(text, at) == key_code(text, at, 0)

  if tokens.nonletter_at(text, at) is some(token) {
    prove key_at(text, at) == nonletter_key(token)
    prove check.has_passed
    prove nonletters.has(token)
    prove token_of_key(nonletter_key(token)) == token
  }
}

proof fn codes_make_key(head: u64, tail: u64, text: [u8], at: Int) {
  require every k in 0..8 { byte_of(head, k) == key_code(text, at, k) }
  require byte_of(tail, 0) == key_code(text, at, 8), byte_of(tail, 1) == key_code(text, at, 9)
  claim with_tail(head, tail) == key_at(text, at)

  bytes_with_tail(head, tail)

  same_bytes_are_equal(with_tail(head, tail), key_at(text, at))
}

proof fn spelling_has_key(spelling: [u8], codes: [u8; longest_word]) {
  require 1 <= spelling.size <= longest_word
  require every k in 0..longest_word {
    codes[k]
      == if k < spelling.size {
        (spelling[k] & 31) | (if k == spelling.size - 1 { last_flag } else { 0 })
      } else {
        0
      }
  }

  claim if words.is_spelling(spelling) {
    with_tail(codes.load_le64(0), u64(codes.load_le16(8))) == key_at(spelling, 0)
  }

  if not words.is_spelling(spelling) { return }
  prove every k in 0..longest_word { codes[k] == key_code(spelling, 0, k) }

  codes_make_key(codes.load_le64(0), u64(codes.load_le16(8)), spelling, 0)
}
