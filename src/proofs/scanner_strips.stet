// Why the words that are loaded from a strip are its tokens' keys.
part of scanner

spec fn has_keys(strip: Strip, text: [u8], from: Int) -> Bool {
  (every block in 0..strip.block_count {
    strips.marks_starts(strip.starts[block], text, from + block * block_size)
  })
    and every at in 0..strip.block_count * block_size {
      if tokens.starts_token(text, from + at) {
        up_to_last(strip.codes.load_le64(at)) == key_at(text, from + at)
      }
    }
}

spec fn are_heads(heads: [u64], count: Int, found: [Token]) -> Bool {
  count == found.size <= heads.size
    and every i in 0..count { token_of_key(up_to_last(heads[i])) == found[i] }
}

proof fn heads_are_added(
  strip: Strip,
  text: [u8],
  from: Int,
  block: Int,
  before: [u64],
  after: [u64],
  count: Int,
) {
  spec start = from + block * block_size
  spec bits = strips.set_bits(strip.starts[block])

  require 0 <= block < strip.block_count, has_keys(strip, text, from)
  require are_heads(before, count, tokens_between(text, from, start))
  require count + bits.size <= after.size, every i in 0..count { after[i] == before[i] }
  require every i in 0..bits.size {
    after[count + i] == strip.codes.load_le64(block * block_size + bits[i])
  }

  claim are_heads(after, count + bits.size, tokens_between(text, from, start + block_size))

  tokens.ranges_join(text, from, start, start + block_size)
  strips.tokens_of_block(strip.starts[block], text, start)
  prove every i in count..count + bits.size {
    token_of_key(up_to_last(after[i])) == tokens_between(text, start, start + block_size)[i - count]
  } by {
    key_gives_token(text, start + bits[i - count])
  }
}

spec fn starts_long_word(text: [u8], at: Int) -> Bool {
  tokens.starts_token(text, at) and is_in_token(text, at, 8)
}

proof fn marks_long_words(starts: u64, letters: u64, next_letters: u64, text: [u8], from: Int) {
  spec long = long_starts_of(starts, letters, next_letters)

  require strips.marks_starts(starts, text, from), strips.marks_letters(letters, text, from)
  require strips.marks_letters(next_letters, text, from + block_size)

  claim every k in 0..block_size { has_bit(long, k) == starts_long_word(text, from + k) }

  prove every k in 0..block_size { has_bit(long, k) == starts_long_word(text, from + k) } by {
    bit_of_long_starts(starts, letters, next_letters, k)
    prove every i in k..k + 9 {
      has_wide_bit(letters, next_letters, i) == tokens.is_letter_at(text, from + i)
    }

    unfold is_in_token(text, from + k, 8) 9
  }
}

spec fn has_wide_bit(low: u64, high: u64, k: Int) -> Bool {
  has_bit(low, k) or has_bit(high, k - 64)
}

proof fn bit_of_long_starts(starts: u64, letters: u64, next_letters: u64, k: Int) {
  require 0 <= k < block_size
  claim has_bit(long_starts_of(starts, letters, next_letters), k)
    == (has_bit(starts, k)
      and every ahead in 0..9 { has_wide_bit(letters, next_letters, k + ahead) }) by bits
}

// Whether the first `count` offsets are those of the long words that start before `size`, in order.
spec fn are_long_words(offsets: [u16], count: Int, text: [u8], from: Int, size: Int) -> Bool {
  0 <= count <= offsets.size
    and (every i in 0..count {
      offsets[i] < size and starts_long_word(text, from + offsets[i])
    })
    and (every j in 0..count {
      every i in 0..j { offsets[i] < offsets[j] }
    })
    and every at in 0..size {
      if starts_long_word(text, from + at) {
        any i in 0..count { offsets[i] == at }
      }
    }
}

proof fn long_words_are_apart(offsets: [u16], count: Int, text: [u8], from: Int, size: Int) {
  require size >= 0, are_long_words(offsets, count, text, from, size)
  claim 8 * count < size + 8

  prove every i in 1..count { offsets[i] >= offsets[i - 1] + 8 }
}

proof fn long_words_are_added(
  before: [u16],
  after: [u16],
  count: Int,
  mask: u64,
  text: [u8],
  from: Int,
  size: Int,
) {
  spec bits = strips.set_bits(mask)

  require size >= 0, are_long_words(before, count, text, from, size)
  require every k in 0..block_size { has_bit(mask, k) == starts_long_word(text, from + size + k) }
  require count + bits.size <= after.size, every i in 0..count { after[i] == before[i] }
  require every i in 0..bits.size { after[count + i] == size + bits[i] }

  claim are_long_words(after, count + bits.size, text, from, size + block_size)

  strips.set_bits_are_complete(mask)
  prove every at in size..size + block_size {
    if starts_long_word(text, from + at) {
      any i in count..count + bits.size { after[i] == at }
    }
  } by {
    prove has_bit(mask, at - size)
    if bits.find(at - size) is some(i) { prove after[count + i] == at }
  }
}

// Whether the long words before `done` have been folded, and the other tokens are as they were.
spec fn are_folded(codes: [u8], text: [u8], from: Int, size: Int, done: Int) -> Bool {
  size + block_size <= codes.size and every at in 0..size {
    if tokens.starts_token(text, from + at) {
      if at < done and is_in_token(text, from + at, 8) {
        up_to_last(codes.load_le64(at)) == key_at(text, from + at)
      } else {
        has_codes(codes, at, text, from + at)
      }
    }
  }
}

spec fn has_codes(codes: [u8], offset: Int, text: [u8], at: Int) -> Bool {
  opaque

  0 <= offset <= codes.size - longest_word and every k in 0..longest_word {
    if is_in_token(text, at, k) { codes[offset + k] == strips.code_in(text, at + k, last_flag) }
  }
}

proof fn folds_one_more(
  before: [u8],
  after: [u8],
  text: [u8],
  from: Int,
  size: Int,
  long: Int,
  next: Int,
) {
  require 0 <= long < size,
    long < next,
    are_folded(before, text, from, size, long),
    starts_long_word(text, from + long)
  require every at in long + 1..next { not starts_long_word(text, from + at) }
  require after.size == before.size,
    every i in 0..after.size { long <= i < long + 8 or after[i] == before[i] }
  require after.load_le64(long)
    == with_tail(before.load_le64(long), up_to_last(u64(before.load_le16(long + 8))))
  claim are_folded(after, text, from, size, next)

  long_word_has_key(before, long, text, from + long)
  prove every at in 0..size {
    if tokens.starts_token(text, from + at) and at != long {
      (if has_codes(before, at, text, from + at) { has_codes(after, at, text, from + at) })
        and if is_in_token(text, from + at, 8) { after.load_le64(at) == before.load_le64(at) }
    }
  }
}

proof fn folded_words_have_keys(codes: [u8], text: [u8], from: Int, size: Int) {
  require are_folded(codes, text, from, size, size)
  claim every at in 0..size {
    if tokens.starts_token(text, from + at) {
      up_to_last(codes.load_le64(at)) == key_at(text, from + at)
    }
  }

  prove every at in 0..size {
    if tokens.starts_token(text, from + at) and not is_in_token(text, from + at, 8) {
      up_to_last(codes.load_le64(at)) == key_at(text, from + at)
    }
  } by {
    short_token_has_key(codes, at, text, from + at)
  }
}

// Each of a token's codes is kept, up to the one that has the flag.
proof fn codes_end_at_flag(codes: [u8], offset: Int, text: [u8], at: Int, k: Int) {
  require 0 <= k < longest_word, has_codes(codes, offset, text, at)
  require 0 <= offset <= codes.size - longest_word
  claim key_code(text, at, k) == if is_in_token(text, at, k) { codes[offset + k] } else { 0 }
  claim is_in_token(text, at, k + 1) == (is_in_token(text, at, k) and codes[offset + k] < last_flag)
}

proof fn short_token_has_key(codes: [u8], offset: Int, text: [u8], at: Int) {
  require 0 <= offset <= codes.size - longest_word, has_codes(codes, offset, text, at)
  require not is_in_token(text, at, 8)
  claim up_to_last(codes.load_le64(offset)) == key_at(text, at)

  head = codes.load_le64(offset)
  loaded_word_has_bytes(codes, offset)
  bytes_up_to_last(head)
  codes_end_at_flag(codes, offset, text, at, 8)
  codes_end_at_flag(codes, offset, text, at, 9)
  prove every k in 0..8 { byte_of(up_to_last(head), k) == byte_of(key_at(text, at), k) } by {
    flag_ends_token(codes, offset, text, at, k)
    prove byte_of(up_to_last(head), k) == key_code(text, at, k)
  }

  same_bytes_are_equal(up_to_last(head), key_at(text, at))
}

proof fn flag_ends_token(codes: [u8], offset: Int, text: [u8], at: Int, k: Int) {
  require 0 <= offset <= codes.size - longest_word, has_codes(codes, offset, text, at)
  require 0 <= k < longest_word
  claim is_in_token(text, at, k) == every j in 0..k { codes[offset + j] < last_flag }

  if k > 0 { flag_ends_token(codes, offset, text, at, k - 1) }
}

proof fn long_word_has_key(codes: [u8], offset: Int, text: [u8], at: Int) {
  require 0 <= offset <= codes.size - longest_word, has_codes(codes, offset, text, at)
  require is_in_token(text, at, 8)

  spec tail = up_to_last(u64(codes.load_le16(offset + 8)))
  claim up_to_last(with_tail(codes.load_le64(offset), tail)) == key_at(text, at)

  flag_ends_token(codes, offset, text, at, 8)

  codes_end_at_flag(codes, offset, text, at, 8)
  codes_end_at_flag(codes, offset, text, at, 9)
  prove byte_of(tail, 0) == key_code(text, at, 8) and byte_of(tail, 1) == key_code(text, at, 9)
  codes_make_key(codes.load_le64(offset), tail, text, at)
  prove every k in 0..8 { byte_of(key_at(text, at), k) < last_flag }
  no_flag_drops_nothing(key_at(text, at))
}

proof fn no_flag_drops_nothing(codes: u64) {
  require every k in 0..8 { byte_of(codes, k) < last_flag }
  claim up_to_last(codes) == codes by bits
}
