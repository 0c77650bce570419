part of strips

proof fn finds_starts(
  text: [u8],
  at: Int,
  last_flag: u8,
  letters: u64,
  nonspaces: u64,
  carry: u64,
) {
  spec starts = nonspaces & ~(letters & ((letters <<% 1) | carry))

  require last_flag is 0 | 0x80, marks_letters(letters, text, at)
  require carry == u64(is_letter_at(text, at - 1))
  require every k in 0..block_size {
    has_bit(nonspaces, k)
      == (code_in(text, at + k, last_flag) != last_flag or tokens.byte_at(text, at + k) == '.')
  }

  claim marks_starts(starts, text, at)
  claim letters >> 63 == u64(is_letter_at(text, at + block_size - 1))

  prove every k in 0..block_size { has_bit(starts, k) == starts_token(text, at + k) } by {
    only_spaces_are_zero(text, at + k, last_flag)
  }
}

proof fn only_spaces_are_zero(text: [u8], at: Int, last_flag: u8) {
  require last_flag is 0 | 0x80
  claim (code_in(text, at, last_flag) != last_flag or tokens.byte_at(text, at) == '.')
    == (is_letter_at(text, at) or nonletter_at(text, at) is not none)
}

proof fn counts_set_bits(mask: u64) {
  decreases mask
  claim set_bits(mask).size == mask.count_ones()

  if mask != 0 {
    counts_set_bits(masks.clear_first_set_bit(mask))
    prove masks.clear_first_set_bit(mask).count_ones() == mask.count_ones() - 1
  }
}

pub proof fn set_bits_are_complete(mask: u64) {
  decreases mask
  claim every k in 0..64 {
    if has_bit(mask, k) { set_bits(mask).has(k) }
  }

  claim every j in 0..set_bits(mask).size {
    every i in 0..j { set_bits(mask)[i] < set_bits(mask)[j] }
  }

  if mask != 0 { set_bits_are_complete(masks.clear_first_set_bit(mask)) }
}

// A block's tokens are those at the bits of its mask.
pub proof fn tokens_of_block(mask: u64, text: [u8], from: Int) {
  spec found = tokens.tokens_between(text, from, from + block_size)

  require marks_starts(mask, text, from)

  claim found.size == set_bits(mask).size
  claim every i in 0..found.size {
    starts_token(text, from + set_bits(mask)[i])
      and found[i] == tokens.token_at(text, from + set_bits(mask)[i])
  }

  tokens_of_bits(mask, text, from, 0)
}

proof fn tokens_of_bits(mask: u64, text: [u8], from: Int, skipped: Int) {
  require 0 <= skipped <= block_size
  require every k in 0..block_size {
    has_bit(mask, k) == (k >= skipped and starts_token(text, from + k))
  }

  decreases block_size - skipped
  claim tokens.tokens_between(text, from + skipped, from + block_size)
    == set_bits(mask).map(k => tokens.token_at(text, from + k))

  if skipped == block_size { return }
  if has_bit(mask, skipped) {
    tokens_of_bits(masks.clear_first_set_bit(mask), text, from, skipped + 1)
  } else {
    tokens_of_bits(mask, text, from, skipped + 1)
  }
}
