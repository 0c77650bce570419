// Why each bit of a mask says what its name does.
part of suspects

spec fn ends_line(said: [Token], at: Int) -> Bool { padded_token(said, at) == tokens.line_end }

spec fn is_blank_so_far(said: [Token], at: Int) -> Bool {
  decreases at + 1
  claim if -1 <= at < said.size {
    result == lines.is_blank(said, lines.line_start(said, at + 1), at + 1)
  }

  ends_line(said, at)
    or (at >= 0 and tokens.is_punctuation(padded_token(said, at)) and is_blank_so_far(said, at - 1))
}

spec fn describes(bits: Bits, said: [Token], at: Int) -> Bool {
  (every k in 0..block_size { has_bit(bits.line_ends, k) == ends_line(said, at + k) })
    and (every k in 0..block_size {
      has_bit(bits.blank_lines, k)
        == (ends_line(said, at + k) and is_blank_so_far(said, at + k - 1))
    })
    and (every k in 0..block_size { has_bit(bits.in_number, k) == is_in_number(said, at + k) })
    and (every k in 0..block_size { has_bit(bits.third_in_number, k) == is_third(said, at + k) })
    and has_bit(bits.blank_so_far, 63) == is_blank_so_far(said, at + 63)
    and has_bit(bits.correcting, 63) == is_correcting(said, at + 63)
    and has_bit(bits.announcing, 63) == is_announcing(said, at + 63)
    and has_bit(bits.dismissing, 63) == is_dismissing(said, at + 63)
}

// Whether the mask has the suspects of the block at `at`, apart from those before `from`.
spec fn has_suspects(mask: u64, said: [Token], at: Int, from: Int) -> Bool {
  every k in 0..block_size {
    has_bit(mask, k) == (at + k >= from and is_suspect(said, at + k))
  }
}

proof fn first_is_next(mask: u64, said: [Token], at: Int, from: Int) {
  spec first = at + masks.first_set_bit(mask)

  require mask != 0, at <= from, has_suspects(mask, said, at, from)

  claim from <= first and is_suspect(said, first) and has_no_suspect(said, from, first)
  claim has_suspects(masks.clear_first_set_bit(mask), said, at, first + 1)
}

spec fn low_bits(mask: u64, count: Int) -> u64 {
  require 0 <= count <= block_size

  mask & if count == block_size { u64.max_value() } else { (u64(1) <<% count) -% 1 }
}

proof fn one_more_bit(mask: u64, count: Int) {
  require 0 <= count < block_size

  spec fewer = low_bits(mask, count)
  spec more = low_bits(mask, count + 1)
  claim if has_bit(mask, count) {
    more != 0 and more.count_ones() == fewer.count_ones() + 1 and more.bit_width() == count + 1
  } else {
    more == fewer
  } by bits
}

proof fn counts_lines(bits: Bits, said: [Token], at: Int, count: Int) {
  require 0 <= count <= block_size, 0 <= at, at + count <= said.size, describes(bits, said, at)

  spec ends = low_bits(bits.line_ends, count)
  spec blanks = low_bits(bits.blank_lines, count)

  decreases count

  claim lines.count_before(said, at + count) == lines.count_before(said, at) + ends.count_ones()
  claim lines.line_start(said, at + count)
    == if ends == 0 { lines.line_start(said, at) } else { at + ends.bit_width() }
  claim lines.exchange_start(said, at + count)
    == if blanks == 0 { lines.exchange_start(said, at) } else { at + blanks.bit_width() }

  if count > 0 {
    counts_lines(bits, said, at, count - 1)
    one_more_bit(bits.line_ends, count - 1)
    one_more_bit(bits.blank_lines, count - 1)
  }
}

spec fn is_extension(bits: u64, seeds: u64, through: u64, before: u64) -> Bool {
  opaque

  every k in 0..block_size {
    has_bit(bits, k)
      == (has_bit(seeds, k)
        or (has_bit(through, k)
          and if k == 0 { has_bit(before, 63) } else { has_bit(bits, k - 1) }))
  }
}

proof fn carries_extend(seeds: u64, through: u64, before: u64) {
  spec bits = seeds | (through & ~(through +% (((seeds <<% 1) | (before >> 63)) & through)))

  require seeds & through == 0

  claim is_extension(bits, seeds, through, before)
}

proof fn marks_announcing(
  bits: u64,
  seeds: u64,
  through: u64,
  before: Bits,
  said: [Token],
  at: Int,
) {
  require at >= 0, is_extension(bits, seeds, through, before.announcing)
  require has_bit(before.announcing, 63) == is_announcing(said, at - 1)
  require every k in 0..block_size {
    token = padded_token(said, at + k)
    has_bit(seeds, k) == (token == tokens.handoff)
      and has_bit(through, k)
        == (tokens.is_numeral_or_unknown(token)
          or token is tokens.link | tokens.hesitation | tokens.mark | tokens.correction)
  }

  claim every k in 0..block_size { has_bit(bits, k) == is_announcing(said, at + k) }
}

proof fn marks_dismissing(
  bits: u64,
  seeds: u64,
  through: u64,
  before: Bits,
  said: [Token],
  at: Int,
) {
  require at >= 0, is_extension(bits, seeds, through, before.dismissing)
  require has_bit(before.dismissing, 63) == is_dismissing(said, at - 1)
  require every k in 0..block_size {
    token = padded_token(said, at + k)
    has_bit(seeds, k)
        == (token == tokens.measure
          or (tokens.is_numeral_or_unknown(token) and not is_announcing(said, at + k)))
      and has_bit(through, k) == (token == tokens.link)
  }

  claim every k in 0..block_size { has_bit(bits, k) == is_dismissing(said, at + k) }
}

proof fn marks_correcting(
  bits: u64,
  seeds: u64,
  through: u64,
  before: Bits,
  said: [Token],
  at: Int,
) {
  require at >= 0, is_extension(bits, seeds, through, before.correcting)
  require has_bit(before.correcting, 63) == is_correcting(said, at - 1)
  require every k in 0..block_size {
    token = padded_token(said, at + k)
    has_bit(seeds, k) == (token == tokens.correction)
      and has_bit(through, k) == not (tokens.is_in_number(token) or token == tokens.correction)
  }

  claim every k in 0..block_size { has_bit(bits, k) == is_correcting(said, at + k) }
}

proof fn marks_blank(bits: u64, seeds: u64, through: u64, before: Bits, said: [Token], at: Int) {
  require at >= 0, is_extension(bits, seeds, through, before.blank_so_far)
  require has_bit(before.blank_so_far, 63) == is_blank_so_far(said, at - 1)
  require every k in 0..block_size {
    has_bit(seeds, k) == ends_line(said, at + k)
      and has_bit(through, k) == tokens.is_punctuation(padded_token(said, at + k))
  }

  claim every k in 0..block_size { has_bit(bits, k) == is_blank_so_far(said, at + k) }
}
