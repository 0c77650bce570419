// Finds the numbers that may be frequencies, 64 tokens at a time. Most numbers are call signs,
// headings and levels, and nothing needs to read those.
//
// A number is passed over only if it's a run of at most five words with no "decimal", and its lead
// is sure to be `other` or `measure`. src/mentions.stet never takes that for a frequency.
import masks
import cpu/simd512
import ./tokens { Token }

const block_size = 64

// A token in a number that has to be read. A number may have several.
pub data Suspect {
  at: Size,
  line: Size,  // The index of its line.
  line_start: Size,
  exchange_start: Size,  // Just past the latest blank line, or 0 if there's none.
}

// Calls `handle` with each suspect in some whole lines. Returns one more, for the lines' end.
pub inline fn each_suspect(said: [Token], handle: fn(Suspect)) -> Suspect {
  simd512.enable()
  var block = Suspect { at: 0, line: 0, line_start: 0, exchange_start: 0 }
  var before = Bits { line_ends: 1 << 63 }, padded = [tokens.unknown_word; block_size]
  while block.at < said.size {
    rest = said[block.at..]
    if rest.size < block_size { padded[..rest.size].copy_from(rest) }
    bits = bits_of(if rest.size < block_size { padded[..] } else { rest[..block_size] }, before)

    var left = bits.suspects
    while left != 0 {
      handle(block.advanced(bits, masks.first_set_bit(left)))
      left = masks.clear_first_set_bit(left)
    }

    block = block.advanced(bits, min(rest.size, block_size))
    before = bits
  }

  block
}

// Returns the place that's `count` tokens into the block that starts here.
inline fn Suspect.advanced(self, bits: Bits, count: Size) -> Suspect {
  require count <= block_size

  passed = if count == block_size { u64.max_value() } else { (u64(1) << count) - 1 }
  line_ends = bits.line_ends & passed
  blanks = bits.blank_lines & passed
  Suspect {
    at: @at + count,
    line: @line + line_ends.count_ones(),
    line_start: max(@line_start, (@at + line_ends.bit_width()) * Int(line_ends != 0)),
    exchange_start: max(@exchange_start, (@at + blanks.bit_width()) * Int(blanks != 0)),
  }
}

// A bit for each token of a block.
data Bits {
  line_ends: u64 = 0,
  blank_lines: u64 = 0,
  in_number: u64 = 0,
  third_in_number: u64 = 0,  // Or any later one.
  announcing: u64 = 0,       // The lead after it is `handoff` or `name`.
  dismissing: u64 = 0,       // The lead after it is sure to be `other` or `measure`.
  suspects: u64 = 0,
}

inline fn bits_of(block: [Token], before: Bits) -> Bits {
  require block.size == block_size

  line_ends = masks.bitmask_x64(k => block[k] == tokens.line_end)
  in_number = masks.bitmask_x64(k => tokens.is_in_number(block[k]))
  decimals = masks.bitmask_x64(k => block[k] == tokens.decimal)
  handoffs = masks.bitmask_x64(k => block[k] == tokens.handoff)
  measures = masks.bitmask_x64(k => block[k] == tokens.measure)
  links = masks.bitmask_x64(k => block[k] == tokens.link)
  unknowns = masks.bitmask_x64(k => block[k] >= tokens.numeral)
  fillers = masks.bitmask_x64(k => (block[k] == tokens.hesitation) | (block[k] == tokens.mark))

  announcing = extended(handoffs, unknowns | links | fillers, before.announcing)

  // A filler may be inside a number, so it never dismisses what follows it.
  dismissing = extended(measures | (unknowns & ~announcing), links, before.dismissing)

  after_number = shifted(in_number, before.in_number, 1)
  third_in_number = in_number & after_number & shifted(in_number, before.in_number, 2)
  sixth = third_in_number & shifted(third_in_number, before.third_in_number, 3)
  first = in_number & ~after_number
  Bits {
    line_ends,
    blank_lines: line_ends & shifted(line_ends, before.line_ends, 1),
    in_number,
    third_in_number,
    announcing,
    dismissing,
    suspects: (first & ~shifted(dismissing, before.dismissing, 1)) | decimals | sixth,
  }
}

// Moves each bit to a later token, and brings in the last of the block before.
inline fn shifted(bits: u64, before: u64, by: Int) -> u64 {
  require 0 < by < 64

  (bits <<% by) | (before >> (64 - by))
}

// Adds to `seeds` each run of `through` that follows one. The sum's carry travels along the run.
inline fn extended(seeds: u64, through: u64, before: u64) -> u64 {
  seeds | (through & ~(through +% (shifted(seeds, before, 1) & through)))
}
