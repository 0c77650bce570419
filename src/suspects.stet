// Finds the numbers that may be frequencies, 64 tokens at a time. Most numbers are call signs,
// headings and levels, and nothing needs to read those.
//
// A number is passed over only if it's a run of at most five words with no point, and its lead
// is sure to be `other` or `measure`. src/mentions.stet never takes that for a frequency. The first
// number after "correction" is always read.
import masks
import cpu/simd512
import ./lines
import ./tokens { Token }

part proofs/suspects

const block_size = 64

// A token in a number that has to be read. A number may have several.
pub data Suspect {
  at: Size,
  line: Size,  // The index of its line.
  line_start: Size,
  exchange_start: Size,  // Just past the latest blank line, or 0 if there's none.
}

// Whether its line and its exchange are those of its place.
pub spec fn Suspect.is_place_in(self, said: [Token]) -> Bool {
  @at <= said.size
    and @line == lines.count_before(said, @at)
    and @line_start == lines.line_start(said, @at)
    and @exchange_start == lines.exchange_start(said, @at)
}

// Whether the token is a point, the sixth of a run, or the first of one that isn't dismissed or
// follows a correction.
pub spec fn is_suspect(said: [Token], at: Int) -> Bool {
  is_in_number(said, at)
    and (said[at] is tokens.decimal | tokens.typed_point
      or (is_third(said, at) and is_third(said, at - 3))
      or is_correcting(said, at - 1)
      or not (is_in_number(said, at - 1) or is_dismissing(said, at - 1)))
}

pub spec fn has_no_suspect(said: [Token], from: Int, to: Int) -> Bool {
  every at in from..to { not is_suspect(said, at) }
}

pub spec fn is_in_number(said: [Token], at: Int) -> Bool {
  tokens.is_in_number(tokens.token_in(said, at))
}

spec fn is_third(said: [Token], at: Int) -> Bool {
  is_in_number(said, at) and is_in_number(said, at - 1) and is_in_number(said, at - 2)
}

pub spec fn is_announcing(said: [Token], at: Int) -> Bool {
  decreases at + 1

  if at < 0 { return false }
  token = padded_token(said, at)
  token == tokens.handoff
    or (is_announcing(said, at - 1)
      and (tokens.is_numeral_or_unknown(token)
        or token is tokens.link | tokens.hesitation | tokens.mark | tokens.correction))
}

pub spec fn is_dismissing(said: [Token], at: Int) -> Bool {
  decreases at + 1

  if at < 0 { return false }
  token = padded_token(said, at)
  token == tokens.measure
    or (tokens.is_numeral_or_unknown(token) and not is_announcing(said, at))
    or (token == tokens.link and is_dismissing(said, at - 1))
}

pub spec fn is_correcting(said: [Token], at: Int) -> Bool {
  decreases at + 1

  if at < 0 { return false }
  token = padded_token(said, at)
  token == tokens.correction or (is_correcting(said, at - 1) and not tokens.is_in_number(token))
}

// A block at the end is filled up with unknown words, and a line ends just before the first.
pub spec fn padded_token(said: [Token], at: Int) -> Token {
  if at == -1 { tokens.line_end } else { said.get(at) else tokens.unknown_word }
}

// Goes through the suspects of some whole lines.
pub type Cursor {
  block: Suspect,  // The place where the block starts.
  bits: Bits,
  left: u64,                           // The block's suspects that are still to come.
  pub readonly from: ProofOnly<Size>,  // Just past the latest suspect.
}

pub spec fn Cursor.is_in(self, said: [Token]) -> Bool {
  opaque

  @block.is_place_in(said)
    and describes(@bits, said, @block.at)
    and @block.at <= @from <= @block.at + block_size
    and has_suspects(@left, said, @block.at, @from)
}

pub inline fn Cursor.new(said: [Token]) -> Cursor {
  claim result.is_in(said) and result.from == 0

  before = Bits { line_ends: 1 << 63, blank_so_far: 1 << 63 }
  bits = bits_at(said, 0, before)
  block = Suspect { at: 0, line: 0, line_start: 0, exchange_start: 0 }
  Cursor { block, bits, left: bits.suspects, from: proof_only(0) }
}

// Returns the next suspect, or else the place where the lines end.
pub inline fn Cursor.next(edit self, said: [Token]) -> Suspect {
  proved require @is_in(said), @from <= said.size
  claim result.is_place_in(said) and result.at >= old @from

  // No suspect is missed.
  claim has_no_suspect(said, old @from, result.at)
  claim if result.at < said.size {
    is_suspect(said, result.at) and @is_in(said) and @from == result.at + 1
  }

  while @left == 0 {
    invariant old @from <= @from <= said.size and @block.at <= @from <= @block.at + block_size
    invariant has_suspects(@left, said, @block.at, @from) and has_no_suspect(said, old @from, @from)

    rest = said.size - @block.at
    if rest <= block_size { return @block.advanced(@bits, rest, proof_only(said)) }
    @block = @block.advanced(@bits, block_size, proof_only(said))
    @bits = bits_at(said, @block.at, @bits)
    @left = @bits.suspects
    @from = proof_only(@block.at)
  }

  proof first_is_next(@left, said, @block.at, @from)
  suspect = @block.advanced(@bits, masks.first_set_bit(@left), proof_only(said))
  @left = masks.clear_first_set_bit(@left)
  @from = proof_only(suspect.at + 1)
  suspect
}

inline fn bits_at(said: [Token], at: Size, before: Bits) -> Bits {
  proved require describes(before, said, at - block_size)
  claim describes(result, said, at) and has_suspects(result.suspects, said, at, at)

  rest = said[at..]
  if rest.size >= block_size {
    return bits_of(rest[..block_size], before, proof_only(said), at)
  }

  var padded = [tokens.unknown_word; block_size]
  padded[..rest.size].copy_from(rest)
  bits_of(padded, before, proof_only(said), at)
}

// Returns the place that's `count` tokens into the block that starts here.
inline fn Suspect.advanced(self, bits: Bits, count: Size, said: ProofOnly<[Token]>) -> Suspect {
  require count <= block_size
  proved require @is_place_in(said), describes(bits, said, @at), @at + count <= said.size
  claim result.is_place_in(said) and result.at == @at + count

  proof counts_lines(bits, said, @at, count)
  passed = if count == block_size { u64.max_value() } else { (u64(1) << count) - 1 }
  line_ends = bits.line_ends & passed
  blanks = bits.blank_lines & passed
  Suspect {
    at: @at + count,
    line: @line + line_ends.count_ones(),
    line_start: max(@line_start, (@at + line_ends.bit_width()) * Int(line_ends != 0)),
    exchange_start: max(@exchange_start, (@at + blanks.bit_width()) * Int(blanks != 0)),
  }
}

// A bit for each token of a block.
data Bits {
  line_ends: u64 = 0,
  blank_so_far: u64 = 0,  // It's a line end, or only punctuation has come since one.
  blank_lines: u64 = 0,
  in_number: u64 = 0,
  third_in_number: u64 = 0,  // Or any later one.
  announcing: u64 = 0,       // The lead after it is `handoff` or `name`.
  dismissing: u64 = 0,       // The lead after it is sure to be `other` or `measure`.
  correcting: u64 = 0,       // No number has come since "correction".
  suspects: u64 = 0,
}

inline fn bits_of(block: [Token], before: Bits, said: ProofOnly<[Token]>, at: Size) -> Bits {
  require block.size == block_size
  proved require describes(before, said, at - block_size)
  proved require every k in 0..block_size { block[k] == padded_token(said, at + k) }
  claim describes(result, said, at) and has_suspects(result.suspects, said, at, at)

  simd512.enable()
  line_ends = masks.bitmask_x64(k => block[k] == tokens.line_end)
  punctuation = masks.bitmask_x64(k => tokens.is_punctuation(block[k]))
  in_number = masks.bitmask_x64(k => tokens.is_in_number(block[k]))
  points = masks.bitmask_x64(k => (block[k] == tokens.decimal) | (block[k] == tokens.typed_point))
  handoffs = masks.bitmask_x64(k => block[k] == tokens.handoff)
  measures = masks.bitmask_x64(k => block[k] == tokens.measure)
  links = masks.bitmask_x64(k => block[k] == tokens.link)
  corrections = masks.bitmask_x64(k => block[k] == tokens.correction)
  unknowns = masks.bitmask_x64(k => tokens.is_numeral_or_unknown(block[k]))
  fillers = masks.bitmask_x64(k => (block[k] == tokens.hesitation) | (block[k] == tokens.mark))

  blank_so_far = extended(line_ends, punctuation, before.blank_so_far)
  proof marks_blank(blank_so_far, line_ends, punctuation, before, said, at)

  in_name = unknowns | corrections | links | fillers
  announcing = extended(handoffs, in_name, before.announcing)
  proof marks_announcing(announcing, handoffs, in_name, before, said, at)

  // A filler may be inside a number, so it never dismisses what follows it.
  dismissing = extended(measures | (unknowns & ~announcing), links, before.dismissing)
  proof marks_dismissing(dismissing, measures | (unknowns & ~announcing), links, before, said, at)

  correcting = extended(corrections, ~(in_number | corrections), before.correcting)
  proof marks_correcting(correcting, corrections, ~(in_number | corrections), before, said, at)
  dismissed = shifted(dismissing, before.dismissing, 1) & ~shifted(correcting, before.correcting, 1)

  after_number = shifted(in_number, before.in_number, 1)
  third_in_number = in_number & after_number & shifted(in_number, before.in_number, 2)
  sixth = third_in_number & shifted(third_in_number, before.third_in_number, 3)
  first = in_number & ~after_number

  // Without this step, the proof of the suspects needs the longer search.
  prove every k in 0..block_size {
    has_bit(first, k) == (is_in_number(said, at + k) and not is_in_number(said, at + k - 1))
      and has_bit(sixth, k) == (is_third(said, at + k) and is_third(said, at + k - 3))
      and has_bit(dismissed, k)
        == (is_dismissing(said, at + k - 1) and not is_correcting(said, at + k - 1))
  }

  Bits {
    line_ends,
    blank_so_far,
    blank_lines: line_ends & shifted(blank_so_far, before.blank_so_far, 1),
    in_number,
    third_in_number,
    announcing,
    dismissing,
    correcting,
    suspects: (first & ~dismissed) | points | sixth,
  }
}

// Moves each bit to a later token, and brings in the last of the block before.
inline fn shifted(bits: u64, before: u64, by: Int) -> u64 {
  require 0 < by < 64
  claim every k in 0..64 {
    has_bit(result, k) == if k >= by { has_bit(bits, k - by) } else { has_bit(before, 64 + k - by) }
  }

  (bits <<% by) | (before >> (64 - by))
}

// Adds to `seeds` each run of `through` that follows one. The sum's carry travels along the run.
inline fn extended(seeds: u64, through: u64, before: u64) -> u64 {
  proved require seeds & through == 0
  claim is_extension(result, seeds, through, before)

  proof carries_extend(seeds, through, before)
  seeds | (through & ~(through +% (shifted(seeds, before, 1) & through)))
}
