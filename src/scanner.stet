// The hand-written tokenizer. It packs each word into a 64-bit key, and looks up sixteen keys at a
// time in a perfect hash table.
import cpu/simd
import cpu/simd512
import ./strips { Strip, block_size, max_blocks, strip_size }
import ./tokens { Token }
import ./words { longest_word, vocabulary }

// A key has the token's first eight codes, a byte for each, and this flag on its last code.
const last_flag: u8 = 0x80
const last_flags: u64 = 0x8080_8080_8080_8080

// That leaves two bits of each byte, which are just enough for two more codes.
const in_spare_bits: [u32; 256] = fill_spare_bits()

const lanes = 16
const slot_bits = 10
const multiplier: u64 = find_multiplier()

// A hash's top bits choose a slot. The slot has the other bits of its own hash, and then its token.
// No two keys have the same hash, as the multiplier is odd, so that's as good as comparing keys.
const slots: [u64; 1 << slot_bits] = fill_slots()

// Replaces `found` with the tokens of the text.
pub simd fn tokenize(text: [u8], edit found: List<Token>) {
  tested claim found == tokens.plain_tokens(text)

  simd512.enable()
  simd.enable_gathers()
  found.clear()

  // These have room for what's stored past the last token.
  var strip = Strip {}
  var heads = [u64(0); strip_size + block_size], looked_up = [u8(0); strip_size + lanes]
  for from in 0..text.size by strip_size {
    strip.load(text, from, last_flag)
    fold_long_words(edit strip)

    var count: Size = 0
    for block in 0..strip.block_count {
      codes = strip.codes[block * block_size..][..block_size + 8]
      edit stored = heads[count..][..block_size]
      (starts, usual) = (strip.starts[block], strips.usual_tokens_in_block)
      count += strips.store_each_bit(starts, usual, edit stored, at => codes.load_le64(at))
    }

    for at in 0..count by lanes { look_up(heads[at..][..lanes], edit looked_up[at..][..lanes]) }
    found.extend(looked_up[..count])
  }
}

// Puts the ninth and tenth codes of each long word in the spare bits of its first eight.
inline fn fold_long_words(edit strip: Strip) {
  var long_starts = [u64(0); max_blocks]
  for block in 0..max_blocks {
    var starts = strip.starts[block]
    for ahead in 0..=8 {
      starts &= (strip.letters[block] >> ahead) | (strip.letters[block + 1] <<% 1 <<% (63 - ahead))
    }

    long_starts[block] = starts
  }

  // At most eight long words start in a block.
  var offsets = [u16(0); 8 * max_blocks + block_size], count: Size = 0
  for block in 0..strip.block_count {
    edit stored = offsets[count..][..block_size]
    count += strips.store_each_bit(
      long_starts[block],
      2,
      edit stored,
      at => u16(block * block_size + at),
    )
  }

  for at in offsets[..count] {
    edit word = strip.codes[at..][..longest_word]
    tail = up_to_last(u64(word.load_le16(8)))
    word.store_le64(0, with_tail(word.load_le64(0), tail))
  }
}

// Drops what follows the token's last code.
inline fn up_to_last(codes: u64) -> u64 {
  flags = codes & last_flags
  codes & (flags ^ (flags -% 1))
}

inline fn with_tail(head: u64, tail: u64) -> u64 {
  head | u64(in_spare_bits[u8.wrap(tail)]) | (u64(in_spare_bits[u8.wrap(tail >> 8)]) << 32)
}

inline fn look_up(heads: [u64], edit found: [Token]) {
  require heads.size == lanes, found.size == lanes

  var hashes = [u64(0); lanes], rests = [u64(0); lanes]
  for k in 0..lanes { hashes[k] = up_to_last(heads[k]) *% multiplier }
  for k in 0..lanes {
    rests[k] = slots[slot_of(hashes[k])] ^ (hashes[k] <<% slot_bits)
  }

  // If the hash matched, only the token is left. Anything else is larger than every token.
  for k in 0..lanes { found[k] = u8(min(rests[k], u64(tokens.unknown_word))) }
}

inline fn slot_of(hash: u64) -> Int { Int(hash >> (64 - slot_bits)) }

// The rest of this file runs at build time.

fn fill_spare_bits() -> [u32; 256] {
  var spread = [u32(0); 256]
  for byte in 0..256 {
    for pair in 0..4 {
      spread[byte] |= u32((byte >> (2 * pair)) & 3) << (8 * pair + 5)
    }
  }

  spread
}

data Entry { key: u64, token: Token }

fn entries() -> List<Entry> {
  var all = vocabulary.map(word => {
    Entry { key: key_of(word.spelling), token: tokens.of_kind(word.kind) }
  })

  for index, token in strips.nonletters {
    all.push(Entry { key: u64((strips.first_nonletter_code + u8(index)) | last_flag), token })
  }

  all
}

fn key_of(spelling: [u8]) -> u64 {
  if spelling.size > 10 { panic("a key has room for ten letters") }
  var codes = [u8(0); longest_word]
  for at, letter in spelling { codes[at] = strips.code_of_letter(letter) }
  codes[spelling.size - 1] |= last_flag
  with_tail(codes.load_le64(0), u64(codes.load_le16(8)))
}

// Returns an odd multiplier that gives each entry a slot of its own.
fn find_multiplier() -> u64 {
  all = entries()
  var candidate: u64 = 1
  for _ in 0..100_000 {
    candidate *%= 0x9e37_79b9_7f4a_7c15
    if spreads(all, candidate) { return candidate }
  }

  panic("the vocabulary needs more slots")
}

fn spreads(all: [Entry], by: u64) -> Bool {
  var is_used = [false; 1 << slot_bits]
  for entry in all {
    if replace(edit is_used[slot_of(entry.key *% by)], true) { return false }
  }

  true
}

fn fill_slots() -> [u64; 1 << slot_bits] {
  var filled = [u64(tokens.unknown_word); 1 << slot_bits]
  for entry in entries() {
    hash = entry.key *% multiplier
    filled[slot_of(hash)] = (hash <<% slot_bits) | u64(entry.token)
  }

  filled
}
