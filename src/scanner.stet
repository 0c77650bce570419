// The hand-written tokenizer. It packs each word into a 64-bit key, and looks up sixteen keys at a
// time in a perfect hash table.
import cpu/simd
import cpu/simd512
import ./strips { Strip, block_size, max_blocks, strip_size }
import ./tokens { Token, tokens_between, tokens_of }
import ./words { longest_word, vocabulary }

part proofs/scanner_keys, proofs/scanner_strips

// A key has the token's first eight codes, a byte for each, and this flag on its last code.
const last_flag: u8 = 0x80
const last_flags: u64 = 0x8080_8080_8080_8080

// That leaves two bits of each letter's byte, which are just enough for two more codes.
const in_spare_bits: [u32; 256] = fill_spare_bits()

const lanes = 16
const slot_bits = 10
const multiplier: u64 = find_multiplier()

// A hash's top bits choose a slot. The slot has the other bits of its own hash, and then its token.
// No two keys have the same hash, as the multiplier is odd, so that's as good as comparing keys.
const slots: Table = fill_slots()

type Table = [u64; 1 << slot_bits]

// These have room for what's stored past a strip's last token.
type Heads = [u64; strip_size + block_size]
type LookedUp = [Token; strip_size + lanes]

// At most eight long words start in a block.
type Offsets = [u16; 8 * max_blocks + block_size]

// Replaces `found` with the tokens of the text.
pub simd fn tokenize(text: [u8], edit found: List<Token>) {
  claim found == tokens_of(text)
  claim never panics
  claim terminates

  simd512.enable()
  simd.enable_gathers()
  found.clear()

  var strip = Strip {}
  var heads: Heads = [0; strip_size + block_size], looked_up: LookedUp = [0; strip_size + lanes]
  for index in 0..text.size.ceil_div(strip_size) {
    invariant found == tokens_between(text, 0, index * strip_size)

    from = index * strip_size
    strip.load(text, from, last_flag)
    fold_long_words(edit strip, proof_only(text), from)
    count = gather_heads(strip, edit heads, proof_only(text), from)
    look_up_all(heads, count, edit looked_up)
    proof tokens.strip_is_added(
      text,
      from,
      from + strip.block_count * block_size,
      from + strip_size,
    )
    found.extend(looked_up[..count])
  }

  proof tokens.strip_is_added(text, 0, text.size, text.size.ceil_div(strip_size) * strip_size)
}

// Stores the first eight codes of each token, and returns their count.
inline fn gather_heads(strip: Strip, edit heads: Heads, text: ProofOnly<[u8]>, from: Size) -> Size {
  proved require has_keys(strip, text, from)
  claim are_heads(heads, result, tokens_between(text, from, from + strip.block_count * block_size))

  var count: Size = 0
  for block in 0..strip.block_count {
    // Looking up the heads so far would give the tokens of the blocks so far.
    invariant are_heads(heads, count, tokens_between(text, from, from + block * block_size))

    codes = strip.codes[block * block_size..][..block_size + 8]
    (starts, usual) = (strip.starts[block], strips.usual_tokens_in_block)
    spec before = heads
    added = strips.store_each_bit(
      starts,
      usual,
      edit heads[count..][..block_size],
      at => codes.load_le64(at),
    )
    proof heads_are_added(strip, text, from, block, before, heads, count)
    count += added
  }

  count
}

inline fn look_up_all(heads: Heads, count: Size, edit looked_up: LookedUp) {
  claim every i in 0..count { looked_up[i] == token_of_key(up_to_last(heads[i])) }

  for at in 0..count by lanes { look_up(heads[at..][..lanes], edit looked_up[at..][..lanes]) }
}

// Puts the ninth and tenth codes of each long word in the spare bits of its first eight.
inline fn fold_long_words(edit strip: Strip, text: ProofOnly<[u8]>, from: Size) {
  proved require strip.is_loaded(text, from, last_flag)
  claim has_keys(strip, text, from) and strip.block_count == old strip.block_count

  var offsets: Offsets = [0; 8 * max_blocks + block_size]
  count = find_long_words(strip, edit offsets, text, from)
  spec size = strip.block_count * block_size
  for done, at in offsets[..count] {
    invariant are_folded(
      strip.codes,
      text,
      from,
      size,
      if done < count { offsets[done] } else { size },
    )

    spec before = strip.codes
    edit word = strip.codes[at..][..longest_word]
    tail = up_to_last(u64(word.load_le16(8)))
    word.store_le64(0, with_tail(word.load_le64(0), tail))
    proof folds_one_more(
      before,
      strip.codes,
      text,
      from,
      size,
      at,
      if done + 1 < count { offsets[done + 1] } else { size },
    )
  }

  proof folded_words_have_keys(strip.codes, text, from, size)
}

// Stores where each word of more than eight letters starts, and returns their count.
inline fn find_long_words(
  strip: Strip,
  edit offsets: Offsets,
  text: ProofOnly<[u8]>,
  from: Size,
) -> Size {
  proved require strip.is_loaded(text, from, last_flag)
  claim are_long_words(offsets, result, text, from, strip.block_count * block_size)

  var long_starts = [u64(0); max_blocks]
  for block in 0..max_blocks {
    invariant every i in 0..block {
      long_starts[i] == long_starts_of(strip.starts[i], strip.letters[i], strip.letters[i + 1])
    }

    long_starts[block] =
      long_starts_of(strip.starts[block], strip.letters[block], strip.letters[block + 1])
  }

  var count: Size = 0
  for block in 0..strip.block_count {
    proof long_words_are_apart(offsets, count, text, from, block * block_size)
    spec before = offsets
    added = strips.store_each_bit(
      long_starts[block],
      2,
      edit offsets[count..][..block_size],
      at => u16(block * block_size + at),
    )
    proof marks_long_words(
      strip.starts[block],
      strip.letters[block],
      strip.letters[block + 1],
      text,
      from + block * block_size,
    )
    proof long_words_are_added(
      before,
      offsets,
      count,
      long_starts[block],
      text,
      from,
      block * block_size,
    )
    count += added
  }

  count
}

inline fn long_starts_of(starts: u64, letters: u64, next_letters: u64) -> u64 {
  var long = starts
  for ahead in 0..=8 {
    long &= (letters >> ahead) | (next_letters <<% 1 <<% (63 - ahead))
  }

  long
}

// Drops what follows the token's last code.
inline fn up_to_last(codes: u64) -> u64 {
  flags = codes & last_flags
  codes & (flags ^ (flags -% 1))
}

inline fn with_tail(head: u64, tail: u64) -> u64 {
  head | u64(in_spare_bits[u8.wrap(tail)]) | (u64(in_spare_bits[u8.wrap(tail >> 8)]) << 32)
}

inline fn look_up(heads: [u64], edit found: [Token]) {
  require heads.size == lanes, found.size == lanes
  claim every k in 0..lanes { found[k] == token_of_key(up_to_last(heads[k])) }

  var hashes = [u64(0); lanes], rests = [u64(0); lanes]
  for k in 0..lanes { hashes[k] = up_to_last(heads[k]) *% multiplier }
  for k in 0..lanes {
    rests[k] = slots[slot_of(hashes[k])] ^ (hashes[k] <<% slot_bits)
  }

  // If the hash matched, only the token is left. Anything else is larger than every token.
  for k in 0..lanes { found[k] = u8(min(rests[k], u64(tokens.unknown_word))) }
}

inline fn slot_of(hash: u64) -> Int { Int(hash >> (64 - slot_bits)) }

// The rest of this file runs at build time.

fn fill_spare_bits() -> [u32; 256] {
  var spread = [u32(0); 256]
  for byte in 0..256 {
    for pair in 0..4 {
      spread[byte] |= u32((byte >> (2 * pair)) & 3) << (8 * pair + 5)
    }
  }

  spread
}

data Entry { key: u64, token: Token }

fn entries() -> List<Entry> {
  var all = vocabulary.map(word => {
    Entry { key: key_of(word.spelling), token: tokens.of_kind(word.kind) }
  })

  for index, token in tokens.nonletters {
    all.push(Entry { key: u64((strips.first_nonletter_code + u8(index)) | last_flag), token })
  }

  all.push(Entry { key: u64(last_flag), token: tokens.typed_point })
  all
}

fn key_of(spelling: [u8]) -> u64 {
  require 1 <= spelling.size <= longest_word, "a key has room for ten letters"
  claim never panics
  claim if words.is_spelling(spelling) { result == key_at(spelling, 0) }

  var codes = [u8(0); longest_word]
  for at, letter in spelling { codes[at] = strips.code_of_letter(letter) }
  codes[spelling.size - 1] |= last_flag
  proof spelling_has_key(spelling, codes)
  with_tail(codes.load_le64(0), u64(codes.load_le16(8)))
}

// Returns an odd multiplier that gives each entry a slot of its own.
fn find_multiplier() -> u64 {
  all = entries()
  var candidate: u64 = 1
  for _ in 0..100_000 {
    candidate *%= 0x9e37_79b9_7f4a_7c15
    if spreads(all, candidate) { return candidate }
  }

  panic("the vocabulary needs more slots")
}

fn spreads(all: [Entry], by: u64) -> Bool {
  var is_used = [false; 1 << slot_bits]
  for entry in all {
    if replace(edit is_used[slot_of(entry.key *% by)], true) { return false }
  }

  true
}

fn fill_slots() -> Table {
  var filled = [u64(tokens.unknown_word); 1 << slot_bits]
  for entry in entries() {
    hash = entry.key *% multiplier
    filled[slot_of(hash)] = (hash <<% slot_bits) | u64(entry.token)
  }

  filled
}
