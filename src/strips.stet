// Prepares a text for either tokenizer, a few kilobytes at a time. Each byte becomes a 6-bit code,
// and a mask says where the tokens start. Telling one word from another is left to the tokenizer.
import masks
import ./tokens { Token, is_letter_at, nonletter_at, nonletters, starts_token }

part proofs/strips

pub const block_size = 64
pub const max_blocks = 64
pub const strip_size = max_blocks * block_size

// A byte's code depends on this many bytes before it, and on one after it.
const look_back = 4
const window_size = look_back + block_size + 1

// The letters' codes are 1 to 26, and the nonletters have the next. A space's is 0, and since a
// space starts no token, a typed point can have that code too.
pub const first_nonletter_code: u8 = 27
pub const code_count = Int(first_nonletter_code) + nonletters.size

pub fn code_of_letter(letter: u8) -> u8 { letter & 31 }

fn code_of(token: Token) -> u8 {
  first_nonletter_code + u8(nonletters.find(token) else panic("it's a word"))
}

const pause_code: u8 = code_of(tokens.pause)
const mark_code: u8 = code_of(tokens.mark)

// The codes of the first 64 bytes. Any later byte is a letter or a mark.
const low_codes: [u8; 64] = fill_low_codes()

fn fill_low_codes() -> [u8; 64] {
  var codes = [mark_code; 64]
  for byte in " \t\r\u{c}".bytes { codes[byte] = 0 }
  for byte in ",.;!?".bytes { codes[byte] = pause_code }
  for value, byte in "0123456789".bytes { codes[byte] = code_of(tokens.of_numeral(u8(value))) }
  codes[u8('\n')] = code_of(tokens.line_end)
  codes[u8(':')] = code_of(tokens.colon)
  codes
}

// A word may run past the end of its strip, so `codes` and `letters` go on for one more block.
pub data Strip {
  block_count: BlockCount = 0,
  codes: [u8; strip_size + block_size] = [0; strip_size + block_size],
  letters: [u64; max_blocks + 1] = [0; max_blocks + 1],
  starts: [u64; max_blocks + 1] = [0; max_blocks + 1],
}

type BlockCount = Int where 0 <= it <= max_blocks

// Whether this is the strip that starts at `text[from]`.
pub spec fn Strip.is_loaded(self, text: [u8], from: Int, last_flag: u8) -> Bool {
  @block_count == min((text.size - from).ceil_div(block_size), max_blocks)
    and @has_blocks(text, from, last_flag, @block_count + 1)
}

pub spec fn Strip.has_blocks(self, text: [u8], from: Int, last_flag: u8, count: Int) -> Bool {
  count <= max_blocks + 1
    and (every at in 0..count * block_size { @codes[at] == code_in(text, from + at, last_flag) })
    and every block in 0..count {
      marks_letters(@letters[block], text, from + block * block_size)
        and marks_starts(@starts[block], text, from + block * block_size)
    }
}

pub spec fn marks_letters(mask: u64, text: [u8], from: Int) -> Bool {
  opaque

  every k in 0..block_size { has_bit(mask, k) == is_letter_at(text, from + k) }
}

pub spec fn marks_starts(mask: u64, text: [u8], from: Int) -> Bool {
  opaque

  every k in 0..block_size { has_bit(mask, k) == starts_token(text, from + k) }
}

pub spec fn code_in(text: [u8], at: Int, last_flag: u8) -> u8 {
  opaque

  if tokens.is_typed_point_at(text, at) { return last_flag }
  code_for(tokens.byte_at(text, at), tokens.byte_at(text, at + 1), last_flag)
}

pub spec fn code_for(byte: u8, next: u8, last_flag: u8) -> u8 {
  if byte.is_letter() {
    return (byte & 31) | (if next.is_letter() { 0 } else { last_flag })
  }

  token = tokens.of_nonletter(byte, next) else return last_flag
  u8(first_nonletter_code + tokens.nonletter_index(token)) | last_flag
}

// Loads the strip that starts at `text[from]`. `last_flag` is added to each token's last code.
pub inline fn Strip.load(edit self, text: [u8], from: Size, last_flag: u8) {
  require from < text.size
  proved require last_flag is 0 | 0x80
  claim @is_loaded(text, from, last_flag)
  claim every at in (@block_count + 1) * block_size..@codes.size {
    @codes[at] == (old self).codes[at]
  }

  @block_count = min((text.size - from).ceil_div(block_size), max_blocks)
  var ends_in_letter = u64(from > 0 and text[from - 1].is_letter())
  var padded = [u8(0); window_size]
  for block in 0..@block_count + 1 {
    at = from + block * block_size
    if look_back <= at and at + block_size < text.size {
      @load_block(
        block,
        text[at - look_back..=at + block_size],
        last_flag,
        edit ends_in_letter,
        proof_only(text),
        from,
      )
    } else {
      for k in 0..window_size { padded[k] = text.get(at - look_back + k) else ' ' }
      @load_block(block, padded, last_flag, edit ends_in_letter, proof_only(text), from)
    }
  }
}

inline fn Strip.load_block(
  edit self,
  block: BlockCount,
  window: [u8],
  last_flag: u8,
  edit ends_in_letter: u64,
  text: ProofOnly<[u8]>,
  from: Size,
) {
  spec at = from + block * block_size
  require window.size == window_size
  proved require last_flag is 0 | 0x80, @has_blocks(text, from, last_flag, block)
  proved require every k in 0..window_size { window[k] == tokens.byte_at(text, at - look_back + k) }
  proved require ends_in_letter == u64(is_letter_at(text, at - 1))
  claim @has_blocks(text, from, last_flag, block + 1) and @block_count == old @block_count
  claim every i in (block + 1) * block_size..@codes.size { @codes[i] == (old self).codes[i] }
  claim ends_in_letter == u64(is_letter_at(text, at + block_size - 1))

  bytes = window[look_back..]
  var codes = [u8(0); block_size]
  for k in 0..block_size {
    invariant every i in 0..k { codes[i] == code_in(text, at + i, last_flag) }

    code = code_at(bytes[k], bytes[k + 1], last_flag)
    codes[k] = if is_typed_point(window, k + look_back) { last_flag } else { code }
  }

  letters = masks.bitmask_x64(k => is_letter(bytes[k]))
  nonspaces = masks.bitmask_x64(k => (codes[k] != last_flag) | (bytes[k] == '.'))
  proof finds_starts(text, at, last_flag, letters, nonspaces, ends_in_letter)

  for k in 0..block_size { @codes[block * block_size + k] = codes[k] }
  @letters[block] = letters
  @starts[block] = nonspaces & ~(letters & ((letters <<% 1) | ends_in_letter))
  ends_in_letter = letters >> 63
}

inline fn code_at(byte: u8, next: u8, last_flag: u8) -> u8 {
  claim result == code_for(byte, next, last_flag)

  low_code = low_codes[byte & 63]
  by_itself = if byte < 64 { low_code } else { mark_code }
  nonletter = if (byte == ':') & is_numeral(next) { pause_code } else { by_itself }
  letter = code_of_letter(byte) | (if is_letter(next) { 0 } else { last_flag })
  if is_letter(byte) { letter } else { nonletter | last_flag }
}

inline fn is_typed_point(bytes: [u8], at: Size) -> Bool {
  (bytes[at] == '.')
    & (not is_numeral(bytes[at - 4]))
    & is_numeral(bytes[at - 3])
    & is_numeral(bytes[at - 2])
    & is_numeral(bytes[at - 1])
    & is_numeral(bytes[at + 1])
}

// In vector code, these take a third of the instructions that the prelude's tests do.
inline fn is_letter(byte: u8) -> Bool { ((byte | 0x20) -% 'a') < 26 }

inline fn is_numeral(byte: u8) -> Bool { (byte -% '0') < 10 }

// A bit's position in a mask, or 64.
pub type Offset = Int where 0 <= it <= block_size

// The positions of a mask's bits, in order.
pub spec fn set_bits(mask: u64) -> [Int] {
  decreases mask
  claim every at in result { has_bit(mask, at) }

  if mask == 0 { return [] }
  [masks.first_set_bit(mask)] + set_bits(masks.clear_first_set_bit(mask))
}

// Stores an item for the position of each bit of the mask, and returns their count. It always
// stores `usual` items or more, so that its branches can be predicted. The caller has to ignore the
// extra ones.
pub inline fn store_each_bit<T: Plain>(
  mask: u64,
  usual: Offset,
  edit stored: [T],
  item_at: fn(Offset) -> T,
) -> Offset {
  require stored.size == block_size
  spec positions = set_bits(mask)
  claim result == positions.size
  claim every i in 0..result { identical(stored[i], item_at(positions[i])) }

  proof counts_set_bits(mask)
  var left = mask
  for index in 0..usual {
    invariant set_bits(left) == positions[min(index, positions.size)..]
    invariant every i in 0..min(index, positions.size) {
      identical(stored[i], item_at(positions[i]))
    }

    stored[index] = item_at(masks.first_set_bit(left))
    left = masks.clear_first_set_bit(left)
  }

  count = mask.count_ones()
  for index in usual..count {
    invariant set_bits(left) == positions[min(index, positions.size)..]
    invariant every i in 0..min(index, positions.size) {
      identical(stored[i], item_at(positions[i]))
    }

    stored[index] = item_at(masks.first_set_bit(left))
    left = masks.clear_first_set_bit(left)
  }

  count
}

// Few blocks of speech have more tokens than this.
pub const usual_tokens_in_block = 18
