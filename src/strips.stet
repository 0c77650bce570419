// Prepares a text for either tokenizer, a few kilobytes at a time. Each byte becomes a 5-bit code,
// and a mask says where the tokens start. Telling one word from another is left to the tokenizer.
import masks
import ./tokens { Token }

pub const block_size = 64
pub const max_blocks = 64
pub const strip_size = max_blocks * block_size

// A space's code is 0, the letters' are 1 to 26, and these tokens have the rest.
pub const nonletters: [Token; 5] = [
  tokens.line_end,
  tokens.colon,
  tokens.pause,
  tokens.mark,
  tokens.numeral,
]

pub const first_nonletter_code: u8 = 27

pub fn code_of_letter(letter: u8) -> u8 { letter & 31 }

fn code_of(token: Token) -> u8 {
  first_nonletter_code + u8(nonletters.find(token) else panic("it's a word"))
}

const pause_code: u8 = code_of(tokens.pause)
const mark_code: u8 = code_of(tokens.mark)

// The codes of the first 64 bytes. Any later byte is a letter or a mark.
const low_codes: [u8; 64] = fill_low_codes()

fn fill_low_codes() -> [u8; 64] {
  var codes = [mark_code; 64]
  for byte in " \t\r\u{c}".bytes { codes[byte] = 0 }
  for byte in ",.;!?".bytes { codes[byte] = pause_code }
  for byte in "0123456789".bytes { codes[byte] = code_of(tokens.numeral) }
  codes[u8('\n')] = code_of(tokens.line_end)
  codes[u8(':')] = code_of(tokens.colon)
  codes
}

// A word may run past the end of its strip, so `codes` and `letters` go on for one more block.
pub data Strip {
  block_count: BlockCount = 0,
  codes: [u8; strip_size + block_size] = [0; strip_size + block_size],
  letters: [u64; max_blocks + 1] = [0; max_blocks + 1],
  starts: [u64; max_blocks + 1] = [0; max_blocks + 1],
}

type BlockCount = Int where 0 <= it <= max_blocks

// Loads the strip that starts at `text[from]`. `last_flag` is added to each token's last code.
pub inline fn Strip.load(edit self, text: [u8], from: Size, last_flag: u8) {
  require from < text.size

  @block_count = min((text.size - from).ceil_div(block_size), max_blocks)
  var ends_in_letter = u64(from > 0 and text[from - 1].is_letter())
  var padded = [u8(0); block_size + 1]
  for block in 0..=@block_count {
    at = from + block * block_size
    if at + block_size < text.size {
      @load_block(block, text[at..=at + block_size], last_flag, edit ends_in_letter)
    } else {
      rest = text[min(at, text.size)..]
      padded.fill(' ')
      padded[..rest.size].copy_from(rest)
      @load_block(block, padded, last_flag, edit ends_in_letter)
    }
  }
}

inline fn Strip.load_block(
  edit self,
  block: BlockCount,
  bytes: [u8],
  last_flag: u8,
  edit ends_in_letter: u64,
) {
  require bytes.size == block_size + 1

  var codes = [u8(0); block_size]
  for k in 0..block_size { codes[k] = code_at(bytes[k], bytes[k + 1], last_flag) }
  letters = masks.bitmask_x64(k => is_letter(bytes[k]))
  nonspaces = masks.bitmask_x64(k => codes[k] != last_flag)

  for k in 0..block_size { @codes[block * block_size + k] = codes[k] }
  @letters[block] = letters
  @starts[block] = nonspaces & ~(letters & ((letters <<% 1) | ends_in_letter))
  ends_in_letter = letters >> 63
}

inline fn code_at(byte: u8, next: u8, last_flag: u8) -> u8 {
  low_code = low_codes[byte & 63]
  by_itself = if byte < 64 { low_code } else { mark_code }
  nonletter = if (byte == ':') & is_numeral(next) { pause_code } else { by_itself }
  letter = code_of_letter(byte) | (if is_letter(next) { 0 } else { last_flag })
  if is_letter(byte) { letter } else { nonletter | last_flag }
}

// In vector code, these take a third of the instructions that the prelude's tests do.
inline fn is_letter(byte: u8) -> Bool { ((byte | 0x20) -% 'a') < 26 }

inline fn is_numeral(byte: u8) -> Bool { (byte -% '0') < 10 }

// A bit's position in a mask, or 64.
pub type Offset = Int where 0 <= it <= block_size

// Calls `store` with the index and the position of each bit of the mask, and returns their count.
// It always makes `usual` calls or more, so that its branches can be predicted. The caller has to
// ignore what the extra ones store.
pub inline fn each_bit(mask: u64, usual: Offset, store: fn(masks.Lane64, Offset)) -> Offset {
  var left = mask
  for index in 0..usual {
    store(index, masks.first_set_bit(left))
    left = masks.clear_first_set_bit(left)
  }

  count = mask.count_ones()
  for index in usual..count {
    store(index, masks.first_set_bit(left))
    left = masks.clear_first_set_bit(left)
  }

  count
}

// Few blocks of speech have more tokens than this.
pub const usual_tokens_in_block = 18
