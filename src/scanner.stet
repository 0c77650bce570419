// The hand-written tokenizer. It finds the edges of words 64 bytes at a time, and looks each word
// up in a perfect hash table.
import masks
import ./tokens { Token, of_kind, of_nonletter, plain_tokens, unknown_word }
import ./words { Kind, vocabulary }

const block_size = 64
const slot_bits = 10
const lower_case_bits: u64 = 0x2020_2020_2020_2020

// A known word. `head` and `tail` are its first and last eight letters, which is all of a word of
// up to sixteen. An empty slot has a size of 0.
type Slot { head: u64 = 0, tail: u64 = 0, size: u8 = 0, kind: Kind = :link }

const multiplier: u64 = find_multiplier()
const slots: List<Slot> = fill_slots()

// Replaces `found` with the tokens of the text.
pub simd fn tokenize(text: [u8], edit found: List<Token>) {
  tested claim found == plain_tokens(text)

  found.clear()
  var start: Size = 0

  // The range is inclusive so that a word that ends the text has something after it.
  for block in 0..=text.size by block_size {
    var others = ~letters_at(text, block)
    while others != 0 {
      at = block + masks.first_set_bit(others)
      others = masks.clear_first_set_bit(others)
      if start < at {
        found.push(look_up(text, start, at).map(of_kind) else unknown_word)
      }

      if at == text.size { return }
      if of_nonletter(text, at) is some(token) { found.push(token) }
      start = at + 1
    }
  }
}

// Returns a bit for each letter in the block that starts at `at`.
inline fn letters_at(line: [u8], at: Size) -> u64 {
  require at <= line.size

  if at + block_size <= line.size { return masks.bitmask_x64(k => line[at + k].is_letter()) }
  var padded = [u8(0); block_size]
  padded[..line.size - at].copy_from(line[at..])
  masks.bitmask_x64(k => padded[k].is_letter())
}

inline fn look_up(line: [u8], start: Size, end: Size) -> Kind? {
  require start < end <= line.size

  size = end - start
  head = head_of(line[start..], size)
  slot = slots[slot_of(head, size, multiplier)]
  if slot.head != head or Int(slot.size) != size { return none }
  if size > 8 and slot.tail != (line.load_le64(end - 8) | lower_case_bits) { return none }
  slot.kind
}

// Returns the first eight letters of the word at the start of `text`, in lower case.
inline fn head_of(text: [u8], size: Size) -> u64 {
  require size > 0

  (text.load_le64_padded() | lower_case_bits) & (u64.max_value() >> (64 - 8 * min(size, 8)))
}

// The size is mixed in because two words, such as "contact" and "contacting", may begin alike.
inline fn slot_of(head: u64, size: Size, by: u64) -> Int {
  Int(((head +% u64(size)) *% by) >> (64 - slot_bits))
}

fn slot_of_word(spelling: [u8], by: u64) -> Int {
  slot_of(head_of(spelling, spelling.size), spelling.size, by)
}

// Returns a multiplier that gives each known word a slot of its own. This runs at build time.
fn find_multiplier() -> u64 {
  var candidate: u64 = 1
  for _ in 0..10_000 {
    candidate *%= 0x9e37_79b9_7f4a_7c15
    used = Set.of(vocabulary.map(word => slot_of_word(word.spelling, candidate)))
    if used.size == vocabulary.size { return candidate }
  }

  panic("the vocabulary needs more slots, or two words have the same size and first eight letters")
}

fn fill_slots() -> List<Slot> {
  var filled = List.filled(1 << slot_bits, Slot {})
  for word in vocabulary {
    letters = word.spelling.bytes
    if letters.size > 16 { panic("a slot holds at most sixteen letters") }
    filled[slot_of_word(letters, multiplier)] = Slot {
      head: head_of(letters, letters.size),
      tail: letters.last_items(8).load_le64_padded(),
      size: u8(letters.size),
      kind: word.kind,
    }
  }

  filled
}
