// Why the automaton's state has the token that starts there.
part of search

const all_nodes: List<Node> = build_nodes()

const states_of_nodes: List<State> =
  List.filled_by(all_nodes.size, node => state_of(all_nodes, node))

const endings: List<List<u8>?> = all_nodes.map(node => node.ending)

// How the table is made isn't proved. The compiler checks all of it, and the proofs need it to
// pass.
const check: Check = Check { has_passed: is_right(next_states) }

type Check { has_passed: Bool }
  claim if @has_passed { is_right(next_states) }

// Whether every step leads to the node for the letters that have then been read.
fn is_right(table: Table) -> Bool {
  is_state(first_state) and is_between_words(first_state) and every _, state in states_of_nodes {
    misses_no_word(table, state) and every code in 0..strips.code_count {
      table.get(Int(state ^ u16(code))) is some(next) and is_step(state, u8(code), next)
    }
  }
}

fn misses_no_word(table: Table, state: State) -> Bool {
  some(some(ending)) = endings.get(state / row_size) else return true
  vocabulary.all(word => {
    letter = word.spelling.bytes.get(word.spelling.size - ending.size - 1) else return true
    not word.spelling.bytes.ends_with(ending)
      or endings.get(table[state ^ u16(letter % 32)] / row_size) is some(some(_))
  })
}

fn is_state(state: State) -> Bool {
  states_of_nodes.get(state / row_size) == state and state / row_size < endings.size
}

fn is_between_words(state: State) -> Bool {
  endings.get(state / row_size) is some(some(ending)) and ending.is_empty()
}

fn is_step(state: State, code: u8, next: State) -> Bool {
  if not (is_state(state) and is_state(next)) { return false }
  token = u8(next % row_size)
  if not is_letter_code(code) {
    return is_between_words(next) and code_of_nonletter(token) == code
  }

  letter = code + 96
  match (endings[state / row_size], endings[next / row_size]) {
    (some(before), some(after)) =>
      after.first() == letter and after[1..] == before and token == tokens.of_word(after)
    (_, after) => token == tokens.unknown_word and after is none
  }
}

fn is_letter_code(code: u8) -> Bool { 1 <= code <= 26 }

fn code_of_nonletter(token: Token) -> Int {
  if token == tokens.typed_point {
    0
  } else {
    tokens.nonletter_index(token) + strips.first_nonletter_code
  }
}

spec fn are_codes(codes: [u8]) -> Bool {
  every code in codes { code < strips.code_count }
}

// The letters from `codes[at]` to the end of their word, or to `end`.
spec fn letters_at(codes: [u8], at: Int, end: Int) -> [u8] {
  decreases end - at
  claim result.size <= max(end - at, 0)

  if not (0 <= at < min(end, codes.size) and is_letter_code(codes[at])) { return [] }
  [u8(codes[at] + 96)] + letters_at(codes, at + 1, end)
}

spec fn stands_for(state: State, letters: [u8]) -> Bool {
  is_state(state) and match endings[state / row_size] {
    some(ending) => ending == letters
    none => every word in vocabulary { not is_ending(letters, word.spelling.bytes) }
  }
}

spec fn is_ending(letters: [u8], spelling: [u8]) -> Bool {
  letters.size <= spelling.size and spelling[spelling.size - letters.size..] == letters
}

spec fn steps_in_lane(strip: Strip) -> Int {
  min(strip.block_count * block_size, lane_size) + longest_word
}

spec fn has_read(state: State, codes: [u8], steps: Int, lane: Int, at: Int) -> Bool {
  opaque

  stands_for(state, letters_at(codes, lane * lane_size + at, lane * lane_size + steps))
}

spec fn has_token(state: u8, codes: [u8], steps: Int, lane: Int, at: Int) -> Bool {
  opaque

  offset = lane * lane_size + at
  code = codes.get(offset) else return false
  if not is_letter_code(code) { return code_of_nonletter(state % row_size) == code }
  state % row_size == token_of_letters(letters_at(codes, offset, lane * lane_size + steps))
}

spec fn token_of_letters(letters: [u8]) -> Token {
  opaque

  index =
    vocabulary.find_where(word => word.spelling.bytes == letters) else return tokens.unknown_word
  tokens.of_kind(vocabulary[index].kind)
}

spec fn is_trail(trail: Trail, strip: Strip) -> Bool {
  steps = steps_in_lane(strip)
  every slot in 0..steps * lanes {
    has_token(trail[slot], strip.codes, steps, slot % lanes, slot / lanes)
  }
}

proof fn starts_between_words(codes: [u8], steps: Int) {
  claim every lane in 0..lanes { has_read(first_state, codes, steps, lane, steps) }

  prove check.has_passed
}

proof fn table_has_steps(table: Table, state: State, code: u8) {
  require is_right(table), is_state(state), code < strips.code_count
  claim is_step(state, code, table[state ^ u16(code)]) and misses_no_word(table, state)
}

proof fn step_reads_letter(table: Table, state: State, code: u8, next: State, letters: [u8]) {
  spec longer = [u8(code + 96)] + letters

  require is_letter_code(code), is_step(state, code, next), stands_for(state, letters)

  require next == table[state ^ u16(code)], misses_no_word(table, state)

  claim stands_for(next, longer) and next % row_size == token_of_letters(longer)

  // A word that ends with the longer run ends with the shorter one, after this letter.
  prove every word in vocabulary {
    if is_ending(longer, word.spelling.bytes) {
      is_ending(letters, word.spelling.bytes)
        and word.spelling.bytes[word.spelling.size - letters.size - 1] == code + 96
    }
  }
}

proof fn takes_a_step(state: State, codes: [u8], steps: Int, lane: Int, at: Int) {
  spec offset = lane * lane_size + at

  require 0 <= offset < codes.size,
    at < steps,
    are_codes(codes),
    has_read(state, codes, steps, lane, at + 1)

  spec next = next_states[state ^ u16(codes[offset])]
  claim has_read(next, codes, steps, lane, at) and has_token(u8.wrap(next), codes, steps, lane, at)

  unfold has_read(state, codes, steps, lane, at + 1)
  unfold has_read(next, codes, steps, lane, at)
  unfold has_token(u8.wrap(next), codes, steps, lane, at)
  prove check.has_passed
  table_has_steps(next_states, state, codes[offset])
  prove u8.wrap(next) % row_size == next % row_size
  if is_letter_code(codes[offset]) {
    step_reads_letter(
      next_states,
      state,
      codes[offset],
      next,
      letters_at(codes, offset + 1, lane * lane_size + steps),
    )
  }
}

proof fn letters_spell_word(
  codes: [u8],
  offset: Int,
  end: Int,
  text: [u8],
  at: Int,
  spelling: [u8],
) {
  require 0 <= offset,
    offset + spelling.size < end <= codes.size,
    every letter in spelling { 'a' <= letter <= 'z' }
  require every i in offset..offset + spelling.size + 1 {
    codes[i] == strips.code_in(text, at + i - offset, 0)
  }

  decreases spelling.size
  claim (letters_at(codes, offset, end) == spelling) == tokens.is_word_at(text, at, spelling)

  if spelling.size > 0 {
    letters_spell_word(codes, offset + 1, end, text, at + 1, spelling[1..])
  }
}

proof fn code_gives_byte(text: [u8], at: Int) {
  spec code = strips.code_in(text, at, 0)
  claim is_letter_code(code) == tokens.is_letter_at(text, at)
  claim if is_letter_code(code) {
    code + 96 == tokens.byte_at(text, at).lower_ascii()
  } else if tokens.nonletter_at(text, at) is some(token) {
    code == code_of_nonletter(token)
  }
}

proof fn trail_has_token(strip: Strip, trail: Trail, text: [u8], from: Int, block: Int, bit: Int) {
  spec lane = block / blocks_in_lane
  spec at = block % blocks_in_lane * block_size + bit
  spec offset = block * block_size + bit

  require 0 <= block < strip.block_count,
    0 <= bit < block_size,
    tokens.starts_token(text, from + offset)
  require strip.has_blocks(text, from, 0, strip.block_count + 1), is_trail(trail, strip)

  claim trail[at * lanes + lane] % row_size == tokens.token_at(text, from + offset)

  steps = steps_in_lane(strip)
  prove has_token(trail[at * lanes + lane], strip.codes, steps, lane, at)
  prove lane * lane_size + at == offset
  code_gives_byte(text, from + offset)
  words.words_are_short_and_lower_case()
  letters = letters_at(strip.codes, offset, lane * lane_size + steps)
  prove every word in vocabulary {
    (word.spelling.bytes == letters) == tokens.is_word_at(text, from + offset, word.spelling.bytes)
  } by {
    letters_spell_word(
      strip.codes,
      offset,
      lane * lane_size + steps,
      text,
      from + offset,
      word.spelling.bytes,
    )
  }

  unfold token_of_letters(letters)
  unfold tokens.token_at(text, from + offset)
}

spec fn are_picked(states: [u8], count: Int, found: [Token]) -> Bool {
  count == found.size <= states.size and every i in 0..count { states[i] % row_size == found[i] }
}

proof fn states_are_added(
  strip: Strip,
  trail: Trail,
  text: [u8],
  from: Int,
  block: Int,
  before: [u8],
  after: [u8],
  count: Int,
) {
  spec start = from + block * block_size
  spec bits = strips.set_bits(strip.starts[block])

  require 0 <= block < strip.block_count,
    strip.has_blocks(text, from, 0, strip.block_count + 1),
    is_trail(trail, strip)
  require are_picked(before, count, tokens_between(text, from, start))
  require count + bits.size <= after.size, every i in 0..count { after[i] == before[i] }
  require every i in 0..bits.size {
    after[count + i]
      == trail[(block % blocks_in_lane * block_size + bits[i]) * lanes + block / blocks_in_lane]
  }

  claim are_picked(after, count + bits.size, tokens_between(text, from, start + block_size))

  tokens.ranges_join(text, from, start, start + block_size)
  strips.tokens_of_block(strip.starts[block], text, start)
  prove every i in count..count + bits.size {
    after[i] % row_size == tokens_between(text, start, start + block_size)[i - count]
  } by {
    trail_has_token(strip, trail, text, from, block, bits[i - count])
  }
}
