// The tokenizer that looks for every known word at once, in a single pass. All of them are in one
// automaton, which takes a step for each byte.
//
// It reads backward, so that it has seen the whole of a word when it gets to where the word starts.
import cpu/simd512
import ./strips { Strip, block_size, strip_size }
import ./tokens { Token, tokens_between, tokens_of }
import ./words { longest_word, vocabulary }

part proofs/search

// A state is a node of the automaton in its high bits, and in its low six the token that starts
// here, if one does. The next state is at `state ^ code`, which stays within the node's row.
const row_size = 64
const max_nodes = 512
type State = u16 where it < max_nodes * row_size

type Table = [State; max_nodes * row_size]

const next_states: Table = fill_next_states()
const first_state: State = state_of(build_nodes(), between_words)

// Each step waits for the one before it, so eight parts of a strip are read side by side.
const lanes = 8
const lane_size = strip_size / lanes
const blocks_in_lane = lane_size / block_size

// The low byte of the state at each offset of each lane, with the lanes interleaved.
const trail_size = (lane_size + longest_word) * lanes
type Trail = [u8; trail_size]

// A strip's tokens, with room for what's stored past the last.
type Picked = [u8; strip_size + block_size]

// Replaces `found` with the tokens of the text.
//
// This isn't a `simd fn`, because `walk` is a quarter slower once it's inlined into one.
pub fn tokenize(text: [u8], edit found: List<Token>) {
  claim found == tokens_of(text)
  claim never panics
  claim terminates

  found.clear()
  var strip = Strip {}, trail: Trail = [0; trail_size]
  var picked: Picked = [0; strip_size + block_size]
  for index in 0..text.size.ceil_div(strip_size) {
    invariant found == tokens_between(text, 0, index * strip_size) and are_codes(strip.codes)

    from = index * strip_size
    load(edit strip, text, from)
    walk(strip, edit trail)
    count = pick_tokens(strip, trail, edit picked, proof_only(text), from)
    proof tokens.strip_is_added(
      text,
      from,
      from + strip.block_count * block_size,
      from + strip_size,
    )
    found.extend(picked[..count])
  }

  proof tokens.strip_is_added(text, 0, text.size, text.size.ceil_div(strip_size) * strip_size)
}

simd fn load(edit strip: Strip, text: [u8], from: Size) {
  require from < text.size
  proved require are_codes(strip.codes)
  claim strip.is_loaded(text, from, 0) and are_codes(strip.codes)

  simd512.enable()
  strip.load(text, from, last_flag: 0)
}

// A lane begins the longest word's length past its end, as any word that goes further is
// unknown. Lanes past the end of a short strip read old codes, and nothing looks at their trail.
fn walk(strip: Strip, edit trail: Trail) {
  spec steps = steps_in_lane(strip)
  proved require are_codes(strip.codes)
  claim is_trail(trail, strip)

  var states: [State; lanes] = [first_state; lanes]
  proof starts_between_words(strip.codes, steps)
  for at in reverse 0..min(strip.block_count * block_size, lane_size) + longest_word {
    invariant every lane in 0..lanes { has_read(states[lane], strip.codes, steps, lane, at) }

    for lane in 0..lanes {
      invariant every other in 0..lanes {
        has_read(states[other], strip.codes, steps, other, if other < lane { at } else { at + 1 })
      }

      invariant every slot in at * lanes..steps * lanes {
        at * lanes + lane <= slot < (at + 1) * lanes
          or has_token(trail[slot], strip.codes, steps, slot % lanes, slot / lanes)
      }

      proof takes_a_step(states[lane], strip.codes, steps, lane, at)
      states[lane] = next_states[states[lane] ^ u16(strip.codes[lane * lane_size + at])]
      trail[at * lanes + lane] = u8.wrap(states[lane])
    }
  }
}

// Takes the token from the state at each place where one starts, and returns their count.
simd fn pick_tokens(
  strip: Strip,
  trail: Trail,
  edit picked: Picked,
  text: ProofOnly<[u8]>,
  from: Size,
) -> Size {
  proved require strip.is_loaded(text, from, 0), is_trail(trail, strip)
  claim result <= picked.size
    and picked[..result] == tokens_between(text, from, from + strip.block_count * block_size)

  var count: Size = 0
  for block in 0..strip.block_count {
    // The states so far have the tokens of the blocks so far in their low bits.
    invariant are_picked(picked, count, tokens_between(text, from, from + block * block_size))

    (lane, first) = (block / blocks_in_lane, block % blocks_in_lane * block_size)
    steps = trail[first * lanes + lane..][..=block_size * lanes]
    (starts, usual) = (strip.starts[block], strips.usual_tokens_in_block)
    spec before = picked
    added = strips.store_each_bit(
      starts,
      usual,
      edit picked[count..][..block_size],
      at => steps[at * lanes],
    )
    proof states_are_added(strip, trail, text, from, block, before, picked, count)
    count += added
  }

  for at in 0..count { picked[at] %= row_size }

  count
}

// The rest of this file runs at build time.

// The first node is between words, and the second is within an unknown one. The next are just after
// each token that isn't a word, and the rest are within the ends of known words.
const between_words = 0
const within_unknown_word = 1
const first_nonletter = 2

// `ending` is the letters that have been read, unless no known word ends with them.
type Node { token: Token, ending: List<u8>? = [], by_letter: Map<u8, Size> = Map() }

fn build_nodes() -> List<Node> {
  var nodes = List.filled(first_nonletter, Node { token: tokens.unknown_word })
  nodes[between_words].token = tokens.typed_point  // No other token starts at a code of 0.
  nodes[within_unknown_word].ending = none
  for token in tokens.nonletters { nodes.push(Node { token }) }
  for word in vocabulary {
    var at: Size = between_words
    for start, letter in reverse word.spelling.bytes {
      new_node = nodes.size
      at = nodes[at].by_letter.get_or_insert(strips.code_of_letter(letter), new_node)
      if at == new_node {
        nodes.push(Node { token: tokens.unknown_word, ending: copy word.spelling.bytes[start..] })
      }
    }

    nodes[at].token = tokens.of_kind(word.kind)
  }

  if nodes.size > max_nodes { panic("the vocabulary needs more nodes") }
  nodes
}

fn next_node(nodes: [Node], from: Size, code: u8) -> Size {
  if code == 0 { return between_words }
  if code >= strips.first_nonletter_code {
    return first_nonletter + Int(code - strips.first_nonletter_code)
  }

  is_after_nonletter = first_nonletter <= from < first_nonletter + tokens.nonletters.size
  nodes[if is_after_nonletter { between_words } else { from }].by_letter.get(code)
    else within_unknown_word
}

fn state_of(nodes: [Node], node: Size) -> State { u16(node * row_size) + u16(nodes[node].token) }

fn fill_next_states() -> Table {
  nodes = build_nodes()
  var filled: Table = [0; max_nodes * row_size]
  for node in 0..nodes.size {
    for code in 0..strips.code_count {
      next = next_node(nodes, node, u8(code))
      filled[state_of(nodes, node) ^ u16(code)] = state_of(nodes, next)
    }
  }

  filled
}
