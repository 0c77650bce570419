// Reads a line's label, which says who is speaking and where the speech starts. A line with none is
// a controller's if it has a word such as "contact", and no instruction awaits its readback.
import masks
import ./lines
import ./model
import ./numbers { Number }
import ./tokens { Token }

part proofs/speakers

pub data Speaker { is_controller: Bool, speech_start: Size }

// Whether it's the speaker that the model finds, for the line that starts at `said[start]`.
pub spec fn is_speaker(speaker: Speaker, said: [Token], start: Int, awaits_readback: Bool) -> Bool {
  if not (0 <= start < said.size) { return false }
  expected = model.speaker_of(line_at(said, start), awaits_readback)
  speaker.is_controller == expected.is_controller
    and speaker.speech_start == start + expected.label_size
    and numbers.is_speech_start(said, speaker.speech_start)
    and speaker.speech_start <= lines.end_of_line(said, start)
}

pub spec fn speech_of(speaker: Speaker, said: [Token]) -> [Number] {
  numbers.numbers_of(said, speaker.speech_start, speaker.is_controller)
}

pub spec fn line_at(said: [Token], start: Int) -> [Token] {
  require 0 <= start <= said.size

  said[start..lines.end_of_line(said, start)]
}

// Most labels are short, and are read with no loop, whose end would be hard to predict.
pub inline fn of_line(said: [Token], line_start: Size, awaits_readback: Bool) -> Speaker {
  proved require lines.are_lines(said),
    lines.is_line_start(said, line_start),
    line_start < said.size
  claim is_speaker(result, said, line_start, awaits_readback)

  if said.slice(line_start, line_start + 16) is some(first) and is_word(first[0]) {
    ends = masks.bitmask_x16(k => (first[k] == tokens.colon) | (first[k] == tokens.line_end))
    size = ends.trailing_zeros()
    if size < 16 and first[size] == tokens.colon {
      stations = masks.bitmask_x16(k => tokens.is_station(first[k]))
      links = masks.bitmask_x16(k => first[k] == tokens.link)
      is_controller = stations.trailing_zeros() < min(size, links.trailing_zeros())
      proof finds_label(said, line_start, line_start + size, is_controller, awaits_readback)
      return Speaker { is_controller, speech_start: line_start + size + 1 }
    }
  }

  of_any_line(said, line_start, awaits_readback)
}

fn is_word(token: Token) -> Bool { tokens.is_known_word(token) | (token == tokens.unknown_word) }

// A label ends with a colon. A time may come before it, so one doesn't count before the first word.
// What follows a word such as "to" isn't the speaker, as in "PILOT (to tower):".
fn of_any_line(said: [Token], line_start: Size, awaits_readback: Bool) -> Speaker {
  proved require lines.are_lines(said),
    lines.is_line_start(said, line_start),
    line_start < said.size
  claim is_speaker(result, said, line_start, awaits_readback)

  var has_word = false, has_link = false, is_controller = false, has_handoff = false
  var at = line_start
  while said[at] != tokens.line_end {
    invariant has_word == any i in line_start..at { is_word(said[i]) }
    invariant has_handoff == any i in line_start..at { said[i] == tokens.handoff }

    token = said[at]
    if token == tokens.colon and has_word {
      proof finds_label(said, line_start, at, is_controller, awaits_readback)
      return Speaker { is_controller, speech_start: at + 1 }
    }

    has_word |= is_word(token)
    has_link |= token == tokens.link
    is_controller |= tokens.is_station(token) and not has_link
    has_handoff |= token == tokens.handoff
    at += 1
  }

  Speaker { is_controller: has_handoff and not awaits_readback, speech_start: line_start }
}
