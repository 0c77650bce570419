// Finds the number before a pause, which is the neighbor of the number after it. Only pauses, marks
// and words such as "uh" may come between the two.
//
// The pause may have cut one frequency in two. src/mentions.stet has two tests for that, and each
// needs different digits, so one walk backward gathers both.
import ./digits { Digits, power_of_ten }
import ./tokens { Token, token_in }

part proofs/neighbors

// It's empty if that number has a point, or follows a word such as "heading".
//
//   Before "decimal seven"   spoken_digits   last_digits   has_group
//   "one two two,"           122             122           false
//   "one two two:"           (empty)         122           false
//   "91 two two,"            22              9122          false
//   "twenty two,"            (empty)         2             true
pub data Neighbor {
  // What could be the later number's first digits. They aren't looked for past a colon or a
  // numeral, and are left empty if there are over six, or if they follow a word such as "twenty".
  spoken_digits: Digits = Digits {},
  // What could be the later number's megahertz. These are up to six digits, spoken or in numerals,
  // and for them a colon is a pause like any other.
  last_digits: Digits = Digits {},
  has_group: Bool = false,  // It has a word such as "twenty", so its value isn't known.
}

// The neighbor of the number that starts at `said[start]`, in speech that starts at `said[speech]`.
pub spec fn neighbor_of(said: [Token], speech: Int, start: Int) -> Neighbor {
  walk_back(said, speech, start, Walk {})
}

spec fn walk_back(said: [Token], speech: Int, at: Int, so_far: Walk) -> Neighbor {
  opaque

  decreases at - speech

  if at <= speech { return so_far.neighbor }
  walk = so_far.past(token_in(said, at - 1))
  if walk.is_done() { walk.neighbor } else { walk_back(said, speech, at - 1, walk) }
}

pub inline fn read(said: [Token], speech: Size, start: Size) -> Neighbor {
  proved require start <= said.size
  claim result == neighbor_of(said, speech, start)

  // Most numbers have no other just before them, and this is a quicker way to tell.
  var end = start
  while end > speech and is_in_gap(said[end - 1]) { end -= 1 }
  if end <= speech or not is_part(said[end - 1]) {
    proof finds_none(said, speech, end, start, Walk {})
    return Neighbor {}
  }

  var walk = Walk {}
  for at in reverse speech..start {
    walk = walk.past(said[at])
    if walk.is_done() { break }
  }

  walk.neighbor
}

// What's been seen of a neighbor, going backward from the later number.
data Walk {
  neighbor: Neighbor = Neighbor {},
  is_spoken_done: Bool = false,  // No earlier token can change the spoken digits.
  stage: Stage = :before_pause,  // How far the search for the last digits has come.
}

type Stage = before_pause | after_pause | in_number | in_lead | done

inline fn Walk.is_done(self) -> Bool { @is_spoken_done and @stage is :done }

inline fn Walk.past(self, token: Token) -> Walk {
  if token is tokens.hesitation | tokens.mark { return self }
  var walk = self
  if not @is_spoken_done { walk.gather_spoken_digits(token) }
  walk.gather_last_digits(token)
  walk
}

inline fn Walk.gather_spoken_digits(edit self, token: Token) {
  seen = @neighbor.spoken_digits
  if tokens.is_digit(token) and seen.count < 6 {
    @neighbor.spoken_digits = preceded_by(seen, token)
  } else if token == tokens.measure or tokens.is_in_number(token) {
    // They're a heading, say, or the end of a longer number.
    @neighbor.spoken_digits = Digits {}
    @is_spoken_done = true
  } else {
    // A word such as "to" may come before any of them, as in "climb to one two zero".
    @is_spoken_done = token != if seen.count == 0 { tokens.pause } else { tokens.link }
  }
}

inline fn Walk.gather_last_digits(edit self, token: Token) {
  @stage = match (@stage, token) {
    (:done, _) => :done
    (:before_pause | :after_pause, tokens.pause | tokens.colon) => :after_pause
    (:after_pause | :in_number, _) if is_part(token) => {
      @neighbor.add_earlier_part(token)
      :in_number
    }
    (:in_number | :in_lead, tokens.link) => :in_lead
    (_, tokens.measure) | (:in_number, tokens.decimal | tokens.typed_point) => {
      @neighbor = Neighbor { spoken_digits: @neighbor.spoken_digits }
      :done
    }
    else => :done
  }
}

inline fn Neighbor.add_earlier_part(edit self, token: Token) {
  if token == tokens.group {
    @has_group = true
  } else if @last_digits.count < 6 {
    @last_digits = preceded_by(@last_digits, tokens.value_of(token))
  }
}

inline fn preceded_by(later: Digits, digit: u8) -> Digits {
  Digits { value: Int(digit) * power_of_ten(later.count) + later.value, count: later.count + 1 }
}

fn is_in_gap(token: Token) -> Bool { tokens.is_punctuation(token) or token == tokens.hesitation }

fn is_part(token: Token) -> Bool { tokens.is_digit_or_group(token) or tokens.is_numeral(token) }
