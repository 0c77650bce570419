// A controller's other numbers are the spoken ones that got no row, such as the call sign or a
// heading. A pilot may repeat one with nothing to say what it is, and that isn't a readback.
//
// Those of the controller's latest line that had any are in force. Most of them are passed over for
// speed, and are seldom asked about, so that line is read for them only when one is.
import ./mentions
import ./numbers { Figure, Number }
import ./tokens { Token }

pub type OtherNumbers {
  figures: Set<Figure> = Set(),  // Each way in which a pilot may repeat one that's been read.
  unread_speech: Size? = none,   // Where their line's speech starts, until it has all been read.
}

// Whether the figure repeats one of them, read or not.
pub spec fn OtherNumbers.has(self, said: [Token], figure: Figure) -> Bool {
  @has_read(figure)
    or (@unread_speech is some(from) and has_unheard(numbers.numbers_of(said, from, true), figure))
}

pub spec fn OtherNumbers.has_read(self, figure: Figure) -> Bool { @figures.has(figure) }

pub spec fn OtherNumbers.are_all_read(self) -> Bool { @unread_speech is none }

// Whether any that are unread can be read from these tokens.
pub spec fn OtherNumbers.are_in(self, said: [Token]) -> Bool {
  if @unread_speech is some(from) { numbers.is_speech_start(said, from) }
}

pub spec fn OtherNumbers.are_same(self, other: OtherNumbers, said: [Token]) -> Bool {
  every figure: Figure { @has(said, figure) == other.has(said, figure) }
}

// Whether the figure repeats one of a controller's numbers that may have been passed over.
pub spec fn has_unheard(spoken: [Number], figure: Figure) -> Bool {
  opaque

  any number in spoken {
    is_unheard(number) and is_repeat_of(figure, number.known_figure())
  }
}

// This is what `may_be_passed_over` is checked against, so keep the two apart.
pub spec fn is_unheard(number: Number) -> Bool {
  number.fraction is none
    and number.correction is :absent
    and number.lead is :other | :measure
    and mentions.as_frequency(number, :controller) is none
}

pub spec fn is_repeat_of(figure: Figure, said: Figure?) -> Bool {
  said is some(other) and figure.repeats(other)
}

pub fn OtherNumbers.new() -> OtherNumbers { OtherNumbers {} }

pub fn OtherNumbers.clear(edit self) {
  @figures.clear()
  @unread_speech = none
}

// Replaces them with those of a controller's line. Any that are heard have to be added too.
pub fn OtherNumbers.replace(edit self, speech_start: Size) {
  @figures.clear()
  @unread_speech = speech_start
}

pub fn OtherNumbers.add(edit self, other: Figure) {
  claim @unread_speech == old @unread_speech
  claim every figure: Figure {
    @has_read(figure) == ((old self).has_read(figure) or figure.repeats(other))
  }

  @figures.add(other)
  if other.fraction is not none { return }
  for count in 2..other.whole.count { @figures.add(Figure { whole: other.whole.last(count) }) }
}

pub inline fn OtherNumbers.is_repeat(edit self, said: [Token], figure: Figure) -> Bool {
  proved require tokens.are_tokens(said), @are_in(said)
  claim result == (old self).has(said, figure) and @are_in(said) and @are_same(old self, said)

  // No number with a point is ever passed over.
  if figure.fraction is none { @read_rest(said) }
  @figures.has(figure)
}

// Adds those that were passed over, after which the tokens aren't needed.
pub fn OtherNumbers.read_rest(edit self, said: [Token]) {
  proved require tokens.are_tokens(said), @are_in(said)
  claim @are_all_read() and @are_same(old self, said)

  var reader = numbers.Reader.new(@unread_speech.take() else return, is_controller: true)
  loop {
    invariant every figure: Figure {
      (@has_read(figure) or has_unheard(reader.rest(said), figure)) == (old self).has(said, figure)
    }

    number = reader.next(said) else return
    if may_be_passed_over(number) and number.known_figure() is some(other) { @add(other) }
  }
}

// Such a number gets no row, whatever the exchange was when it was said. Any other was heard, and
// has been added already if it got none.
inline fn may_be_passed_over(number: Number) -> Bool {
  number.fraction is none
    and number.correction is :absent
    and number.lead is :other | :measure
    and mentions.as_frequency(number, :controller) is none
}
