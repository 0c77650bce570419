// One conversation between a controller and a pilot, in which readbacks are checked against
// instructions.
must not panic

import ./channels { Channel, Frequency, snap }
import ./shortened { Shortened, complete, is_made_from }

// A number that was said as a frequency.
pub type Spoken = full(Frequency) | shortened(Shortened) | garbled

// A readback is unchecked if it's unresolved, or if there's no resolved instruction to check it by.
pub type Verdict = matched | mismatched | unchecked

// A channel of none means that the number is unresolved.
pub type Finding = instruction(Channel?) | readback(Channel?, Verdict)

// What frequency changes are made of: a readback, or the one frequency that a controller's whole
// line gave. `line` is an index among the lines of one piece.
pub data Event { line: u32, opens_exchange: Bool, finding: Finding }

pub type Exchange {
  // The source of a shortened readback's leading digits. It's forgotten when a later frequency was
  // said whose leading digits are unknown, since a pilot would be repeating that one.
  pub readonly latest_full: Frequency? = none,
  // The controller's latest instruction, unless that was unresolved or its line left two channels.
  pub readonly instructed: Channel? = none,
  pub readonly awaits_readback: Bool = false,
  pub readonly has_finding: Bool = false,
}

pub fn Exchange.new() -> Exchange {
  claim result.latest_full is none and result.instructed is none

  Exchange {}
}

// A controller's shortened number borrows nothing, because it may name a new frequency. "Apron
// point seven" has nothing to do with the tower's.
pub fn Exchange.instruct(edit self, spoken: Spoken) -> Finding {
  claim result == :instruction(@instructed)
  claim if spoken is :full(said) {
    @latest_full == said and @instructed == snap(said)
  } else {
    @latest_full is none and @instructed is none
  }

  @latest_full = if spoken is :full(said) { said } else { none }
  @instructed = if spoken is :full(said) { snap(said) } else { none }
  @awaits_readback = true
  @has_finding = true
  :instruction(@instructed)
}

// Gives the latest instruction again if that's what the number names, as in "negative, seven two
// five". Otherwise returns none.
pub fn Exchange.repeat_instruction(edit self, short: Shortened) -> Finding? {
  claim @instructed == old @instructed and @latest_full == old @latest_full
  claim if result is some(finding) {
    finding == :instruction(@instructed) and @instructed == @resolve(:shortened(short))
  }

  if not @fits_instruction(:shortened(short)) { return none }
  @awaits_readback = true
  @has_finding = true
  :instruction(@instructed)
}

pub fn Exchange.fits_instruction(self, spoken: Spoken) -> Bool {
  @instructed is some(given) and @resolve(spoken) == given
}

pub fn Exchange.read_back(edit self, spoken: Spoken) -> Finding {
  // Three digits from 118 to 136 are no channel but the instruction, and not even that if they're
  // its own megahertz. Any other number is the channel that it resolves to.
  spec resolved = (old self).resolve(spoken)
  claim result is :readback(channel, _)
    and if spoken is :shortened(:bare(heard)) and heard.count == 3 and 118 <= heard.value <= 136 {
      is_ending =
        resolved is some(known) and known == old @instructed and known.khz / 1000 != heard.value
      channel == if is_ending { resolved } else { none }
    } else {
      channel == resolved
    }

  // A wrong readback never passes, a right one always does, and neither changes the instruction.
  claim result is :readback(channel, verdict)
    and (verdict is :matched) == (channel is not none and channel == old @instructed)
    and (verdict is :unchecked) == (channel is none or old @instructed is none)
  claim @instructed == old @instructed

  // A full frequency replaces the one before it, and a shortened one never does.
  claim match spoken {
    :full(said) => @latest_full == said
    :shortened(_) => @latest_full == old @latest_full
    :garbled => @latest_full is none
  }

  channel = if @may_be_megahertz(spoken) { none } else { @resolve(spoken) }
  match spoken {
    :full(said) => @latest_full = said
    :shortened(_) => {}
    :garbled => @latest_full = none
  }

  @awaits_readback = false
  @has_finding = true
  if channel is none or @instructed is none { return :readback(channel, :unchecked) }
  :readback(channel, if channel == @instructed { :matched } else { :mismatched })
}

// Whether a pilot's digits may be just the start of a frequency, as in "one two four, three five".
fn Exchange.may_be_megahertz(self, spoken: Spoken) -> Bool {
  :shortened(:bare(heard)) = spoken else return false
  if heard.count != 3 or not channels.is_airband_mhz(heard.value) { return false }
  given = @instructed else return true
  not @fits_instruction(spoken) or given.khz / 1000 == heard.value
}

// Returns the channel that this number names, with any leading digits filled in.
pub fn Exchange.resolve(self, spoken: Spoken) -> Channel? {
  claim if spoken is :full(said) { result == snap(said) }
  claim if spoken is :garbled { result is none }

  // No digit comes from anywhere but the pilot and the most recent full frequency.
  claim if spoken is :shortened(short) and result is some(channel) {
    @latest_full is some(full) and is_made_from(channel.khz, short, full)
  }

  claim if spoken is :shortened(short) and @latest_full is some(full) {
    result == complete(short, full)
  }

  match spoken {
    :full(said) => snap(said)
    :shortened(short) => complete(short, try @latest_full)
    :garbled => none
  }
}
