// Gathers instructions and readbacks into frequency changes, and says how each one ended.
import ./batches { unpacked_events }
import ./change_model
import ./channels { Channel }
import ./exchange { Event, Finding, Verdict }
import ./model

part proofs/changes

// These are in the order of the totals' columns.
pub type Outcome = confirmed | corrected | uncorrected | unanswered | unchecked | unprompted

pub fn Outcome.is_problem(self) -> Bool { self is not :confirmed | :corrected }

pub data Change {
  first_line: Size,
  last_line: Size,
  channel: Channel?,  // None means that it's unresolved.
  given: Size,        // How many of the controller's lines gave it.
  readbacks: Size,
  wrong: Channel?,  // The latest readback that was mismatched.
  outcome: Outcome,
}

pub spec fn unpacked(ended: [Change]) -> [change_model.Change] { ended.map(Change.unpacked) }

pub spec fn Change.unpacked(self) -> change_model.Change {
  change_model.Change {
    first_line: @first_line,
    last_line: @last_line,
    channel: @channel,
    given: @given,
    readbacks: @readbacks,
    wrong: @wrong,
    outcome: @outcome,
  }
}

// The exchange's latest change, which more lines may still join.
type OpenChange {
  first_line: Size,
  last_line: Size,
  channel: Channel?,
  given: Size = 0,
  readbacks: Size = 0,
  wrong: Channel? = none,
  verdict: Verdict? = none,   // That of the latest readback.
  is_answered: Bool = false,  // A readback follows the last line that gave it.
}

// Whether a finding later in the same exchange belongs to this change.
fn OpenChange.takes(self, finding: Finding) -> Bool {
  match finding {
    :instruction(channel) =>
      channel is not none and channel == @channel and @verdict is not some(:matched)
    :readback(_, _) => true
  }
}

fn OpenChange.add(edit self, line: Size, finding: Finding) {
  @last_line = line
  @is_answered = finding is :readback(_, _)
  match finding {
    :instruction(_) => @given += 1
    :readback(channel, verdict) => {
      @readbacks += 1
      @verdict = verdict
      if verdict is :mismatched { @wrong = channel }
    }
  }
}

// If the exchange's next change is unresolved, the controller may have said this one again.
fn OpenChange.outcome(self, is_next_unresolved: Bool) -> Outcome {
  if @given == 0 { return :unprompted }
  if @channel is none { return :unchecked }
  if not @is_answered {
    return if is_next_unresolved { :unchecked } else { :unanswered }
  }

  match @verdict {
    some(:matched) => if @wrong is none { :confirmed } else { :corrected }
    some(:mismatched) => if is_next_unresolved { :unchecked } else { :uncorrected }
    some(:unchecked) | none => :unchecked
  }
}

fn OpenChange.close(self, is_next_unresolved: Bool) -> Change {
  Change {
    first_line: @first_line,
    last_line: @last_line,
    channel: @channel,
    given: @given,
    readbacks: @readbacks,
    wrong: @wrong,
    outcome: @outcome(is_next_unresolved),
  }
}

// Only the latest change is kept open, so a long exchange takes no more memory than a short one.
pub type Tracker {
  open: OpenChange? = none,
  pub readonly ended: List<Change> = [],  // Those that have ended since the last `clear`.
  pub readonly cleared: ProofOnly<List<change_model.Change>> = proof_only([]),
  pub readonly events: ProofOnly<List<model.Event>> = proof_only([]),
}
  claim has_tracked(@events, @open, @cleared + unpacked(@ended))

pub spec fn Tracker.is_open(self) -> Bool { @open is not none }

// Every change that has ended so far. They're the model's, without the one that's still open.
pub spec fn Tracker.all_ended(self) -> [change_model.Change] {
  claim result
    == if @is_open() {
      change_model.earlier_changes(@events)
    } else {
      change_model.changes_of(@events, false)
    }

  @cleared + unpacked(@ended)
}

pub fn Tracker.new() -> Tracker {
  claim result.events.is_empty() and not result.is_open()

  Tracker {}
}

pub fn Tracker.clear(edit self) {
  @cleared = proof_only(@all_ended())
  @ended.clear()
}

// `first_line` is the number of the line whose index is 0.
pub fn Tracker.add(edit self, events: [Event], first_line: Size) {
  proved require @is_open() or events.is_empty() or events[0].opens_exchange
  claim @events == old @events + model.moved_down(unpacked_events(events), first_line - 1)
  claim @cleared == old @cleared and @is_open() == ((old self).is_open() or events.size > 0)

  for event in events {
    @add_event(first_line + event.line, event.opens_exchange, event.finding)
  }
}

fn Tracker.add_event(edit self, line: Size, opens_exchange: Bool, finding: Finding) {
  proved require @is_open() or opens_exchange
  claim @events == old @events + [model.Event { line: line - 1, opens_exchange, finding }]
  claim @cleared == old @cleared and @is_open()

  @events = proof_only(@events + [model.Event { line: line - 1, opens_exchange, finding }])
  if edit @open is some(change) {
    if not opens_exchange and change.takes(finding) { return change.add(line, finding) }
    @ended.push(change.close(not opens_exchange and finding is :instruction(none)))
  }

  channel = if finding is :instruction(given) { given } else { none }
  var next = OpenChange { first_line: line, last_line: line, channel }
  next.add(line, finding)
  @open = next
}

pub fn Tracker.end_exchange(edit self) {
  claim @events == old @events and @cleared == old @cleared and not @is_open()

  if @open.take() is some(change) { @ended.push(change.close(is_next_unresolved: false)) }
}

const outcome_count = 6

// How many changes had each outcome.
pub type Totals { counts: [Size; outcome_count] = [0; outcome_count] }

pub fn Totals.new() -> Totals {
  claim every outcome: Outcome { result.of(outcome) == 0 }

  Totals {}
}

pub fn Totals.of(self, outcome: Outcome) -> Size { @counts[Int(outcome)] }

pub fn Totals.add(edit self, ended: [Change]) {
  claim every outcome: Outcome {
    @of(outcome) == (old self).of(outcome) + ended.count(change => change.outcome == outcome)
  }

  for change in ended { @counts[Int(change.outcome)] += 1 }
}

pub fn Totals.add_totals(edit self, other: Totals) {
  claim every outcome: Outcome { @of(outcome) == (old self).of(outcome) + other.of(outcome) }

  for at, count in other.counts { @counts[at] += count }
}
