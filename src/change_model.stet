// What a transcript's changes have to be, by the rules that README.md gives for them. It looks at
// all of a change's events at once, and the tracker is proved to agree with it. It's never
// compiled, so keep it plain.
import ./changes { Outcome }
import ./channels { Channel }
import ./exchange { Verdict }
import ./lines
import ./model { Event, Found }
import ./tokens { Token }

part proofs/change_model

// Its lines count from 1, as they're printed.
pub spec data Change {
  first_line: Int,
  last_line: Int,
  channel: Channel?,
  given: Int,
  readbacks: Int,
  wrong: Channel?,
  outcome: Outcome,
}

// `is_next_unresolved` says whether an unresolved change follows these events in the same exchange.
pub spec fn changes_of(events: [Event], is_next_unresolved: Bool) -> [Change] {
  decreases events.size

  if events.is_empty() { return [] }
  start = latest_start(events)
  changes_of(events[..start], is_unresolved_sequel(events[start]))
    + [change_of(events[start..], is_next_unresolved)]
}

// All but the latest change, which later events may still alter.
pub spec fn earlier_changes(events: [Event]) -> [Change] {
  if events.is_empty() { return [] }
  start = latest_start(events)
  changes_of(events[..start], is_unresolved_sequel(events[start]))
}

pub spec fn is_unresolved_sequel(event: Event) -> Bool {
  not event.opens_exchange and event.finding is :instruction(none)
}

// Where the latest change's events start.
pub spec fn latest_start(events: [Event]) -> Int {
  decreases events.size
  claim 0 <= result < max(events.size, 1)

  if events.size <= 1 { return 0 }
  last = events.size - 1
  start = latest_start(events[..last])
  if joins(events[start..last], events[last]) { start } else { last }
}

// A readback belongs to its exchange's latest change, and so does a repeat.
pub spec fn joins(change: [Event], next: Event) -> Bool {
  if next.opens_exchange { return false }
  :instruction(given) = next.finding else return true
  given is not none and given == channel_of(change) and latest_verdict(change) is not some(:matched)
}

pub spec fn channel_of(change: [Event]) -> Channel? {
  if change.first() is some(first) and first.finding is :instruction(channel) {
    channel
  } else {
    none
  }
}

pub spec fn latest_verdict(change: [Event]) -> Verdict? {
  last = change.last() else return none
  if last.finding is :readback(_, verdict) {
    verdict
  } else {
    latest_verdict(change[..change.size - 1])
  }
}

pub spec fn latest_wrong(change: [Event]) -> Channel? {
  last = change.last() else return none
  if last.finding is :readback(channel, :mismatched) {
    channel
  } else {
    latest_wrong(change[..change.size - 1])
  }
}

pub spec fn is_instruction(event: Event) -> Bool { event.finding is :instruction(_) }

pub spec fn change_of(change: [Event], is_next_unresolved: Bool) -> Change {
  require change.size > 0

  outcome = outcome_of(change)
  Change {
    first_line: change[0].line + 1,
    last_line: change[change.size - 1].line + 1,
    channel: channel_of(change),
    given: change.count(is_instruction),
    readbacks: change.size - change.count(is_instruction),
    wrong: latest_wrong(change),
    outcome: if is_next_unresolved and outcome is :unanswered | :uncorrected {
      :unchecked
    } else {
      outcome
    },
  }
}

spec fn outcome_of(change: [Event]) -> Outcome {
  require change.size > 0

  if change.count(is_instruction) == 0 { return :unprompted }
  if channel_of(change) is none { return :unchecked }
  :readback(_, verdict) = change[change.size - 1].finding else return :unanswered
  if verdict is :unchecked { return :unchecked }
  if verdict is :mismatched { return :uncorrected }
  if latest_wrong(change) is not none { :corrected } else { :confirmed }
}

// The rest is about the listing's rows, and doesn't look at how changes are made.

// `line` counts from 0.
spec fn Change.has_line(self, line: Int) -> Bool { @first_line <= line + 1 <= @last_line }

// A change passes only if the last row in its lines is a matched readback of its channel, and is
// confirmed only if none of those rows is mismatched.
pub proof fn passes_only_if_matched(said: [Token]) {
  spec reading = model.read(model.no_memory(), said)
  claim every change in changes_of(reading.events, false) { is_earned(change, reading.found) }

  model.events_follow_rows(said, said.size)
  model.verdicts_follow_events(said, said.size)
  earns_outcomes(reading.events, reading.found, reading.events.size, false)
}

spec fn is_earned(change: Change, found: [Found]) -> Bool {
  opaque

  if change.outcome is not :confirmed | :corrected { return true }
  ends_matched = any at in 0..found.size {
    change.has_line(found[at].line)
      and found[at].finding == :readback(change.channel, :matched)
      and every later in at + 1..found.size { not change.has_line(found[later].line) }
  }

  has_wrong = any row in found {
    change.has_line(row.line) and row.finding is :readback(_, :mismatched)
  }

  change.channel is not none and ends_matched and (change.outcome is :corrected or not has_wrong)
}

// Every row is in some change's lines, and each change ends before the next begins.
pub proof fn each_row_has_one_change(said: [Token]) {
  spec reading = model.read(model.no_memory(), said)
  spec all = changes_of(reading.events, false)

  claim every row in reading.found {
    any change in all { change.has_line(row.line) }
  }

  claim are_apart(all)

  model.events_follow_rows(said, said.size)
  share_out_lines(reading.events, false)
}

spec fn are_apart(all: [Change]) -> Bool {
  every later in 0..all.size {
    all[later].first_line <= all[later].last_line
      and every earlier in 0..later { all[earlier].last_line < all[later].first_line }
  }
}

// No change has a blank line among its lines.
pub proof fn changes_stay_in_exchange(said: [Token], at: Int) {
  require lines.are_lines(said), 0 <= at < said.size, lines.is_blank_line(said, at)
  claim every change in changes_of(model.read(model.no_memory(), said).events, false) {
    not change.has_line(lines.count_before(said, at))
  }

  model.blank_line_parts_events(said, at, said.size)
  stay_on_one_side(model.read(model.no_memory(), said).events, false, lines.count_before(said, at))
}
