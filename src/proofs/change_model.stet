// Why changes that are made from the events agree with the listing's rows.
part of change_model

proof fn latest_holds_together(events: [Event]) {
  spec start = latest_start(events)

  decreases events.size

  claim every at in start + 1..events.size { not events[at].opens_exchange }
  claim start == 0 or events[start].opens_exchange or is_instruction(events[start])

  if events.size > 1 { latest_holds_together(events[..events.size - 1]) }
}

proof fn latest_has_its_channel(events: [Event]) {
  decreases events.size
  claim channel_of(events[latest_start(events)..]) == model.instructed_after(events)

  if events.size > 1 { latest_has_its_channel(events[..events.size - 1]) }
}

proof fn no_wrong_is_missed(change: [Event]) {
  require every event in change { event.finding is not :readback(none, :mismatched) }
  require latest_wrong(change) is none
  decreases change.size
  claim every event in change { event.finding is not :readback(_, :mismatched) }

  if change.size > 0 { no_wrong_is_missed(change[..change.size - 1]) }
}

// Whether the events before `end` are all those of their lines.
spec fn is_between_lines(events: [Event], end: Int) -> Bool {
  0 <= end <= events.size
    and (end == 0 or end == events.size or events[end - 1].line < events[end].line)
}

proof fn earns_outcomes(events: [Event], found: [Found], end: Int, is_next_unresolved: Bool) {
  require model.follow_rows(events, found),
    model.have_right_verdicts(events),
    is_between_lines(events, end)
  decreases end
  claim every change in changes_of(events[..end], is_next_unresolved) { is_earned(change, found) }

  if end == 0 { return }
  start = latest_start(events[..end])
  latest_holds_together(events[..end])
  latest_has_its_channel(events[..end])
  earns_outcomes(events, found, start, is_unresolved_sequel(events[start]))
  earns_outcome(events, found, start, end, is_next_unresolved)
}

proof fn earns_outcome(
  events: [Event],
  found: [Found],
  start: Int,
  end: Int,
  is_next_unresolved: Bool,
) {
  require model.follow_rows(events, found), model.have_right_verdicts(events)
  require is_between_lines(events, start), is_between_lines(events, end), start < end
  require channel_of(events[start..end]) == model.instructed_after(events[..end])
  claim is_earned(change_of(events[start..end], is_next_unresolved), found)

  change = change_of(events[start..end], is_next_unresolved)
  if change.outcome is :confirmed { no_wrong_is_missed(events[start..end]) }
}

proof fn share_out_lines(events: [Event], is_next_unresolved: Bool) {
  spec all = changes_of(events, is_next_unresolved)

  require model.are_in_order(events)
  decreases events.size

  claim are_apart(all)
  claim every event in events {
    any change in all { change.has_line(event.line) }
  }

  claim every change in all {
    events.last() is some(last) and change.last_line <= last.line + 1
  }

  if events.is_empty() { return }
  start = latest_start(events)
  latest_holds_together(events)
  share_out_lines(events[..start], is_unresolved_sequel(events[start]))
}

proof fn stay_on_one_side(events: [Event], is_next_unresolved: Bool, line: Int) {
  require model.are_parted_at(events, line)
  decreases events.size
  claim every change in changes_of(events, is_next_unresolved) { not change.has_line(line) }

  if events.is_empty() { return }
  start = latest_start(events)

  // Only a change's first event can open an exchange, and the first after the line does.
  latest_holds_together(events)
  never_crosses(events, start, events.size - 1, line)
  stay_on_one_side(events[..start], is_unresolved_sequel(events[start]), line)
}

proof fn never_crosses(events: [Event], first: Int, last: Int, line: Int) {
  require model.are_parted_at(events, line), 0 <= first <= last < events.size
  require every at in first + 1..last + 1 { not events[at].opens_exchange }
  decreases last
  claim events[first].line > line or events[last].line < line

  if first < last { never_crosses(events, first, last - 1, line) }
}
