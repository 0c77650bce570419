// Why keeping one change open finds what the model does.
part of changes

spec fn OpenChange.is_of(self, change: [model.Event]) -> Bool {
  opaque

  change.size > 0
    and @first_line == change[0].line + 1
    and @last_line == change[change.size - 1].line + 1
    and @channel == change_model.channel_of(change)
    and @given == change.count(change_model.is_instruction)
    and @readbacks == change.size - @given
    and @wrong == change_model.latest_wrong(change)
    and @verdict == change_model.latest_verdict(change)
    and @is_answered == (change[change.size - 1].finding is :readback(_, _))
}

spec fn latest_events(events: [model.Event]) -> [model.Event] {
  events[change_model.latest_start(events)..]
}

spec fn has_tracked(
  events: [model.Event],
  open: OpenChange?,
  ended: [change_model.Change],
) -> Bool {
  opaque

  if open is some(change) {
    change.is_of(latest_events(events)) and ended == change_model.earlier_changes(events)
  } else {
    ended == change_model.changes_of(events, false)
  }
}
