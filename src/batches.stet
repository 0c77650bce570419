// Keeps findings as the rows that `list` prints, and as the events that changes are made of.
import ./channels { Channel }
import ./exchange { Event, Finding }
import ./model { Heard }
import ./rows { Row }

// The findings of some whole lines.
pub data Batch { found: List<Row>, events: List<Event>?, line_count: Size }

pub spec fn Batch.is_of(self, reading: model.Reading) -> Bool {
  @has_findings_of(reading) and @line_count == reading.line_count
}

pub spec fn Batch.has_findings_of(self, reading: model.Reading) -> Bool {
  unpacked(@found) == reading.found and are_events(@events, reading.events)
}

// Whether they're the model's, if they were kept.
spec fn are_events(kept: List<Event>?, expected: [model.Event]) -> Bool {
  if kept is some(events) { unpacked_events(events) == expected }
}

pub spec fn unpacked_events(events: [Event]) -> [model.Event] {
  events.map(each => model.Event {
    line: each.line,
    opens_exchange: each.opens_exchange,
    finding: each.finding,
  })
}

pub spec fn unpacked(found: [Row]) -> [model.Found] {
  found.map(row => model.Found { line: row.line, finding: row.finding })
}

pub fn Batch.new(keeps_events: Bool) -> Batch {
  Batch { found: [], events: if keeps_events { List<Event>() } else { none }, line_count: 0 }
}

// The line whose findings are being added.
pub data Line {
  index: Size,
  is_controller: Bool,
  opens_exchange: Bool,               // Its exchange had no finding before it.
  first_row: Size,                    // How many rows the batch had before it.
  earlier: ProofOnly<model.Reading>,  // What the model made of the lines before it.
}

// Whether it has these findings of the line. A controller's event is still to come.
pub spec fn Batch.is_partway(self, line: Line, findings: [Finding]) -> Bool {
  opaque

  earlier = line.earlier
  readbacks = if line.is_controller { [] } else { findings }
  line.opens_exchange == (not earlier.memory.exchange.has_finding)
    and line.first_row == earlier.found.size
    and unpacked(@found) == earlier.found + model.on_line(findings, line.index)
    and are_events(@events, earlier.events + model.as_events(readbacks, line.index, earlier.memory))
}

pub inline fn Batch.begin_line(
  self,
  index: Size,
  is_controller: Bool,
  opens_exchange: Bool,
  earlier: ProofOnly<model.Reading>,
) -> Line {
  proved require @has_findings_of(earlier), opens_exchange != earlier.memory.exchange.has_finding
  claim @is_partway(result, []) and result.earlier == earlier
  claim result.index == index and result.is_controller == is_controller

  Line { index, is_controller, opens_exchange, first_row: @found.size, earlier }
}

// Each finding is a row, and each readback is an event too.
pub inline fn Batch.add(edit self, line: Line, finding: Finding, so_far: ProofOnly<[Finding]>) {
  proved require @is_partway(line, so_far)
  claim @is_partway(line, so_far + [finding])

  if edit @events is some(kept) and not line.is_controller {
    opens_exchange = line.opens_exchange and @found.size == line.first_row
    kept.push(Event { line: u32(line.index), opens_exchange, finding })
  }

  @found.push(Row.of(line.index, finding))
}

// If a controller's line has any rows, it's one event: the instruction that it left standing.
pub inline fn Batch.end_line(edit self, line: Line, instructed: Channel?, heard: ProofOnly<Heard>) {
  spec earlier = line.earlier
  proved require @is_partway(line, heard.findings),
    model.is_one_speakers(heard, line.is_controller, earlier.memory.exchange),
    instructed == model.after_speech(heard).memory.exchange.instructed
  claim unpacked(@found) == earlier.found + model.on_line(heard.findings, line.index)
  claim are_events(@events, earlier.events + model.events_of(heard, line.index, earlier.memory))

  if edit @events is some(kept) and line.is_controller and @found.size > line.first_row {
    given: Finding = :instruction(instructed)
    kept.push(Event { line: u32(line.index), opens_exchange: line.opens_exchange, finding: given })
  }
}
