import ./channels { Frequency, snap }

fn channel(tenths: Int) -> Channel? { snap(Frequency { mhz: 118, decimals: :tenths(tenths) }) }

// Each word is a line: A or B gives that channel, and ? gives an unresolved one. Then +, - and ~
// are a matched, a mismatched and an unchecked readback, and | is blank.
fn changes_in(script: Str) -> List<Change> {
  var events = List<Event>(), opens_exchange = true
  for line, word in script.words().list() {
    finding: Finding? = match word {
      "A" => :instruction(channel(1))
      "B" => :instruction(channel(2))
      "?" => :instruction(none)
      "+" => :readback(channel(1), :matched)
      "-" => :readback(channel(line), :mismatched)
      "~" => :readback(none, :unchecked)
      else => none
    }

    if finding is some(known) {
      events.push(Event { line: u32(line), opens_exchange, finding: known })
    }

    opens_exchange = finding is none
  }

  var tracker = Tracker.new()
  tracker.add(events, first_line: 1)
  tracker.end_exchange()
  tracker.ended
}

fn outcomes(script: Str) -> Text {
  changes_in(script).map(change => change.outcome.name).join(" ")
}

test "a change's outcome goes by how it ends" {
  expect outcomes("") == ""
  expect outcomes("~ ~") == "unprompted"
  expect outcomes(each("?", "? ~", "A ~", "A + ~", "A - ~")) == "unchecked"
  expect outcomes(each("A", "A A", "A - A", "A ~ A")) == "unanswered"
  expect outcomes(each("A -", "A + -", "A - A -")) == "uncorrected"
  expect outcomes(each("A - +", "A - A +", "A + - +", "A - ~ +")) == "corrected"
  expect outcomes(each("A +", "A A +", "A ~ +", "A + +")) == "confirmed"
}

test "only the same channel is a repeat, and only until it's matched" {
  expect outcomes("A + A") == "confirmed unanswered"
  expect outcomes("A + ~ A +") == "confirmed"
  expect outcomes("A B A") == "unanswered unanswered unanswered"
  expect outcomes("? ?") == "unchecked unchecked"
  expect outcomes("~ ?") == "unprompted unchecked"
}

test "nothing joins a change in another exchange" {
  expect outcomes("A | A") == "unanswered unanswered"
  expect outcomes("A | ~ | ~") == "unanswered unprompted unprompted"
}

test "nobody is blamed if the exchange's next change is unresolved" {
  expect outcomes(each("A ?", "A - ?")) == "unchecked unchecked"
  expect outcomes("A + ?") == "confirmed unchecked"
  expect outcomes("A - + ?") == "corrected unchecked"
  expect outcomes("A - | ?") == "uncorrected unchecked"
  expect outcomes("A B ?") == "unanswered unchecked unchecked"
}

test "a change has its lines, its counts and its latest wrong readback" {
  expect changes_in("| A - A - ~ +") == [
    Change {
      first_line: 2,
      last_line: 7,
      channel: channel(1),
      given: 2,
      readbacks: 4,
      wrong: channel(4),
      outcome: :corrected,
    },
  ]
}
