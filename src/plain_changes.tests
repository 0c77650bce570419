// The plain version of the changes command, which follows README.md's rules for changes. It keeps
// each change's rows until the exchange ends. Don't share its code with the program.
import ./channels { Channel }
import ./exchange { Verdict }
import ./plain

// A line that gave the change has no verdict.
data Entry { line: Int, channel: Channel?, verdict: Verdict? }
data Change { channel: Channel?, entries: List<Entry> }

// Returns the rows for a whole transcript, without the header.
pub fn rows_of(text: [u8]) -> Text {
  var rows = "", exchange = List<Change>()
  for index, line in plain.lines_of(text) {
    if line.is_blank { rows.add(exchange_rows(replace(edit exchange, []))) }
    if line.findings.last() is some(:instruction(last)) {
      channel = if line.leaves_two_channels { none } else { last }
      if not is_repeat(exchange, channel) { exchange.push(Change { channel, entries: [] }) }
      exchange[exchange.size - 1].entries.push(Entry { line: index + 1, channel, verdict: none })
    }

    for finding in line.findings {
      :readback(channel, verdict) = finding else continue
      if exchange.is_empty() { exchange.push(Change { channel: none, entries: [] }) }
      exchange[exchange.size - 1].entries.push(Entry { line: index + 1, channel, verdict })
    }
  }

  rows + exchange_rows(exchange)
}

fn is_repeat(exchange: [Change], channel: Channel?) -> Bool {
  latest = exchange.last() else return false
  verdicts = latest.entries.filter_map(entry => entry.verdict)
  channel is not none and channel == latest.channel and verdicts.last() != Verdict.matched
}

fn exchange_rows(exchange: [Change]) -> Text {
  var rows = ""
  for at, change in exchange {
    var outcome = outcome_of(change)
    if outcome is "unanswered" | "uncorrected" and exchange.get(at + 1) is some(next) {
      if next.channel is none { outcome = "unchecked" }
    }

    entries = change.entries
    given = entries.count(entry => entry.verdict is none)
    wrong = entries
      .filter(entry => entry.verdict is some(:mismatched))
      .filter_map(entry => entry.channel)
      .map(channel => "{channel.khz}")
    rows.add("{entries[0].line}\t{entries[entries.size - 1].line}\t{plain.columns(change.channel)}")
    rows.add("\t{given}\t{entries.size - given}\t{wrong.last() else "-"}\t{outcome}\n")
  }

  rows
}

fn outcome_of(change: Change) -> Text {
  last_given =
    change.entries.find_last_where(entry => entry.verdict is none) else return "unprompted"
  if change.channel is none { return "unchecked" }
  if last_given == change.entries.size - 1 { return "unanswered" }
  verdicts = change.entries.filter_map(entry => entry.verdict)
  if verdicts.last() == Verdict.unchecked { return "unchecked" }
  if verdicts.last() == Verdict.mismatched { return "uncorrected" }
  if verdicts.has(:mismatched) { "corrected" } else { "confirmed" }
}
