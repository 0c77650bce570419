import ./channels { Channel, Frequency, snap }
import ./plain

fn expect_plain_row(change: Change) {
  var writer = Writer.new(only_problems: false)
  writer.write([change, change])
  wrong = change.wrong.map(known => "{known.khz}") else "-"
  row = "{change.first_line}\t{change.last_line}\t{plain.columns(change.channel)}\t"
    + "{change.given}\t{change.readbacks}\t{wrong}\t{change.outcome.name}\n"
  expect writer.text() == row.repeat(2).bytes
}

fn change_of(channel: Channel?, number: Size, outcome: Outcome) -> Change {
  Change {
    first_line: number,
    last_line: number + 1,
    channel,
    given: number,
    readbacks: number + 1,
    wrong: channel,
    outcome,
  }
}

test "a change's row may have any channel" {
  for khz in 118_000..137_000 by 5 {
    channel = snap(Frequency { mhz: khz / 1000, decimals: :thousandths(khz % 1000) })
    expect_plain_row(change_of(channel, 1, :corrected))
  }
}

test "a change's line numbers and counts may gain a digit" {
  outcome = each(Outcome.all)
  for digits in 0..=16 {
    expect_plain_row(change_of(none, 10.pow(digits) - 1, outcome))
  }
}
