import ./channels { Channel, Frequency, snap }
import ./plain

fn expect_plain_rows(findings: [Finding], first_line: Size) {
  var writer = Writer.new(), expected = ""
  for line, finding in findings { expected.add(plain.row(first_line + line, finding)) }
  rows = List.filled_by(findings.size, line => Row.of(line, findings[line]))
  writer.add(rows.first_items(2), first_line)
  writer.add(rows[min(2, rows.size)..], first_line)
  expect writer.text() == expected.bytes
}

fn findings_of(channel: Channel?) -> List<Finding> {
  [Finding.instruction(channel)] + Verdict.all.map(verdict => Finding.readback(channel, verdict))
}

test "every channel is written as the plain version writes it" {
  var findings = findings_of(none)
  for khz in 118_000..137_000 by 5 {
    channel = snap(Frequency { mhz: khz / 1000, decimals: :thousandths(khz % 1000) })
    if channel is not none { findings.append(findings_of(channel)) }
  }

  expect_plain_rows(findings, 1)
}

test "a line number may be lower than the one before it" {
  finding = Finding.instruction(none)
  var writer = Writer.new()
  writer.add([Row.of(792, finding), Row.of(0, finding)], first_line: 208)
  expect writer.text() == (plain.row(1000, finding) + plain.row(208, finding)).bytes
}

test "a line number may gain a digit" {
  for digits in 1..=16 { expect_plain_rows(findings_of(none), 10.pow(digits) - 3) }
}
