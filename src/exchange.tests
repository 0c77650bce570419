import ./digits { Digits }

fn full(khz: Int) -> Spoken {
  :full(Frequency { mhz: khz / 1000, decimals: :thousandths(khz % 1000) })
}

fn last_three(value: Int) -> Spoken { :shortened(:bare(Digits { value, count: 3 })) }

fn Exchange.answer(edit self, spoken: Spoken) -> (Int?, Verdict) {
  :readback(channel, verdict) = @read_back(spoken) else panic("it's a readback")
  (channel?.khz, verdict)
}

fn after_instructions(instructions: [Spoken]) -> Exchange {
  var exchange = Exchange.new()
  for spoken in instructions { _ = exchange.instruct(spoken) }
  exchange
}

test "a readback is checked against the latest instruction" {
  var exchange = after_instructions([full(118_300), full(121_725)])
  expect exchange.answer(full(118_300)) == (118_300, :mismatched)
  expect exchange.answer(full(118_300)) == (118_300, :mismatched)
  expect exchange.answer(full(121_725)) == (121_725, :matched)
}

test "a 25 kHz channel doesn't match the 8.33 kHz name on the same carrier" {
  var exchange = after_instructions([full(121_730)])
  expect exchange.answer(full(121_725)) == (121_725, :mismatched)
}

test "leading digits come from the most recent full frequency, even a pilot's wrong one" {
  var exchange = after_instructions([full(118_725), full(121_725)])
  expect exchange.answer(last_three(725)) == (121_725, :matched)
  expect exchange.answer(full(122_725)) == (122_725, :mismatched)
  expect exchange.answer(last_three(725)) == (122_725, :mismatched)
}

test "an unresolved instruction doesn't let an older one stand in" {
  var exchange = after_instructions([full(121_725), each(:garbled, full(141_725), last_three(725))])
  expect exchange.answer(last_three(725)) == (none, :unchecked)
  expect exchange.answer(full(121_725)) == (121_725, :unchecked)
}

test "a new exchange has nothing to borrow" {
  var exchange = Exchange.new()
  expect exchange.answer(last_three(725)) == (none, :unchecked)
}
