fn spelled(run: Digits) -> Text {
  if run.count == 0 { "" } else { run.value.zero_pad(run.count) }
}

// Describes each number as its lead, its digits, "?" if it's garbled, and "+" if it has a unit.
fn numbers_in(line: Str, is_controller: Bool = true) -> Text {
  var found = List<Text>()
  said = tokens.plain_tokens("{line}\n")
  var reader = Reader.new(0, is_controller)
  while reader.next(said) is some(number) {
    var text = "{number.lead.name} {spelled(number.whole)}"
    if number.fraction is some(fraction) { text.add(".{spelled(fraction)}") }
    if number.is_garbled { text.add("?") }
    if number.has_unit { text.add("+") }
    found.push(text)
  }

  found.join(", ")
}

test "digits and points join across spaces, hyphens and hesitations" {
  expect numbers_in("one two one decimal seven two five") == "nothing 121.725"
  expect numbers_in("one-tree-niner  point zero uh fife") == "nothing 139.05"
  expect numbers_in("point oh five") == "nothing .05"
}

test "a pause or an unknown word ends a number" {
  expect numbers_in("Speedbird one two, two seven five") == "other 12, nothing 275"
  expect numbers_in("one two alpha tree") == "nothing 12, other 3"
  expect numbers_in("one 2 one decimal five") == "nothing 1?, other 1.5"
  expect numbers_in("decimal seven, four one") == "nothing .7, nothing 41"
}

test "a pause doesn't cut a frequency in two" {
  expect numbers_in("one two one, decimal, seven") == "nothing 121.7"
  expect numbers_in("one two one decimal seven, uh, two five") == "nothing 121.725"
  expect numbers_in("Delta one two one, decimal seven") == "other 121, nothing .7"
  expect numbers_in("holding point, one two one decimal five") == "measure ., nothing 121.5"
}

test "what comes before a number" {
  expect numbers_in("switching to one") == "handoff 1"
  expect numbers_in("contact London Heathrow on one") == "name 1"
  expect numbers_in("contact London, one") == "station 1"
  expect numbers_in("tower one") == "station 1"
  expect numbers_in("descend to one") == "measure 1"
  expect numbers_in("London roger one") == "nothing 1"
  expect numbers_in("radar contact, Delta one") == "other 1"
  expect numbers_in("contact tower Delta one") == "other 1"
}

test "\"ground\" leads a number across pauses, marks and fillers, but no other word" {
  gap = each(" ", ", ", " - ", ": ", " on ", "... uh, is now (")
  expect numbers_in("{each("", "contact ", "contact Kennedy ")}Ground{gap}point one") == "ground .1"
  expect numbers_in("{each("GND", "ground control")}{gap}point one") == "station .1"
  expect numbers_in("ground{gap}{each("Delta", "correction", "5")} point one") == "other .1"
  expect numbers_in("ground{gap}roger point one") == "nothing .1"
}

test "a pilot's \"correction\" leads a number as it does with a comma" {
  (opening, lead) = each(("", "nothing"), ("ground ", "nothing"), ("contact London ", "station"))
  expect numbers_in("{opening}correction{each(" ", " to to to to ")}one", is_controller: false)
    == "{lead} 1"
  expect numbers_in("{opening}correction, one") == "{lead} 1"
}

test "units and garbled numbers" {
  expect numbers_in("two five zero knots") == "nothing 250+"
  expect numbers_in("two five zero, knots") == "nothing 250"
  expect numbers_in("one twenty one point seven") == "nothing 11.7?"
  expect numbers_in("one two one decimal seven 25") == "nothing 121.7?"
  expect numbers_in("one point two point tree") == "nothing 1.23?"
  expect numbers_in("one two tree four five six seven") == "nothing 123456?"
}

test "a usual number is read as any other would be" (bytes: [u8; 16], lead: Lead) {
  said = bytes.map(byte => if byte < 128 { byte % 10 } else { byte % (tokens.unknown_word + 1) })
    + [tokens.line_end]
  var usual_end: Size = 0, end: Size = 0
  if tokens.is_in_number(said[0]) and read_usual_number(said, edit usual_end, lead) is some(usual) {
    expect usual == read_number(said, edit end, lead) and usual_end == end
  }
}

test "usual numbers are read with no loop" {
  for phrase in ["one two one decimal seven, Delta", "point seven\n", "seven two five tower"] {
    var at: Size = 0
    said = tokens.plain_tokens(phrase + "\n".repeat(16))
    expect read_usual_number(said, edit at, :nothing) is not none
  }
}

test "a lead may be settled long before its number" {
  expect numbers_in("contact New York Kennedy on to uh one") == "name 1"
  expect numbers_in("climb to to to to to one") == "measure 1"
}
