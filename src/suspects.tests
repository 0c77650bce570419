fn suspects_in(text: Str) -> List<Suspect> {
  said = tokens.plain_tokens(text)
  var found = List<Suspect>(), cursor = Cursor.new(said)
  loop {
    suspect = cursor.next(said)
    if suspect.at == said.size { return found }
    found.push(suspect)
  }
}

test "call signs, headings and levels are passed over" {
  expect suspects_in(
    "ATC: Air France one two one five, turn left heading two seven five, climb to four thousand\n"
  ).is_empty()
}

test "a suspect is found wherever a block's edge falls" {
  (phrase, offset) = each(
    ("contact London Heathrow on one", 4),
    ("Delta one two one seven two five", 6),
    ("heading one uh two", 3),
    ("mach one point", 2),
    ("correction, turn left heading two", 5),
  )

  for start in 55..66 {
    found = suspects_in("{",".repeat(start)}{phrase}\n")
    expect found.map(suspect => suspect.at) == [start + offset]
  }
}

test "a suspect knows its line and its exchange" {
  for marks in 58..66 {
    expect suspects_in("{"-".repeat(marks)}\n \nDelta\nroger one\n")
      == [Suspect { at: marks + 5, line: 3, line_start: marks + 4, exchange_start: marks + 2 }]
  }
}
