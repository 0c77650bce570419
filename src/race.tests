fn race_of(pieces: [Str]) -> Race {
  var race = Race.new()
  for piece in pieces { race.add(Lap.of(piece, none)) }
  race
}

test "the pieces' lines, known words and bytes are added up" {
  race = race_of(["one, Delta\n\n", "two tree"])
  expect race.report().starts_with("3 lines, 3 tokens,")
  expect race.cases.map(case => case.mean_input_size) == [20.0, 20.0]
}

test "long and short pieces are timed alike" {
  race = race_of(["one\n", "two tree four\n".repeat(long_piece / 10)])
  expect race.cases.map(case => (case.name, case.unit, case.samples_ns.size))
    == [("scanner", "B", rounds), ("search", "B", rounds)]
  expect race.token_count == 1 + 3 * (long_piece / 10)
}

test "times are added up round by round" {
  case = timing.Case { name: "scanner", samples_ns: [1.0, 2.0, 3.0, 4.0, 5.0, 6.0] }
  expect sum_of(case, case).samples_ns == [2.0, 4.0, 6.0, 8.0, 10.0, 12.0]
  expect sum_of(timing.Case { name: "scanner", samples_ns: [0.0] }, case) == case
}

test "empty lines are nothing to time" {
  expect not race_of([each("\n", "\r\n", "\u{feff}\n"), "\n"]).has_text
  expect race_of(["\n", each(" \n", "\r", "\u{feff}\n")]).has_text
}

test "a disagreement names its line in the file" {
  differing_line =
    first_differing_line(tokens.plain_tokens("a\none"), tokens.plain_tokens("a\ntwo"))
  var race = race_of(["one\ntwo\n"])
  lap = Lap { ..Lap.of("a\none", none), differing_line }
  expect race.add(lap) fails Disagreement { line_number: 4 }
}
