fn spelled(run: Digits) -> Text {
  if run.count == 0 { "-" } else { run.value.zero_pad(run.count) }
}

// The spoken digits, the last digits and `has_group`, for a number that would follow this speech.
fn neighbor_after(speech: Str) -> (Text, Text, Bool) {
  said = tokens.plain_tokens(speech)
  neighbor = read(said, 0, said.size)
  (spelled(neighbor.spoken_digits), spelled(neighbor.last_digits), neighbor.has_group)
}

test neighbor_after {
  "Delta one two two, uh,"              => ("122", "122", false)
  "one two two:"                        => ("-", "122", false)
  "91 two two,"                         => ("22", "9122", false)
  "twenty two,"                         => ("-", "2", true)
  "nine eight seven six one two three," => ("-", "876123", false)
  "one to two,"                         => ("12", "2", false)
  "climb to one two zero,"              => ("-", "-", false)
  "point one two zero,"                 => ("-", "-", false)
  "one two two, roger"                  => ("-", "-", false)
}
