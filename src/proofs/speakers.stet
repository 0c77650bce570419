// Why the first colon after a word is the one that ends the model's label.
part of speakers

spec fn has_no_label(said: [Token], start: Int, end: Int) -> Bool {
  0 <= start and end <= said.size and every at in start..end {
    said[at] != tokens.colon or every i in start..at { not is_word(said[i]) }
  }
}

proof fn finds_label(
  said: [Token],
  start: Int,
  colon: Int,
  is_controller: Bool,
  awaits_readback: Bool,
) {
  require lines.are_lines(said),
    0 <= start <= colon < said.size <= Size.max_items(),
    said[colon] == tokens.colon
  require colon <= lines.end_of_line(said, start),
    has_no_label(said, start, colon),
    any at in start..colon { is_word(said[at]) }
  require is_controller == model.names_controller(said, start, colon)
  claim is_speaker(Speaker { is_controller, speech_start: colon + 1 }, said, start, awaits_readback)

  line = line_at(said, start)
  find_at(range_list(0, line.size), at => model.may_end_label(line, at), colon - start)
}
