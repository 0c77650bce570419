part of model

pub proof fn counts_lines(memory: Memory, said: [Token], end: Int) {
  require lines.is_line_start(said, end)
  decreases end
  claim read_up_to(memory, said, end).line_count == lines.count_before(said, end)

  unfold read_up_to(memory, said, end)
  if end > 0 {
    counts_lines(memory, said, lines.line_start(said, end - 1))
    lines.counts_lines(said, lines.line_start(said, end - 1), end - 1)
  }
}

pub proof fn blank_line_forgets(memory: Memory, said: [Token], end: Int) {
  spec after = read_up_to(memory, said, end)
  claim if 0 < end <= said.size and lines.is_blank_line(said, end - 1) {
    after.memory == no_memory() and after.found == read_up_to(memory, said, end - 1).found
  }

  unfold read_up_to(memory, said, end)
  if 0 < end <= said.size and lines.is_blank_line(said, end - 1) {
    unfold read_line(read_up_to(memory, said, end - 1).memory, said[end - 1..end - 1])
  }
}
