// Why the parts' rows add up to the whole transcript's.
part of listing

spec fn is_part_of(text: [u8], opening: [Token], rest: Rest?) -> Bool {
  said = tokens_of(text)
  text.last() == '\n'
    and lines.are_lines(opening)
    and opening.size <= said.size
    and opening == said[..opening.size]
    and if rest is some(later) {
      lines.starts_blank_line(said, opening.size)
        and later.batch.is_of(rest_of(text, opening))
        and later.transcript.is_between_reads()
        and later.transcript.memory == rest_of(text, opening).memory
    } else {
      opening.size == said.size
    }
}

spec fn rest_of(text: [u8], opening: [Token]) -> model.Reading {
  said = tokens_of(text)
  model.read(model.no_memory(), said[min(opening.size, said.size)..])
}

spec fn is_after(text: [u8], transcript: Transcript, line_count: Int) -> Bool {
  (text.is_empty() or text.last() == '\n')
    and transcript.is_between_reads()
    and transcript.memory == reading_of(text).memory
    and line_count == reading_of(text).line_count
}

// Whether they're what the model finds in the part's opening and its rest, after this text.
spec fn are_findings_of(opening: Placed, rest: Placed?, text: [u8], part: Part) -> Bool {
  earlier = reading_of(text)
  opening.batch.is_of(model.read(earlier.memory, part.opening))
    and opening.first_line == earlier.line_count + 1
    and (rest is none) == (part.rest is none)
    and if rest is some(later) {
      later.batch.is_of(rest_of(part.text, part.opening))
        and later.first_line == opening.first_line + opening.batch.line_count
    }
}

proof fn parts_join(text: [u8], part: Part) {
  spec earlier = reading_of(text)
  spec opened = earlier.then(model.read(earlier.memory, part.opening))

  require text.is_empty() or text.last() == '\n'

  claim reading_of(text + part.text)
    == if part.rest is none { opened } else { opened.then(rest_of(part.text, part.opening)) }

  tokens.texts_join(text, part.text)
  if not text.is_empty() { tokens.ends_with_line_end(text) }
  model.readings_join(model.no_memory(), tokens_of(text), part.opening)
  if part.rest is not none {
    later = tokens_of(part.text)[part.opening.size..]
    model.nothing_crosses_a_blank_line(model.no_memory(), tokens_of(text) + part.opening, later)
  }
}

proof fn rows_join(text: [u8], part: Part) {
  spec earlier = reading_of(text)
  spec opening = model.read(earlier.memory, part.opening)
  spec rest = if part.rest is none { [] } else { rest_of(part.text, part.opening).found }

  require text.is_empty() or text.last() == '\n'

  claim rows_for(text + part.text)
    == rows_for(text)
      + text_of(opening.found, earlier.line_count + 1)
      + text_of(rest, earlier.line_count + opening.line_count + 1)

  parts_join(text, part)
  texts_join(earlier, opening)

  // The rest's rows follow the opening's in the same way.
  texts_join(earlier.then(opening), rest_of(part.text, part.opening))
}

proof fn texts_join(earlier: model.Reading, later: model.Reading) {
  claim text_of(earlier.then(later).found, 1)
    == text_of(earlier.found, 1) + text_of(later.found, earlier.line_count + 1)

  moved = later.found.map(each => model.Found { ..each, line: earlier.line_count + each.line })
  flat_map_same(
    moved,
    each => rows.row_text(1 + each.line, each.finding),
    later.found,
    each => rows.row_text(earlier.line_count + 1 + each.line, each.finding),
  )
}

proof fn first_of_rest_opens(part: Part) {
  claim model.opens_rightly(model.no_memory(), rest_of(part.text, part.opening))

  later = tokens_of(part.text)[part.opening.size..]
  model.first_event_opens(model.no_memory(), later, later.size)
}
