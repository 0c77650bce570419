// Cuts a file or standard input into pieces of whole lines, and works on them on all cores.
import cores
import io

// A piece and its tokens should stay in one core's cache. Twice this is no faster, and takes nearly
// three times the memory.
const usual_piece_size = 128 * 1024

pub type Input = large_file(LargeFile) | stream(io.Reader)

// As with an `io.Reader`, what's added to the file after it's opened is ignored.
type LargeFile { file: io.File, size: Size, piece_size: Size }

// Opens standard input if there's no path.
pub fn open(path: Path?, piece_size: Size = usual_piece_size) -> Input {
  reader = io.reader_or_stdin(path)
  if path is some(named) and reader.size() is some(size) and size > piece_size {
    return :large_file(LargeFile { file: io.open(named), size, piece_size })
  }

  :stream(reader)
}

// Returns none for a pipe or a terminal.
pub fn Input.size(self) -> Size? {
  match self {
    :large_file(large) => large.size
    :stream(reader) => reader.size()
  }
}

// Calls `work` on each piece, and passes the results to `add` in order. No piece is empty, and only
// the last may end without a line feed.
pub inline fn fold<S: Owned, R: Copy + Owned, E: Copy>(
  take input: Input,
  take initial: S,
  work: concurrent fn([u8]) -> R fails E | io.Error,
  add: concurrent fn(edit S, take R) fails E | io.Error,
) -> S {
  match take input {
    // Each core reads its own pieces, as copying them takes a good part of the time.
    :large_file(large) => cores.fold_stream(
      0,
      (edit at) => if at < large.size { replace(edit at, at + large.piece_size) } else { none },
      :in_order,
      initial,
      at => if large.read_piece(at) is some(piece) { work(piece.lines()) } else { none },
      (edit total, take result) => if take result is some(done) { add(edit total, done) },
    ).0
    :stream(reader) => cores.fold_stream(
      Stream { reader },
      Stream.next,
      :in_order,
      initial,
      (take lines) => work(lines),
      add,
    ).0
  }
}

// Where a file is cut: at the first line that starts at or after `at`, or else at its end.
spec fn cut_from(contents: [u8], at: Int) -> Int {
  decreases contents.size - at
  claim min(max(at, 0), contents.size) <= result <= contents.size
  claim result == 0 or result == contents.size or contents[result - 1] == '\n'
  claim at <= 0 or every i in at - 1..result - 1 { contents[i] != '\n' }

  if at <= 0 { return 0 }
  if at >= contents.size { return contents.size }
  if contents[at - 1] == '\n' { at } else { cut_from(contents, at + 1) }
}

// Whole lines, and some of the bytes around them.
type Piece { bytes: List<u8>, start: Size, end: Size }
  claim @start <= @end <= @bytes.size

fn Piece.lines(self) -> [u8] { @bytes[@start..@end] }

// Reads the lines that start within a piece's size of `from`, unless there are none.
fn LargeFile.read_piece(self, from: Size) -> Piece? {
  require from < @size, @piece_size > 0
  claim never uses files except [files.read]

  // Each piece begins where the one before it ends, if the file doesn't change.
  claim every contents: List<u8> {
    if succeeds and io.holds(@file.name, contents) and contents.size >= @size {
      start = cut_from(contents[..@size], from)
      end = cut_from(contents[..@size], from + @piece_size)
      if result is some(piece) {
        start < end and piece.lines() == contents[start..end]
      } else {
        start == end
      }
    }
  }

  // A line starts after a line feed, so those are looked for one byte earlier.
  offset = max(from - 1, 0)
  var end = min(from + @piece_size, @size) - 1 - offset
  spec least = end

  // Reading a little more usually saves a second read for the end of the last line.
  var bytes = @read_up_to(offset, end + 1 + @piece_size / 256)
  start = if from == 0 { 0 } else { (try bytes[..end].find('\n')) + 1 }
  loop {
    invariant start <= least <= end <= bytes.size and least < bytes.size <= @size - offset
    invariant every i in least..end { bytes[i] != '\n' }
    invariant from == 0
      or (bytes[start - 1] == '\n' and every i in 0..start - 1 { bytes[i] != '\n' })
    invariant every contents: List<u8> {
      if io.holds(@file.name, contents) { appears_at(contents, bytes, offset) }
    }

    end += bytes[end..].find_or_end('\n')
    if end < bytes.size or offset + end == @size { break }
    bytes.append(@read_up_to(offset + end, @piece_size))
  }

  Piece { start, end: min(end + 1, bytes.size), bytes }
}

// Fails as an `io.Reader` does if the file has become shorter.
fn LargeFile.read_up_to(self, at: Size, count: Size) -> List<u8> {
  @file.read_exact(at, min(count, @size - at)) else fail @file.error(:busy)
}

type Stream { reader: io.Reader, unfinished_line: List<u8> = [] }

// Returns whole lines as soon as there are any, so that a live transcript is listed as it comes.
fn Stream.next(edit self) -> List<u8>? {
  while @reader.next() is some(chunk) {
    if finish_lines(edit @unfinished_line, chunk) is some(lines) { return lines }
  }

  if @unfinished_line.is_empty() { none } else { replace(edit @unfinished_line, []) }
}

// Returns the lines that the chunk finishes, if there are any, and keeps the rest of it.
fn finish_lines(edit unfinished_line: List<u8>, chunk: [u8]) -> List<u8>? {
  claim if result is some(lines) {
    lines.last() == '\n' and lines + unfinished_line == old unfinished_line + chunk
  } else {
    not chunk.has('\n') and unfinished_line == old unfinished_line + chunk
  }

  last = chunk.find_last('\n') else {
    unfinished_line.extend(chunk)
    return none
  }

  unfinished_line.extend(chunk[..=last])
  replace(edit unfinished_line, copy chunk[last + 1..])
}
