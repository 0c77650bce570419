// Cuts a file or standard input into pieces of whole lines, and works on them on all cores.
import cores
import io

// A piece and its tokens should stay in one core's cache. Twice this is no faster, and takes nearly
// three times the memory.
const usual_piece_size = 128 * 1024

pub type Input = large_file(LargeFile) | stream(io.Reader)

// As with an `io.Reader`, what's added to the file after it's opened is ignored.
type LargeFile { file: io.File, size: Size, piece_size: Size }

// Opens standard input if there's no path.
pub fn open(path: Path?, piece_size: Size = usual_piece_size) -> Input {
  reader = io.reader_or_stdin(path)
  if path is some(named) and reader.size() is some(size) and size > piece_size {
    return :large_file(LargeFile { file: io.open(named), size, piece_size })
  }

  :stream(reader)
}

// Returns none for a pipe or a terminal.
pub fn Input.size(self) -> Size? {
  match self {
    :large_file(large) => large.size
    :stream(reader) => reader.size()
  }
}

// Calls `work` on each piece, and passes the results to `add` in order. No piece is empty, and only
// the last may end without a line feed.
pub inline fn fold<S: Owned, R: Copy + Owned, E: Copy>(
  take input: Input,
  take initial: S,
  work: concurrent fn([u8]) -> R fails E | io.Error,
  add: concurrent fn(edit S, take R) fails E | io.Error,
) -> S {
  match take input {
    // Each core reads its own pieces, as copying them takes a good part of the time.
    :large_file(large) => cores.fold_stream(
      0,
      (edit at) => if at < large.size { replace(edit at, at + large.piece_size) } else { none },
      :in_order,
      initial,
      at => large.with_piece(at, work),
      (edit total, take result) => if take result is some(done) { add(edit total, done) },
    ).0
    :stream(reader) => cores.fold_stream(
      Stream { reader },
      Stream.next,
      :in_order,
      initial,
      (take lines) => work(lines),
      add,
    ).0
  }
}

// Calls `work` on the lines that start within a piece's size of `from`, unless there are none.
inline fn LargeFile.with_piece<R: Owned, E>(
  self,
  from: Size,
  work: fn([u8]) -> R fails E | io.Error,
) -> R? {
  // A line starts after a line feed, so those are looked for one byte earlier.
  offset = max(from - 1, 0)
  var end = min(from + @piece_size, @size) - 1 - offset

  // Reading a little more usually saves a second read for the end of the last line.
  var bytes = @read_up_to(offset, end + 1 + @piece_size / 256)
  start = if from == 0 { 0 } else { (try bytes[..end].find('\n')) + 1 }
  loop {
    end += bytes[end..].find_or_end('\n')
    if end < bytes.size or offset + end == @size { break }
    bytes.append(@read_up_to(offset + end, @piece_size))
  }

  work(bytes[start..min(end + 1, bytes.size)])
}

// Fails as an `io.Reader` does if the file has become shorter.
fn LargeFile.read_up_to(self, at: Size, count: Size) -> List<u8> {
  @file.read_exact(at, min(count, @size - at)) else fail @file.error(:busy)
}

type Stream { reader: io.Reader, unfinished_line: List<u8> = [] }

// Returns whole lines as soon as there are any, so that a live transcript is listed as it comes.
fn Stream.next(edit self) -> List<u8>? {
  while @reader.next() is some(chunk) {
    if chunk.find_last('\n') is some(last) {
      @unfinished_line.extend(chunk[..=last])
      return replace(edit @unfinished_line, copy chunk[last + 1..])
    }

    @unfinished_line.extend(chunk)
  }

  if @unfinished_line.is_empty() { none } else { replace(edit @unfinished_line, []) }
}
