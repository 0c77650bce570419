import system { FakeDisk }
import ./listing { Listing, Part }
import ./plain
import ./sample_transcripts { any_transcript }

with Fs, Disk, FileInfo, FileControl = FakeDisk.new()

fn pieces_of(take input: Input) -> List<List<u8>> {
  fold(input, List<List<u8>>(), piece => copy piece, (edit all, take piece) => all.push(piece))
}

fn expect_whole_lines(pieces: [List<u8>], text: [u8]) {
  expect pieces.flatten() == text
  for index, piece in pieces {
    expect not piece.is_empty()
    expect piece.ends_with("\n") or index == pieces.size - 1
  }
}

test "a file's pieces are whole lines, and make up the file" (bytes: List<u8>, piece_size: u8) {
  text = bytes.map(byte => if byte % 5 == 0 { u8('\n') } else { byte })
  io.save("in", text)
  expect_whole_lines(pieces_of(open("in", 1 + piece_size % 16)), text)
}

// No proof covers `fold`, which has to hand every piece on in order.
test "a file that's read on several cores has the plain version's rows" (
  line_count: u8,
  piece_size: u8,
) {
  text = any_transcript(line_count % 30)
  io.save("in", text)
  (_, listed) = fold(
    open("in", 1 + Int(piece_size)),
    (Listing.new(), List<u8>()),
    lines => Part.of(lines, :scanner),
    (edit so_far, take part) => {
      so_far.0.add(part)
      so_far.1.extend(so_far.0.latest_rows())
    },
  )

  expect listed == plain.rows_of(text).bytes
}

test "a line may be longer than a piece, or than a stream's chunk" {
  text = "a\n{"b".repeat(20_000)}\n\nc\n{"d".repeat(20_000)}{each("", "\n")}"
  io.save("in", text)
  expect_whole_lines(pieces_of(open("in", each(1000, 100_000))), text)
}

test "a file that shrinks is a failure, and what's added to one is ignored" {
  io.save("in", "one\ntwo\nthree\n")
  grown = open("in", 4)
  shrunk = open("in", 4)
  io.open_to_write("in").add("four\n")
  expect_whole_lines(pieces_of(grown), "one\ntwo\nthree\n")
  io.open_to_write("in").resize(6)
  expect pieces_of(shrunk) fails io.Error { reason: :busy, .. }
}
