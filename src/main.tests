// These tests run the real main on a simulated machine. They try the commands themselves, and the
// rules for reading a transcript are tested in src/rules/, a file for each.
import server/scenarios { CommandResult, becomes_true, run_command, start_command }
import ./plain_changes
import ./sample_transcripts { any_exchanges }

const sample: [u8] = embed "../test/sample.txt"

const sample_rows = rows.header
  + "1\tinstruction\t121725\t25\t-\n"
  + "2\treadback\t121275\t25\tmismatched\n"
  + "3\tinstruction\t121725\t25\t-\n"
  + "4\treadback\t121725\t25\tmatched\n"
  + "6\tinstruction\t132010\t8.33\t-\n"
  + "7\treadback\t132010\t8.33\tmatched\n"
  + "9\treadback\tunresolved\t-\tunchecked\n"

const not_text = CommandResult {
  exit_code: 2,
  stdout: rows.header,
  stderr: "readbacks: the transcript has a NUL byte. Is it UTF-16, or compressed?\n",
}

const changes_header = "line\tlast\tkhz\tspacing\tgiven\treadbacks\twrong\toutcome\n"

pub const totals_header =
  "file changes confirmed corrected uncorrected unanswered unchecked unprompted"

const ask = "ATC: Delta niner, contact tower one one eight point three\n"

const day: List<Str> = [
  "ATC: Speedbird four one two, contact London one two one decimal seven two five",
  "PILOT: seven two five, Speedbird four one two",
  "",
  "ATC: Delta niner, contact departure one two four point three",
  "PILOT: one two four point seven, Delta niner",
  "ATC: Delta niner, negative, one two four point three",
  "PILOT: two four point three, Delta niner",
  "",
  "ATC: Ryanair six two, contact Scottish one three two decimal zero one zero",
  "PILOT: one three two decimal one, Ryanair six two",
  "ATC: Ryanair six two, good day",
  "",
  "TOWER: United eight, contact ground one two one point niner",
  "PILOT: good day, United eight",
  "",
  "ATC: Delta niner, contact tower one one eight point seven",
  "PILOT: eighteen seven, Delta niner",
]

pub fn with_tool(scene: fn()) {
  text = sample.utf8_lossy()
  scenarios.run(main, autostart: false, files: [("sample.txt", text), ("empty.txt", "")], scene)
}

// UTF-16 or UTF-32, in either byte order.
fn widened(text: [u8], width: Int, is_big_endian: Bool) -> List<u8> {
  padding = List.filled(width - 1, u8(0))
  text.flat_map(byte => if is_big_endian { padding + [byte] } else { [byte] + padding })
}

pub fn tabbed(rows: [Str]) -> Text { rows.map(row => "{row.replace(" ", "\t")}\n").join("") }

// Lists a transcript with each tokenizer. `expected` has spaces in place of tabs.
pub fn expect_rows(transcript: [Str], expected: [Str]) {
  input = transcript.map(line => "{line}\n").join("")
  stdout = rows.header + tabbed(expected)
  with_tool(() => {
    for tokenizer in Tokenizer.all {
      expect run_command("list - --tokenizer {tokenizer.name}", input: input)
        == CommandResult { stdout }
    }
  })
}

// Reads a transcript from a file and from a pipe, with each tokenizer, and with or without its last
// line feed. `expected` has spaces in place of tabs.
pub fn expect_changes(transcript: [Str], expected: [Str], options: Str = "") {
  input = transcript.join("\n") + each("\n", "")
  result = CommandResult { stdout: changes_header + tabbed(expected) }
  with_tool(() => {
    scenarios.write_file("in.txt", input)
    expect run_command("changes {options} in.txt") == result
    expect run_command("changes {options} - --tokenizer search", input: input) == result
  })
}

test "list prints the same rows with either tokenizer" with scenarios {
  with_tool(() => {
    for option in ["", " --tokenizer scanner", " --tokenizer search"] {
      expect run_command("list sample.txt{option}") == CommandResult { stdout: sample_rows }
    }
  })
}

test "list reads standard input, in capitals and with CR LF" with scenarios {
  input = sample.utf8_lossy().upper_ascii().trim().replace("\n", "\r\n")
  with_tool(() => {
    expect run_command("list -", input: input) == CommandResult { stdout: sample_rows }
  })
}

test "a UTF-16 transcript is refused, and isn't listed as having no changes" with scenarios {
  with_tool(() => {
    scenarios.write_file("wide.txt", concat([[u8(0xff), 0xfe], sample.flat_map(byte => [byte, 0])]))
    expect run_command("list wide.txt") == not_text
  })
}

test "a NUL byte is refused on standard input" with scenarios {
  with_tool(() => {
    expect run_command("list -", input: "A\u{0}T\u{0}C\u{0}:\u{0}\n\u{0}") == not_text
  })
}

test "wide text is refused from a file or a pipe, even after plain text" with scenarios {
  input = concat([each("", "ATC: good day\n"), widened(sample, each(2, 4), each(false, true))])
  with_tool(() => {
    scenarios.write_file("wide.txt", input)
    expect run_command("list wide.txt") == not_text
    expect run_command("list -", input: input) == not_text
  })
}

test "an empty file, a missing one and a wrong option" with scenarios {
  with_tool(() => {
    expect run_command("list empty.txt") == CommandResult { stdout: rows.header }
    expect run_command("list x")
      == CommandResult { exit_code: 2, stderr: "readbacks: \"x\": no such file or folder\n" }
    expect run_command("list sample.txt --tokenizer regex").exit_code == 2
    expect run_command("--help").stdout.contains("usage")
  })
}

test "a reader that goes away ends the tool with 141" with scenarios {
  with_tool(() => {
    process = start_command("list sample.txt")
    process.close_output()
    expect process.wait_for_exit(1m) == 141
  })
}

test "time reports on each file" with scenarios {
  with_tool(() => {
    result = run_command("time sample.txt empty.txt")
    expect result.exit_code == 0

    // The simulated clock stands still, so the table ends with a warning that it's too quick to
    // time.
    [summary, _, first, second, warning, empty, nothing] =
      result.stdout.lines() else panic("{result.stdout}")
    expect warning.starts_with("Too close to the measurement overhead")
    expect summary == "sample.txt: 9 lines, 61 tokens, the same from both tokenizers"
    expect first.starts_with("scanner") and second.starts_with("search")
    expect empty == "empty.txt: 0 lines, 0 tokens, the same from both tokenizers"
    expect nothing == "There's nothing to time."
    expect run_command(each("time", "time x")).exit_code == 2
  })
}

test "a file of empty lines has nothing to time" with scenarios {
  with_tool(() => {
    scenarios.write_file("empty.txt", "\n\n")
    summary = "empty.txt: 2 lines, 0 tokens, the same from both tokenizers\n"
    expect run_command("time empty.txt")
      == CommandResult { stdout: "{summary}There's nothing to time.\n" }
  })
}

test "changes says how each one ended" with scenarios {
  expect_changes(day, [
    "1 2 121725 25 1 1 - confirmed",
    "4 7 124300 25 2 2 124700 corrected",
    "9 10 132010 8.33 1 1 132100 uncorrected",
    "13 13 121900 25 1 0 - unanswered",
    "16 17 118700 25 1 1 - unchecked",
  ])
}

test "--problems leaves out the confirmed and corrected changes" with scenarios {
  expect_changes(
    day,
    [
      "9 10 132010 8.33 1 1 132100 uncorrected",
      "13 13 121900 25 1 0 - unanswered",
      "16 17 118700 25 1 1 - unchecked",
    ],
    "--problems",
  )
}

test "changes fails as list does" with scenarios {
  with_tool(() => {
    scenarios.write_file("wide.txt", widened(sample, 2, false))
    expect run_command("changes empty.txt") == CommandResult { stdout: changes_header }
    expect run_command("changes x") == run_command("list x")
    expect run_command("changes wide.txt") == CommandResult { ..not_text, stdout: changes_header }
    expect run_command("changes sample.txt --tokenizer regex").exit_code == 2

    process = start_command("changes sample.txt")
    process.close_output()
    expect process.wait_for_exit(1m) == 141
  })
}

test "a change is printed once it has ended, and not if reading fails first" with scenarios {
  given = "ATC: contact tower one one eight point three\n"
  ended = changes_header + tabbed(["1 2 118300 25 1 1 - confirmed"])
  with_tool(() => {
    process = start_command("changes -")
    process.type_text("{given}PILOT: point three\n")
    expect not becomes_true(1s, () => process.stdout() != changes_header and process.stdout() != "")
    process.type_text(each("\n", given))
    expect becomes_true(1s, () => process.stdout() == ended)

    process.type_text("{given}PILOT: point five\n")
    expect process.wait_for_exit(1s) is none
    process.type_bytes([0, '\n'])
    expect process.wait_for_exit(1m) == 2
    expect process.stdout() == ended and process.stderr() == not_text.stderr
  })
}

test "totals has a row for each file, and a file's end ends its exchange" with scenarios {
  with_tool(() => {
    scenarios.write_file("day.txt", day.join("\n") + "\n")
    scenarios.write_file("ask.txt", ask)
    scenarios.write_file("answer.txt", "PILOT: one one eight point three, Delta niner\n")
    option = each("", " --tokenizer search")
    expect run_command("totals day.txt ask.txt answer.txt empty.txt{option}") == CommandResult {
      stdout: tabbed([
        totals_header,
        "day.txt 5 1 1 1 1 1 0",
        "ask.txt 1 0 0 0 1 0 0",
        "answer.txt 1 0 0 0 0 0 1",
        "empty.txt 0 0 0 0 0 0 0",
        "all 7 1 1 1 2 1 1",
      ]),
    }
  })
}

test "totals reads standard input, and keeps a file's name in its column" with scenarios {
  with_tool(() => {
    scenarios.write_file("a\tb", ask)
    expect run_command("totals - 'a\tb'", input: ask).stdout
      == tabbed([totals_header, "- 1 0 0 0 1 0 0", "a\u{fffd}b 1 0 0 0 1 0 0", "all 2 0 0 0 2 0 0"])
  })
}

test "totals prints nothing if any file fails" with scenarios {
  with_tool(() => {
    scenarios.write_file("ask.txt", ask)
    scenarios.write_file("wide.txt", widened(sample, 2, false))
    expect run_command("totals ask.txt missing.txt") == run_command("list missing.txt")
    expect run_command("totals ask.txt wide.txt ask.txt")
      == CommandResult { ..not_text, stdout: "" }
    expect run_command(each("totals", "totals ask.txt --problems")).exit_code == 2
  })
}

test "the totals and the problems are those of the rows of changes" (size: u8) with scenarios {
  input = any_exchanges(size % 60)
  rows = plain_changes.rows_of(input).lines().map(row => "{row}\n")
  counts = totals_header.words()
    .list()[2..]
    .map(name => "{rows.count(row => row.ends_with("\t{name}\n"))}")
  problems =
    rows.filter(row => not (row.ends_with("\tconfirmed\n") or row.ends_with("\tcorrected\n")))
  sums = "{rows.size} {counts.join(" ")}"
  with_tool(() => {
    expect run_command("changes -", input: input).stdout == changes_header + rows.join("")
    expect run_command("changes --problems -", input: input).stdout
      == changes_header + problems.join("")
    expect run_command("totals -", input: input).stdout
      == tabbed([totals_header, "- {sums}", "all {sums}"])
  })
}
