// Writes frequency changes and their totals as tab-separated rows.
import printf
import ./change_model
import ./changes { Change, Outcome, Totals }
import ./rows { Thousands }

pub const changes_header = "line\tlast\tkhz\tspacing\tgiven\treadbacks\twrong\toutcome\n"

// The rows that an analyst has to see for these changes.
pub spec fn rows_text(ended: [change_model.Change], only_problems: Bool) -> [u8] {
  ended.flat_map(change => if only_problems and change.outcome is :confirmed | :corrected {
    []
  } else {
    row_text(change)
  })
}

spec fn row_text(change: change_model.Change) -> [u8] {
  wrong: [u8] = if change.wrong is some(known) { signed_decimal(known.khz) } else { "-" }
  signed_decimal(change.first_line)
    + "\t"
    + signed_decimal(change.last_line)
    + "\t"
    + rows.channel_text(change.channel)
    + "\t"
    + signed_decimal(change.given)
    + "\t"
    + signed_decimal(change.readbacks)
    + "\t"
    + wrong
    + "\t"
    + change.outcome.name.bytes
    + "\n"
}

pub type Writer { pub readonly only_problems: Bool, out: rows.Writer = rows.Writer.new() }

pub fn Writer.new(only_problems: Bool) -> Writer { Writer { only_problems } }

pub fn Writer.text(self) -> [u8] { @out.text() }

// Replaces the text with the rows of these changes.
pub fn Writer.write(edit self, ended: [Change]) {
  claim @text() == rows_text(changes.unpacked(ended), @only_problems)
    and @only_problems == old @only_problems

  @out.clear()
  var thousands = Thousands.new()
  for change in ended {
    if change.outcome.is_problem() or not @only_problems {
      add_row(edit @out, change, edit thousands)
    }
  }
}

inline fn add_row(edit out: rows.Writer, change: Change, edit thousands: Thousands) {
  claim out.text() == (old out).text() + row_text(change.unpacked())

  out.add_line_number(change.first_line, edit thousands)
  out.add_line_number(change.last_line, edit thousands)
  if change.channel is some(known) {
    out.add_khz(known)
    if known.is_25_khz() { out.add_text("25\t") } else { out.add_text("8.33\t") }
  } else {
    out.add_text("unresolved\t-\t")
  }

  add_count(edit out, change.given)
  add_count(edit out, change.readbacks)
  if change.wrong is some(wrong) { out.add_khz(wrong) } else { out.add_text("-\t") }
  out.add_text(change.outcome.name)
  out.add_text("\n")
}

inline fn add_count(edit out: rows.Writer, count: Size) {
  claim out.text() == (old out).text() + signed_decimal(count) + "\t"

  if count < 10 { out.add_text([u8('0' + count), '\t']) } else { out.add_text("{count}\t") }
}

pub fn totals_table(files: [(Text, Totals)]) -> Text {
  var text = "file\tchanges\t{Outcome.all.map(outcome => outcome.name).join("\t")}\n"
  var all = Totals.new()
  for (name, totals) in files {
    text.add(totals_row(printf.replace_control_chars(name), totals))
    all.add_totals(totals)
  }

  text + totals_row("all", all)
}

fn totals_row(name: Str, totals: Totals) -> Text {
  counts = Outcome.all.map(outcome => totals.of(outcome))
  "{name}\t{counts.sum()}\t{counts.map(count => "{count}").join("\t")}\n"
}
