// Writes frequency changes and their totals as tab-separated rows.
import printf
import ./changes { Change, Outcome, Totals }

pub const changes_header = "line\tlast\tkhz\tspacing\tgiven\treadbacks\twrong\toutcome\n"

pub type Writer { only_problems: Bool, rows: Text = "" }

pub fn Writer.new(only_problems: Bool) -> Writer { Writer { only_problems } }

pub fn Writer.text(self) -> [u8] { @rows.bytes }

// Replaces the text with the rows of these changes.
pub fn Writer.write(edit self, ended: [Change]) {
  @rows.clear()
  for change in ended {
    if change.outcome.is_problem() or not @only_problems { add_row(edit @rows, change) }
  }
}

fn add_row(edit text: Text, change: Change) {
  text.add("{change.first_line}\t{change.last_line}\t")
  match change.channel {
    some(known) => text.add("{known.khz}\t{if known.is_25_khz() { "25" } else { "8.33" }}")
    none => text.add("unresolved\t-")
  }

  text.add("\t{change.given}\t{change.readbacks}\t")
  if change.wrong is some(wrong) { text.add_int(wrong.khz) } else { text.add("-") }
  text.add("\t{change.outcome.name}\n")
}

pub fn totals_table(files: [(Text, Totals)]) -> Text {
  var text = "file\tchanges\t{Outcome.all.map(outcome => outcome.name).join("\t")}\n"
  var all = Totals.new()
  for (name, totals) in files {
    text.add(totals_row(printf.replace_control_chars(name), totals))
    all.add_totals(totals)
  }

  text + totals_row("all", all)
}

fn totals_row(name: Str, totals: Totals) -> Text {
  counts = Outcome.all.map(outcome => totals.of(outcome))
  "{name}\t{counts.sum()}\t{counts.map(count => "{count}").join("\t")}\n"
}
