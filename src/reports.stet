// Writes frequency changes as tab-separated rows.
import ./changes { Change }

pub const changes_header = "line\tlast\tkhz\tspacing\tgiven\treadbacks\twrong\toutcome\n"

pub fn change_rows(ended: [Change], only_problems: Bool) -> Text {
  var text = ""
  for change in ended {
    if change.outcome.is_problem() or not only_problems { add_row(edit text, change) }
  }

  text
}

fn add_row(edit text: Text, change: Change) {
  text.add("{change.first_line}\t{change.last_line}\t")
  match change.channel {
    some(known) => text.add("{known.khz}\t{if known.is_25_khz() { "25" } else { "8.33" }}")
    none => text.add("unresolved\t-")
  }

  text.add("\t{change.given}\t{change.readbacks}\t")
  if change.wrong is some(wrong) { text.add_int(wrong.khz) } else { text.add("-") }
  text.add("\t{change.outcome.name}\n")
}
