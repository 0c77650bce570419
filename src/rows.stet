// Writes findings as tab-separated rows, by filling digits into ready-made text.
import ./exchange { Finding, Verdict }

pub const header = "line\tkind\tkhz\tspacing\treadback\n"

// A finding in eight bytes, since thousands of them may be waiting for their turn to be written.
pub type Row {
  line: u32,  // Its index among the lines of one piece.
  thousandths: u16 where it <= 999,
  mhz: u8,
  form: u8 where it < form_count,
}

pub inline fn Row.of(line: Size, finding: Finding) -> Row {
  (channel, role) = match finding {
    :instruction(channel) => (channel, 0)
    :readback(channel, verdict) => (channel, 1 + Int(verdict))
  }

  (khz, spacing) = match channel {
    some(known) => (known.khz, 1 + Int(known.is_25_khz()))
    none => (0, 0)
  }

  Row {
    line: u32(line),
    thousandths: u16(khz % 1000),
    mhz: u8(khz / 1000),
    form: u8(3 * role + spacing),
  }
}

// What follows the line number. If the form has no kilohertz, they're written past its end.
type Form { text: [u8; form_room], size: FormOffset, khz_at: FormOffset }
type FormOffset = Int where 0 <= it <= form_room - 8

const form_room = 48
const form_count = 12
const forms: List<Form> = fill_forms()

// These are in the order that `Row.of` counts them.
fn fill_forms() -> List<Form> {
  var filled = forms_for("instruction", "-")
  for verdict in Verdict.all { filled.append(forms_for("readback", verdict.name)) }
  filled
}

fn forms_for(kind: Str, verdict: Str) -> List<Form> {
  ["unresolved\t-", "000000\t8.33", "000000\t25"].map(channel => {
    row = "{kind}\t{channel}\t{verdict}\n"
    var text = [u8(0); form_room]
    text[..row.size].copy_from(row)
    Form { text, size: row.size, khz_at: row.find('0') else row.size }
  })
}

// Each number as three digits and a tab.
const three_digits: List<u32> = List.filled_by(1000, n => "{n.zero_pad(3)}\t".bytes.load_le32(0))

// The largest Int has three digits more than this.
const thousands_room = 16
const row_room = thousands_room + 4 + form_room

pub type Writer { buffer: List<u8> = [], size: Size = 0 }

pub fn Writer.new() -> Writer { Writer {} }

pub fn Writer.text(self) -> [u8] { @buffer[..@size] }

pub fn Writer.clear(edit self) { @size = 0 }

// `first_line` is the number of the line whose index is 0.
pub simd fn Writer.add(edit self, rows: [Row], first_line: Size) {
  @buffer.grow_to(@size + rows.size * row_room, 0)

  // All but the last three digits of the line number seldom change.
  var at = @size, thousands = 0, thousands_text = [u8(0); thousands_room], thousands_size = 0
  for row in rows {
    line = first_line + row.line
    if line / 1000 != thousands {
      thousands = line / 1000
      digits = "{thousands}"
      thousands_text[..digits.size].copy_from(digits)
      thousands_size = digits.size
    }

    edit room = @buffer[at..][..row_room]
    room[..thousands_room].copy_from(thousands_text)
    zeros = if line >= 100 { 0 } else if line >= 10 { 1 } else { 2 }
    room.store_le32(thousands_size, three_digits[line % 1000] >> (8 * zeros))

    form = forms[row.form]
    edit rest = room[thousands_size + 4 - zeros..][..form_room]
    rest.copy_from(form.text)
    rest.store_le32(form.khz_at, three_digits[row.mhz])
    rest.store_le32(form.khz_at + 3, three_digits[row.thousandths])
    at += thousands_size + 4 - zeros + form.size
  }

  @size = at
}
