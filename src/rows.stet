// Writes findings as tab-separated rows, by filling digits into ready-made text.
import ./channels { Channel }
import ./exchange { Finding, Verdict }

part proofs/rows

pub const header = "line\tkind\tkhz\tspacing\treadback\n"

// The row that an analyst has to see for a finding.
pub spec fn row_text(line_number: Int, finding: Finding) -> [u8] {
  signed_decimal(line_number) + "\t" + finding_text(finding)
}

spec fn finding_text(finding: Finding) -> [u8] {
  match finding {
    :instruction(channel) => "instruction\t" + channel_text(channel) + "\t-\n"
    :readback(channel, :matched) => "readback\t" + channel_text(channel) + "\tmatched\n"
    :readback(channel, :mismatched) => "readback\t" + channel_text(channel) + "\tmismatched\n"
    :readback(channel, :unchecked) => "readback\t" + channel_text(channel) + "\tunchecked\n"
  }
}

pub spec fn channel_text(channel: Channel?) -> [u8] {
  known = channel else return "unresolved\t-"
  signed_decimal(known.khz) + if known.khz % 25 == 0 { "\t25" } else { "\t8.33" }
}

// A finding in eight bytes, since thousands of them may be waiting for their turn to be written.
pub type Row {
  pub readonly line: u32,  // Its index among the lines of one piece.
  thousandths: u16 where it <= 999,
  mhz: u8,
  form: u8 where it < form_count,
  pub readonly finding: ProofOnly<Finding>,
}
  claim is_packed(@finding, @mhz, @thousandths, @form)

pub inline fn Row.of(line: Size, finding: Finding) -> Row {
  claim result.line == line and result.finding == finding

  (channel, role) = match finding {
    :instruction(channel) => (channel, 0)
    :readback(channel, verdict) => (channel, 1 + Int(verdict))
  }

  (khz, spacing) = match channel {
    some(known) => (known.khz, 1 + Int(known.is_25_khz()))
    none => (0, 0)
  }

  Row {
    line: u32(line),
    thousandths: u16(khz % 1000),
    mhz: u8(khz / 1000),
    form: u8(3 * role + spacing),
    finding: proof_only(finding),
  }
}

// What follows the line number. If the form has no kilohertz, they're written past its end.
type Form { text: [u8; form_room], size: FormOffset, khz_at: FormOffset }
type FormOffset = Int where 0 <= it <= form_room - 8

const form_room = 48
const form_count = 12
const forms: List<Form> = fill_forms()

// These are in the order that `Row.of` counts them.
fn fill_forms() -> List<Form> {
  var filled = forms_for("instruction", "-")
  for verdict in Verdict.all { filled.append(forms_for("readback", verdict.name)) }
  filled
}

fn forms_for(kind: Str, verdict: Str) -> List<Form> {
  ["unresolved\t-", "000000\t8.33", "000000\t25"].map(channel => {
    row = "{kind}\t{channel}\t{verdict}\n"
    var text = [u8(0); form_room]
    text[..row.size].copy_from(row)
    Form { text, size: row.size, khz_at: row.find('0') else row.size }
  })
}

// Each number as three digits and a tab.
const three_digits: List<u32> = List.filled_by(1000, n => "{n.zero_pad(3)}\t".bytes.load_le32(0))

// The largest Int has three digits more than this.
const thousands_room = 16
const row_room = thousands_room + 4 + form_room

pub type Writer { buffer: List<u8> = [], size: Size = 0 }
  claim @size <= @buffer.size

pub fn Writer.new() -> Writer { Writer {} }

pub fn Writer.text(self) -> [u8] { @buffer[..@size] }

pub fn Writer.clear(edit self) { @size = 0 }

// `first_line` is the number of the line whose index is 0.
pub simd fn Writer.add(edit self, rows: [Row], first_line: Size) {
  claim @text()
    == (old self).text() + rows.flat_map(row => row_text(first_line + row.line, row.finding))

  @buffer.grow_to(@size + rows.size * row_room, 0)

  var at = @size, thousands = Thousands {}
  for row in rows {
    line = first_line + row.line
    if line / 1000 != thousands.value { thousands = Thousands.of(line / 1000) }
    size = write_row(edit @buffer[at..][..row_room], line, thousands, row)
    at += size
  }

  @size = at
}

// The next three are for other tables' rows, which are written a column at a time.
pub inline fn Writer.add_text(edit self, text: [u8]) {
  claim @text() == (old self).text() + text

  @buffer.grow_to(@size + text.size, 0)
  @buffer[@size..][..text.size].copy_from(text)
  @size += text.size
}

// Adds a tab too. This is fast if `thousands` comes from a call with a nearby line.
pub inline fn Writer.add_line_number(edit self, line: Size, edit thousands: Thousands) {
  claim @text() == (old self).text() + signed_decimal(line) + "\t"

  @buffer.grow_to(@size + row_room, 0)
  if line / 1000 != thousands.value { thousands = Thousands.of(line / 1000) }
  size = write_line_number(edit @buffer[@size..][..row_room], line, thousands)
  @size += size
}

// Adds a tab too.
pub inline fn Writer.add_khz(edit self, channel: Channel) {
  claim @text() == (old self).text() + signed_decimal(channel.khz) + "\t"

  proof three_digits_are_right(channel.khz / 1000)
  proof three_digits_are_right(channel.khz % 1000)
  proof ends_in_three_digits(channel.khz)
  @buffer.grow_to(@size + 7, 0)
  @buffer.store_le32(@size, three_digits[channel.khz / 1000])
  @buffer.store_le32(@size + 3, three_digits[channel.khz % 1000])
  @size += 7
}

// All but the last three digits of a line number, which seldom change.
pub type Thousands {
  value: Size = 0,
  text: [u8; thousands_room] = [0; thousands_room],
  size: Size = 0,
}
  claim @size <= thousands_room and @text[..@size] == thousands_text(@value)

pub fn Thousands.new() -> Thousands { Thousands {} }

inline fn Thousands.of(value: Size) -> Thousands {
  claim result.value == value

  digits = if value == 0 { "" } else { "{value}" }
  var text = [u8(0); thousands_room]
  text[..digits.size].copy_from(digits)
  Thousands { value, text, size: digits.size }
}

// Returns the row's size. What follows it in the room is overwritten too.
inline fn write_row(edit room: [u8], line: Size, thousands: Thousands, row: Row) -> Size {
  require room.size == row_room
  proved require thousands.value == line / 1000
  claim result <= row_room and room[..result] == row_text(line, row.finding)

  size = write_line_number(edit room, line, thousands)
  size + write_finding(edit room[size..][..form_room], row)
}

inline fn write_line_number(edit room: [u8], line: Size, thousands: Thousands) -> Size {
  require room.size == row_room
  proved require thousands.value == line / 1000
  claim result <= thousands_room + 4 and room[..result] == signed_decimal(line) + "\t"

  room[..thousands_room].copy_from(thousands.text)
  zeros = if line >= 100 { 0 } else if line >= 10 { 1 } else { 2 }
  room.store_le32(thousands.size, three_digits[line % 1000] >> (8 * zeros))
  proof three_digits_are_right(line % 1000)
  thousands.size + 4 - zeros
}

inline fn write_finding(edit room: [u8], row: Row) -> Size {
  require room.size == form_room
  claim result <= form_room and room[..result] == finding_text(row.finding)

  form = forms[row.form]
  room.copy_from(form.text)
  room.store_le32(form.khz_at, three_digits[row.mhz])
  room.store_le32(form.khz_at + 3, three_digits[row.thousandths])
  proof three_digits_are_right(row.mhz)
  proof filled_form_is_right(row, room)
  form.size
}
