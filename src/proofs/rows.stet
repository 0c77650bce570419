part of rows

spec fn channel_of(finding: Finding) -> Channel? {
  match finding {
    :instruction(channel) | :readback(channel, _) => channel
  }
}

spec fn is_packed(finding: Finding, mhz: Int, thousandths: Int, form: Int) -> Bool {
  role = if finding is :readback(_, verdict) { 1 + Int(verdict) } else { 0 }
  known = channel_of(finding) else return form == 3 * role
  form == 3 * role + (if known.khz % 25 == 0 { 2 } else { 1 })
    and mhz == known.khz / 1000
    and thousandths == known.khz % 1000
}

spec fn thousands_text(thousands: Int) -> [u8] {
  if thousands == 0 { "" } else { signed_decimal(thousands) }
}

spec fn digits_of(n: Int) -> [u8] {
  require 0 <= n < 1000

  [u8('0' + n / 100), u8('0' + n / 10 % 10), u8('0' + n % 10)]
}

proof fn three_digits_are_right(n: Int) {
  require 0 <= n < 1000
  claim le32_bytes(three_digits[n]) == digits_of(n) + "\t"

  word = three_digits[n]
  prove byte_of(word, 0) == '0' + n / 100
  prove byte_of(word, 1) == '0' + n / 10 % 10
  prove byte_of(word, 2) == '0' + n % 10
}

proof fn ends_in_three_digits(n: Int) {
  require 0 <= n

  spec zeros = if n >= 100 { 0 } else if n >= 10 { 1 } else { 2 }
  claim signed_decimal(n) == thousands_text(n / 1000) + digits_of(n % 1000)[zeros..]
}

proof fn filled_form_is_right(row: Row, room: [u8]) {
  spec form = forms[row.form]

  require room.size == form_room
  require every i in 0..form.size {
    form.khz_at <= i < form.khz_at + 7 or room[i] == form.text[i]
  }

  require room[form.khz_at..form.khz_at + 7]
    == digits_of(row.mhz) + digits_of(row.thousandths) + "\t"

  claim room[..form.size] == finding_text(row.finding)

  if channel_of(row.finding) is some(known) {
    ends_in_three_digits(known.khz)
    prove signed_decimal(known.khz) == digits_of(row.mhz) + digits_of(row.thousandths)
  }
}
