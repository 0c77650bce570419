test "the vector tests agree with the prelude's on every byte" {
  for n in 0..256 {
    byte = u8(n)
    expect is_letter(byte) == byte.is_letter() and is_numeral(byte) == byte.is_digit()
  }
}

test "each bit is stored, whether there are few or many" (mask: u64, usual: Offset) {
  var stored = [0; 64]
  count = store_each_bit(mask, usual, edit stored, at => Int(at))
  expect stored[..count] == List.filled_by(64, at => at).filter(at => ((mask >> at) & 1) == 1)
}
