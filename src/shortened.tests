fn run_of(text: Str) -> Digits { Digits { value: text.to_int() else 0, count: text.size } }

fn decimals_of(text: Str) -> Decimals {
  n = run_of(text).value
  match text.size {
    1 => :tenths(n)
    2 => :hundredths(n)
    else => :thousandths(n)
  }
}

// Both numbers are written in numerals, as in "21.7" and "121.725".
fn completed(short: Str, full: Str) -> Int? {
  (mhz, some(fraction)) = full.cut('.') else panic("a full frequency has a point")
  heard: Shortened = match short.cut('.') {
    (whole, some(rest)) => :with_point(run_of(whole), decimals_of(rest))
    (whole, none) => :bare(run_of(whole))
  }

  complete(heard, Frequency { mhz: run_of(mhz).value, decimals: decimals_of(fraction) })?.khz
}

test "with a point, only the megahertz are borrowed" {
  expect completed(each(".725", "1.725", "21.725", ".72"), "121.725") == 121_725
  expect completed(".7", "121.725") == 121_700
  expect completed("31.7", "121.725") == 131_700
  expect completed("41.7", "121.725") is none
  expect completed(".720", "121.725") is none
}

test "bare digits replace the end of the full frequency" {
  expect completed(each("25", "725", "1725", "21725"), "121.725") == 121_725
  expect completed("275", "121.725") == 121_275
  expect completed("270", "121.725") is none
}

test "bare digits may end the frequency as it was said, or its six-digit name" {
  expect completed(each("275", "500"), "127.5") == 127_500
  expect completed(each("172", "725"), "121.72") == 121_725
  expect completed("245", "121.7") == 124_500
  expect completed("725", "121.7") == 121_725
}

test "digits that could be either of two other channels are unresolved" {
  expect completed("275", "121.7") is none  // 127.500 or 121.275
}
