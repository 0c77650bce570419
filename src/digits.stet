// A run of spoken digits. No frequency has more than six.
must not panic

import ./channels { UpTo9 }

pub type Count = Int where 0 <= it <= 6

// The count tells "zero five" from "five".
pub data Digits { value: Int = 0, count: Count = 0 } where 0 <= value < power_of_ten(count)

pub table power_of_ten(count: Count) -> Int {
  0 => 1
  1 => 10
  2 => 100
  3 => 1000
  4 => 10_000
  5 => 100_000
  6 => 1_000_000
}

claim power_of_ten(0) == 1
claim every count in 0..6 { power_of_ten(count + 1) == 10 * power_of_ten(count) }

pub spec fn Digits.is_after(self, before: Digits, digit: Int) -> Bool {
  @count == before.count + 1 and @value / 10 == before.value and @value % 10 == digit
}

// Its last digits, or all of them if it has no more than `count`.
pub fn Digits.last(self, count: Count) -> Digits {
  if @count <= count { self } else { Digits { value: @value % power_of_ten(count), count } }
}

// Returns false if there's no room for the digit.
pub fn Digits.push(edit self, digit: UpTo9) -> Bool {
  claim result == (old @count < 6)
  claim if result { @is_after(old self, digit) } else { self == old self }

  if @count == 6 { return false }
  self = Digits { value: 10 * @value + digit, count: @count + 1 }
  true
}
