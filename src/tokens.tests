// These fail if a token is put in the wrong run.
fn tokens_where(is_in_class: fn(Token) -> Bool) -> List<Token> {
  List.filled_by(Int(unknown_word) + 1, value => u8(value)).filter(is_in_class)
}

const digits: List<Token> = plain_tokens("zero one two three four five six seven eight nine")
const numerals: List<Token> = plain_tokens("0123456789")

test "each class of tokens has just its own" {
  expect tokens_where(is_digit) == digits
  expect tokens_where(is_digit_or_group) == digits + [group]
  expect tokens_where(is_in_number) == digits + [group, decimal, typed_point]
  expect tokens_where(is_punctuation) == [colon, pause, mark]
  expect tokens_where(is_numeral) == numerals
  expect tokens_where(is_numeral_or_unknown) == numerals + [unknown_word]

  var of_words = vocabulary.map(word => of_kind(word.kind)).sorted()
  of_words.dedup()
  expect tokens_where(is_known_word) == of_words
}

test "every token is a known word, a typed point, a nonletter or an unknown word, in six bits" {
  expect tokens_where(token => not is_known_word(token))
    == [typed_point] + nonletters + [unknown_word]
  expect unknown_word < 64
}

test "a nonletter's index and a digit's value follow from the order" {
  for index, token in nonletters { expect nonletter_index(token) == index }
  for value in 0..10 {
    expect value_of(digits[value]) == value and value_of(numerals[value]) == value
  }
}
