import ./tokens

// Describes each frequency in a line: its kilohertz if it's full, and else what kind it is.
fn heard(voice: Voice, line: Str) -> Text {
  var found = List<Text>()
  speech = tokens.plain_tokens("{line}\n")
  var reader = numbers.Reader.new(0, voice is :controller)
  while reader.next(speech) is some(number) {
    match as_frequency(number, voice) {
      some(:full(said)) => found.push("{said.khz()}")
      some(:shortened(_)) => found.push("shortened")
      some(:garbled) => found.push("garbled")
      none => {}
    }
  }

  found.join(" ")
}

test "three digits and a point are a frequency, whoever says them and wherever" {
  voice = each(Voice.all)
  expect heard(voice, "London one two one decimal seven two five") == "121725"
  expect heard(voice, "present heading one one niner point tree") == "119300"
  expect heard(voice, "two four tree decimal zero") == "243000"
}

test "other numbers aren't frequencies" {
  expect heard(
    each(Voice.all),
    each(
      "Delta one two one five, turn left heading two seven five",
      "squawk one two one five, descend to one two zero",
      "mach point eight two, altimeter two niner point niner two",
      "radar contact, one two point five miles, two five zero knots",
      "holding point alpha one, runway two seven",
      "one moment, at some point",
    ),
  ) == ""
}

test "a frequency that can't be read is garbled, and isn't dropped" {
  expect heard(
    each(Voice.all),
    each(
      "one two one decimal",
      "one two one decimal seven two five one",
      "Delta four one two one two one decimal seven",
      "one thirty one point seven",
      "one two one decimal seven twenty five",
      "one too one decimal seven",
      "one one eight decimal seven five thousand feet",
      "contact tower one twenty one seven",
    ),
  ) == "garbled"
}

test "a full frequency needs no point if it's announced, or has six digits" {
  expect heard(:controller, "contact tower one one eight seven") == "118700"
  expect heard(:controller, "ground, one two one niner") == "121900"
  expect heard(:controller, "contact London one three two six five") == "132650"
  expect heard(:controller, "I say again one two one seven two five") == "121725"
  expect heard(:controller, "one two one five, hold position") == ""
  expect heard(:pilot_reading_back, "one two seven five") == "127500"
}

test "shortened frequencies" {
  expect heard(:pilot, "two seven five, Delta four one two") == "shortened"
  expect heard(:pilot, "over to tower, two one decimal seven") == "shortened"
  expect heard(:pilot_reading_back, each("two five", "one seven two five")) == "shortened"
  expect heard(:pilot, "two five") == ""
  expect heard(:controller, "contact tower point seven") == "shortened"
  expect heard(:controller, "four one two, hold position") == ""
}

test "\"ground point seven\" is a full frequency only from a controller" {
  expect heard(:controller, "contact ground point seven") == "121700"
  expect heard(each(:pilot, :pilot_reading_back), "contact ground point seven") == "shortened"
}

test "a number after \"ground\" that isn't the phrase is read as after any station" {
  (speech, expected) = each(
    ("point", ""),
    ("point, seven", ""),
    ("point seven miles", ""),
    ("zero point seven", "shortened"),
    ("seven two five", "shortened"),
    ("point seven two five one", "garbled"),
    ("point seven point one", "garbled"),
    ("point seven twenty", "garbled"),
    ("twenty point seven", "garbled"),
    ("point seven 25", "garbled"),
  )
  expect heard(:controller, "{each("ground", "tower")} {speech}") == expected
}
