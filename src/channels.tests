fn snapped(mhz: UpTo999, decimals: Decimals) -> Int? { snap(Frequency { mhz, decimals })?.khz }

test "dropped trailing digits are put back" {
  expect snapped(121, :tenths(7)) == 121_700
  expect snapped(121, :hundredths(72)) == 121_725
  expect snapped(121, :hundredths(77)) == 121_775
  expect snapped(121, :hundredths(73)) == 121_730
}

test "a number between channels isn't rounded" {
  expect snapped(121, :thousandths(each(720, 724, 726, 745, 770, 795, 708))) is none
}

test "the ends of the airband" {
  expect snapped(117, :thousandths(975)) is none
  expect snapped(118, :tenths(0)) == 118_000
  expect snapped(136, :thousandths(990)) == 136_990
  expect snapped(137, :tenths(0)) is none
}

test "there are 760 channels of 25 kHz, and 2,280 of 8.33 kHz" {
  var channels = List<Channel>()
  for mhz in 100..150 {
    for n in 0..1000 {
      if snap(Frequency { mhz, decimals: :thousandths(n) }) is some(found) { channels.push(found) }
    }
  }

  expect channels.count(channel => channel.is_25_khz()) == 760
  expect channels.count(channel => not channel.is_25_khz()) == 2280
}
