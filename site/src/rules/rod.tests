fn kilogram() -> Rod {
  var mix = Sugar()
  mix.add(:cherry, 300_000)
  mix.add(:vanilla, 700_000)
  Rod(mix)
}

test "a rod that's four times as long is half as wide" {
  var rod = kilogram()
  expect rod.width().to_fixed(1) == "84.1"
  rod.roll(480)
  expect rod.width().to_fixed(1) == "42.1"
  expect rod.roll(479) fails Refusal.not_longer
}

test "packing a square takes about half as much sugar again, and a round rod has no gaps" {
  var rod = kilogram()
  expect rod.pack(:mint) fails Refusal.no_gaps
  rod.pinch(:square)

  // A square with sharp corners would take pi / 2 - 1, which is 57%.
  expect 420_000 < rod.pack(:mint).amount(:mint) < 570_000
  expect rod.pinch(:round) fails Refusal.same_shape
}

test "slices take their share, and leave an end that can't be rolled under 10 mm" {
  var rod = kilogram()
  expect rod.slice(14) fails Refusal.too_short
  expect rod.slice(12).amount(:cherry) == 240_000
  expect (rod.length, rod.width().to_fixed(1)) == (24, "84.1")
  expect rod.roll(1695) fails Refusal.too_thin
  rod.roll(1694)
  expect rod.width().to_fixed(1) == "10.0"
}
