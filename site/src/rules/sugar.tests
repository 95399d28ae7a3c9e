test "a quarter of the sugar has a quarter of each flavor" {
  var sugar = Sugar()
  sugar.add(:cherry, 400)
  sugar.add(:mint, 80)
  taken = sugar.split_off(1, 4)
  expect (taken.amount(:cherry), taken.amount(:mint), taken.total()) == (100, 20, 120)
  expect (sugar.amount(:cherry), sugar.amount(:mint), sugar.total()) == (300, 60, 360)
}

test "a share is fair to each flavor, and weighs the same whatever the mix" (
  mix: List<(Flavor, u32)>,
  part: u8,
  rest: u8,
) {
  var sugar = Sugar()
  for (flavor, weight) in mix { sugar.add(flavor, weight) }
  before = sugar
  whole = Int(part) + rest + 1
  taken = sugar.split_off(part, whole)
  expect taken.total() == before.total() * part / whole
  for flavor in Flavor.all {
    expect (taken.amount(flavor) * whole - before.amount(flavor) * part).abs() < whole
  }
}
