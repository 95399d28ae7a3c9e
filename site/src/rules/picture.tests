import ./drawing { Cell, Thickness }

fn rope(flavor: Flavor, thickness: Thickness, path: [(Int, Int)]) -> Rope {
  Rope { flavor, thickness, path: path.map(((x, y)) => Cell { x, y }) }
}

fn Picture.at(self, x: Int, y: Int) -> Flavor { @flavor_at(y * pad_size + x) }

test "an empty pad is a kilogram of filler" {
  sugar = Picture(Drawing { filler: :lime }).weigh()
  expect sugar.total() / 1000 == 1000
  expect sugar.amount(:lime) == sugar.total()
}

test "a rope is as thick as it was drawn, has round ends, and has filler all around" {
  picture = Picture(Drawing { ropes: [rope(:cherry, :medium, [(100, 200), (300, 200)])] })
  for (x, y) in [(200, 187), (200, 213), (87, 200), (313, 200), (305, 212)] {
    expect picture.at(x, y) == :cherry
  }

  for (x, y) in [(200, 186), (200, 214), (86, 200), (314, 200), (306, 212)] {
    expect picture.at(x, y) == :vanilla
  }
}

test "a slanted rope weighs what its length and thickness say" {
  picture = Picture(Drawing { ropes: [rope(:grape, :thick, [(140, 120), (260, 280)])] })

  // It's 200 cells by 48, and its ends make a circle of 1,810 cells. That comes to 91.3 g.
  expect picture.weigh().amount(:grape) / 1000 == 91
}

test "where two ropes cross, the later one shows" {
  drawing = Drawing {
    ropes: [
      rope(:cherry, :fine, [(100, 200), (300, 200)]),
      rope(:mint, :fine, [(200, 100), (200, 300)]),
    ],
  }

  expect (Picture(drawing).at(200, 200), Picture(drawing).at(150, 200)) == (:mint, :cherry)
  expect drawing.rope_at(Cell { x: 200, y: 200 }) == 1
  expect drawing.rope_at(Cell { x: 150, y: 200 }) == 0
  expect drawing.rope_at(Cell { x: 150, y: 150 }) is none
}

test "rope that hangs off the pad isn't weighed" {
  corners = [rope(:cherry, :jumbo, [(0, 0)]), rope(:cherry, :jumbo, [(398, 398)])]
  expect Picture(Drawing { ropes: corners }).weigh().amount(:cherry) == 0
}
