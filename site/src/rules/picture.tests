import ./drawing { Cell, Thickness, max_bends }

fn rope(flavor: Flavor, thickness: Thickness, path: [(Int, Int)]) -> Rope {
  Rope { flavor, thickness, path: path.map(((x, y)) => Cell { x, y }) }
}

fn Picture.at(self, x: Int, y: Int) -> Flavor { @flavor_at(y * pad_size + x) }

test "an empty pad is a kilogram of filler" {
  sugar = Picture(Drawing { filler: :lime }).weigh()
  expect sugar.total() / 1000 == 1000
  expect sugar.amount(:lime) == sugar.total()
}

test "a rope is as thick as it was drawn, has round ends, and has filler all around" {
  picture = Picture(Drawing { ropes: [rope(:cherry, :medium, [(100, 200), (300, 200)])] })
  for (x, y) in [(200, 187), (200, 213), (87, 200), (313, 200), (305, 212)] {
    expect picture.at(x, y) == :cherry
  }

  for (x, y) in [(200, 186), (200, 214), (86, 200), (314, 200), (306, 212)] {
    expect picture.at(x, y) == :vanilla
  }
}

test "a slanted rope weighs what its length and thickness say" {
  picture = Picture(Drawing { ropes: [rope(:grape, :thick, [(140, 120), (260, 280)])] })

  // It's 200 cells by 48, and its ends make a circle of 1,810 cells. That comes to 91.3 g.
  expect picture.weigh().amount(:grape) / 1000 == 91
}

test "where two ropes cross, the later one shows" {
  drawing = Drawing {
    ropes: [
      rope(:cherry, :fine, [(100, 200), (300, 200)]),
      rope(:mint, :fine, [(200, 100), (200, 300)]),
    ],
  }

  expect (Picture(drawing).at(200, 200), Picture(drawing).at(150, 200)) == (:mint, :cherry)
  expect drawing.rope_at(Cell { x: 200, y: 200 }) == 1
  expect drawing.rope_at(Cell { x: 150, y: 200 }) == 0
  expect drawing.rope_at(Cell { x: 150, y: 150 }) is none
}

test "rope that hangs off the pad isn't weighed" {
  corners = [rope(:cherry, :jumbo, [(0, 0)]), rope(:cherry, :jumbo, [(398, 398)])]
  expect Picture(Drawing { ropes: corners }).weigh().amount(:cherry) == 0
}

test "a bent rope goes around its corner, and doesn't close up or cut across" {
  picture =
    Picture(Drawing { ropes: [rope(:cherry, :medium, [(100, 100), (260, 100), (260, 260)])] })

  // The outside of the bend is round, with a radius of 13, and the inside is square.
  for (x, y) in [(180, 100), (260, 180), (269, 91), (247, 114), (246, 113)] {
    expect picture.at(x, y) == :cherry
  }

  for (x, y) in [(180, 180), (270, 91), (246, 114), (274, 100), (260, 86)] {
    expect picture.at(x, y) == :vanilla
  }
}

test "the longest rope is laid from end to end" {
  // It winds down the pad in 15 rows, which are 20 cells apart.
  path = List.filled_by(max_bends, i => {
    (row, along) = (i / 40, 5 * (i % 40))
    (if row % 2 == 0 { 100 + along } else { 295 - along }, 60 + 20 * row)
  })

  picture = Picture(Drawing { ropes: [rope(:mint, :fine, path)] })
  expect path.all(((x, y)) => picture.at(x, y) == :mint)
  for row in 0..15 { expect picture.at(200, 70 + 20 * row) == :vanilla }
}

test "a mirrored rope covers the mirror image of its cells" {
  hook = rope(:grape, :thick, [(40, 150), (170, 60), (230, 300), (120, 280)])
  (plain, mirrored) =
    (Picture(Drawing { ropes: [hook] }), Picture(Drawing { ropes: [hook.mirrored()] }))
  expect plain.laid != mirrored.laid
  for y in 0..399 {
    for x in 0..399 { expect mirrored.at(x, y) == plain.at(398 - x, y) }
  }
}

test "each thickness has its own width, and the pad is a circle that reaches all four sides" {
  widths = Thickness.all.map(thickness => {
    picture = Picture(Drawing { ropes: [rope(:cherry, thickness, [(199, 199)])] })
    picture.laid[199 * pad_size..200 * pad_size].count(cell => cell is not none)
  })

  expect widths == [13, 27, 49, 89]
  for (x, y) in [(0, 199), (398, 199), (199, 0), (199, 398), (58, 58), (340, 340)] {
    expect is_on_pad(x, y)
  }

  for (x, y) in [(57, 58), (341, 340), (57, 340), (340, 57)] { expect not is_on_pad(x, y) }
}
