import ./outline { Spot }

test "a mold's triangles all have the same area, so pinching keeps each color's share" {
  side = each(Mold.all).outline().side
  fair_share = pi / F64(side.size - 1)
  for i in 1..side.size {
    expect (side[i - 1].cross(side[i]) / fair_share - 1.0).abs() < 0.01
  }
}

test "a spot is found again from the point that it was squeezed to" {
  shape = each(Mold.all).outline()
  for turn in [-0.99, -0.5, -0.013, 0.0, 0.25, 0.333, 0.99] {
    for reach in [0.001, 0.5, 1.0, 1.4] {
      found = shape.spot_at(shape.point_at(Spot { turn, reach }))
      expect (found.turn - turn).abs() < 0.000001 and (found.reach - reach).abs() < 0.000001
    }
  }

  expect shape.spot_at(Point {}).reach == 0.0
}

fn holds(mold: Mold, x: F64, y: F64) -> Bool { mold.outline().spot_at(Point { x, y }).reach <= 1.0 }

test "a square has corners where a circle has none, and sides that are nearer in" {
  expect holds(:square, 0.8, -0.8) and not holds(:round, 0.8, -0.8)
  expect holds(:round, -0.95, 0.0) and not holds(:square, -0.95, 0.0)
}

test "a triangle is flat on top and points down" {
  expect holds(:triangle, 0.0, 1.3) and holds(:triangle, 1.1, -0.65)
  expect not holds(:triangle, 0.0, -0.85) and not holds(:triangle, 0.6, 0.7)
}
