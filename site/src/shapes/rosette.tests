test "in every bundle that can be made, each piece has an equal part and is squeezed evenly" {
  count = each(3..=12)
  has_core = each(false, true)
  rosette = Rosette(each(Mold.all), count, has_core)
  fair_part = pi / F64(if has_core { count + 1 } else { count })
  expect (rosette.outline().area() / pi - 1.0).abs() < 0.005
  expect (rosette.petal.area() / fair_part - 1.0).abs() < 0.001
  if has_core {
    expect ((rosette.core()?.area() else 0.0) / fair_part - 1.0).abs() < 0.001
  }

  // A triangle that's much smaller than the others, or inside out, would be a fold in the picture.
  side = rosette.petal.side
  for i in 1..side.size {
    expect side[i - 1].cross(side[i]) > 0.9 * fair_part / F64(side.size - 1)
  }
}

test "six triangles make a hexagon, and six rounds make a flower" {
  between_petals = Spot { turn: 1.0 / 6.0, reach: 1.0 }
  hexagon = Rosette(:triangle, 6, false).outline()
  flower = Rosette(:round, 6, false).outline()
  expect hexagon.point_at(between_petals).length() > hexagon.side[0].length()
  expect flower.point_at(between_petals).length() < 0.75 * flower.side[0].length()
}
