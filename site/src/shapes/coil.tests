test "a rod is drawn at its true length, and all on the bench" {
  (length, girth) = (each(10.0, 120.0, 777.0, 5000.0), each(10.0, 84.0, 320.0))
  coil = Coil(length, girth, Point { x: 600.0, y: 220.0 })
  var drawn = 0.0, last = coil.start
  for i in 1..=5000 {
    point = coil.point_at(coil.length * F64(i) / 5000.0)
    margin = girth * coil.scale / 2.0
    expect margin <= point.x <= 600.0 - margin and margin <= point.y <= 220.0 - margin
    drawn += (point - last).length()
    last = point
  }

  expect (drawn / coil.scale / length - 1.0).abs() < 0.001
}
