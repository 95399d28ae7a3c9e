import ../rules/batch { tray_capacity }

type Trayful = List<u8> where it.size <= tray_capacity

fn expect_a_tidy_cluster(radii: [F64]) {
  circles = arrange(radii)
  tray = around(circles)
  expect circles.map(circle => circle.radius) == radii
  for i, circle in circles {
    expect (circle.center - tray.center).length() + circle.radius <= tray.radius
    for other in circles[..i] {
      expect (circle.center - other.center).length() > circle.radius + other.radius - 0.01
    }
  }
}

test "no two circles overlap, and all are within the tray" (sizes: Trayful) {
  expect_a_tidy_cluster(sizes.map(size => 5.0 + F64(size)))
}

test "a full tray wastes little room" {
  radii = List.filled(120, 10.0)
  expect_a_tidy_cluster(radii)
  expect around(arrange(radii)).radius < 130.0
}
