// Arranges circles in a tight, round cluster, as sweets are on a tray.
import ./point { Point }

pub data Circle { center: Point = Point {}, radius: F64 }

// The circles are in the order of `radii`. The largest are placed first, and each goes as near to
// the middle as it can.
pub fn arrange(radii: [F64]) -> List<Circle> {
  var circles = radii.map(radius => Circle { radius })
  var placed = List<Circle>()
  for i in List.filled_by(radii.size, i => i).sorted_by(i => -radii[i]) {
    circles[i].center = place_for(radii[i], placed)
    placed.push(circles[i])
  }

  circles
}

fn place_for(radius: F64, placed: [Circle]) -> Point {
  rightmost = placed.map(circle => circle.center.x + circle.radius).max() else return Point {}
  var best = Point { x: rightmost + radius }
  for first in placed {
    for second in placed {
      nook = nook_between(first, second, radius) else continue
      if nook.length() >= best.length() { continue }
      if not placed.any(other => other.overlaps(Circle { center: nook, radius })) { best = nook }
    }
  }

  best
}

// Where a circle would touch both of these. Swapping them gives the place on their other side.
fn nook_between(first: Circle, second: Circle, radius: F64) -> Point? {
  line = second.center - first.center
  (apart, to_first, to_second) = (line.length(), first.radius + radius, second.radius + radius)
  if apart == 0.0 or apart >= to_first + to_second { return none }
  along = (to_first * to_first - to_second * to_second + apart * apart) / (2.0 * apart)
  aside = max(to_first * to_first - along * along, 0.0).sqrt()
  first.center + (line * along + Point { x: -line.y, y: line.x } * aside) / apart
}

fn Circle.overlaps(self, other: Circle) -> Bool {
  (@center - other.center).length() < @radius + other.radius - 0.001
}

// A circle that holds them all. It's found by stepping toward whichever sticks out furthest, so
// it's nearly the smallest.
pub fn around(circles: [Circle]) -> Circle {
  var center = Point {}
  for step in 2..200 {
    furthest = circles.max_by(circle => circle.reach_from(center)) else break
    center = center.blend(furthest.center, 1.0 / F64(step))
  }

  Circle { center, radius: circles.map(circle => circle.reach_from(center)).max() else 0.0 }
}

fn Circle.reach_from(self, from: Point) -> F64 { (@center - from).length() + @radius }
