// The edge of a rod's cut face, and how sugar moves when that edge changes.
//
// An outline is a fan of thin triangles that meet at the origin and all have the same area. When a
// rod is squeezed, each triangle's sugar goes to the same triangle of the new outline. So a picture
// is distorted, but each color keeps its share of the face.
import ./point { Point }

const triangle_count = 240

// Where some sugar is in a face, in terms that squeezing doesn't change. `reach` goes from 0 at the
// center to 1 at the edge. `turn` is 0 at the top, and goes to 1 down the right side and to -1 down
// the left, in proportion to the area that it sweeps.
pub data Spot { turn: F64, reach: F64 }

// Every outline is symmetric, so this is just its right side, from the top down.
pub type Outline { pub readonly side: List<Point> }

// The points have to go clockwise around the origin, from straight above it.
pub fn Outline.through(points: [Point]) -> Outline {
  step = area_within(points) / F64(triangle_count)
  var side = List<Point>(), swept = 0.0
  for i in 1..points.size {
    gain = points[i - 1].cross(points[i])
    while side.size < triangle_count and F64(side.size) * step < swept + gain {
      side.push(points[i - 1].blend(points[i], (F64(side.size) * step - swept) / gain))
    }

    swept += gain
  }

  side.push(points[points.size - 1])
  Outline { side }
}

// The area that a right side and its mirror image enclose with the origin.
pub fn area_within(side: [Point]) -> F64 {
  var area = 0.0
  for i in 1..side.size { area += side[i - 1].cross(side[i]) }
  area
}

// Where the shape that has this right side would balance.
pub fn center_of(side: [Point]) -> Point {
  var moment = 0.0
  for i in 1..side.size {
    moment += side[i - 1].cross(side[i]) * (side[i - 1].y + side[i].y) / 3.0
  }

  Point { y: moment / area_within(side) }
}

pub fn Outline.area(self) -> F64 { area_within(@side) }

// The radius of the circle that just holds it.
pub fn Outline.radius(self) -> F64 { @side.map(point => point.length()).max() else 0.0 }

// Both sides, clockwise.
pub fn Outline.edge(self) -> List<Point> { @side.reversed().map(point => point.mirrored()) + @side }

pub fn Outline.scaled(self, factor: F64) -> Outline {
  Outline { side: @side.map(point => point * factor) }
}

pub fn Outline.with_area(self, area: F64) -> Outline { @scaled((area / @area()).sqrt()) }

pub fn Outline.point_at(self, spot: Spot) -> Point {
  along = spot.turn.abs() * F64(triangle_count)
  i = along.floor().to_int_clamped(0, triangle_count - 1)
  edge = @side[i].blend(@side[i + 1], along - F64(i))
  Point {
    x: edge.x * (if spot.turn < 0.0 { -spot.reach } else { spot.reach }),
    y: edge.y * spot.reach,
  }
}

// This undoes `point_at`. A point that's outside has a reach of more than 1.
pub fn Outline.spot_at(self, point: Point) -> Spot {
  on_right = Point { x: point.x.abs(), y: point.y }
  i = @triangle_toward(on_right)
  past_first = @side[i].cross(on_right)
  between = past_first + on_right.cross(@side[i + 1])
  if between <= 0.0 { return Spot { turn: 0.0, reach: 0.0 } }
  turn = (F64(i) + past_first / between) / F64(triangle_count)
  Spot {
    turn: if point.x < 0.0 { -turn } else { turn },
    reach: between / @side[i].cross(@side[i + 1]),
  }
}

fn Outline.triangle_toward(self, point: Point) -> Int {
  var low = 0, high = triangle_count
  while high - low > 1 {
    middle = (low + high) >> 1
    if @side[middle].cross(point) >= 0.0 { low = middle } else { high = middle }
  }

  low
}
