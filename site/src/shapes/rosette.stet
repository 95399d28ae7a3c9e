// How the pieces of a bundle lie once they've been squeezed together.
//
// Each piece of the ring fills a wedge, apart from what the center piece takes of it. Its outer end
// has nothing to press against, so that keeps the shape of the mold: rounds make a daisy, triangles
// a polygon, and hearts a cherry blossom.
import math { pi, tau }
import ./mold { Mold }
import ./outline { Outline, Spot, center_of }
import ./point { Point }

const steps_a_wedge = 60

// `wedge`, `core_wedge` and `petal` describe the piece at the top, and the others are the same but
// rotated. `petal` is measured from `petal_center`, and the rest from the bundle's center.
pub data Rosette {
  count: Int,
  wedge: Outline,
  core_wedge: Outline?,
  petal: Outline,
  petal_center: Point,
}

// The whole has the same area as a mold, and each piece has an equal part of it.
pub fn Rosette.new(tip: Mold, count: Int, has_core: Bool) -> Rosette {
  corner = Point.toward(pi / F64(count))
  wedge = outer_end(tip, corner).with_area(pi / F64(count))
  core_wedge = inner_end(corner).with_area(wedge.area() / F64(count + 1))
  side = if has_core { wedge.side + core_wedge.side.reversed() } else { wedge.side + [Point {}] }
  petal_center = center_of(side)
  Rosette {
    count,
    wedge,
    core_wedge: if has_core { core_wedge } else { none },
    petal: Outline.through(side.map(point => point - petal_center)),
    petal_center,
  }
}

// The part of the mold that's above its widest point, moved so that it ends at `corner`.
fn outer_end(tip: Mold, corner: Point) -> Outline {
  side = tip.outline().side
  widest = side.max_by(point => point.x) else panic("an outline has points")
  end = side.find(widest) else panic("the widest point is one of them")
  Outline.through(side[..=end].map(point => corner + (point - widest) * (corner.x / widest.x)))
}

// The center piece is nearly round in a large ring. A few large neighbors press it flatter.
fn inner_end(corner: Point) -> Outline {
  bulge = min(corner.x / -corner.y, 0.5) * corner.x / 2.0
  Outline.through(List.filled_by(steps_a_wedge + 1, i => {
    across = F64(i) / F64(steps_a_wedge)
    Point { x: corner.x * across, y: corner.y - bulge * (1.0 - across * across) }
  }))
}

pub fn Rosette.angle_of(self, seat: Int) -> F64 { tau * F64(seat) / F64(@count) }

pub fn Rosette.outline(self) -> Outline { @all_around(@wedge) }

pub fn Rosette.core(self) -> Outline? { @core_wedge.map(wedge => @all_around(wedge)) }

fn Rosette.all_around(self, wedge: Outline) -> Outline {
  Outline.through(List.filled_by(@count * steps_a_wedge + 1, i => {
    seat = (i + steps_a_wedge) / (2 * steps_a_wedge)
    turn = F64(i) / F64(steps_a_wedge) - F64(2 * seat)
    wedge.point_at(Spot { turn, reach: 1.0 }).rotated(@angle_of(seat))
  }))
}
