// The shapes that a rod can be pinched into.
import math { pi }
import ./outline { Outline, center_of }
import ./point { Point }

const curve_steps = 120

// Those that have one point have it at the bottom, which is the side that faces a bundle's center.
pub table Mold | label: Str {
  round        | "Round"
  triangle     | "Triangle"
  square       | "Square"
  petal        | "Petal"
  leaf         | "Leaf"
  heart        | "Heart"
  star         | "Star"
}

// Every mold has the area of a circle whose radius is 1.
pub fn Mold.outline(self) -> Outline {
  side = List.filled_by(curve_steps + 1, i => @curve(pi * F64(i) / F64(curve_steps)))
  center = center_of(side)
  Outline.through(side.map(point => point - center)).with_area(pi)
}

// This goes down the mold's right side as `angle` goes from 0 to pi.
fn Mold.curve(self, angle: F64) -> Point {
  round = Point.toward(angle)
  match self {
    :round => round
    :triangle => round / from_side(angle, 3.0).cos()
    :square => round / from_side(angle, 4.0).cos()
    :petal => Point { x: round.x * (0.58 - 0.36 * round.y), y: round.y }
    :leaf => Point { x: 0.62 * round.x * round.x, y: round.y }
    :heart => Point { x: round.x, y: 0.8 * round.y - 0.6 * round.x.abs().pow(0.8) }
    :star => round / (from_side(angle + pi / 5.0, 5.0) + 0.46).cos()
  }
}

// How far `angle` is from the middle of a polygon's nearest side. It's eased near the corners,
// since warm sugar never holds a sharp one.
fn from_side(angle: F64, sides: F64) -> F64 { (0.985 * (sides * angle).cos()).acos() / sides }
