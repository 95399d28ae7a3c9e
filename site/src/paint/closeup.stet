// A rod's cut face, sized to fill its canvas.
import ../rules/face { Face }
import ../shapes/point { Point }
import ./brush { Pen }
import ./prints

pub const size = 250.0

const center = Point { x: size / 2.0, y: size / 2.0 - 3.0 }
const span = 220.0
const depth = 6.0

pub fn paint(pen: Pen, cut: Face, print_size: Int) {
  print = prints.print_of(cut, size: print_size)
  print.paint_slice(pen, center, span / print.radius, depth)
}
