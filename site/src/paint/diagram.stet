// The small figures that explain how a rod is put together.
import browser
import math { tau }
import ../rules/face { Face }
import ../shapes/point { Point }
import ./brush { Pen, trace_circle }
import ./prints

pub const size = 140.0

const center = Point { x: size / 2.0, y: size / 2.0 }
const span = 112.0
const depth = 4.0
const ink = "#5a2a3c"

fn paint_face(pen: Pen, cut: Face) {
  print = prints.print_of(cut)
  print.paint_slice(pen, center, span / print.radius, depth)
}

// A face that has just been bundled, with a number on each piece of its ring.
pub fn paint_bundle(pen: Pen, cut: Face, count: Int) {
  paint_face(pen, cut)
  pen.font = "bold 10px system-ui, sans-serif"
  pen.text_align = :center
  for seat in 0..count {
    badge = center + Point.toward(tau * F64(seat) / F64(count)) * (span / 2.0 + 5.0)
    trace_circle(pen, badge, 8.0)
    pen.fill_style = ink
    pen.fill()
    pen.fill_style = "white"
    pen.fill_text("{seat + 1}", badge.x, badge.y + 3.5)
  }
}
