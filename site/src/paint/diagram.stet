// The small figures that explain how a rod is put together.
import browser
import math { tau }
import ../rules/drawing { Drawing }
import ../rules/face { Face }
import ../rules/figures { Subject }
import ../rules/stages { Stage }
import ../shapes/outline { Outline }
import ../shapes/point { Point }
import ./brush { Pen, trace_circle, trace_line }
import ./prints
import ./ropes

pub const size = 140.0

const center = Point { x: size / 2.0, y: size / 2.0 }
const span = 112.0
const depth = 4.0
const ink = "#5a2a3c"
const pencil = "#b0808f"

pub fn paint(pen: Pen, shown: Subject) {
  match shown {
    :drawn(_, design) => paint_drawing(pen, design)
    :worked(done) => paint_stage(pen, done)
  }
}

fn paint_stage(pen: Pen, done: Stage) {
  cut = done.face()
  match done.move.step {
    :roll(_) | :pinch(_) => paint_squeeze(pen, done)
    :bundle(placed) => paint_bundle(pen, cut, placed.ring.size)
    :wrap(_) | :pack(_) => paint_face(pen, cut)
    :slice(count) => paint_slices(pen, cut, min(count, 3))
  }
}

fn paint_drawing(pen: Pen, design: Drawing) {
  pen.save()
  pen.translate((size - span) / 2.0, (size - span) / 2.0)
  pen.scale(span / ropes.size, span / ropes.size)
  ropes.paint(pen, design)
  pen.restore()
}

// The new face, and to the same scale, a dashed line where the old one was.
fn paint_squeeze(pen: Pen, done: Stage) {
  (was, now) = (done.before.rod(done.move.rod), done.after.rod(done.move.rod))
  earlier = was.shape.outline().scaled(was.width() / 2.0)
  print = prints.print_of(done.face())
  scale = span / max(2.0 * earlier.radius(), now.width() * print.radius)
  paint_dashes(pen, earlier.scaled(scale))
  print.paint_slice(pen, center, now.width() * scale, depth)
}

fn paint_dashes(pen: Pen, shape: Outline) {
  pen.save()
  trace_line(pen, shape.edge().map(point => center + point))
  pen.set_line_dash([3.0, 5.0])
  pen.stroke_style = pencil
  pen.line_width = 1.4
  pen.stroke()
  pen.restore()
}

fn paint_slices(pen: Pen, cut: Face, count: Int) {
  print = prints.print_of(cut)
  for i in 0..count {
    offset = Point { x: 28.0, y: 18.0 } * (F64(i) - F64(count - 1) / 2.0)
    print.paint_slice(pen, center + offset, 0.58 * span / print.radius, 1.5 * depth)
  }
}

fn paint_face(pen: Pen, cut: Face) {
  print = prints.print_of(cut)
  print.paint_slice(pen, center, span / print.radius, depth)
}

// A face that has just been bundled, with a number on each piece of its ring.
pub fn paint_bundle(pen: Pen, cut: Face, count: Int) {
  paint_face(pen, cut)
  pen.font = "bold 10px system-ui, sans-serif"
  pen.text_align = :center
  for seat in 0..count {
    badge = center + Point.toward(tau * F64(seat) / F64(count)) * (span / 2.0 + 5.0)
    trace_circle(pen, badge, 8.0)
    pen.fill_style = ink
    pen.fill()
    pen.fill_style = "white"
    pen.fill_text("{seat + 1}", badge.x, badge.y + 3.5)
  }
}
