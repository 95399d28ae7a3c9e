// The drawing as it lies on the pad, before it's pressed into a rod.
import browser
import ../rules/drawing { Drawing, Rope, pad_size }
import ../rules/flavor { Flavor }
import ../shapes/point { Point }
import ./brush { Pen, color_of, trace_circle, trace_line }

pub const size = F64(pad_size)

const center = Point { x: size / 2.0, y: size / 2.0 }
const filler_radius = 13.0

pub fn paint(pen: Pen, design: Drawing) {
  pen.save()
  clip_to_pad(pen)
  paint_filler(pen, design.filler)
  for rope in design.ropes { paint_rope(pen, rope) }
  pen.restore()
}

// Adds ropes to a drawing that has been painted.
pub fn paint_on_top(pen: Pen, fresh_ropes: [Rope]) {
  pen.save()
  clip_to_pad(pen)
  for rope in fresh_ropes { paint_rope(pen, rope) }
  pen.restore()
}

fn clip_to_pad(pen: Pen) {
  trace_circle(pen, center, size / 2.0)
  pen.clip()
}

// The filler is a honeycomb of thin ropes, seen from their ends.
fn paint_filler(pen: Pen, filler: Flavor) {
  pen.fill_style = color_of(filler, light: -0.05)
  pen.fill_rect(0, 0, size, size)
  pen.fill_style = color_of(filler)
  for row in -9..=9 {
    for column in -8..=8 {
      offset = Point { x: F64(2 * column + row.floor_mod(2)), y: F64(row) * 3.0.sqrt() }
      trace_circle(pen, center + offset * filler_radius, filler_radius - 0.4)
      pen.fill()
    }
  }
}

// Narrower and lighter lines, one on another, make it look round.
fn paint_rope(pen: Pen, rope: Rope) {
  points = rope.path.map(cell => Point { x: F64(cell.x) + 0.5, y: F64(cell.y) + 0.5 })

  // A line with no length isn't drawn, so a dot is given a little.
  trace_line(pen, [points[0] + Point { x: 0.01 }] + points)
  width = 2.0 * F64(rope.thickness.radius)
  for (line_width, light) in [
    (width, -0.16),
    (width - 3.0, -0.05),
    (width * 0.72, 0.0),
    (width * 0.3, 0.08),
  ] {
    pen.line_width = line_width
    pen.stroke_style = color_of(rope.flavor, light: light)
    pen.stroke()
  }
}
