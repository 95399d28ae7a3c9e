// The rod on the bench, to scale, with a ruler below it.
import browser
import ../rules/face { Face }
import ../rules/rod { Rod }
import ../shapes/coil { Coil }
import ../shapes/point { Point }
import ./brush { Pen, trace_line }
import ./prints

pub const width = 620.0

const height = 250.0
const below_numbers = 17.0
const number_size = 11.0
const ruler_color = "#3f6660"

// `length` is the rod's own, except while it's being rolled. `pixels` is the bench's width on the
// screen. On a narrow one, the ruler's numbers don't shrink with the rest.
pub fn paint(pen: Pen, shown: Rod, cut: Face, length: F64, pixels: F64) {
  zoom = max(width / pixels, 1.0)
  ruler_height = below_numbers + number_size * zoom
  print = prints.print_of(cut, size: prints.large)
  across = shown.width_at(length)
  path = Coil(length, across * print.radius, Point { x: width, y: height - ruler_height })
  points = List.filled_by(path.length.ceil().to_int_clamped(low: 1), i => path.point_at(F64(i)))
  drawn_width = across * path.scale
  paint_ruler(pen, path, zoom)
  paint_shadow(pen, points, drawn_width)
  for _, point in reverse points { print.paint_rim(pen, point, drawn_width) }
  print.paint_face(pen, path.start, drawn_width)
}

fn paint_shadow(pen: Pen, points: [Point], across: F64) {
  trace_line(pen, points.map(point => point + Point { y: 2.0 + across * 0.08 }))
  pen.stroke_style = "rgb(20 60 60 / 0.08)"
  for spread in [-3.0, 1.0, 5.0] {
    pen.line_width = across + spread
    pen.stroke()
  }
}

// There's a mark for each centimeter, counting from the cut face.
fn paint_ruler(pen: Pen, path: Coil, zoom: F64) {
  spacing = 10.0 * path.scale
  labeled = [5, 10, 50].first_where(marks => F64(marks) * spacing > 45.0 * zoom) else 100
  pen.fill_style = ruler_color
  pen.font = "{number_size * zoom}px system-ui, sans-serif"
  pen.text_align = :center
  for mark in 0..=((width - 20.0 - path.start.x) / spacing).floor().to_int_clamped() {
    x = path.start.x + F64(mark) * spacing
    tall = if mark % labeled == 0 { 9.0 } else { 4.0 }
    pen.fill_rect(x - 0.5, height - tall, 1, tall)
    if mark % labeled == 0 { paint_number(pen, "{mark} cm", x) }
  }
}

// A number at either end moves inward, rather than be cut off.
fn paint_number(pen: Pen, number: Str, x: F64) {
  half = pen.measure_text(number).width / 2.0
  pen.fill_text(number, x.clamp(half, width - half), height - 13.0)
}
