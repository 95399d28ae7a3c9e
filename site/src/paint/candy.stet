// How a piece of candy looks: its cut face, and its glossy side.
import browser
import math { pi, tau }
import ../shapes/outline { Outline }
import ../shapes/point { Point }
import ./brush { Pen }
import ./graphics
import ./stencil { Inks, Stencil }

const rim_size = 160

const toward_light = Point { x: 0.14, y: -0.99 }

// `rim` is the face, cut out and lit as the side next to it would be. A row of those, each hiding
// most of the last, looks like a solid rod with the right stripes.
pub type Print {
  pub readonly edge: Outline,
  pub readonly radius: F64,
  path: Path2D,
  face: OffscreenCanvas,
  rim: OffscreenCanvas,
}

pub fn Print.new(edge: Outline, size: Int) -> Print {
  path = Path2D()
  for point in edge.edge() { path.line_to(point.x, point.y) }
  path.close_path()
  Print {
    edge,
    radius: edge.radius(),
    path,
    face: OffscreenCanvas(size, size),
    rim: OffscreenCanvas(rim_size, rim_size),
  }
}

pub fn Print.ink(self, cut: Stencil, inks: Inks) {
  pen = @face.get_context("2d") else return
  image = pen.create_image_data(@face.width, @face.height)
  image.data.update(pixels => cut.fill(edit pixels, inks))
  pen.put_image_data(image, 0, 0)
  graphics.seal(pen)
  @light_rim()
}

// Whether it still has its ink, which a restart of the browser's graphics takes away.
pub fn Print.is_intact(self) -> Bool { graphics.is_intact(@face) and graphics.is_intact(@rim) }

fn Print.light_rim(self) {
  pen = @rim.get_context("2d") else return
  pen.reset()
  graphics.seal(pen)
  scale = F64(rim_size) / 2.0 / @radius
  pen.set_transform(scale, 0, 0, scale, rim_size / 2, rim_size / 2)
  pen.clip(@path)
  pen.draw_image(@face, -@radius, -@radius, 2.0 * @radius, 2.0 * @radius)
  light = pen.create_conic_gradient(pi / 2.0, 0, 0)
  points = @edge.edge()
  for i in 2..points.size - 2 by 3 {
    around = points[i].x.atan2(-points[i].y) / tau + 0.5
    light.add_color_stop(around, shade_along(points[i + 2] - points[i - 2]))
  }

  pen.fill_style = light
  pen.fill_rect(-@radius, -@radius, 2.0 * @radius, 2.0 * @radius)
}

// The shine or shadow on a part of the edge that runs clockwise in this direction.
fn shade_along(direction: Point) -> Text {
  facing = toward_light.cross(direction) / direction.length()
  if facing < 0.3 { return "rgb(110 30 40 / {(0.3 - facing) * 0.24})" }
  shine = max(1.0 - (facing - 0.62).abs() * 5.0, 0.0)
  "rgb(255 255 255 / {0.5 * shine})"
}

// Here and below, `width` is how far across the face would be if it were round.
pub fn Print.paint_rim(self, pen: Pen, center: Point, width: F64) {
  side = width * @radius
  pen.draw_image(@rim, center.x - side / 2.0, center.y - side / 2.0, side, side)
}

pub fn Print.paint_face(self, pen: Pen, center: Point, width: F64, angle: F64 = 0.0) {
  pen.save()
  move_pen(pen, center, width, angle)
  pen.stroke_style = "rgb(110 30 40 / 0.22)"
  pen.line_width = 3.0 / width
  pen.stroke(@path)
  pen.clip(@path)
  pen.image_smoothing_quality = :medium
  pen.draw_image(@face, -@radius, -@radius, 2.0 * @radius, 2.0 * @radius)
  pen.stroke_style = "rgb(255 255 255 / 0.4)"
  pen.line_width = 0.02 + 3.0 / width
  pen.stroke(@path)
  pen.rotate(-angle)
  gloss = pen.create_linear_gradient(toward_light.x, toward_light.y, 0, 0)
  gloss.add_color_stop(0, "rgb(255 255 255 / 0.26)")
  gloss.add_color_stop(0.6, "rgb(255 255 255 / 0)")
  pen.fill_style = gloss
  pen.fill_rect(-@radius, -@radius, 2.0 * @radius, 2.0 * @radius)
  pen.restore()
}

pub fn Print.paint_shadow(self, pen: Pen, center: Point, width: F64, angle: F64 = 0.0) {
  for spread in [1.0, 3.0, 5.5] {
    pen.save()
    move_pen(pen, center, width + spread, angle)
    pen.fill_style = "rgb(40 20 40 / 0.09)"
    pen.fill(@path)
    pen.restore()
  }
}

// A slice that's lying flat, with `depth` of its side showing below its face.
pub fn Print.paint_slice(self, pen: Pen, center: Point, width: F64, depth: F64, angle: F64 = 0.0) {
  @paint_shadow(pen, center + Point { x: -0.2 * depth, y: 1.25 * depth }, width, angle: angle)
  for drop in reverse 1..=depth.ceil().to_int_clamped() {
    pen.save()
    pen.translate(center.x, center.y + F64(drop))
    pen.rotate(angle)
    @paint_rim(pen, Point {}, width)
    pen.restore()
  }

  @paint_face(pen, center, width, angle: angle)
}

fn move_pen(pen: Pen, center: Point, width: F64, angle: F64) {
  pen.translate(center.x, center.y)
  pen.rotate(angle)
  pen.scale(width / 2.0, width / 2.0)
}
