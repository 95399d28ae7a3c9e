// Small helpers for drawing on a canvas.
import browser
import math { tau }
import ../rules/flavor { Flavor }
import ../shapes/point { Point }

pub type Pen = CanvasRenderingContext2D

// Wipes the canvas, and returns a pen for which it's `width` units across.
pub fn fresh_pen(canvas: HTMLCanvasElement, width: F64) -> Pen? {
  pen = try canvas.get_context("2d")
  pen.reset()
  scale = F64(canvas.width) / width
  pen.scale(scale, scale)
  pen.line_cap = :round
  pen.line_join = :round
  pen
}

// A flavor's color, mixed toward white as `light` goes to 1, or toward a warm black as it goes
// to -1.
pub fn color_of(taste: Flavor, light: F64 = 0.0) -> Text {
  "rgb({lit(taste.red, 50.0, light)} {lit(taste.green, 10.0, light)} {lit(taste.blue, 30.0, light)})"
}

fn lit(channel: u8, darkest: F64, light: F64) -> F64 {
  limit = if light > 0.0 { 255.0 } else { darkest }
  (F64(channel) + (limit - F64(channel)) * light.abs()).round()
}

pub fn trace_line(pen: Pen, points: [Point]) {
  pen.begin_path()
  for point in points { pen.line_to(point.x, point.y) }
}

pub fn trace_circle(pen: Pen, center: Point, radius: F64) {
  pen.begin_path()
  pen.arc(center.x, center.y, radius, 0, tau)
}
