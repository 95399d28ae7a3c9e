// The tray, with every slice that has been cut.
import browser
import math { tau }
import ../rules/batch { Cutting }
import ../shapes/cluster
import ../shapes/point { Point }
import ./brush { Pen, trace_circle }
import ./prints

pub const size = 400.0

const center = Point { x: size / 2.0, y: size / 2.0 }
const room = 178.0
const scallops = 40

// The tray grows to hold what's on it, but its radius is never less than this many millimeters.
const least_radius = 60.0

// Seen from above at a slant, this many millimeters of a slice's side show.
const visible_depth = 3.6

// One slice's place in the picture. `cutting` is its position in the batch's tray.
pub data Sweet { cutting: Int, center: Point, width: F64, depth: F64, angle: F64 }

pub fn lay_out(cuttings: [Cutting]) -> List<Sweet> {
  var owners = List<Int>(), radii = List<F64>()
  for i, cut in cuttings {
    owners.grow_by(cut.count, i)
    radii.grow_by(cut.count, (cut.width * cut.face.shape.outline().radius() + visible_depth) / 2.0)
  }

  circles = cluster.arrange(radii)
  whole = cluster.around(circles)
  scale = room / max(whole.radius, least_radius)
  List.filled_by(circles.size, i => Sweet {
    cutting: owners[i],
    center: center + (circles[i].center - whole.center - Point { y: visible_depth / 2.0 }) * scale,
    width: cuttings[owners[i]].width * scale,
    depth: visible_depth * scale,
    angle: 0.5 * (F64(i) * 2.4).sin(),
  })
}

pub fn paint(pen: Pen, cuttings: [Cutting], sweets: [Sweet]) {
  paint_dish(pen)
  faces = cuttings.map(cut => prints.print_of(cut.face, size: prints.large))
  for sweet in sweets {
    faces[sweet.cutting].paint_slice(
      pen,
      sweet.center,
      sweet.width,
      sweet.depth,
      angle: sweet.angle,
    )
  }
}

fn paint_dish(pen: Pen) {
  pen.fill_style = "#e3b45c"
  for i in 0..scallops {
    trace_circle(pen, center + Point.toward(tau * F64(i) / F64(scallops)) * 182.0, 17.0)
    pen.fill()
  }

  enamel = pen.create_radial_gradient(center.x, center.y - 60.0, 10, center.x, center.y, 190)
  enamel.add_color_stop(0, "#42649c")
  enamel.add_color_stop(0.9, "#2b4478")
  enamel.add_color_stop(1, "#223562")
  trace_circle(pen, center, 186.0)
  pen.fill_style = enamel
  pen.fill()
  pen.stroke_style = "#f9e2a6"
  pen.line_width = 2
  pen.stroke()
}
