// How a rod lies on the bench. It runs to the right from its cut face, and a long one winds back
// and forth, away from the viewer.
import math { pi }
import ./point { Point }

// The view only draws back from this many units a millimeter if the rod wouldn't fit.
const usual_scale = 1.6

// `run` is the length of a straight part, and `pitch` the distance from one of those to the next.
pub data Coil { scale: F64, length: F64, start: Point, run: F64, pitch: F64 }

// `length` and `girth` are the rod's, in millimeters. `room` is the bench's far corner.
pub fn Coil.new(length: F64, girth: F64, room: Point) -> Coil {
  var scale = usual_scale
  loop {
    pitch = girth * scale * 1.08 + 5.0
    run = room.x - 2.0 * pitch
    if run > 0.0 {
      coil = Coil { scale, length: length * scale, start: Point {}, run, pitch }
      rise = -coil.point_at(coil.length).y
      if rise + pitch <= room.y {
        return Coil { ..coil, start: Point { x: pitch, y: (room.y + rise) / 2.0 } }
      }
    }

    scale *= 0.995
  }
}

pub fn Coil.point_at(self, distance: F64) -> Point {
  radius = @pitch / 2.0
  lap = @run + pi * radius
  row = (distance / lap).floor()
  along = distance - row * lap
  bend = max(along - @run, 0.0) / radius
  across = min(along, @run) + radius * bend.sin()
  @start + Point {
    x: if row.floor_mod(2.0) == 0.0 { across } else { @run - across },
    y: -row * @pitch - radius * (1.0 - bend.cos()),
  }
}
