// Drawing with the keyboard. The arrows move a cursor, which the pad takes for one more pointer.
import ./pad { least_move }
import ./rules/drawing { is_on_pad, nearest_cell, pad_center }
import ./shapes/point { Point }

// A browser never gives a pointer this id.
const pointer = -2

// With Shift, an arrow goes this many times as far.
const long_stride = 5.0

pub var cursor = Point { x: F64(pad_center), y: F64(pad_center) }

pub fn press(event: KeyEvent) {
  if event.ctrl or event.alt or event.meta { return }
  stride = if event.shift { long_stride * least_move } else { least_move }
  match event.key {
    "ArrowLeft" => move_by(Point { x: -stride })
    "ArrowRight" => move_by(Point { x: stride })
    "ArrowUp" => move_by(Point { y: -stride })
    "ArrowDown" => move_by(Point { y: stride })
    " " | "Enter" => if not event.repeat { start_or_finish() }
    "Escape" => pad.cancel(pointer)
    else => return
  }

  event.prevent_default()
}

// Keeps the rope that's being drawn, if there is one.
pub fn finish() { pad.release(pointer) }

fn start_or_finish() {
  if pad.is_drawing(pointer) { finish() } else { pad.press(pointer, @cursor) }
}

fn move_by(offset: Point) {
  next = @cursor + offset
  cell = nearest_cell(next.x, next.y)
  if not is_on_pad(cell.x, cell.y) { return }
  @cursor = next
  pad.move(pointer, next)
}
