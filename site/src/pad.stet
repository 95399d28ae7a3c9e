// The drawing tools, and the stroke that's being made with them.
import ./changes
import ./kitchen
import ./rules/drawing { Rope, Thickness, bends_between, is_on_pad, max_bends, nearest_cell }
import ./rules/flavor { Flavor }
import ./rules/lineup { Tag }
import ./shapes/point { Point }

// A move of fewer cells than this is just a shaky hand.
pub const least_move = 4.0

pub type Tool = lay | lift

// Here and below, a position is in cells, and may be far off the pad.
data Stroke { pointer: Int, rod: Tag, position: Point, rope: Rope }

pub var tool = Tool.lay
pub var rope_flavor = Flavor.blueberry
pub var thickness = Thickness.medium
pub var is_mirrored = false

var stroke: Stroke? = none

// What the unfinished stroke would add to the chosen rod's drawing. It stays with the rod that it
// was begun on.
pub live fresh_ropes: List<Rope> = if @stroke is some(held) and held.rod == kitchen.chosen_tag {
  with_mirror_image(held.rope)
} else {
  []
}

pub fn choose_flavor(chosen: Flavor) {
  @rope_flavor = chosen
  @tool = :lay
}

pub fn choose_thickness(chosen: Thickness) {
  @thickness = chosen
  @tool = :lay
}

pub fn toggle_lifting() {
  @tool = if @tool == :lift { :lay } else { :lift }
}

pub fn toggle_mirror() { @is_mirrored = not @is_mirrored }

pub fn is_drawing(pointer: Int) -> Bool { @stroke?.pointer == pointer }

pub fn press(pointer: Int, position: Point) {
  // A second finger, or the side of a hand, mustn't take over the stroke.
  if @stroke is some(held) and held.pointer != pointer { return }
  cell = nearest_cell(position.x, position.y)
  if not is_on_pad(cell.x, cell.y) { return }
  match @tool {
    :lay => @stroke = Stroke {
      pointer,
      rod: kitchen.chosen_tag,
      position,
      rope: Rope { flavor: @rope_flavor, thickness: @thickness, path: [cell] },
    }
    :lift => changes.lift_rope(cell)
  }
}

pub fn move(pointer: Int, position: Point) {
  var held = @stroke else return
  moved = position - held.position
  if held.pointer != pointer or moved.x.abs() + moved.y.abs() < least_move { return }
  for cell in bends_between(held.position, position) {
    last = held.rope.path[held.rope.path.size - 1]
    if cell == last { continue }

    // A very long stroke carries on in a new rope.
    if held.rope.path.size == max_bends {
      lay(held)
      held.rope.path = [last]
    }

    held.rope.path.push(cell)
  }

  held.position = position
  @stroke = held
}

pub fn release(pointer: Int) {
  if @stroke is some(held) and held.pointer == pointer {
    lay(held)
    @stroke = none
  }
}

fn lay(held: Stroke) { changes.lay_ropes(held.rod, with_mirror_image(held.rope)) }

fn with_mirror_image(rope: Rope) -> List<Rope> {
  if @is_mirrored { [rope, rope.mirrored()] } else { [rope] }
}

pub fn cancel(pointer: Int) {
  if is_drawing(pointer) { @stroke = none }
}
