// The drawing tools, and the stroke that's being made with them.
import widgets/toasts
import ./kitchen
import ./rules/drawing { Cell, Rope, Thickness, is_on_pad, max_bends }
import ./rules/flavor { Flavor }

// A move of fewer cells than this is just a shaky hand.
const least_move = 4

pub type Tool = lay | lift

data Stroke { pointer: Int, rope: Rope }

pub var tool = Tool.lay
pub var rope_flavor = Flavor.blueberry
pub var thickness = Thickness.medium
pub var is_mirrored = false

var stroke: Stroke? = none

// What the unfinished stroke would add to the drawing.
pub live fresh_ropes: List<Rope> = match @stroke {
  some(held) if @is_mirrored => [held.rope, held.rope.mirrored()]
  some(held) => [held.rope]
  none => []
}

pub fn choose_flavor(chosen: Flavor) {
  @rope_flavor = chosen
  @tool = :lay
}

pub fn choose_thickness(chosen: Thickness) {
  @thickness = chosen
  @tool = :lay
}

pub fn toggle_lifting() {
  @tool = if @tool == :lift { :lay } else { :lift }
}

pub fn toggle_mirror() { @is_mirrored = not @is_mirrored }

pub fn press(pointer: Int, cell: Cell) {
  // A second finger, or the side of a hand, mustn't take over the stroke.
  if @stroke is some(held) and held.pointer != pointer { return }
  if not is_on_pad(cell.x, cell.y) { return }
  match @tool {
    :lay => @stroke = Stroke {
      pointer,
      rope: Rope { flavor: @rope_flavor, thickness: @thickness, path: [cell] },
    }
    :lift => kitchen.lift_rope(cell)
  }
}

pub fn move(pointer: Int, cell: Cell) {
  var held = @stroke else return
  last = held.rope.path[held.rope.path.size - 1]
  if held.pointer != pointer or (cell.x - last.x).abs() + (cell.y - last.y).abs() < least_move {
    return
  }

  // A very long stroke carries on in a new rope.
  if held.rope.path.size == max_bends {
    release(pointer)
    held.rope.path = [last]
  }

  held.rope.path.push(cell)
  @stroke = held
}

pub fn release(pointer: Int) {
  if @stroke?.pointer != pointer { return }
  if not kitchen.lay_ropes(@fresh_ropes) {
    toasts.show("The pad is full. Lift some ropes off to make room.")
  }

  @stroke = none
}

pub fn cancel(pointer: Int) {
  if @stroke?.pointer == pointer { @stroke = none }
}
