// Every reason that there is for refusing a change, and what the user is told. Whatever refuses one
// fails with a Refusal, and changes nothing.
import ./letter { Letter }

// What it was that needed a rod. A stroke or a rub is a gesture.
pub type Need = step(Letter) | gesture | piece

pub type Refusal =
  // A step that the rod can't take.
  | not_longer
  | too_thin
  | too_thick
  | too_short
  | same_shape
  | no_gaps
  | no_copies
  | used_up(Letter)
  | left_too_thick(Letter)

  // The recipe has no more room.
  | tray_full
  | too_many_steps
  | too_many_ropes(pads: Int)

  // The rod isn't there, whatever took it away, or it may not be the one that was meant.
  | gone(Need)
  | rods_changed

  // A rod can't be removed. `figure` is a step's number in the diagram, and `rod` is its rod.
  | only_rod
  | in_bundle(removed: Letter, figure: Int, rod: Letter)
  | costs_a_step(removed: Letter, figure: Int, rod: Letter)

pub fn Refusal.message(self) -> Text {
  match self {
    :not_longer => "Rolling can only make the rod longer."
    :too_thin => "The rod won't stretch any further. Bundle it, or slice it."
    :too_thick => "That would be too thick to handle. Roll the rod thinner first."
    :too_short => "The rod is too short for that. Roll it longer first."
    :same_shape => "The rod already has that shape."
    :no_gaps => "A round rod has no gaps to pack. Pinch it or bundle it first."
    :no_copies => "A bundle needs at least one copy of the chosen rod."
    :used_up(named) => "Rod {named.label} is used up. You can still draw on it."
    :left_too_thick(named) =>
      "That would leave rod {named.label} too thick to handle. Roll it thinner first."
    :tray_full => "There isn't room on the tray for that many."
    :too_many_steps => "The sugar has set. Undo a step, or start a fresh rod."
    :too_many_ropes(1) => "The pad is full. Lift some ropes off to make room."
    :too_many_ropes(_) => "Between them, the pads are full. Lift some ropes off to make room."
    :gone(:step(named)) => "Rod {named.label} is gone from this recipe."
    :gone(:gesture) => "That rod is gone from this recipe."
    :gone(:piece) => "A piece is from a rod that's gone. Take it out of the bundle first."
    :rods_changed => "Another tab has changed the rods. Check them, and try again."
    :only_rod => "A recipe's only rod can't be removed."
    :in_bundle(removed, figure, named) => "Rod {removed.label} can't be removed, because rod {named.label} has a piece of it, from the bundle in step {figure}."
    :costs_a_step(removed, figure, named) => "Rod {removed.label} can't be removed. The sugar that it took from other rods would go back, and then step {figure}, on rod {named.label}, couldn't be taken."
  }
}
