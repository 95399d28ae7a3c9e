// Taking a rod out of a recipe, without costing any other rod a step.
import ./batch { Move }
import ./bundle { Bundle, Piece }
import ./letter { Letter }
import ./recipe { Recipe }
import ./sugar { Sugar }

// Why a rod can't be removed. `figure` is a step's number in the diagram, and `rod` is its rod.
pub type Obstacle =
  | only_rod
  | in_bundle(figure: Int, rod: Letter)
  | costs_a_step(figure: Int, rod: Letter)

pub fn Obstacle.message(self, removed: Letter) -> Text {
  cannot = "Rod {removed.label} can't be removed"
  match self {
    :only_rod => "A recipe's only rod can't be removed."
    :in_bundle(figure, named) =>
      "{cannot}, because rod {named.label} has a piece of it, from the bundle in step {figure}."
    :costs_a_step(figure, named) => "{cannot}. The sugar that it took from other rods would go back, and then step {figure}, on rod {named.label}, couldn't be taken."
  }
}

// `pads` is what the drawings weigh. Like any change to the steps, this drops those of a save that
// can't be taken, so none of them can come to life on a rod that it wasn't meant for.
pub fn remove_rod(edit made: Recipe, pads: [Sugar], removed: Letter) {
  require pads.size == made.drawings.size and Int(removed) < pads.size

  if pads.size == 1 { fail Obstacle.only_rod }
  taken = recipe.follow(recipe.start_of(pads, made.moves), made.moves).map(stage => stage.move)
  if taken.find_where(move => move.rod != removed and move.uses(removed)) is some(position) {
    fail Obstacle.in_bundle(pads.size + position + 1, taken[position].rod)
  }

  moves = taken.filter(move => move.rod != removed).map(move => relettered(move, removed))
  start = recipe.start_of(without(pads, removed), moves)
  if recipe.which_taken(start, moves).find(false) is some(lost) {
    position = List.filled_by(taken.size, i => i).filter(i => taken[i].rod != removed)[lost]
    fail Obstacle.costs_a_step(pads.size + position + 1, taken[position].rod)
  }

  made = Recipe { drawings: without(made.drawings, removed), moves }
}

fn without<T: Copy>(items: [T], removed: Letter) -> List<T> {
  items[..Int(removed)] + items[Int(removed) + 1..]
}

fn moved_up(named: Letter, removed: Letter) -> Letter {
  if Int(named) > Int(removed) { Letter.all[Int(named) - 1] } else { named }
}

fn relettered(move: Move, removed: Letter) -> Move {
  rod = moved_up(move.rod, removed)
  :bundle(placed) = move.step else return Move { ..move, rod }
  ring = placed.ring.map(piece => relettered_piece(piece, removed))
  center = placed.center.map(piece => relettered_piece(piece, removed))
  Move { rod, step: :bundle(Bundle { ring, center }) }
}

fn relettered_piece(piece: Piece, removed: Letter) -> Piece {
  if piece is :cut(source, pose) { :cut(moved_up(source, removed), pose) } else { piece }
}
