// Taking a rod out of a recipe, without costing any other rod a step.
import ./batch { Move }
import ./bundle { Bundle, Piece }
import ./figures { number_of_step }
import ./letter { Letter }
import ./recipe { Recipe }
import ./refusal { Refusal }
import ./stages { follow }
import ./sugar { Sugar }
import ./weighing { first_gauge, start_of }

// `pads` is what the drawings weigh. Like any change to the steps, this drops those of a save that
// can't be taken, so none of them can come to life on a rod that it wasn't meant for.
pub fn remove_rod(edit made: Recipe, pads: [Sugar], removed: Letter) {
  require pads.size == made.drawings.size and Int(removed) < pads.size
  claim if fails { identical(made, old made) }

  // The other rods keep their drawings and their steps, in order, and each step and piece stays
  // with its own rod.
  spec weights = pads.map(it => it.weight())
  spec others =
    first_gauge(weights, old made.moves).takes(old made.moves).filter(it => it.rod != removed)
  claim if succeeds {
    made.drawings.size == old made.drawings.size - 1
      and every i, drawn in made.drawings { drawn == (old made.drawings)[was_at(i, removed)] }
  }

  claim if succeeds {
    made.moves.size == others.size
      and every i, move in made.moves { is_same_move(move, others[i], removed) }
  }

  // It's refused just if it's the only rod, or another's bundle has a piece of it, or one of those
  // steps couldn't be taken without it.
  spec due = others.map(it => relettered(it, removed))
  spec left = weights[..Int(removed)] + weights[Int(removed) + 1..]
  claim succeeds
    == (pads.size > 1
      and others.all(it => not it.uses(removed))
      and every i in 0..due.size { first_gauge(left, due).takes_at(due, i) })

  // No step is left in the recipe that can't be taken.
  claim if succeeds {
    every i in 0..made.moves.size { first_gauge(left, made.moves).takes_at(made.moves, i) }
  }

  if pads.size == 1 { fail Refusal.only_rod }
  taken = follow(start_of(pads, made.moves), made.moves).stages.map(stage => stage.move)
  if taken.find_where(move => move.rod != removed and move.uses(removed)) is some(position) {
    fail Refusal.in_bundle(removed, number_of_step(pads.size, position), taken[position].rod)
  }

  moves = taken.filter(move => move.rod != removed).map(move => relettered(move, removed))
  prove moves == due
  rest = without(pads, removed)
  prove rest.map(it => it.weight()) == left
  start = start_of(rest, moves)
  prove start.gauge() == first_gauge(left, due)
  if follow(start, moves).taken.find(false) is some(lost) {
    position = List.filled_by(taken.size, i => i).filter(i => taken[i].rod != removed)[lost]
    fail Refusal.costs_a_step(removed, number_of_step(pads.size, position), taken[position].rod)
  }

  made = Recipe { drawings: without(made.drawings, removed), moves }
}

fn without<T: Copy>(items: [T], removed: Letter) -> List<T> {
  items[..Int(removed)] + items[Int(removed) + 1..]
}

fn moved_up(named: Letter, removed: Letter) -> Letter {
  if Int(named) > Int(removed) { Letter.all[Int(named) - 1] } else { named }
}

fn relettered(move: Move, removed: Letter) -> Move {
  claim move.uses(removed) or is_same_move(result, move, removed)

  rod = moved_up(move.rod, removed)
  :bundle(placed) = move.step else return Move { ..move, rod }
  ring = placed.ring.map(piece => relettered_piece(piece, removed))
  center = placed.center.map(piece => relettered_piece(piece, removed))
  Move { rod, step: :bundle(Bundle { ring, center }) }
}

fn relettered_piece(piece: Piece, removed: Letter) -> Piece {
  if piece is :cut(source, pose) { :cut(moved_up(source, removed), pose) } else { piece }
}

// Where the rod that's now at this position was before the removal.
spec fn was_at(position: Int, removed: Letter) -> Int {
  if position < Int(removed) { position } else { position + 1 }
}

spec fn is_same_move(now: Move, was: Move, removed: Letter) -> Bool {
  Int(was.rod) == was_at(Int(now.rod), removed) and match (now.step, was.step) {
    (:bundle(placed), :bundle(earlier)) => placed.ring.size == earlier.ring.size
      and is_same_piece(placed.center, earlier.center, removed)
      and every i, piece in placed.ring { is_same_piece(piece, earlier.ring[i], removed) }
    else => now.step == was.step
  }
}

spec fn is_same_piece(now: Piece?, was: Piece?, removed: Letter) -> Bool {
  match (now, was) {
    (some(:cut(source, pose)), some(:cut(old_source, old_pose))) =>
      Int(old_source) == was_at(Int(source), removed) and pose == old_pose
    else => now == was
  }
}
