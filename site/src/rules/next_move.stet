// Adding a step to a recipe, or finding out beforehand what that would do.
import ./batch { Batch, Move, Step }
import ./bundle { Bundle }
import ./letter { Letter }
import ./recipe { max_steps }
import ./refusal { Refusal }
import ./rulebook { Gauge, RodGauge }
import ./stages { Stage, follow, last_gauge }

// The moves to save, and what they'll leave.
pub data Outcome { moves: List<Move>, batch: Batch }

// What would come of one more move. Fails with the reason if it can't be taken.
pub fn try_move(start: Batch, done: [Stage], move: Move) -> Outcome {
  var trial = copy (done.last()?.after else start)
  trial.apply(move.rod, move.step)
  var moves = done.map(stage => stage.move)
  add_move(edit moves, move)
  Outcome { moves, batch: trial }
}

// Once a bundle's moves have been saved and followed, every rod is the size that was foretold.
pub proof fn bundles_as_foretold(start: Batch, moves: [Move], chosen: Letter, placed: Bundle) {
  claim if follow(start, moves) returns so_far
      and try_move(start, so_far.stages, Move {
        rod: chosen,
        step: :bundle(placed),
      }) returns foretold
      and follow(start, foretold.moves) returns later {
    last_gauge(start, later.stages) == foretold.batch.gauge()
  }

  rulebook.taken_steps_stand(start.gauge(), moves)
}

// Rolling the same rod twice running is one roll, and likewise for slicing.
pub fn add_move(edit moves: List<Move>, move: Move) {
  // If the moves could be taken one by one, they still can, and leave as much of each rod and as
  // many sweets.
  claim every start: Gauge {
    if succeeds and start.fits() and start.allows_all(old moves + [move]) {
      (merged, apart) = (start.after_all(moves), start.after_all(old moves + [move]))
      reweighed = RodGauge { ..apart.rod(move.rod), weight: merged.rod(move.rod).weight }
      start.allows_all(moves) and merged == apart.with_rod(move.rod, reweighed)
    }
  }

  earlier_step: Step? = if moves.last() is some(last) and last.rod == move.rod {
    copy last.step
  } else {
    none
  }

  match (earlier_step, move.step) {
    (some(:roll(_)), :roll(_)) => moves[moves.size - 1] = move
    (some(:slice(earlier)), :slice(more)) => {
      prove every start: Gauge {
        before = start.after_all(moves[..moves.size - 1])
        if start.fits() and start.allows_all(moves + [move]) {
          before.allows(move.rod, :slice(earlier + more))
        }
      } by {
        rulebook.cuts_add_up(start.after_all(moves[..moves.size - 1]), move.rod, earlier, more)
      }

      moves[moves.size - 1] = Move { rod: move.rod, step: :slice(earlier + more) }
    }
    else => {
      if moves.size >= max_steps { fail Refusal.too_many_steps }
      moves.push(move)
    }
  }
}
