// Following a recipe's steps, one after another.
import ./batch { Batch, Move }
import ./face { Face }
import ./rulebook { Gauge }

// A move, and how things stood on each side of it.
pub data Stage { move: Move, before: Batch, after: Batch }

// The face that the move left on its rod.
pub fn Stage.face(self) -> Face { @after.face(@move.rod) }

// There's a stage for each move that was taken, and `taken` says of every move whether it was.
pub data Followed { stages: List<Stage>, taken: List<Bool> }

// The page only records moves that can be taken. If a saved recipe has another, it's skipped.
pub fn follow(start: Batch, moves: [Move]) -> Followed {
  claim result.stages.map(stage => stage.move) == start.gauge().takes(moves)
  claim last_gauge(start, result.stages) == start.gauge().after_all(moves)
  claim result.taken.size == moves.size
  claim every i, is_taken in result.taken { is_taken == start.gauge().takes_at(moves, i) }

  // Each stage begins where the one before it ended, and does what the rulebook says.
  claim is_unbroken(start, result.stages)

  var stages = List<Stage>(), taken = List<Bool>(), after = start
  for i, move in moves {
    invariant after.gauge() == start.gauge().after_all(moves[..i])
    invariant identical(after, stages.last()?.after else start)

    before = copy after
    after.apply(move.rod, move.step) catch _ {
      taken.push(false)
      continue
    }

    taken.push(true)
    stages.push(Stage { move, before, after })
  }

  Followed { stages, taken }
}

pub spec fn last_gauge(start: Batch, stages: [Stage]) -> Gauge {
  (stages.last()?.after else start).gauge()
}

spec fn is_unbroken(start: Batch, stages: [Stage]) -> Bool {
  every i, stage in stages {
    identical(stage.before, if i == 0 { start } else { stages[i - 1].after })
      and stage.after.gauge() == stage.before.gauge().after(stage.move.rod, stage.move.step)
  }
}
