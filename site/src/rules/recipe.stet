// All that the user has made: a drawing for each rod, and the steps that follow. Everything else is
// worked out from this, which is how a new stroke can show up in slices that have already been cut.
import json { Json }
import ./batch { Batch, Move, Step }
import ./bundle { Bundle }
import ./drawing { Drawing, max_ropes }
import ./face { Face }
import ./letter { Letter }
import ./one_rod_save { RecipeV1, move_of }
import ./picture { Picture }
import ./refusal { Refusal }
import ./rulebook { Gauge, RodGauge }
import ./sugar { Sugar }

pub const max_steps = 30

const kilogram = 1_000_000

pub data Recipe { drawings: List<Drawing> = [Drawing {}], moves: List<Move> = [] }
  where 1 <= drawings.size <= Letter.all.size
    and drawings.sum(it => it.ropes.size) <= max_ropes
    and moves.size <= max_steps

pub Recipe is Json {
  is_saved = true
  version = 2
  fn upgrade(take old: RecipeV1) -> Recipe {
    Recipe { drawings: [old.drawing], moves: old.steps.map(move_of) }
  }
}

pub fn one_rod(drawing: Drawing = Drawing {}, steps: [Step] = []) -> Recipe {
  Recipe { drawings: [drawing], moves: moves_on(:a, steps) }
}

pub fn moves_on(named: Letter, steps: [Step]) -> List<Move> {
  steps.map(step => Move { rod: named, step })
}

pub fn Recipe.rope_count(self) -> Int { @drawings.sum(it => it.ropes.size) }

// A move, and how things stood on each side of it.
pub data Stage { move: Move, before: Batch, after: Batch }

// The face that the move left on its rod.
pub fn Stage.face(self) -> Face { @after.face(@move.rod) }

// The page only records moves that can be taken. If a saved recipe has another, it's skipped.
pub fn follow(start: Batch, moves: [Move]) -> List<Stage> {
  claim result.map(stage => stage.move) == start.gauge().takes(moves)
  claim last_gauge(start, result) == start.gauge().after_all(moves)

  // Each stage begins where the one before it ended, and does what the rulebook says.
  claim is_unbroken(start, result)

  var stages = List<Stage>(), after = start
  for i, move in moves {
    invariant after.gauge() == start.gauge().after_all(moves[..i])
    invariant identical(after, stages.last()?.after else start)

    before = copy after
    after.apply(move.rod, move.step) catch _ { continue }
    stages.push(Stage { move, before, after })
  }

  stages
}

// The rods before any move, given what their pads weigh.
//
// A pad is 136 mg over a kilogram. Rods are weighed out exactly, so that their shares of a bundle
// come out even. But that mustn't cost a step, as it could in a save from when a rod was a whole
// pad, if that was rolled as far as it would go.
pub fn start_of(pads: [Sugar], moves: [Move]) -> Batch {
  claim result.gauge() == first_gauge(pads.map(it => it.weight()), moves)

  // No step that could be taken with whole pads is lost.
  claim every i in 0..moves.size {
    if rulebook.fresh(pads.map(it => it.weight())).takes_at(moves, i) {
      result.gauge().takes_at(moves, i)
    }
  }

  (whole, exact) = (Batch(pads), Batch(pads.map(one_kilogram_of)))
  taken = which_taken(exact, moves)
  if taken.all(it => it) { return exact }
  taken_whole = which_taken(whole, moves)
  for i in 0..moves.size {
    if taken_whole[i] and not taken[i] { return whole }
  }

  exact
}

pub spec fn first_gauge(weights: [Int], moves: [Move]) -> Gauge {
  (whole, exact) = (rulebook.fresh(weights), rulebook.fresh(weights.map(_ => 1_000_000)))
  would_cost_a_step = any i in 0..moves.size {
    whole.takes_at(moves, i) and not exact.takes_at(moves, i)
  }

  if would_cost_a_step { whole } else { exact }
}

fn one_kilogram_of(pad: Sugar) -> Sugar {
  claim result.weight() == 1_000_000

  var all = copy pad
  all.split_off(kilogram, pad.total())
}

// For each move, whether `follow` takes it.
pub fn which_taken(start: Batch, moves: [Move]) -> List<Bool> {
  claim result.size == moves.size
  claim every i, is_taken in result { is_taken == start.gauge().takes_at(moves, i) }

  var taken = List<Bool>(), after = start
  for i, move in moves {
    invariant after.gauge() == start.gauge().after_all(moves[..i])

    taken.push(true)
    after.apply(move.rod, move.step) catch _ { taken[i] = false }
  }

  taken
}

// What one figure of the diagram is of.
pub type Figure = drawn(Letter, Drawing) | worked(Stage)

pub fn figures(drawings: [Drawing], stages: [Stage]) -> List<Figure> {
  List.filled_by(drawings.size, i => Figure.drawn(Letter.all[i], drawings[i]))
    + stages.map(stage => Figure.worked(stage))
}

spec fn last_gauge(start: Batch, stages: [Stage]) -> Gauge {
  (stages.last()?.after else start).gauge()
}

spec fn is_unbroken(start: Batch, stages: [Stage]) -> Bool {
  every i, stage in stages {
    identical(stage.before, if i == 0 { start } else { stages[i - 1].after })
      and stage.after.gauge() == stage.before.gauge().after(stage.move.rod, stage.move.step)
  }
}

// Changing the drawings never drops a step or a sweet, or changes a rod's size. Picture.weigh has
// the claim that every pad weighs the same.
pub proof fn any_drawing_will_do(pads: [Sugar], others: [Sugar], moves: [Move]) {
  require pads.map(it => it.weight()) == others.map(it => it.weight())
  claim if start_of(pads, moves) returns start and start_of(others, moves) returns other_start {
    if follow(start, moves) returns stages and follow(other_start, moves) returns other_stages {
      stages.map(stage => stage.move) == other_stages.map(stage => stage.move)
        and last_gauge(start, stages) == last_gauge(other_start, other_stages)
    }
  }
}

// The moves to save, and what they'll leave.
pub data Outcome { moves: List<Move>, batch: Batch }

// What would come of one more move. Fails with the reason if it can't be taken.
pub fn try_move(start: Batch, stages: [Stage], move: Move) -> Outcome {
  var trial = copy (stages.last()?.after else start)
  trial.apply(move.rod, move.step)
  var moves = stages.map(stage => stage.move)
  add_move(edit moves, move)
  Outcome { moves, batch: trial }
}

// Once a bundle's moves have been saved and followed, every rod is the size that was foretold.
pub proof fn bundles_as_foretold(start: Batch, moves: [Move], chosen: Letter, placed: Bundle) {
  claim if follow(start, moves) returns stages
      and try_move(start, stages, Move { rod: chosen, step: :bundle(placed) }) returns foretold
      and follow(start, foretold.moves) returns later {
    last_gauge(start, later) == foretold.batch.gauge()
  }

  rulebook.taken_steps_stand(start.gauge(), moves)
}

// Rolling the same rod twice running is one roll, and likewise for slicing.
pub fn add_move(edit moves: List<Move>, move: Move) {
  // If the moves could be taken one by one, they still can, and leave as much of each rod and as
  // many sweets.
  claim every start: Gauge {
    if succeeds and start.fits() and start.allows_all(old moves + [move]) {
      (merged, apart) = (start.after_all(moves), start.after_all(old moves + [move]))
      reweighed = RodGauge { ..apart.rod(move.rod), weight: merged.rod(move.rod).weight }
      start.allows_all(moves) and merged == apart.with_rod(move.rod, reweighed)
    }
  }

  earlier_step: Step? = if moves.last() is some(last) and last.rod == move.rod {
    copy last.step
  } else {
    none
  }

  match (earlier_step, move.step) {
    (some(:roll(_)), :roll(_)) => moves[moves.size - 1] = move
    (some(:slice(earlier)), :slice(more)) => {
      prove every start: Gauge {
        before = start.after_all(moves[..moves.size - 1])
        if start.fits() and start.allows_all(moves + [move]) {
          before.allows(move.rod, :slice(earlier + more))
        }
      } by {
        rulebook.cuts_add_up(start.after_all(moves[..moves.size - 1]), move.rod, earlier, more)
      }

      moves[moves.size - 1] = Move { rod: move.rod, step: :slice(earlier + more) }
    }
    else => {
      if moves.size >= max_steps { fail Refusal.too_many_steps }
      moves.push(move)
    }
  }
}
