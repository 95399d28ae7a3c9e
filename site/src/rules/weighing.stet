// Weighing the rods out from their pads, before the first step.
import ./batch { Batch, Move }
import ./rulebook { Gauge }
import ./stages { follow, last_gauge }
import ./sugar { Sugar }

const kilogram = 1_000_000

// The rods before any move, given what their pads weigh.
//
// A pad is 136 mg over a kilogram. Rods are weighed out exactly, so that their shares of a bundle
// come out even. But that mustn't cost a step, as it could in a save from when a rod was a whole
// pad, if that was rolled as far as it would go.
pub fn start_of(pads: [Sugar], moves: [Move]) -> Batch {
  claim result.gauge() == first_gauge(pads.map(it => it.weight()), moves)

  // No step that could be taken with whole pads is lost.
  claim every i in 0..moves.size {
    if rulebook.fresh(pads.map(it => it.weight())).takes_at(moves, i) {
      result.gauge().takes_at(moves, i)
    }
  }

  (whole, exact) = (Batch(pads), Batch(pads.map(one_kilogram_of)))
  spec weights = pads.map(it => it.weight())
  prove exact.gauge() == rulebook.fresh(weights.map(_ => 1_000_000))
  prove whole.gauge() == rulebook.fresh(weights)
  taken = follow(exact, moves).taken
  if taken.all(it => it) { return exact }
  taken_whole = follow(whole, moves).taken
  for i in 0..moves.size {
    if taken_whole[i] and not taken[i] { return whole }
  }

  exact
}

pub spec fn first_gauge(weights: [Int], moves: [Move]) -> Gauge {
  (whole, exact) = (rulebook.fresh(weights), rulebook.fresh(weights.map(_ => 1_000_000)))
  would_cost_a_step = any i in 0..moves.size {
    whole.takes_at(moves, i) and not exact.takes_at(moves, i)
  }

  if would_cost_a_step { whole } else { exact }
}

fn one_kilogram_of(pad: Sugar) -> Sugar {
  claim result.weight() == 1_000_000

  var all = copy pad
  all.split_off(kilogram, pad.total())
}

// Changing the drawings never drops a step or a sweet, or changes a rod's size. Picture.weigh has
// the claim that every pad weighs the same.
pub proof fn any_drawing_will_do(pads: [Sugar], others: [Sugar], moves: [Move]) {
  require pads.map(it => it.weight()) == others.map(it => it.weight())
  claim if start_of(pads, moves) returns start and start_of(others, moves) returns other_start {
    if follow(start, moves) returns one and follow(other_start, moves) returns other {
      one.stages.map(stage => stage.move) == other.stages.map(stage => stage.move)
        and last_gauge(start, one.stages) == last_gauge(other_start, other.stages)
    }
  }
}
