// What each step has to do, said plainly. None of this runs: `Batch.apply` is proved to agree with
// it. Its numbers are written out, so that a slip in one of the code's own is noticed.
import ./batch { Move, SliceCount, Step }
import ./bundle { Bundle }
import ./face { Layer, Shape }
import ./flavor { Flavor }
import ./letter { Letter }

// All that a step depends on. It leaves out the drawings, and which flavors the sugar is.
pub spec data Gauge { rods: [RodGauge], layers: [(Letter, Layer)], sweets: Int }
pub spec data RodGauge { weight: Int, length: Int, shape: Shape }

// A rod that isn't there has no length.
pub spec fn Gauge.rod(self, named: Letter) -> RodGauge {
  @rods.get(Int(named)) else RodGauge { weight: 0, length: 0, shape: :pinched(:round) }
}

pub spec fn Gauge.allows(self, chosen: Letter, step: Step) -> Bool {
  was = @rod(chosen)
  was.length > 0 and @after(chosen, step).fits() and match step {
    :roll(length) => length > was.length
    :pinch(form) => was.shape != :pinched(form)
    :bundle(placed) => placed.copy_count() > 0
    :pack(_) => was.shape != :pinched(:round)
    :wrap(_) | :slice(_) => true
  }
}

pub spec fn Gauge.fits(self) -> Bool { @rods.all(it => it.fits()) and 0 <= @sweets <= 120 }

// A millimeter of rod weighs 118 mg if it's 10 mm across, and 47,123 mg if it's 200.
spec fn RodGauge.fits(self) -> Bool {
  10 <= @length <= 5000 and 118 * @length <= @weight <= 47_123 * @length
}

pub spec fn Gauge.after(self, chosen: Letter, step: Step) -> Gauge {
  was = @rod(chosen)
  match step {
    :roll(length) => @with_rod(chosen, RodGauge { ..was, length })
    :pinch(form) => @with_rod(chosen, RodGauge { ..was, shape: :pinched(form) })
    :bundle(placed) => @with_rod(chosen, RodGauge {
      weight: was.weight
        + was.piece_weight(placed) * placed.pieces().count(piece => piece is :plain(_)),
      length: was.length / max(placed.copy_count(), 1),
      shape: :flower(was.shape.tip(), placed.ring.size),
    }).with_layer(chosen, :bundled(was.shape.tip(), placed))
    :wrap(jacket) => @with_rod(chosen, RodGauge {
      ..was,
      weight: was.weight + 2 * (was.weight / 10),
    }).with_layer(chosen, :wrapped(jacket))
    :pack(filler) => @with_rod(chosen, RodGauge {
      ..was,
      weight: was.weight + was.gaps(),
      shape: :pinched(:round),
    }).with_layer(chosen, :packed(was.shape, filler))
    :slice(count) => Gauge {
      ..@with_rod(chosen, RodGauge {
        ..was,
        weight: was.weight - was.weight * (8 * count) / max(was.length, 1),
        length: was.length - 8 * count,
      }),
      sweets: @sweets + count,
    }
  }
}

pub spec fn Gauge.with_rod(self, named: Letter, worked: RodGauge) -> Gauge {
  if Int(named) >= @rods.size { return self }
  Gauge { ..self, rods: @rods.with_item_at(Int(named), worked) }
}

spec fn Gauge.with_layer(self, named: Letter, added: Layer) -> Gauge {
  Gauge { ..self, layers: @layers + [(named, added)] }
}

// How much fresh sugar of this flavor the step takes.
pub spec fn Gauge.needs(self, chosen: Letter, step: Step, flavor: Flavor) -> Int {
  was = @rod(chosen)
  match step {
    :bundle(placed) => was.piece_weight(placed) * placed.pieces().count(it => it == :plain(flavor))
    :wrap(jacket) => (if flavor == jacket.flavor { was.weight / 10 } else { 0 })
      + (if flavor == jacket.stripe { was.weight / 10 } else { 0 })
    :pack(filler) => if flavor == filler { was.gaps() } else { 0 }
    :roll(_) | :pinch(_) | :slice(_) => 0
  }
}

spec fn RodGauge.piece_weight(self, placed: Bundle) -> Int { @weight / max(placed.copy_count(), 1) }

spec fn RodGauge.gaps(self) -> Int { @weight * @shape.gaps_a_thousand() / 1000 }

// How things stand after these moves, where any that isn't allowed is left out.
pub spec fn Gauge.after_all(self, moves: [Move]) -> Gauge {
  claim if @fits() { result.fits() }

  last = moves.last() else return self
  before = @after_all(moves[..moves.size - 1])
  if before.allows(last.rod, last.step) { before.after(last.rod, last.step) } else { before }
}

// The moves that aren't left out.
pub spec fn Gauge.takes(self, moves: [Move]) -> [Move] {
  last = moves.last() else return []
  earlier = moves[..moves.size - 1]
  is_allowed = @after_all(earlier).allows(last.rod, last.step)
  if is_allowed { @takes(earlier) + [last] } else { @takes(earlier) }
}

pub spec fn Gauge.allows_all(self, moves: [Move]) -> Bool {
  claim if result { @takes(moves) == moves }

  last = moves.last() else return true
  earlier = moves[..moves.size - 1]
  @allows_all(earlier) and @after_all(earlier).allows(last.rod, last.step)
}

// What's left once moves have been left out can all be taken, and comes to the same.
pub proof fn taken_steps_stand(start: Gauge, moves: [Move]) {
  claim start.allows_all(start.takes(moves))
  claim start.after_all(start.takes(moves)) == start.after_all(moves)

  if moves.size > 0 { taken_steps_stand(start, moves[..moves.size - 1]) }
}

// Two cuts in a row can be made as one. Only the rounding of the weight differs.
pub proof fn cuts_add_up(start: Gauge, chosen: Letter, first: SliceCount, second: SliceCount) {
  require start.fits() and start.allows(chosen, :slice(first))
  require start.after(chosen, :slice(first)).allows(chosen, :slice(second))
  claim first + second <= 120 and start.allows(chosen, :slice(first + second))

  rest_fits(start.rod(chosen).weight, start.rod(chosen).length, 8 * (first + second))
}

proof fn rest_fits(weight: Int, length: Int, cut: Int) {
  require 0 <= cut < length and 118 * length <= weight <= 47_123 * length
  claim 118 * (length - cut) <= weight - weight * cut / length <= 47_123 * (length - cut)
}
