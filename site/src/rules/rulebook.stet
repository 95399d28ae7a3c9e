// What each step has to do, said plainly. None of this runs: `Batch.apply` is proved to agree with
// it. Its numbers are written out, so that a slip in one of the code's own is noticed.
import ./batch { Move, SliceCount, Step }
import ./bundle { Bundle }
import ./face { Layer, Shape }
import ./flavor { Flavor }
import ./letter { Letter }

// All that a step depends on. It leaves out the drawings, and which flavors the sugar is.
pub spec data Gauge { rods: [RodGauge], layers: [(Letter, Layer)], sweets: Int }
pub spec data RodGauge { weight: Int, length: Int, shape: Shape }

// Before any step, with rods of these weights.
pub spec fn fresh(weights: [Int]) -> Gauge {
  rods = weights.map(weight => RodGauge { weight, length: 120, shape: :pinched(:round) })
  Gauge { rods, layers: [], sweets: 0 }
}

// A rod that isn't there has no length, like one that's used up.
pub spec fn Gauge.rod(self, named: Letter) -> RodGauge {
  @rods.get(Int(named)) else RodGauge { weight: 0, length: 0, shape: :pinched(:round) }
}

pub spec fn Gauge.allows(self, chosen: Letter, step: Step) -> Bool {
  was = @rod(chosen)
  next = @after(chosen, step)
  was.length > 0 and next.rod(chosen).length > 0 and next.fits() and match step {
    :roll(length) => length > was.length
    :pinch(form) => was.shape != :pinched(form)
    :bundle(placed) => has_pieces(@rods, chosen, placed)
    :pack(_) => was.shape != :pinched(:round)
    :wrap(_) | :slice(_) => true
  }
}

pub spec fn Gauge.fits(self) -> Bool { @rods.all(it => it.fits()) and 0 <= @sweets <= 120 }

// A millimeter of rod weighs 118 mg if it's 10 mm across, and 47,123 mg if it's 200.
pub spec fn RodGauge.fits(self) -> Bool {
  (@length == 0 or 10 <= @length <= 5000) and 118 * @length <= @weight <= 47_123 * @length
}

pub spec fn Gauge.after(self, chosen: Letter, step: Step) -> Gauge {
  was = @rod(chosen)
  match step {
    :roll(length) => @with_rod(chosen, RodGauge { ..was, length })
    :pinch(form) => @with_rod(chosen, RodGauge { ..was, shape: :pinched(form) })
    :bundle(placed) => Gauge { ..self, rods: after_bundle(@rods, chosen, placed) }.with_layer(
      chosen,
      :bundled(was.shape.tip(), placed),
    )
    :wrap(jacket) => @with_rod(chosen, RodGauge {
      ..was,
      weight: was.weight + 2 * (was.weight / 10),
    }).with_layer(chosen, :wrapped(jacket))
    :pack(filler) => @with_rod(chosen, RodGauge {
      ..was,
      weight: was.weight + was.gaps(),
      shape: :pinched(:round),
    }).with_layer(chosen, :packed(was.shape, filler))
    :slice(count) => Gauge {
      ..@with_rod(chosen, RodGauge {
        ..was,
        weight: was.weight - was.weight * (8 * count) / max(was.length, 1),
        length: was.length - 8 * count,
      }),
      sweets: @sweets + count,
    }
  }
}

pub spec fn Gauge.with_rod(self, named: Letter, worked: RodGauge) -> Gauge {
  if Int(named) >= @rods.size { return self }
  Gauge { ..self, rods: @rods.with_item_at(Int(named), worked) }
}

spec fn Gauge.with_layer(self, named: Letter, added: Layer) -> Gauge {
  Gauge { ..self, layers: @layers + [(named, added)] }
}

// How much fresh sugar of this flavor the step takes.
pub spec fn Gauge.needs(self, chosen: Letter, step: Step, flavor: Flavor) -> Int {
  was = @rod(chosen)
  match step {
    :bundle(placed) =>
      piece_weight(@rods, placed) / 360_360 * placed.pieces().count(it => it == :plain(flavor))
    :wrap(jacket) => (if flavor == jacket.flavor { was.weight / 10 } else { 0 })
      + (if flavor == jacket.stripe { was.weight / 10 } else { 0 })
    :pack(filler) => if flavor == filler { was.gaps() } else { 0 }
    :roll(_) | :pinch(_) | :slice(_) => 0
  }
}

// The chosen rod is in the bundle, and no piece is of a rod that's gone or used up.
pub spec fn has_pieces(rods: [RodGauge], chosen: Letter, placed: Bundle) -> Bool {
  placed.count_of(chosen) > 0 and every named: Letter {
    placed.count_of(named) == 0 or (Int(named) < rods.size and rods[Int(named)].length > 0)
  }
}

// How many pieces are of the rod at this position.
pub spec fn count_at(placed: Bundle, position: Int) -> Int {
  claim 0 <= result <= 13

  named = Letter.all.get(position) else return 0
  placed.count_of(named)
}

// The least that any of these rods has for each of its pieces. Here and below, that's in grains, of
// which a milligram has 360,360.
pub spec fn least_a_piece(rods: [RodGauge], placed: Bundle) -> Int? {
  claim every i, rod in rods {
    count_at(placed, i) == 0
      or (result is some(least) and least <= rod.weight * 360_360 / max(count_at(placed, i), 1))
  }

  last = rods.last() else return none
  earlier = least_a_piece(rods[..rods.size - 1], placed)
  count = count_at(placed, rods.size - 1)
  if count == 0 { return earlier }
  min(last.weight * 360_360 / count, earlier else last.weight * 360_360 / count)
}

pub spec fn piece_weight(rods: [RodGauge], placed: Bundle) -> Int {
  least_a_piece(rods, placed) else 0
}

pub spec fn after_bundle(rods: [RodGauge], chosen: Letter, placed: Bundle) -> [RodGauge] {
  piece = piece_weight(rods, placed)
  range_list(0, rods.size).map(i => {
    was = rods.get(i) else RodGauge { weight: 0, length: 0, shape: :pinched(:round) }
    if i == Int(chosen) {
      RodGauge {
        weight: bundle_weight(rods.size, placed, piece),
        length: was.length_of(piece),
        shape: :flower(was.shape.tip(), placed.ring.size),
      }
    } else {
      was.less(count_at(placed, i) * piece)
    }
  })
}

pub spec fn bundle_weight(rod_count: Int, placed: Bundle, piece: Int) -> Int {
  range_list(0, rod_count).sum(i => count_at(placed, i) * piece / 360_360)
    + piece / 360_360 * placed.pieces().count(it => it is :plain(_))
}

// What's left of a rod that has given this much to another's bundle.
pub spec fn RodGauge.less(self, grains: Int) -> RodGauge {
  if grains == 0 { return self }
  length = @length_of(@weight * 360_360 - grains)
  if length < 10 { return RodGauge { ..self, weight: 0, length: 0 } }
  RodGauge { ..self, weight: @weight - grains / 360_360, length }
}

pub spec fn RodGauge.length_of(self, grains: Int) -> Int {
  @length * grains / max(@weight * 360_360, 1)
}

spec fn RodGauge.gaps(self) -> Int { @weight * @shape.gaps_a_thousand() / 1000 }

// How things stand after these moves, where any that isn't allowed is left out.
pub spec fn Gauge.after_all(self, moves: [Move]) -> Gauge {
  claim if @fits() { result.fits() }

  last = moves.last() else return self
  before = @after_all(moves[..moves.size - 1])
  if before.allows(last.rod, last.step) { before.after(last.rod, last.step) } else { before }
}

// The moves that aren't left out.
pub spec fn Gauge.takes(self, moves: [Move]) -> [Move] {
  last = moves.last() else return []
  earlier = moves[..moves.size - 1]
  is_allowed = @after_all(earlier).allows(last.rod, last.step)
  if is_allowed { @takes(earlier) + [last] } else { @takes(earlier) }
}

// Whether the move at this position is one of them.
pub spec fn Gauge.takes_at(self, moves: [Move], position: Int) -> Bool {
  move = moves.get(position) else return false
  @after_all(moves[..position]).allows(move.rod, move.step)
}

pub spec fn Gauge.allows_all(self, moves: [Move]) -> Bool {
  claim if result { @takes(moves) == moves }

  last = moves.last() else return true
  earlier = moves[..moves.size - 1]
  @allows_all(earlier) and @after_all(earlier).allows(last.rod, last.step)
}

// What's left once moves have been left out can all be taken, and comes to the same.
pub proof fn taken_steps_stand(start: Gauge, moves: [Move]) {
  claim start.allows_all(start.takes(moves))
  claim start.after_all(start.takes(moves)) == start.after_all(moves)

  if moves.size > 0 { taken_steps_stand(start, moves[..moves.size - 1]) }
}

// Two cuts in a row can be made as one. Only the rounding of the weight differs.
pub proof fn cuts_add_up(start: Gauge, chosen: Letter, first: SliceCount, second: SliceCount) {
  require start.fits() and start.allows(chosen, :slice(first))
  require start.after(chosen, :slice(first)).allows(chosen, :slice(second))
  claim first + second <= 120 and start.allows(chosen, :slice(first + second))

  rest_fits(start.rod(chosen).weight, start.rod(chosen).length, 8 * (first + second))
}

proof fn rest_fits(weight: Int, length: Int, cut: Int) {
  require 0 <= cut < length and 118 * length <= weight <= 47_123 * length
  claim 118 * (length - cut) <= weight - weight * cut / length <= 47_123 * (length - cut)
}
