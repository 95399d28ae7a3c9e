// What each step has to do, said plainly. None of this runs: `Batch.apply` is proved to agree with
// it. Its numbers are written out, so that a slip in one of the code's own is noticed.
import ./batch { SliceCount, Step }
import ./bundle { Bundle }
import ./face { Layer, Shape }
import ./flavor { Flavor }

// All that a step depends on. It leaves out the drawing, and which flavors the sugar is.
pub spec data Gauge { weight: Int, length: Int, layers: [Layer], shape: Shape, sweets: Int }

pub spec fn Gauge.allows(self, step: Step) -> Bool {
  next = @after(step)
  next.fits() and match step {
    :roll(length) => length > @length
    :pinch(form) => @shape != :pinched(form)
    :bundle(placed) => placed.copy_count() > 0
    :pack(_) => @shape != :pinched(:round)
    :wrap(_) | :slice(_) => true
  }
}

// A millimeter of rod weighs 118 mg if it's 10 mm across, and 47,123 mg if it's 200.
pub spec fn Gauge.fits(self) -> Bool {
  10 <= @length <= 5000 and 118 * @length <= @weight <= 47_123 * @length and 0 <= @sweets <= 120
}

pub spec fn Gauge.after(self, step: Step) -> Gauge {
  match step {
    :roll(length) => Gauge { ..self, length }
    :pinch(form) => Gauge { ..self, shape: :pinched(form) }
    :bundle(placed) => Gauge {
      ..self,
      weight: @weight + @piece_weight(placed) * placed.pieces().count(piece => piece is :plain(_)),
      length: @length / max(placed.copy_count(), 1),
      layers: @layers + [:bundled(@shape.tip(), placed)],
      shape: :flower(@shape.tip(), placed.ring.size),
    }
    :wrap(jacket) => Gauge {
      ..self,
      weight: @weight + 2 * (@weight / 10),
      layers: @layers + [:wrapped(jacket)],
    }
    :pack(filler) => Gauge {
      ..self,
      weight: @weight + @gaps(),
      layers: @layers + [:packed(@shape, filler)],
      shape: :pinched(:round),
    }
    :slice(count) => Gauge {
      ..self,
      weight: @weight - @weight * (8 * count) / max(@length, 1),
      length: @length - 8 * count,
      sweets: @sweets + count,
    }
  }
}

// How much fresh sugar of this flavor the step takes.
pub spec fn Gauge.needs(self, step: Step, flavor: Flavor) -> Int {
  match step {
    :bundle(placed) => @piece_weight(placed) * placed.pieces().count(it => it == :plain(flavor))
    :wrap(jacket) => (if flavor == jacket.flavor { @weight / 10 } else { 0 })
      + (if flavor == jacket.stripe { @weight / 10 } else { 0 })
    :pack(filler) => if flavor == filler { @gaps() } else { 0 }
    :roll(_) | :pinch(_) | :slice(_) => 0
  }
}

spec fn Gauge.piece_weight(self, placed: Bundle) -> Int { @weight / max(placed.copy_count(), 1) }

spec fn Gauge.gaps(self) -> Int { @weight * @shape.gaps_a_thousand() / 1000 }

// How things stand after these steps, where any that isn't allowed is left out.
pub spec fn Gauge.after_all(self, steps: [Step]) -> Gauge {
  claim if @fits() { result.fits() }

  last = steps.last() else return self
  before = @after_all(steps[..steps.size - 1])
  if before.allows(last) { before.after(last) } else { before }
}

// The steps that aren't left out.
pub spec fn Gauge.takes(self, steps: [Step]) -> [Step] {
  last = steps.last() else return []
  earlier = steps[..steps.size - 1]
  if @after_all(earlier).allows(last) { @takes(earlier) + [last] } else { @takes(earlier) }
}

pub spec fn Gauge.allows_all(self, steps: [Step]) -> Bool {
  claim if result { @takes(steps) == steps }

  last = steps.last() else return true
  earlier = steps[..steps.size - 1]
  @allows_all(earlier) and @after_all(earlier).allows(last)
}

// What's left once steps have been left out can all be taken, and comes to the same.
pub proof fn taken_steps_stand(start: Gauge, steps: [Step]) {
  claim start.allows_all(start.takes(steps))
  claim start.after_all(start.takes(steps)) == start.after_all(steps)

  if steps.size > 0 { taken_steps_stand(start, steps[..steps.size - 1]) }
}

// Two cuts in a row can be made as one. Only the rounding of the weight differs.
pub proof fn cuts_add_up(start: Gauge, first: SliceCount, second: SliceCount) {
  require start.fits() and start.allows(:slice(first))
  require start.after(:slice(first)).allows(:slice(second))
  claim first + second <= 120 and start.allows(:slice(first + second))

  rest_fits(start.weight, start.length, 8 * (first + second))
}

proof fn rest_fits(weight: Int, length: Int, cut: Int) {
  require 0 <= cut < length and 118 * length <= weight <= 47_123 * length
  claim 118 * (length - cut) <= weight - weight * cut / length <= 47_123 * (length - cut)
}
