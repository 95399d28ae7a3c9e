// A rod of sugar, and what a candy maker can do to it.
//
// A rod's thickness isn't stored. It's worked out from its sugar and its length, so there's no way
// to make one thinner except to make it longer.
import math { pi }
import ../shapes/mold { Mold }
import ./face { Jacket, Shape }
import ./flavor { Flavor }
import ./letter { Letter }
import ./refusal { Refusal }
import ./rulebook { RodGauge }
import ./sugar { Sugar, grains_a_milligram }

// Lengths are in millimeters.
pub const first_length = 120
pub const max_length = 5000
pub const min_length = 10
pub const slice_length = 8

// Thicknesses are in milligrams for each millimeter of length. These are just inside 10 and 200 mm
// across.
const min_thickness = 118
const max_thickness = 47_123

const milligrams_a_cubic_millimeter = 1.5

pub type Length = Int where min_length <= it <= max_length

// One that's used up has no sugar and no length.
pub type Rod { pub readonly sugar: Sugar, pub readonly length: Int, pub readonly shape: Shape }
  claim @length == 0 or min_length <= @length <= max_length
  claim min_thickness * @length <= @sugar.weight() <= max_thickness * @length

pub fn Rod.new(take sugar: Sugar) -> Rod {
  require min_thickness * first_length <= sugar.total() <= max_thickness * first_length

  Rod { sugar, length: first_length, shape: :pinched(:round) }
}

pub spec fn Rod.gauge(self) -> RodGauge {
  RodGauge { weight: @sugar.weight(), length: @length, shape: @shape }
}

pub fn Rod.is_used_up(self) -> Bool { @length == 0 }

// How many millimeters across it is, or would be if it were round.
pub fn Rod.width(self) -> F64 {
  require not @is_used_up()
  claim 10.0 <= result <= 200.0

  // A round rod that's a millimeter across and a millimeter long weighs 1.178 mg.
  claim 1.177 <= F64(@sugar.total()) / F64(@length) / (result * result) <= 1.179

  @width_at(F64(@length))
}

pub fn Rod.width_at(self, length: F64) -> F64 {
  2.0 * (F64(@sugar.total()) / milligrams_a_cubic_millimeter / length / pi).sqrt()
}

pub fn Rod.longest(self) -> Int { min(max_length, @sugar.total() / min_thickness) }

pub fn Rod.roll(edit self, length: Length) {
  claim succeeds == (old @length < length <= old @longest())
  claim identical(self, if fails { old self } else { Rod { ..old self, length } })

  if length > @longest() { fail Refusal.too_thin }
  if length <= @length { fail Refusal.not_longer }
  @length = length
}

pub fn Rod.pinch(edit self, form: Mold) {
  if @shape == :pinched(form) { fail Refusal.same_shape }
  @shape = :pinched(form)
}

pub fn Rod.squeezed(take sugar: Sugar, length: Int, shape: Shape) -> Rod {
  proved require length <= max_length and min_thickness * length <= sugar.weight()

  if length < min_length { fail Refusal.too_short }
  if sugar.total() > max_thickness * length { fail Refusal.too_thick }
  Rod { sugar, length, shape }
}

pub fn Rod.grains(self) -> Int { @sugar.total() * grains_a_milligram }

// How long this much of the rod is.
pub fn Rod.length_of(self, grains: Int) -> Int {
  proved require 0 <= grains <= @sugar.weight() * grains_a_milligram and not @is_used_up()
  claim result == @gauge().length_of(grains)
  claim 0 <= result <= @length

  // It's rounded down, so that much rod weighs no more than was asked for.
  claim result * @sugar.weight() * grains_a_milligram <= @length * grains

  @length * grains / @grains()
}

// What a bundle makes of one rod's sugar.
pub data Parts { given: Sugar, offcut: Sugar, rest: Rod }

// Takes this much for a bundle. The rest is an offcut, unless it's kept and is long enough to hold.
pub fn Rod.divide(self, named: Letter, grains: Int, keeps_rest: Bool) -> Parts {
  proved require 0 <= grains <= @sugar.weight() * grains_a_milligram
  claim succeeds == (not keeps_rest or @gauge().less(grains).fits())
  claim if succeeds { result.given.weight() == grains / grains_a_milligram }
  claim if succeeds and keeps_rest { result.rest.gauge() == @gauge().less(grains) }
  claim if succeeds and grains == 0 { result.rest == self }
  claim if succeeds and grains > 0 and not keeps_rest {
    every flavor: Flavor { result.rest.sugar.amount(flavor) == 0 }
  }

  // What's left is no thinner.
  claim if succeeds {
    result.rest.sugar.weight() * @length >= @sugar.weight() * result.rest.length
  }

  claim if succeeds {
    every flavor: Flavor {
      result.given.amount(flavor) + result.offcut.amount(flavor) + result.rest.sugar.amount(flavor)
        == @sugar.amount(flavor)
    }
  }

  // What it gives has its flavors in proportion, to less than a milligram.
  claim if succeeds and grains > 0 {
    every flavor: Flavor {
      fair = @sugar.amount(flavor) * (grains / grains_a_milligram)
      (result.given.amount(flavor) * @sugar.weight() - fair).abs() < @sugar.weight()
    }
  }

  if grains == 0 { return Parts { given: Sugar(), offcut: Sugar(), rest: self } }
  var left = copy @sugar
  given = left.split_off(grains / grains_a_milligram, @sugar.total())
  length = @length_of(@grains() - grains)
  proof is_no_thinner(
    @sugar.weight(),
    @length,
    @sugar.weight() * grains_a_milligram - grains,
    left.weight(),
    length,
  )
  if length < min_length or not keeps_rest {
    return Parts { given, offcut: left, rest: Rod { sugar: Sugar(), length: 0, shape: @shape } }
  }

  // Rounding its length down leaves it a little thicker.
  if left.total() > max_thickness * length { fail Refusal.left_too_thick(named) }
  Parts { given, offcut: Sugar(), rest: Rod { sugar: left, length, shape: @shape } }
}

// A length that's rounded down is no thinner than the rod that it's from.
pub proof fn is_no_thinner(
  weight: Int,
  length: Int,
  grains: Int,
  new_weight: Int,
  new_length: Int,
) {
  require length > 0 and new_length >= 0 and weight >= 118 * length
  require new_length * weight * 360_360 <= length * grains and grains <= new_weight * 360_360
  claim new_weight * length >= weight * new_length and new_weight >= 118 * new_length
}

// This and the next return the fresh sugar that they took.
pub fn Rod.wrap(edit self, jacket: Jacket) -> Sugar {
  var fresh = Sugar()
  fresh.add(jacket.flavor, @sugar.total() / 10)
  fresh.add(jacket.stripe, @sugar.total() / 10)
  @thicken(fresh)
  fresh
}

// Fills the hollows around a shaped rod, which makes it round again without squashing that shape.
pub fn Rod.pack(edit self, filler: Flavor) -> Sugar {
  if @shape == :pinched(:round) { fail Refusal.no_gaps }
  var fresh = Sugar()
  fresh.add(filler, @sugar.total() * @shape.gaps_a_thousand() / 1000)
  @thicken(fresh)
  @shape = :pinched(:round)
  fresh
}

fn Rod.thicken(edit self, fresh: Sugar) {
  if @sugar.total() + fresh.total() > max_thickness * @length { fail Refusal.too_thick }
  @sugar.add_all(fresh)
}

// There's always an end left to hold.
pub fn Rod.most_slices(self) -> Int { max(@length - min_length, 0) / slice_length }

// Returns the sugar that's in the slices.
pub fn Rod.slice(edit self, count: Size) -> Sugar {
  require not @is_used_up()
  claim succeeds == (old @length - count * slice_length >= min_length)
  claim if succeeds {
    every flavor: Flavor {
      (result.amount(flavor) * old @length - old @sugar.amount(flavor) * 8 * count).abs()
        < old @length
    }
  }

  claim @sugar.weight() * old @length >= old @sugar.weight() * @length

  if count > @most_slices() { fail Refusal.too_short }
  taken = @sugar.split_off(count * slice_length, @length)
  @length -= count * slice_length
  taken
}
