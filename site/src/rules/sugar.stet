// Amounts of sugar. They're whole milligrams, so that no rounding can make or lose any.
import ./flavor { Flavor }

pub type Milligrams = Int where it >= 0

// A piece of a bundle is weighed in grains until the end. Every count of pieces divides this
// number, so sharing a rod among them rounds nothing off.
pub const grains_a_milligram = 360_360

claim every count in 1..=13 { grains_a_milligram % count == 0 }

// How much there is of each flavor, in the order of `Flavor.all`.
pub type Sugar { amounts: List<Milligrams> }
  claim @amounts.size == Flavor.all.size

pub fn Sugar.new() -> Sugar {
  claim every flavor: Flavor { result.amount(flavor) == 0 }
  claim result.weight() == 0

  Sugar { amounts: List.filled(Flavor.all.size, 0) }
}

pub fn Sugar.amount(self, flavor: Flavor) -> Milligrams { @amounts[Int(flavor)] }

pub fn Sugar.total(self) -> Milligrams {
  claim result == @weight()

  @amounts.sum()
}

// The total as claims have it. This one can't overflow, so they hold for any amounts.
pub spec fn Sugar.weight(self) -> Int { @amounts.sum() }

pub fn Sugar.add(edit self, flavor: Flavor, weight: Milligrams) {
  claim @amount(flavor) == old @amount(flavor) + weight
  claim every other: Flavor { other == flavor or @amount(other) == old @amount(other) }
  claim @weight() == old @weight() + weight

  @amounts[Int(flavor)] += weight
}

pub fn Sugar.add_all(edit self, more: Sugar) {
  claim every flavor: Flavor { @amount(flavor) == old @amount(flavor) + more.amount(flavor) }
  claim @weight() == old @weight() + more.weight()

  for i, weight in more.amounts { @amounts[i] += weight }
}

pub fn sum_of(heaps: [Sugar]) -> Sugar {
  claim every flavor: Flavor {
    result.amount(flavor) == heaps.sum(heap => heap.amount(flavor))
  }

  claim result.weight() == heaps.sum(heap => heap.weight())

  var all = Sugar()
  for heap in heaps { all.add_all(heap) }
  all
}

// Takes away `part / whole` of each flavor, and returns it. What's rounded off one flavor is
// carried to the next, so the weight that's taken doesn't depend on the mix of flavors.
pub fn Sugar.split_off(edit self, part: Int, whole: Int) -> Sugar {
  require 0 <= part <= whole and whole > 0
  claim every flavor: Flavor {
    @amount(flavor) + result.amount(flavor) == old @amount(flavor)
  }

  claim @weight() == old @weight() - old @weight() * part / whole
  claim result.weight() == old @weight() * part / whole

  // Each flavor gives up its fair share, to less than a milligram.
  claim every flavor: Flavor {
    (result.amount(flavor) * whole - old @amount(flavor) * part).abs() < whole
  }

  var taken = List<Milligrams>(), carry = 0
  for i in 0..@amounts.size {
    invariant 0 <= carry < whole and taken.size == i and @amounts.size == Flavor.all.size

    // What each flavor has lost so far is just what has been taken from it.
    invariant every j in 0..@amounts.size {
      (old @amounts)[j] == @amounts[j] + (if j < i { taken[j] } else { 0 })
    }

    invariant ((old @amounts).sum() - @amounts.sum()) * whole + carry
      == (old @amounts)[..i].sum() * part

    due = @amounts[i] * part + carry
    taken.push(due / whole)
    @amounts[i] -= due / whole
    carry = due % whole
  }

  Sugar { amounts: taken }
}
