// A rod of sugar, and what a candy maker can do to it.
//
// A rod's thickness isn't stored. It's worked out from its sugar and its length, so there's no way
// to make one thinner except to make it longer.
import math { pi }
import ../shapes/mold { Mold }
import ./bundle { Bundle }
import ./face { Jacket, Shape }
import ./flavor { Flavor }
import ./letter { Letter }
import ./sugar { Sugar }

// Lengths are in millimeters.
pub const first_length = 120
pub const max_length = 5000
pub const min_length = 10
pub const slice_length = 8

// Thicknesses are in milligrams for each millimeter of length. These are just inside 10 and 200 mm
// across.
const min_thickness = 118
const max_thickness = 47_123

const milligrams_a_cubic_millimeter = 1.5

pub type Length = Int where min_length <= it <= max_length

pub type Refusal =
  | not_longer
  | too_thin
  | too_thick
  | too_short
  | same_shape
  | no_gaps
  | no_copies
  | tray_full
  | too_cold
  | gone(Letter)

pub fn Refusal.message(self) -> Text {
  match self {
    :not_longer => "Rolling can only make the rod longer."
    :too_thin => "The rod won't stretch any further. Bundle it, or slice it."
    :too_thick => "That would be too thick to handle. Roll the rod thinner first."
    :too_short => "The rod is too short for that. Roll it longer first."
    :same_shape => "The rod already has that shape."
    :no_gaps => "A round rod has no gaps to pack. Pinch it or bundle it first."
    :no_copies => "A bundle needs at least one copy of the rod."
    :tray_full => "There isn't room on the tray for that many."
    :too_cold => "The sugar has set. Undo a step, or start a fresh rod."
    :gone(named) => "Rod {named.label} is gone from this recipe."
  }
}

pub type Rod { pub readonly sugar: Sugar, pub readonly length: Length, pub readonly shape: Shape }
  claim min_thickness * @length <= @sugar.weight() <= max_thickness * @length

pub fn Rod.new(take sugar: Sugar) -> Rod {
  require min_thickness * first_length <= sugar.total() <= max_thickness * first_length

  Rod { sugar, length: first_length, shape: :pinched(:round) }
}

// How many millimeters across it is, or would be if it were round.
pub fn Rod.width(self) -> F64 {
  claim 10.0 <= result <= 200.0

  // A round rod that's a millimeter across and a millimeter long weighs 1.178 mg.
  claim 1.177 <= F64(@sugar.total()) / F64(@length) / (result * result) <= 1.179

  @width_at(F64(@length))
}

pub fn Rod.width_at(self, length: F64) -> F64 {
  2.0 * (F64(@sugar.total()) / milligrams_a_cubic_millimeter / length / pi).sqrt()
}

pub fn Rod.longest(self) -> Int { min(max_length, @sugar.total() / min_thickness) }

pub fn Rod.roll(edit self, length: Length) {
  claim succeeds == (old @length < length <= old @longest())
  claim identical(self, if fails { old self } else { Rod { ..old self, length } })

  if length > @longest() { fail Refusal.too_thin }
  if length <= @length { fail Refusal.not_longer }
  @length = length
}

pub fn Rod.pinch(edit self, form: Mold) {
  if @shape == :pinched(form) { fail Refusal.same_shape }
  @shape = :pinched(form)
}

// Cuts the whole rod into as many lengths as the bundle has copies, and squeezes them together.
// This and the next two return the fresh sugar that they took.
pub fn Rod.bundle(edit self, placed: Bundle) -> Sugar {
  claim if succeeds { @length == old @length / placed.copy_count() }

  spec ropes = placed.pieces().count(piece => piece is :plain(_))
  spec cuts = max(placed.copy_count(), 1)
  spec weight = old @sugar.weight() + old @sugar.weight() / cuts * ropes
  claim succeeds
    == (placed.copy_count() > 0
      and old @length / cuts >= min_length
      and weight <= max_thickness * (old @length / cuts))
  claim if succeeds { @sugar.weight() == weight }

  copies = placed.copy_count()
  if copies == 0 { fail Refusal.no_copies }
  length = Length.of(@length / copies) else fail Refusal.too_short
  fresh = plain_ropes(placed, @sugar.total() / copies)
  @thicken(fresh, length)
  @shape = @shape.bundled(placed)
  fresh
}

fn plain_ropes(placed: Bundle, weight: sugar.Milligrams) -> Sugar {
  claim every flavor: Flavor {
    result.amount(flavor) == weight * placed.pieces().count(piece => piece == :plain(flavor))
  }

  claim result.weight() == weight * placed.pieces().count(piece => piece is :plain(_))

  var fresh = Sugar()
  for piece in placed.pieces() {
    if piece is :plain(flavor) { fresh.add(flavor, weight) }
  }

  fresh
}

pub fn Rod.wrap(edit self, jacket: Jacket) -> Sugar {
  var fresh = Sugar()
  fresh.add(jacket.flavor, @sugar.total() / 10)
  fresh.add(jacket.stripe, @sugar.total() / 10)
  @thicken(fresh, @length)
  fresh
}

// Fills the hollows around a shaped rod, which makes it round again without squashing that shape.
pub fn Rod.pack(edit self, filler: Flavor) -> Sugar {
  if @shape == :pinched(:round) { fail Refusal.no_gaps }
  var fresh = Sugar()
  fresh.add(filler, @sugar.total() * @shape.gaps_a_thousand() / 1000)
  @thicken(fresh, @length)
  @shape = :pinched(:round)
  fresh
}

fn Rod.thicken(edit self, fresh: Sugar, length: Length) {
  proved require length <= @length

  if @sugar.total() + fresh.total() > max_thickness * length { fail Refusal.too_thick }
  @sugar.add_all(fresh)
  @length = length
}

// There's always an end left to hold.
pub fn Rod.most_slices(self) -> Int { (@length - min_length) / slice_length }

// Returns the sugar that's in the slices.
pub fn Rod.slice(edit self, count: Size) -> Sugar {
  claim succeeds == (old @length - count * slice_length >= min_length)
  claim @sugar.weight() * old @length >= old @sugar.weight() * @length

  if count > @most_slices() { fail Refusal.too_short }
  taken = @sugar.split_off(count * slice_length, @length)
  @length -= count * slice_length
  taken
}
