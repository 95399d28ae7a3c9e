// A rod's cut face, described by what has been built around the drawing.
import ../shapes/mold { Mold }
import ../shapes/outline { Outline }
import ../shapes/rosette { Rosette }
import ./bundle { Bundle }
import ./flavor { Flavor }
import ./letter { Letter }

pub type Shape = pinched(Mold) | flower(tip: Mold, petals: Int)

// A sheet of stripes that goes around the rod. It's plain if its two flavors are the same.
pub data Jacket { flavor: Flavor, stripe: Flavor }

// A layer remembers the shape that the rod had before it, if that shows in the result.
pub type Layer = wrapped(Jacket) | packed(Shape, Flavor) | bundled(Mold, Bundle)

// `layers` has what was added to every rod, oldest first, up to this rod's own latest. So a piece
// of a bundle has the layers of its rod that come before the bundle, and needs no copy of them.
pub data Face {
  rod: Letter = :a,
  layers: List<(Letter, Layer)> = [],
  shape: Shape = :pinched(:round),
}

pub fn Shape.bundled(self, placed: Bundle) -> Shape { :flower(@tip(), placed.ring.size) }

pub fn Shape.outline(self) -> Outline {
  match self {
    :pinched(form) => form.outline()
    :flower(tip, petals) => Rosette(tip, petals, false).outline()
  }
}

// The shape of the petals' ends, if a rod of this shape is bundled. A flower's own small petals get
// pressed smooth.
pub fn Shape.tip(self) -> Mold {
  if self is :pinched(form) { form } else { :round }
}

// The filler that it takes to make this shape round, for each thousand parts of sugar in it.
pub fn Shape.gaps_a_thousand(self) -> Int {
  claim result >= 0

  radius = @outline().radius()
  ((radius * radius - 1.0) * 1000.0).round().to_int_clamped(low: 0)
}
