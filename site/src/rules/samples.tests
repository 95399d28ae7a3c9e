// Ropes, rods and steps that the tests share, both the rules' and the page's.
import ./batch { Step }
import ./bundle { Bundle, Piece }
import ./drawing { Cell, Drawing, Rope }
import ./flavor { Flavor }
import ./letter { Letter }

// It's in the middle of the pad, unless it's put elsewhere.
pub fn jumbo_dot(flavor: Flavor, x: Int = 199, y: Int = 199) -> Rope {
  Rope { flavor, thickness: :jumbo, path: [Cell { x, y }] }
}

// These count toward the limit on ropes, and are out of the way.
pub fn fine_dots(count: Size) -> List<Rope> {
  List.filled(count, Rope { flavor: :lime, thickness: :fine, path: [Cell { x: 99, y: 99 }] })
}

pub const pair: List<Drawing> = [Drawing { filler: :cherry }, Drawing { filler: :mint }]
pub const trio: List<Drawing> = pair + [Drawing { filler: :grape }]

// Any rod can take these, one after another.
pub fn pinches(count: Size) -> List<Step> {
  List.filled_by(count, i => Step.pinch(if i % 2 == 0 { :star } else { :heart }))
}

// `ring` has a letter for each piece.
pub fn bundle_of(ring: Str, center: Piece? = none) -> Step {
  :bundle(Bundle {
    ring: ring.bytes.map(letter => Piece.cut(Letter.all[letter - 'A'], :upright)),
    center,
  })
}
