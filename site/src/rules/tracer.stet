// Follows a speck of a cut face back through every layer, to where its sugar came from.
import ../shapes/mold { Mold }
import ../shapes/outline { Outline, Spot }
import ../shapes/rosette { Rosette }
import ./bundle { Bundle, Piece, Pose, ticks_around }
import ./drawing { pad_size }
import ./face { Face, Jacket, Layer }
import ./flavor { Flavor }
import ./letter { Letter }

// A jacket adds a fifth to the rod, so what's inside it reaches the square root of 5/6.
const reach_inside_jacket = (5.0 / 6.0).sqrt()
const stripes_a_side = 12.0

// A cell of a rod's picture, or sugar that was added at a later step.
pub type Source = drawn(rod: Letter, cell: Int) | added(Flavor)

// A layer, with its outlines worked out ahead.
type Shell = wrapped(Jacket) | packed(inside: Outline, filler: Flavor) | bundled(Rosette, Bundle)

// Which rod a spot was in before a layer was made, and where, unless its sugar came with that
// layer.
type Origin = inside(Letter, Spot) | added(Flavor)

// The shells are those of every rod, newest first.
pub type Tracer { rod: Letter, shells: List<(Letter, Shell)>, circle: Outline }

pub fn Tracer.new(cut: Face) -> Tracer {
  shells = cut.layers.reversed().map(((owner, layer)) => (owner, shell_of(layer)))
  Tracer { rod: cut.rod, shells, circle: Mold.round.outline() }
}

fn shell_of(layer: Layer) -> Shell {
  match layer {
    :wrapped(jacket) => :wrapped(jacket)
    :packed(shape, filler) => {
      inside = shape.outline()
      :packed(inside.scaled(1.0 / inside.radius()), filler)
    }
    :bundled(tip, placed) => :bundled(rosette_of(tip, placed), placed)
  }
}

pub fn rosette_of(tip: Mold, placed: Bundle) -> Rosette {
  Rosette(tip, placed.ring.size, placed.center is not none)
}

pub fn Tracer.source_of(self, start: Spot) -> Source {
  var rod = @rod, spot = start
  for (owner, shell) in @shells {
    if owner != rod { continue }
    match @origin_of(rod, spot, shell) {
      :inside(source, earlier) => (rod, spot) = (source, earlier)
      :added(flavor) => return :added(flavor)
    }
  }

  // A petal's outline trims its corners a little, so a spot in one can reach just past the edge.
  cell =
    drawing.cell_in_circle(@circle.point_at(Spot { turn: spot.turn, reach: min(spot.reach, 1.0) }))
  :drawn(rod, cell.y * pad_size + cell.x)
}

fn Tracer.origin_of(self, rod: Letter, spot: Spot, shell: Shell) -> Origin {
  match shell {
    :wrapped(jacket) => origin_in_jacket(rod, spot, jacket)
    :packed(inside, filler) => {
      earlier = inside.spot_at(@circle.point_at(spot))
      if earlier.reach <= 1.0 { :inside(rod, earlier) } else { :added(filler) }
    }
    :bundled(petals, placed) => origin_in_bundle(spot, petals, placed)
  }
}

fn origin_in_jacket(rod: Letter, spot: Spot, jacket: Jacket) -> Origin {
  if spot.reach <= reach_inside_jacket {
    return :inside(rod, Spot { turn: spot.turn, reach: spot.reach / reach_inside_jacket })
  }

  stripe = (spot.turn.abs() * stripes_a_side + 0.5).floor().to_int_clamped()
  :added(if stripe % 2 == 0 { jacket.flavor } else { jacket.stripe })
}

fn origin_in_bundle(spot: Spot, petals: Rosette, placed: Bundle) -> Origin {
  // The first piece is centered on the top, so it begins half a seat before it.
  ticks_a_seat = placed.ticks_a_seat()
  from_top = (spot.turn * F64(ticks_around / 2)).floor().to_int_clamped()
  tick = (from_top + ticks_a_seat / 2).floor_mod(ticks_around)
  seat = placed.seat_at(tick)
  turn = 2.0 * F64(tick - seat * ticks_a_seat) / F64(ticks_a_seat) - 1.0
  point = petals.wedge.point_at(Spot { turn, reach: spot.reach })

  if placed.center is some(center) and petals.core_wedge is some(core_wedge) {
    in_core = core_wedge.spot_at(point)
    if in_core.reach <= 1.0 {
      around = wrap_turn((2.0 * F64(seat) + in_core.turn) / F64(petals.count))
      return origin_in_piece(Spot { turn: around, reach: in_core.reach }, center)
    }
  }

  origin_in_piece(petals.petal.spot_at(point - petals.petal_center), placed.ring[seat])
}

fn origin_in_piece(spot: Spot, piece: Piece) -> Origin {
  match piece {
    :cut(source, pose) => :inside(source, posed(spot, pose))
    :plain(flavor) => :added(flavor)
  }
}

// Moves a spot as a pose does. Doing that twice puts it back.
pub fn posed(spot: Spot, pose: Pose) -> Spot {
  match pose {
    :upright => spot
    :mirrored => Spot { turn: -spot.turn, reach: spot.reach }
    :upside_down => Spot { turn: wrap_turn(spot.turn + 1.0), reach: spot.reach }
  }
}

// A turn that goes past the bottom comes up the left side.
fn wrap_turn(turn: F64) -> F64 {
  if turn > 1.0 { turn - 2.0 } else { turn }
}
