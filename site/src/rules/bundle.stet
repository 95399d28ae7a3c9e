// The pieces of a bundle, and which of them is where.
import ./flavor { Flavor }
import ./letter { Letter }

pub const min_ring = 3
pub const max_ring = 12

// The way around a bundle is counted in ticks. Every size of ring divides this number.
pub const ticks_around = 27_720_000

pub type Tick = Int where 0 <= it < ticks_around

// An upright copy has its top away from the bundle's center.
pub type Pose = upright | mirrored | upside_down

// A piece is a length cut from a rod, or else a plain rope of the same size. R says which rod, and
// in a recipe that's its letter.
pub type PieceOf<R> = cut(R, Pose) | plain(Flavor)
pub type Piece = PieceOf<Letter>

// The ring goes clockwise from the top.
pub data Bundle { ring: List<Piece>, center: Piece? = none } where min_ring <= ring.size <= max_ring

fn is_from(piece: Piece, named: Letter) -> Bool { piece is :cut(source, _) and source == named }

pub fn Bundle.pieces(self) -> List<Piece> {
  claim result.starts_with(@ring) and result.get(@ring.size) == @center
  claim result.size <= @ring.size + 1

  if @center is some(center) { @ring + [center] } else { @ring }
}

// How many of its pieces are cut from this rod.
pub fn Bundle.count_of(self, named: Letter) -> Int {
  claim result
    == @ring.count(piece => piece is :cut(source, _) and source == named)
      + (if @center is some(:cut(source, _)) and source == named { 1 } else { 0 })

  @pieces().count(piece => is_from(piece, named))
}

pub fn Bundle.ticks_a_seat(self) -> Int {
  claim result * @ring.size == ticks_around

  ticks_around / @ring.size
}

// The position in the ring of the piece that's this far around, from where the first one begins.
pub fn Bundle.seat_at(self, tick: Tick) -> Int {
  // Nothing is in the ring but what was placed there.
  claim 0 <= result < @ring.size

  // Each piece fills one equal arc, and the arcs are in the order of the pieces.
  claim every seat in 0..@ring.size {
    (result == seat) == (seat * @ticks_a_seat() <= tick < (seat + 1) * @ticks_a_seat())
  }

  tick / @ticks_a_seat()
}

// Going once around meets the first piece, and then each of the others, with none skipped or met
// twice.
pub proof fn keeps_its_order(bundle: Bundle, tick: Tick) {
  claim bundle.seat_at(0) == 0 and bundle.seat_at(ticks_around - 1) == bundle.ring.size - 1
  claim if tick > 0 { 0 <= bundle.seat_at(tick) - bundle.seat_at(tick - 1) <= 1 }
}
