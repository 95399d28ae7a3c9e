// The bundle that's being put together, before it's squeezed.
import extra/sortable
import ./rules/bundle { Bundle, Piece, max_ring, min_ring }
import ./rules/flavor { Flavor }

pub table Center | label: Str {
  rope           | "A plain rope"
  cut            | "A copy"
  nothing        | "Nothing"
}

pub data Seat { key id: Int, piece: Piece }

pub var seats = List.filled_by(6, id => Seat { id, piece: :cut(:a, :upright) })
pub var center = Center.rope
pub var rope_flavor = Flavor.lemon

pub live can_add = @seats.size < max_ring
pub live can_remove = @seats.size > min_ring

pub live placed = Bundle {
  ring: @seats.map(seat => seat.piece),
  center: match @center {
    :rope => :plain(@rope_flavor)
    :cut => :cut(:a, :upright)
    :nothing => none
  },
}

pub fn add(piece: Piece) {
  id = (@seats.map(seat => seat.id).max() else 0) + 1
  if @can_add { @seats.push(Seat { id, piece }) }
}

pub fn remove(id: Int) {
  if @can_remove { @seats.retain(seat => seat.id != id) }
}

pub fn reorder(move: sortable.Move<Int>) { move.apply(edit @seats, seat => seat.id) }

pub fn choose_center(chosen: Center) { @center = chosen }

pub fn choose_rope_flavor(chosen: Flavor) { @rope_flavor = chosen }
