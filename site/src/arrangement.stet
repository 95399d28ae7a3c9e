// The bundle that's being put together, before it's squeezed.
import extra/sortable
import ./kitchen
import ./rules/bundle { Bundle, Piece, max_ring, min_ring }
import ./rules/flavor { Flavor }
import ./rules/letter { Letter }

pub type Center = rope | cut(Letter) | nothing

pub data Seat { key id: Int, piece: Piece }

var ring = List.filled_by(6, id => Seat { id, piece: :cut(:a, :upright) })
var middle = Center.rope
pub var rope_flavor = Flavor.lemon

// At first the copies are of whichever rod is chosen. Once a rod has been named for a piece, each
// keeps the rod that it shows.
var follows_choice = true

pub live seats = @ring.map(seat => {
  if @follows_choice and seat.piece is :cut(_, pose) {
    Seat { ..seat, piece: :cut(kitchen.chosen, pose) }
  } else {
    seat
  }
})

pub live center: Center = if @follows_choice and @middle is :cut(_) {
  :cut(kitchen.chosen)
} else {
  @middle
}

pub live can_add = @seats.size < max_ring
pub live can_remove = @seats.size > min_ring

pub live placed = Bundle {
  ring: @seats.map(seat => seat.piece),
  center: match @center {
    :rope => :plain(@rope_flavor)
    :cut(named) => :cut(named, :upright)
    :nothing => none
  },
}

pub live has_gone_rod =
  Letter.all.any(it => @placed.count_of(it) > 0 and not kitchen.letters.has(it))

pub live names_rods = kitchen.has_several or @has_gone_rod

// The center is still listed if its rod is gone.
pub live centers = [Center.rope]
  + Letter.all
    .filter(it => kitchen.letters.has(it) or @center == :cut(it))
    .map(it => Center.cut(it))
  + [Center.nothing]

fn stop_following() {
  if not kitchen.has_several { return }
  (@ring, @middle) = (copy @seats, copy @center)
  @follows_choice = false
}

pub fn add(piece: Piece) {
  if piece is :cut(_, _) { stop_following() }
  id = (@ring.map(seat => seat.id).max() else 0) + 1
  if @can_add { @ring.push(Seat { id, piece }) }
}

pub fn remove(id: Int) {
  if @can_remove { @ring.retain(seat => seat.id != id) }
}

pub fn reorder(move: sortable.Move<Int>) { move.apply(edit @ring, seat => seat.id) }

pub fn choose_center(chosen: Center) {
  if chosen is :cut(_) { stop_following() }
  @middle = chosen
}

pub fn choose_rope_flavor(chosen: Flavor) { @rope_flavor = chosen }
