// The bundle that's being put together, before it's squeezed.
import extra/sortable
import widgets/toasts
import ./kitchen
import ./notebook
import ./rules/batch { Step }
import ./rules/bundle { Bundle, Piece, Pose, max_ring, min_ring }
import ./rules/flavor { Flavor }
import ./rules/lineup { Tag }
import ./rules/refusal { Refusal }

// Rods are held by their tags, so that a piece keeps its rod when the letters move.
pub type Center = rope | cut(Tag) | nothing
pub type Filling = cut(Tag, Pose) | plain(Flavor)

pub data Seat { key id: Int, filling: Filling }

const first_flavor = Flavor.lemon

var ring = six_copies()
var middle = Center.rope
pub var rope_flavor = first_flavor

// At first the copies are of whichever rod is chosen. Once a rod has been named for a piece, each
// keeps the rod that it shows.
var follows_choice = true

fn six_copies() -> List<Seat> {
  List.filled_by(6, id => Seat { id, filling: :cut(kitchen.chosen_tag, :upright) })
}

// If no rod has been named for a piece, the pieces suit the new rods as well as they did the old.
task start_over_for_other_rods {
  restart on notebook.lineup.generation

  if @follows_choice { return }
  (@ring, @middle, @rope_flavor) = (six_copies(), Center.rope, first_flavor)
  @follows_choice = true
  match notebook.lineup.generation.cause {
    :other_candy => toasts.show("This is a different candy, so the Bundle tool has started over.")

    // Whoever made the change is looking at the other tab, so this stays until it's dismissed.
    :other_tab => toasts.show(
      "Another tab has changed the recipe, so the Bundle tool has started over.",
      duration: 0s,
    )
  }
}

pub live seats = @ring.map(seat => {
  if @follows_choice and seat.filling is :cut(_, pose) {
    Seat { ..seat, filling: :cut(kitchen.chosen_tag, pose) }
  } else {
    seat
  }
})

pub live center: Center = if @follows_choice and @middle is :cut(_) {
  :cut(kitchen.chosen_tag)
} else {
  @middle
}

pub live can_add = @seats.size < max_ring
pub live can_remove = @seats.size > min_ring

// It's none if the piece's rod is gone.
pub fn piece_in(seat: Seat) -> Piece? {
  match seat.filling {
    :cut(source, pose) => :cut(try notebook.lineup.letter(source), pose)
    :plain(flavor) => :plain(flavor)
  }
}

// So is this, if any piece's is.
pub live placed = bundle_of_seats()

fn bundle_of_seats() -> Bundle? {
  pieces = @seats.filter_map(seat => piece_in(seat))
  if pieces.size < @seats.size { return none }
  Bundle {
    ring: pieces,
    center: match @center {
      :rope => :plain(@rope_flavor)
      :cut(source) => :cut(try notebook.lineup.letter(source), :upright)
      :nothing => none
    },
  }
}

// The step that squeezes the pieces together. Fails if any piece's rod is gone.
pub fn step() -> Step { :bundle(@placed else fail Refusal.gone(:piece)) }

live rods = kitchen.letters.map(it => Center.cut(notebook.lineup.tag(it)))

// The center is still listed if its rod is gone.
pub live centers = [Center.rope]
  + @rods
  + (if @center is :cut(_) and not @rods.has(@center) {
    [@center, :nothing]
  } else {
    [Center.nothing]
  })

fn stop_following() {
  if not kitchen.has_several { return }
  (@ring, @middle) = (copy @seats, copy @center)
  @follows_choice = false
}

pub fn add(piece: Piece) {
  if piece is :cut(_, _) { stop_following() }
  id = (@ring.map(seat => seat.id).max() else 0) + 1
  filling: Filling = match piece {
    :cut(named, pose) => :cut(notebook.lineup.tag(named), pose)
    :plain(flavor) => :plain(flavor)
  }

  if @can_add { @ring.push(Seat { id, filling }) }
}

pub fn remove(id: Int) {
  if @can_remove { @ring.retain(seat => seat.id != id) }
}

pub fn reorder(move: sortable.Move<Int>) { move.apply(edit @ring, seat => seat.id) }

pub fn choose_center(chosen: Center) {
  if chosen is :cut(_) { stop_following() }
  @middle = chosen
}

pub fn choose_rope_flavor(chosen: Flavor) { @rope_flavor = chosen }
