// The bundle that's being put together, before it's squeezed.
import extra/sortable
import widgets/toasts
import ./kitchen
import ./notebook
import ./rules/batch { Step }
import ./rules/bundle { Bundle, Piece, PieceOf, max_ring, min_ring }
import ./rules/flavor { Flavor }
import ./rules/lineup { Tag }
import ./rules/refusal { Refusal }

// A piece is of the rod that the first six copies are of, or else of another. Neither is known by
// its letter, so a piece keeps its rod when the letters move.
pub type Source = original | other(Tag)
pub type Placed = PieceOf<Source>

pub data Seat { key id: Int, piece: Placed }

data Layout {
  seats: List<Seat> = List.filled_by(6, id => Seat { id, piece: :cut(:original, :upright) }),
  center: Placed? = :plain(:lemon),
  rope_flavor: Flavor = :lemon,

  // It's fixed once a rod has been named for a piece. Until then, it's whichever rod is chosen.
  fixed_original: Tag? = none,
}

var layout = Layout {}

pub live seats = @layout.seats
pub live center = @layout.center
pub live rope_flavor = @layout.rope_flavor
pub live can_add = @seats.size < max_ring
pub live can_remove = @seats.size > min_ring

live original = @layout.fixed_original else kitchen.chosen_tag

// If no rod has been named for a piece, the pieces suit the new rods as well as they did the old.
task start_over_for_other_rods {
  restart on notebook.lineup.generation

  if @layout.fixed_original is none { return }
  @layout = Layout {}
  match notebook.lineup.generation.cause {
    :other_candy => toasts.show("This is a different candy, so the Bundle tool has started over.")

    // Whoever made the change is looking at the other tab, so this stays until it's dismissed.
    :other_tab => toasts.show(
      "Another tab has changed the recipe, so the Bundle tool has started over.",
      duration: 0s,
    )
  }
}

// The piece as a recipe would have it. It's none if its rod is gone.
pub fn lettered(piece: Placed) -> Piece? {
  match piece {
    :cut(:original, pose) => :cut(try notebook.lineup.letter(@original), pose)
    :cut(:other(tag), pose) => :cut(try notebook.lineup.letter(tag), pose)
    :plain(flavor) => :plain(flavor)
  }
}

// And the other way.
fn placed(piece: Piece) -> Placed {
  match piece {
    :cut(named, pose) => {
      tag = notebook.lineup.tag(named)
      :cut(if tag == @original { :original } else { :other(tag) }, pose)
    }
    :plain(flavor) => :plain(flavor)
  }
}

// It's none if any piece's rod is gone.
pub live bundle = lettered_bundle()

fn lettered_bundle() -> Bundle? {
  ring = @seats.filter_map(seat => lettered(seat.piece))
  if ring.size < @seats.size { return none }
  Bundle { ring, center: if @center is some(center) { some(try lettered(center)) } else { none } }
}

// The step that squeezes the pieces together. Fails if any piece's rod is gone.
pub fn step() -> Step { :bundle(@bundle else fail Refusal.gone(:piece)) }

// What the center could be. It's still listed if its rod is gone.
pub live centers = center_choices()

fn center_choices() -> List<Placed?> {
  var choices: List<Placed?> = [some(:plain(@rope_flavor))]
  for named in kitchen.letters { choices.push(placed(:cut(named, :upright))) }
  if @center is some(:cut(_, _)) and not choices.has(@center) { choices.push(@center) }
  choices + [none]
}

// With one rod, there's nothing to tell apart, so placing a copy doesn't count as naming its rod.
fn note_naming(piece: Placed) {
  if piece is :cut(_, _) and kitchen.has_several { @layout.fixed_original = copy @original }
}

pub fn add(wanted: Piece) {
  piece = placed(wanted)
  note_naming(piece)
  id = (@seats.map(seat => seat.id).max() else 0) + 1
  if @can_add { @layout.seats.push(Seat { id, piece }) }
}

pub fn remove(id: Int) {
  if @can_remove { @layout.seats.retain(seat => seat.id != id) }
}

pub fn reorder(move: sortable.Move<Int>) { move.apply(edit @layout.seats, seat => seat.id) }

pub fn choose_center(chosen: Placed?) {
  if chosen is some(piece) { note_naming(piece) }
  @layout.center = chosen
}

// A plain rope in the center takes the new flavor, but those in the ring keep theirs.
pub fn choose_rope_flavor(chosen: Flavor) {
  @layout.rope_flavor = chosen
  if @center is some(:plain(_)) { @layout.center = :plain(chosen) }
}
