// Pictures of cut faces, which are kept up with the drawing, even in the middle of a stroke.
import browser
import ../kitchen
import ../pad
import ../rules/face { Face }
import ../rules/tracer { Tracer }
import ./candy { Print }
import ./graphics
import ./stencil { Inks, Stencil }

// How many pixels across a print is.
pub const small = 200
pub const large = 360

// This is enough for every rod, step and slice of the longest recipe.
const most_kept = 48

// `inked_at` is the edition that the print shows. It's none while the print is still blank.
data Kept { face: Face, size: Int, stencil: Stencil, print: Print, inked_at: Int? = none }

// A hand that has been still for this long is resting.
const rest = 150ms

// This goes up whenever a drawing changes or the browser's graphics restart. Whatever shows a print
// has to be painted again then.
pub var edition = 0

// This catches up with it when the hand rests or the stroke ends.
pub var rested_edition = 0

// The one that was used longest ago comes first.
var kept = List<Kept>()

live finished_inks = Inks(kitchen.arts)
live inks = mix_inks()

fn mix_inks() -> Inks {
  if pad.fresh_ropes.is_empty() { return @finished_inks }
  var art = copy kitchen.arts[Int(kitchen.chosen)], mixed = copy @finished_inks
  for rope in pad.fresh_ropes { art.lay(rope) }
  mixed.set_picture(kitchen.chosen, art)
  mixed
}

task count_editions {
  restart on kitchen.drawings, pad.fresh_ropes, graphics.restarts

  @edition += 1
  if not pad.fresh_ropes.is_empty() { await sleep(rest) }
  @rested_edition = @edition
}

pub fn print_of(cut: Face, size: Int = small) -> Print {
  var entry = match @kept.find_where(it => it.size == size and it.face == cut) {
    some(position) => mended(@kept.remove(position))
    none => trace_face(cut, size)
  }

  if entry.inked_at != @edition {
    entry.print.ink(entry.stencil, @inks)
    entry.inked_at = @edition
  }

  print = copy entry.print
  @kept.push(entry)
  if @kept.size > most_kept { _ = @kept.remove(0) }
  print
}

// A wiped print's canvases may come back later than the page's, so it gets new ones.
fn mended(take entry: Kept) -> Kept {
  if entry.print.is_intact() { return entry }
  Kept { ..entry, print: Print(entry.print.edge, entry.size), inked_at: none }
}

fn trace_face(cut: Face, size: Int) -> Kept {
  edge = cut.shape.outline()
  Kept { face: cut, size, stencil: Stencil(edge, Tracer(cut), size), print: Print(edge, size) }
}
