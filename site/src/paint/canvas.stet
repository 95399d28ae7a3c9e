// Every picture on the page is a Canvas, which sees to it that it's painted again whenever it has
// to be, even after the browser's graphics restart.
import browser
import ./brush { Pen, fresh_pen }
import ./graphics
import ./prints

// When a picture catches up with a change to the drawings, which the prints in it show. Painting
// everything at every move would make a stroke lag, so most wait for the hand to rest.
pub type Pace = at_rest | every_move | has_no_prints

// `shows` is everything that `paint` depends on, apart from the prints. The pen is for a wiped
// canvas that's `units` across.
pub view Canvas<T: Copy + Equal>(
  shows: T,
  units: F64,
  paint: later nonblocking fn(Pen) fails BrowserError,
  pace: Pace = :at_rest,
  ...canvas,
) {
  var mounted: HTMLCanvasElement? = none

  task repaint {
    restart on shows, edition_at(pace)

    await next_draw()
    paint(fresh_pen(@mounted else return, units) else return)
  }

  <canvas on.mount={@mounted = element} ...></canvas>
}

// Each of these goes up at a restart of the graphics, too.
fn edition_at(pace: Pace) -> Int {
  match pace {
    :at_rest => prints.rested_edition
    :every_move => prints.edition
    :has_no_prints => graphics.restarts
  }
}
