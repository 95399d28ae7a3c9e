// When the browser's graphics restart, as at a reset of the driver, it takes every canvas away, and
// a moment later gives it back blank. Only this file judges whether that has happened.
import browser
import ./brush { Pen }

// The canvases come back one by one, and this is long enough to wait for the next.
const gap = 100ms

// A canvas that's wiped forgets its pen's settings too. So one that no picture uses is set to this,
// as a seal.
const sealed_miter_limit = 7.0

// This goes up once they're back. Every Canvas is painted again then.
pub var restarts = 0

var canvases_lost = 0
var canvases_restored = 0

// These events don't bubble, but they can be heard on their way down.
task listen {
  document.on_contextlost(_ => @canvases_lost += 1, capture: true)
  document.on_contextrestored(_ => @canvases_restored += 1, capture: true)
  await sleep(forever)
}

task count_restarts {
  run while @canvases_restored > 0
  restart on @canvases_restored

  await sleep(gap)
  @restarts += 1
}

// A canvas that's off the page sends it no events. So seal one as it's painted, and `is_intact` can
// tell later whether the painting is still there.
pub fn seal(pen: OffscreenCanvasRenderingContext2D) { pen.miter_limit = sealed_miter_limit }

pub fn is_intact(canvas: OffscreenCanvas) -> Bool {
  pen = canvas.get_context("2d") else return false
  is_lost = pen.supports("isContextLost") and pen.is_context_lost()
  pen.miter_limit == sealed_miter_limit and not is_lost
}

// Paints a picture, and gives it as a PNG. It's none if the graphics are restarting at any time
// meanwhile, since the picture could have blanks in it.
pub fn whole_png(pen: Pen, paint: fn(Pen) fails BrowserError) -> Blob? {
  if pen.supports("isContextLost") and pen.is_context_lost() { return none }
  lost_before = copy @canvases_lost
  paint(pen)
  png = try await pen.canvas.blob("image/png")
  if @canvases_lost == lost_before { png } else { none }
}
