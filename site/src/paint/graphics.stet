// When the browser's graphics restart, as at a reset of the driver, it takes every canvas away, and
// a moment later gives it back blank.
import browser

// The canvases come back one by one, and this is long enough to wait for the next.
const gap = 100ms

// This goes up once they're back. Whatever paints a canvas has to do so again then.
pub var restarts = 0

pub var canvases_lost = 0
var canvases_restored = 0

// These events don't bubble, but they can be heard on their way down.
task listen {
  document.on_contextlost(_ => @canvases_lost += 1, capture: true)
  document.on_contextrestored(_ => @canvases_restored += 1, capture: true)
  await sleep(forever)
}

task count_restarts {
  run while @canvases_restored > 0
  restart on @canvases_restored

  await sleep(gap)
  @restarts += 1
}
