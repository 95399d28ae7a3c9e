import browser
import widgets/tabs
import ../hands
import ../kitchen
import ../paint/bench
import ../paint/brush { Pen }
import ../paint/canvas { Canvas }
import ../paint/closeup
import ../paint/prints
import ../rules/refusal { Refusal }
import ../words
import ./rod_picker { RodPicker }

pub view BenchPanel() {
  var pixels = bench.width
  live shown = kitchen.rod

  task follow_width {
    await next_draw()
    rod = document.element("canvas#rod")
    ResizeObserver(_ => if rod.client_width > 0 { @pixels = F64(rod.client_width) }).observe(rod)
    await sleep(forever)
  }

  fn paint_rod(pen: Pen) {
    if @shown.is_used_up() { return }
    bench.paint(pen, @shown, kitchen.face, F64(hands.length), @pixels)
  }

  <section class="panel bench-panel" aria-labelledby="bench-title">
    <header>
      <h2 id="bench-title">
        if kitchen.has_several { "Rod {kitchen.chosen.label}" } else { "The rod" }
      </h2>
      <RodPicker/>
      <ul class="measures">
        if @shown.is_used_up() {
          <li><b>"Used up"</b></li>
        } else {
          <li><b>{words.width(@shown.width_at(F64(hands.length)))}</b>" across"</li>
          <li><b>{words.length(hands.length)}</b>" long"</li>
          <li><b>{words.weight(@shown.sugar.total())}</b></li>
        }
      </ul>
    </header>
    <tabs.Panel id="rods" class="bench">
      <Canvas
        id="face"
        shows={kitchen.face}
        units={closeup.size}
        paint={pen => closeup.paint(pen, kitchen.face, prints.large)}
        pace={:every_move}
        width="500"
        height="500"
        role="img"
        aria-label="The rod's cut face, enlarged"
      />
      <Canvas
        id="rod"
        shows={(@shown, kitchen.face, hands.length, @pixels)}
        units={bench.width}
        paint={pen => paint_rod(pen)}
        width="1240"
        height="500"
        role="img"
        aria-label="The rod on the bench"
        on.pointerdown={if event.button == 0 { hands.press(event.id, event.x / event.width) }}
        on.pointermove={hands.move(event.id, event.x / event.width)}
        on.pointerup={hands.release(event.id)}
        on.pointercancel={hands.cancel(event.id)}
      />
      if @shown.is_used_up() { <p>{Refusal.used_up(kitchen.chosen).message()}</p> }
    </tabs.Panel>
  </section>
}
