import browser
import widgets/tabs
import ../hands
import ../kitchen
import ../paint/bench
import ../paint/brush { fresh_pen }
import ../paint/closeup
import ../paint/prints
import ../rules/refusal { Refusal }
import ../words
import ./rod_picker { RodPicker }

pub view BenchPanel() {
  var pixels = bench.width
  live shown = kitchen.rod

  fn follow_width(canvas: HTMLCanvasElement) {
    ResizeObserver(_ => if canvas.client_width > 0 { @pixels = F64(canvas.client_width) })
      .observe(canvas)
  }

  task paint_face {
    restart on kitchen.face, prints.edition

    await next_draw()
    pen = fresh_pen(document.element("canvas#face"), closeup.size) else return
    closeup.paint(pen, kitchen.face, prints.large)
  }

  task paint_rod {
    restart on @shown, kitchen.face, hands.length, @pixels, prints.rested_edition

    await next_draw()
    pen = fresh_pen(document.element("canvas#rod"), bench.width) else return
    if @shown.is_used_up() { return }
    bench.paint(pen, @shown, kitchen.face, F64(hands.length), @pixels)
  }

  <section class="panel bench-panel" aria-labelledby="bench-title">
    <header>
      <h2 id="bench-title">
        if kitchen.has_several { "Rod {kitchen.chosen.label}" } else { "The rod" }
      </h2>
      <RodPicker/>
      <ul class="measures">
        if @shown.is_used_up() {
          <li><b>"Used up"</b></li>
        } else {
          <li><b>{words.width(@shown.width_at(F64(hands.length)))}</b>" across"</li>
          <li><b>{words.length(hands.length)}</b>" long"</li>
          <li><b>{words.weight(@shown.sugar.total())}</b></li>
        }
      </ul>
    </header>
    <tabs.Panel id="rods" class="bench">
      <canvas
        id="face"
        width="500"
        height="500"
        role="img"
        aria-label="The rod's cut face, enlarged"
      ></canvas>
      <canvas
        id="rod"
        width="1240"
        height="500"
        role="img"
        aria-label="The rod on the bench"
        on.mount={follow_width(element)}
        on.pointerdown={if event.button == 0 { hands.press(event.id, event.x / event.width) }}
        on.pointermove={hands.move(event.id, event.x / event.width)}
        on.pointerup={hands.release(event.id)}
        on.pointercancel={hands.cancel(event.id)}
      ></canvas>
      if @shown.is_used_up() { <p>{Refusal.used_up(kitchen.chosen).message()}</p> }
    </tabs.Panel>
  </section>
}
