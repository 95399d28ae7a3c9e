import browser
import ../hands
import ../kitchen
import ../paint/bench
import ../paint/brush { fresh_pen }
import ../paint/closeup
import ../paint/prints
import ../words

pub view BenchPanel() {
  var pixels = bench.width
  live shown = kitchen.rod

  fn follow_width(canvas: HTMLCanvasElement) {
    ResizeObserver(_ => if canvas.client_width > 0 { @pixels = F64(canvas.client_width) })
      .observe(canvas)
  }

  task paint_face {
    restart on kitchen.face, prints.edition

    await next_draw()
    pen = fresh_pen(document.element("canvas#face"), closeup.size) else return
    closeup.paint(pen, kitchen.face)
  }

  task paint_rod {
    restart on @shown, kitchen.face, hands.length, @pixels, prints.rested_edition

    await next_draw()
    pen = fresh_pen(document.element("canvas#rod"), bench.width) else return
    bench.paint(pen, @shown, kitchen.face, F64(hands.length), @pixels)
  }

  <section class="panel bench-panel" aria-labelledby="bench-title">
    <header>
      <h2 id="bench-title">"The rod"</h2>
      <ul class="measures">
        <li><b>{words.width(@shown.width_at(F64(hands.length)))}</b>" across"</li>
        <li><b>{words.length(hands.length)}</b>" long"</li>
        <li><b>{words.weight(@shown.sugar.total())}</b></li>
      </ul>
    </header>
    <div class="bench">
      <canvas
        id="face"
        width="500"
        height="500"
        role="img"
        aria-label="The rod's cut face, enlarged"
      ></canvas>
      <canvas
        id="rod"
        width="1240"
        height="500"
        role="img"
        aria-label="The rod on the bench"
        on.mount={follow_width(element)}
        on.pointerdown={if event.button == 0 { hands.press(event.id, event.x / event.width) }}
        on.pointermove={hands.move(event.id, event.x / event.width)}
        on.pointerup={hands.release(event.id)}
        on.pointercancel={hands.cancel(event.id)}
      ></canvas>
    </div>
  </section>
}
