import browser
import ../kitchen
import ../paint/brush { fresh_pen }
import ../paint/prints
import ../paint/tray
import ../words

live sweets = tray.lay_out(kitchen.current.tray)

pub view TrayPanel() {
  task paint {
    restart on kitchen.current.tray, prints.rested_edition

    await next_draw()
    pen = fresh_pen(document.element("canvas#tray"), tray.size) else return
    tray.paint(pen, kitchen.current.tray, @sweets)
  }

  <section class="panel tray-panel" aria-labelledby="tray-title">
    <header>
      <h2 id="tray-title">"The tray"</h2>
      <p role="status">{words.tray_of(kitchen.current)}</p>
    </header>
    <div class="tray">
      <canvas
        id="tray"
        width="800"
        height="800"
        role="img"
        aria-label="The tray of slices"
      ></canvas>
      if @sweets.is_empty() { <p>"Slice the rod, and the sweets land here."</p> }
    </div>
  </section>
}
