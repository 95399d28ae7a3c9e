import ../kitchen
import ../paint/canvas { Canvas }
import ../paint/tray
import ../words

live sweets = tray.lay_out(kitchen.current.tray)

pub view TrayPanel() {
  <section class="panel tray-panel" aria-labelledby="tray-title">
    <header>
      <h2 id="tray-title">"The tray"</h2>
      <p role="status">{words.tray_of(kitchen.current)}</p>
    </header>
    <div class="tray">
      <Canvas
        id="tray"
        shows={kitchen.current.tray}
        units={tray.size}
        paint={pen => tray.paint(pen, kitchen.current.tray, @sweets)}
        width="800"
        height="800"
        role="img"
        aria-label="The tray of slices"
      />
      if @sweets.is_empty() { <p>"Slice the rod, and the sweets land here."</p> }
    </div>
  </section>
}
