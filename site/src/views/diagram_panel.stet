import browser
import icons { Icon }
import ../kitchen
import ../paint/brush { fresh_pen }
import ../paint/diagram
import ../paint/prints
import ../rules/recipe { Stage }
import ../words

pub view DiagramPanel() {
  <section class="panel diagram-panel" aria-labelledby="diagram-title">
    <header><h2 id="diagram-title">"How it was made"</h2></header>
    <ol class="diagram" tabindex="-1">
      <Figure position={0} stage={none}/>
      for i, stage in kitchen.stages key i { <Figure position={i + 1} stage={stage}/> }
    </ol>
    if kitchen.stages.is_empty() { <p>"Each thing that you do to the rod is added here."</p> }
  </section>
}

// The first figure is of the drawing, and has no stage.
view Figure(position: Int, stage: Stage?) {
  var canvas: HTMLCanvasElement? = none
  live caption = words.caption(stage, kitchen.design)

  task paint {
    restart on stage, prints.rested_edition

    await next_draw()
    pen = fresh_pen(@canvas else return, diagram.size) else return
    diagram.paint(pen, stage, kitchen.design)
  }

  <li>
    <canvas width="280" height="280" aria-hidden="true" on.mount={@canvas = element}></canvas>
    <b>{@caption.title}</b>
    <small>{@caption.detail}</small>
    if position < kitchen.stages.size {
      <button
        class="ghost icon small"
        aria-label="Go back to step {position + 1}"
        data-tip="Go back to here"
        on.click={kitchen.keep_steps(position)}
      >
        <Icon name={icons.rotate_ccw}/>
      </button>
    }
  </li>
}
