import icons { Icon }
import ../changes
import ../kitchen
import ../paint/canvas { Canvas }
import ../paint/diagram
import ../rules/figures { Figure }
import ../words

pub view DiagramPanel() {
  <section class="panel diagram-panel" aria-labelledby="diagram-title">
    <header><h2 id="diagram-title">"How it was made"</h2></header>
    <ol class="diagram" tabindex="-1">
      for position, shown in kitchen.figures key position {
        <Item position={position} shown={shown}/>
      }
    </ol>
    if kitchen.stages.is_empty() { <p>"Each thing that you do to the rod is added here."</p> }
  </section>
}

view Item(position: Int, shown: Figure) {
  live caption = words.caption(shown, kitchen.has_several)
  live steps_so_far = max(position + 1 - kitchen.drawings.size, 0)

  <li class.drawn={shown is :drawn(_, _)}>
    <Canvas
      shows={shown}
      units={diagram.size}
      paint={pen => diagram.paint(pen, shown)}
      width="280"
      height="280"
      aria-hidden="true"
    />
    <b>{@caption.title}</b>
    <small>{@caption.detail}</small>
    if @steps_so_far < kitchen.stages.size {
      <button
        class="ghost icon small"
        aria-label="Go back to step {position + 1}"
        data-tip="Go back to here"
        on.click={changes.keep_steps(@steps_so_far)}
      >
        <Icon name={icons.rotate_ccw}/>
      </button>
    }
  </li>
}
