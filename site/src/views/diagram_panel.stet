import icons { Icon }
import ../changes
import ../kitchen
import ../paint/canvas { Canvas }
import ../paint/diagram
import ../rules/figures { Figure }
import ../words

pub view DiagramPanel() {
  <section class="panel diagram-panel" aria-labelledby="diagram-title">
    <header><h2 id="diagram-title">"How it was made"</h2></header>
    <ol class="diagram" tabindex="-1">
      for figure in kitchen.figures { <Item figure={figure}/> }
    </ol>
    if kitchen.stages.is_empty() { <p>"Each thing that you do to the rod is added here."</p> }
  </section>
}

view Item(figure: Figure) {
  live caption = words.caption(figure.subject, kitchen.has_several)

  <li class.drawn={figure.subject is :drawn(_, _)}>
    <Canvas
      shows={figure.subject}
      units={diagram.size}
      paint={pen => diagram.paint(pen, figure.subject)}
      width="280"
      height="280"
      aria-hidden="true"
    />
    <b>{@caption.title}</b>
    <small>{@caption.detail}</small>
    if figure.steps_so_far < kitchen.stages.size {
      <button
        class="ghost icon small"
        aria-label="Go back to step {figure.number}"
        data-tip="Go back to here"
        on.click={changes.keep_steps(figure.steps_so_far)}
      >
        <Icon name={icons.rotate_ccw}/>
      </button>
    }
  </li>
}
