import browser
import icons { Icon }
import extra/sortable { Sortable }
import ../arrangement { Center, Seat }
import ../hands
import ../kitchen
import ../paint/brush { fresh_pen }
import ../paint/diagram
import ../paint/prints
import ../rules/bundle { Piece, Pose }
import ../words
import ./swatches { Drop, Swatches }

pub view BundleTool() {
  <div class="ring">
    <Preview/>
    <div>
      <span class="caption">"Clockwise from the top. Drag to reorder."</span>
      <Sortable
        items={arrangement.seats}
        id={seat => seat.id}
        name={seat => words.piece(seat.piece, kitchen.has_several)}
        label="The bundle's pieces"
        flow={:across}
        class="seats"
        on.move={arrangement.reorder(value)}
      >
        view row(seat) { <Chip seat={seat}/> }
      </Sortable>
    </div>
  </div>
  <div class="choices pieces" role="group" aria-label="Add a piece">
    for pose in Pose.all { <AddButton piece={:cut(:a, pose)}/> }
    <AddButton piece={:plain(arrangement.rope_flavor)}/>
  </div>
  <Swatches
    label="Plain rope"
    chosen={arrangement.rope_flavor}
    on.choose={arrangement.choose_rope_flavor(value)}
  />
  <div class="squeeze">
    <label>
      <span class="caption">"Center"</span>
      <select value={arrangement.center} on.change={arrangement.choose_center(value)}>
        for choice in Center.all { <option value={choice.name}>{choice.label}</option> }
      </select>
    </label>
    <button
      class="primary"
      aria-describedby="forecast"
      on.click={hands.work(:bundle(arrangement.placed))}
    >
      "Squeeze together"
    </button>
    <p id="forecast" role="status">{hands.forecast(:bundle(arrangement.placed))}</p>
  </div>
}

view Preview() {
  live cut = kitchen.current.face_of_bundle(kitchen.chosen, arrangement.placed)

  task paint {
    restart on @cut, prints.rested_edition

    await next_draw()
    pen = fresh_pen(document.element("canvas#preview"), diagram.size) else return
    diagram.paint_bundle(pen, @cut, arrangement.seats.size)
  }

  <canvas
    id="preview"
    width="280"
    height="280"
    role="img"
    aria-label="A preview of {words.ring(arrangement.placed, kitchen.has_several)}"
  ></canvas>
}

view Chip(seat: Seat) {
  live number = (arrangement.seats.find(seat) else 0) + 1

  <span class="seat">
    <b>"{@number}"</b>
    <Symbol piece={seat.piece}/>
    <button
      class="plain"
      aria-label="Remove piece {@number}"
      disabled={not arrangement.can_remove}
      on.click={arrangement.remove(seat.id)}
    >
      <Icon name={icons.x}/>
    </button>
  </span>
}

view AddButton(piece: Piece) {
  <button
    aria-label="Add: {words.piece(piece, kitchen.has_several)}"
    disabled={not arrangement.can_add}
    on.click={arrangement.add(piece)}
  >
    "+"
    <Symbol piece={piece}/>
    {words.piece(piece, kitchen.has_several)}
  </button>
}

// A flag has no symmetry, so it shows which way round a copy is.
view Symbol(piece: Piece) {
  match piece {
    :cut(_, pose) => <span class="symbol pose-{pose.name}">
      <Icon name={icons.flag_triangle_right}/>
    </span>
    :plain(taste) => <span class="symbol"><Drop taste={taste}/></span>
  }
}
