import icons { Icon }
import extra/sortable { Sortable }
import ../arrangement { Placed, Seat }
import ../hands
import ../kitchen
import ../paint/canvas { Canvas }
import ../paint/diagram
import ../refusals
import ../rules/bundle { Piece, Pose }
import ../words
import ./swatches { Drop, Swatches }

pub view BundleTool() {
  <div class="ring">
    <Preview/>
    <div>
      <span class="caption">"Clockwise from the top. Drag to reorder."</span>
      <Sortable
        items={arrangement.seats}
        id={seat => seat.id}
        name={seat => name_of(seat)}
        label="The bundle's pieces"
        flow={:across}
        class="seats"
        on.move={arrangement.reorder(value)}
      >
        view row(seat) { <Chip seat={seat}/> }
      </Sortable>
    </div>
  </div>
  <div class="choices pieces" role="group" aria-label="Add a piece">
    for pose in Pose.all {
      if kitchen.has_several {
        <AddFromAnyRod pose={pose}/>
      } else {
        <AddButton piece={:cut(:a, pose)}/>
      }
    }
    <AddButton piece={:plain(arrangement.rope_flavor)}/>
  </div>
  <Swatches
    label="Plain rope"
    chosen={arrangement.rope_flavor}
    on.choose={arrangement.choose_rope_flavor(value)}
  />
  <div class="squeeze">
    <CenterChoice/>
    <button class="primary" aria-describedby="forecast" on.click={squeeze()}>
      "Squeeze together"
    </button>
    <p id="forecast" role="status">{forecast()}</p>
  </div>
}

fn squeeze() { refusals.attempt(() => hands.work(arrangement.step())) }

fn forecast() -> Text {
  hands.forecast(arrangement.step()) catch refusal { refusal.message() }
}

fn name_of(seat: Seat) -> Text {
  words.piece(arrangement.lettered(seat.piece) else return "Gone", kitchen.has_several)
}

view CenterChoice() {
  <label>
    <span class="caption">"Center"</span>
    <select
      value={arrangement.centers.find(arrangement.center) else panic("it's always listed")}
      on.change={arrangement.choose_center(arrangement.centers.get(value) else return)}
    >
      for position, choice in arrangement.centers key position {
        <option value={position}>{center_label(choice)}</option>
      }
    </select>
  </label>
}

fn center_label(choice: Placed?) -> Text {
  match arrangement.lettered(choice else return "Nothing") {
    some(:plain(_)) => "A plain rope"
    some(:cut(named, _)) => if kitchen.has_several { "Rod {named.label}" } else { "A copy" }
    none => "A rod that's gone"
  }
}

view Preview() {
  live cut = arrangement.bundle.map(it => kitchen.current.face_of_bundle(kitchen.chosen, it))

  <Canvas
    id="preview"
    shows={@cut}
    units={diagram.size}
    paint={pen => if @cut is some(cut) { diagram.paint_bundle(pen, cut, arrangement.seats.size) }}
    width="280"
    height="280"
    role="img"
    aria-label={
      if arrangement.bundle is some(placed) {
        "A preview of {words.ring(placed, kitchen.has_several)}"
      } else {
        "No preview"
      }
    }
  />
}

view Chip(seat: Seat) {
  live number = (arrangement.seats.find(seat) else 0) + 1

  <span class="seat">
    <b>"{@number}"</b>
    if arrangement.lettered(seat.piece) is some(piece) {
      <Symbol piece={piece}/>
      if kitchen.has_several and piece is :cut(named, _) { <i>{named.label}</i> }
    } else {
      <i>{name_of(seat)}</i>
    }
    <button
      class="plain"
      aria-label="Remove piece {@number}"
      disabled={not arrangement.can_remove}
      on.click={arrangement.remove(seat.id)}
    >
      <Icon name={icons.x}/>
    </button>
  </span>
}

view AddFromAnyRod(pose: Pose) {
  <div class="pose">
    <span class="caption">{words.piece(:cut(:a, pose), false)}</span>
    for named in kitchen.letters { <AddButton piece={:cut(named, pose)}/> }
  </div>
}

view AddButton(piece: Piece) {
  <button
    aria-label="Add: {words.piece(piece, kitchen.has_several)}"
    disabled={not arrangement.can_add}
    on.click={arrangement.add(piece)}
  >
    "+"
    <Symbol piece={piece}/>
    if kitchen.has_several and piece is :cut(named, _) {
      {named.label}
    } else {
      {words.piece(piece, false)}
    }
  </button>
}

// A flag has no symmetry, so it shows which way round a copy is.
view Symbol(piece: Piece) {
  match piece {
    :cut(_, pose) => <span class="symbol pose-{pose.name}">
      <Icon name={icons.flag_triangle_right}/>
    </span>
    :plain(taste) => <span class="symbol"><Drop taste={taste}/></span>
  }
}
