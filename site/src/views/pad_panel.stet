import browser
import icons { Icon }
import ../changes
import ../kitchen
import ../pad
import ../pad_keys
import ../paint/brush { Pen }
import ../paint/canvas { Canvas }
import ../paint/ropes
import ../rules/drawing { Thickness }
import ../shapes/point { Point }
import ./swatches { Swatches }

pub view PadPanel() {
  <section class="panel pad-panel" aria-labelledby="pad-title">
    <header>
      <h2 id="pad-title">
        if kitchen.has_several { "Draw on rod {kitchen.chosen.label}" } else { "Draw" }
      </h2>
      <p>
        if pad.tool == :lift {
          "Press a rope to lift it off."
        } else if kitchen.has_several {
          "Each stroke follows its sugar."
        } else {
          "Each stroke runs through every sweet."
        }
      </p>
    </header>
    <Pad/>
    <Swatches label="Rope" chosen={pad.rope_flavor} on.choose={pad.choose_flavor(value)}/>
    <div class="choices" role="group" aria-label="Thickness">
      for thickness in Thickness.all {
        <button
          aria-pressed={pad.tool == :lay and pad.thickness == thickness}
          on.click={pad.choose_thickness(thickness)}
        >
          <span class="gauge"><span style.width="{thickness.radius / 2 + 2}px"></span></span>
          {thickness.label}
        </button>
      }
    </div>
    <Swatches label="Filler" chosen={kitchen.design.filler} on.choose={changes.set_filler(value)}/>
    <div class="choices">
      <button aria-pressed={pad.is_mirrored} on.click={pad.toggle_mirror()}>
        <Icon name={icons.flip_horizontal_2}/>"Mirror"
      </button>
      <button aria-pressed={pad.tool == :lift} on.click={pad.toggle_lifting()}>
        <Icon name={icons.eraser}/>"Lift a rope"
      </button>
      <button disabled={kitchen.design.ropes.is_empty()} on.click={changes.clear_pad()}>
        <Icon name={icons.trash_2}/>"Clear the pad"
      </button>
    </div>
  </section>
}

view Pad() {
  // The finished ropes are painted once, out of sight, and copied at each move of a stroke. This
  // counts their paintings, so that the copy follows each one.
  var paintings = 0

  fn paint_finished(pen: Pen) {
    ropes.paint(pen, kitchen.design)
    @paintings += 1
  }

  fn paint_pad(pen: Pen) {
    pen.draw_image(document.element("canvas#finished"), 0, 0, ropes.size, ropes.size)
    ropes.paint_on_top(pen, pad.fresh_ropes)
  }

  <Canvas
    id="finished"
    shows={kitchen.design}
    units={ropes.size}
    paint={pen => paint_finished(pen)}
    pace={:has_no_prints}
    width="798"
    height="798"
    hidden
  />
  <div class="pad">
    <Canvas
      id="pad"
      shows={(@paintings, pad.fresh_ropes)}
      units={ropes.size}
      paint={pen => paint_pad(pen)}
      pace={:has_no_prints}
      class.lifting={pad.tool == :lift}
      width="798"
      height="798"
      role="application"
      tabindex="0"
      aria-label="The pad, with {kitchen.design.ropes.size.with_noun("rope", "ropes")}"
      aria-describedby="pad-keys"
      on.pointerdown={
        pad_keys.finish()
        if event.button == 0 { pad.press(event.id, position_of(event)) }
      }
      on.pointermove={for position in positions_passed(event) { pad.move(event.id, position) }}
      on.pointerup={pad.release(event.id)}
      on.pointercancel={pad.cancel(event.id)}
      on.keydown={pad_keys.press(event)}
      on.blur={pad_keys.finish()}
    />
    <span
      class="cursor"
      style.left="{100.0 * (pad_keys.cursor.x + 0.5) / ropes.size}%"
      style.top="{100.0 * (pad_keys.cursor.y + 0.5) / ropes.size}%"
    ></span>
    <p id="pad-keys">
      "Arrows move, faster with Shift. "
      if pad.tool == :lift { "Space lifts a rope." } else { "Space starts and ends a rope." }
    </p>
  </div>
}

fn position_of(event: PointerEvent) -> Point {
  scale = ropes.size / event.width
  Point { x: event.x * scale - 0.5, y: event.y * scale - 0.5 }
}

// A browser sends one move a frame, and keeps those that it skipped inside it. Some browsers don't.
fn positions_passed(event: PointerEvent) -> List<Point> {
  last = position_of(event)
  native = browser.event_of(event.handle)?.as<browser.PointerEvent>() else return [last]
  if not native.supports("getCoalescedEvents") { return [last] }
  scale = ropes.size / event.width
  native.get_coalesced_events().map(move => {
    last + Point { x: move.client_x - event.client_x, y: move.client_y - event.client_y } * scale
  }) + [last]
}
