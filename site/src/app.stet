// Draw a design, and it becomes a rod of sugar to stretch, bundle and slice into sweets.
import icons { Icon }
import widgets/shortcuts
import widgets/toasts
import widgets/tooltips
import ./kitchen
import ./views/bench_panel { BenchPanel }
import ./views/diagram_panel { DiagramPanel }
import ./views/pad_panel { PadPanel }
import ./views/tool_panel { ToolPanel }
import ./views/tray_panel { TrayPanel }

type Shortcut = undo | redo

const commands = [
  shortcuts.Command { id: Shortcut.undo, label: "Undo", keys: "mod+z" },
  shortcuts.Command { id: Shortcut.redo, label: "Redo", keys: "mod+shift+z" },
]

var listener = shortcuts.Listener()

fn press_key(event: KeyEvent) {
  match @listener.press(event, commands) {
    some(:undo) => kitchen.undo_change()
    some(:redo) => kitchen.redo_change()
    none => {}
  }
}

view Page() {
  <div class="shop" on.keydown={press_key(event)}>
    <Masthead/>
    <main>
      <PadPanel/>
      <BenchPanel/>
      <ToolPanel/>
      <TrayPanel/>
      <DiagramPanel/>
    </main>
    <toasts.ToastList/>
    <tooltips.Tooltips/>
  </div>
}

view Masthead() {
  <header class="masthead">
    <h1>"Pictures Through the Candy"</h1>
    <div class="row">
      <button
        class="ghost icon"
        aria-label="Undo"
        data-tip="Undo"
        disabled={not kitchen.can_undo}
        on.click={kitchen.undo_change()}
      >
        <Icon name={icons.undo_2}/>
      </button>
      <button
        class="ghost icon"
        aria-label="Redo"
        data-tip="Redo"
        disabled={not kitchen.can_redo}
        on.click={kitchen.redo_change()}
      >
        <Icon name={icons.redo_2}/>
      </button>
    </div>
  </header>
}
