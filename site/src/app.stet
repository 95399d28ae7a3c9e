// Draw a design, and it becomes a rod of sugar to stretch, bundle and slice into sweets.
import icons { Icon }
import widgets/menus
import widgets/shortcuts
import widgets/toasts
import widgets/tooltips
import ./changes
import ./kitchen
import ./notebook
import ./poster
import ./rules/examples { Example }
import ./rules/recipe { Recipe }
import ./views/bench_panel { BenchPanel }
import ./views/diagram_panel { DiagramPanel }
import ./views/earlier_menu { EarlierMenu }
import ./views/pad_panel { PadPanel }
import ./views/sugar_panel { SugarPanel }
import ./views/tool_panel { ToolPanel }
import ./views/tray_panel { TrayPanel }

type Shortcut = undo | redo

const commands = [
  shortcuts.Command { id: Shortcut.undo, label: "Undo", keys: "mod+z" },
  shortcuts.Command { id: Shortcut.redo, label: "Redo", keys: "mod+shift+z" },
]

var listener = shortcuts.Listener()

fn press_key(event: KeyEvent) {
  match @listener.press(event, commands) {
    some(:undo) => notebook.undo_change()
    some(:redo) => notebook.redo_change()
    none => {}
  }
}

view Page() {
  <div class="shop" on.keydown={press_key(event)}>
    <Masthead/>
    <Warning/>
    <main>
      <PadPanel/>
      <BenchPanel/>
      <ToolPanel/>
      <TrayPanel/>
      <DiagramPanel/>
      <SugarPanel/>
    </main>
    <canvas id="poster" hidden></canvas>
    <toasts.ToastList/>
    <tooltips.Tooltips/>
  </div>
}

view Warning() {
  if notebook.is_save_damaged {
    <p class="alert warning" role="alert">
      "Your saved recipe couldn't be read, so this is an example."
    </p>
  } else if kitchen.skipped_count > 0 {
    <p class="alert warning" role="alert">
      "The diagram leaves out {kitchen.skipped_count.with_noun("saved step", "saved steps")} that can't be taken."
    </p>
  }
}

view Masthead() {
  <header class="masthead">
    <h1>"Pictures Through the Candy"</h1>
    <div class="row">
      <menus.Menu class="ghost">
        view label() { "Examples" <Icon name={icons.chevron_down}/> }
        for example in Example.all {
          <menus.MenuItem on.click={changes.open(example.recipe())}>{example.label}</menus.MenuItem>
        }
      </menus.Menu>
      <EarlierMenu/>
      <button
        class="ghost"
        data-tip="Keep the {if kitchen.has_several { "drawings" } else { "drawing" }}, and drop the steps"
        disabled={kitchen.moves.is_empty()}
        on.click={changes.start_fresh_rod()}
      >
        "Fresh rod"
      </button>
      <button class="ghost" on.click={changes.open(Recipe {})}>"Start blank"</button>
      <button
        class="ghost icon"
        aria-label="Undo"
        data-tip="Undo"
        disabled={not notebook.can_undo}
        on.click={notebook.undo_change()}
      >
        <Icon name={icons.undo_2}/>
      </button>
      <button
        class="ghost icon"
        aria-label="Redo"
        data-tip="Redo"
        disabled={not notebook.can_redo}
        on.click={notebook.redo_change()}
      >
        <Icon name={icons.redo_2}/>
      </button>
      <button on.click={poster.save()}><Icon name={icons.download}/>"Save picture"</button>
    </div>
  </header>
}
