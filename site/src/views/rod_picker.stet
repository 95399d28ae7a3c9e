import icons { Icon }
import widgets/tabs
import ../changes
import ../kitchen
import ../notebook
import ../paint/canvas { Canvas }
import ../paint/closeup
import ../paint/prints

pub view RodPicker() {
  <div class="rods">
    <tabs.Tabs
      id="rods"
      aria-label="Rods"
      items={kitchen.letters}
      selected={kitchen.chosen}
      on.select={notebook.choose(value)}
    >
      view label(named) {
        is_used_up = (kitchen.current.rods.get(Int(named)) else return).is_used_up()
        cut = kitchen.current.face(named)
        <Canvas
          shows={cut}
          units={closeup.size}
          paint={pen => closeup.paint(pen, cut, prints.small)}
          class.used-up={is_used_up}
          width="120"
          height="120"
          aria-hidden="true"
        />
        <span aria-hidden="true">{named.label}</span>
        <span class="sr-only">"Rod {named.label}{if is_used_up { ", used up" } else { "" }}"</span>
      }
    </tabs.Tabs>
    <div class="row">
      <button class="ghost small" disabled={not kitchen.can_add_rod} on.click={changes.add_rod()}>
        <Icon name={icons.plus}/>"Add a rod"
      </button>
      // It's never disabled, so that a finger or the keyboard can find out why a rod has to stay.
      <button class="ghost small" on.click={changes.remove_rod()}>
        <Icon name={icons.minus}/>"Remove this rod"
      </button>
    </div>
  </div>
}
